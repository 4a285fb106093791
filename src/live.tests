import ./fixtures { lake, sample_county }

// Nothing runs `keep_time` here, as when a busy server hasn't got round to it.
with Live = new(Controller(sample_county()))

test "a read sees a key time out at a minute, even if nothing has ticked" {
  key = change(controller => controller.key("ann", none))
  _ = tasks.sleep(59_950ms)
  expect read(controller => controller.keying.on_air == [key])
  _ = tasks.sleep(50ms)
  expect read(controller => controller.keying.timed_out == [key])
}

test "a report is late by the clock, even if nothing has ticked" {
  _ = tasks.sleep(1s)
  expect change(controller => controller.report(lake, 0, [50; 10])) == 7
}
