// Pressing and releasing keys, and their time-out.
import tasks
import server/scenarios { close, move_clock, send_sigterm, wait }
import ./helpers/client {
  logged_calls, receive, report, send, send_too_long_a_line, sign_in, sign_in_line, sign_in_on,
  status, stop_reading,
}
import ./helpers/server { hasty_county, start_again, with_server }
import ./helpers/timeline { Timeline }

with scenarios

test "a reply goes out where the call came in, and blocks the transmitters that overlap" {
  with_server(() => {
    sign_in(["ann", "bo", "lake"])
    report("lake", "70x10")
    wait(3s)
    expect send("ann", "KEY") == "OK south"
    expect send("bo", "KEY") == "ERR busy" and send("bo", "KEY central") == "ERR busy"
    expect send("bo", "KEY east") == "ERR no_such_transmitter"
    expect send("lake", "KEY north") == "ERR forbidden" and send("lake", "UNKEY") == "ERR forbidden"
    expect send("bo", "KEY north") == "OK north"
    expect status("keyed") == "south:ann,north:bo"
    expect send("ann", "UNKEY") == "OK" and status("keyed") == "north:bo"
  })
}

test "a key stays on its transmitter when the steering moves" {
  with_server(() => {
    sign_in(["ann", "lake"])
    expect send("ann", "KEY") == "OK central"
    report("lake", "70x10")
    wait(1s)
    expect status("steer") == "south" and status("keyed") == "central:ann"
  })
}

test "consoles that key at the same moment never overlap" {
  with_server(() => {
    sign_in(["ann", "bo", "cy"])
    presses = [("ann", "north"), ("bo", "central"), ("cy", "south")]
    replies = simulate(only: [], () => {
      tasks.map(presses, ((console, transmitter)) => send(console, "KEY {transmitter}"))
    })

    expect replies == ["OK north", "ERR busy", "OK south"]
      or replies == ["ERR busy", "OK central", "ERR busy"]
  })
}

test "a line that's too long ends the connection, and takes its key off the air" {
  with_server(() => {
    sign_in(["ann", "bo"])
    expect send("bo", "KEY".pad_end(4_096)) == "OK central"
    send_too_long_a_line("bo")
    expect status("keyed") == "-"
  })
}

test "a key ends with the connection that pressed it, and not with the console's other ones" {
  with_server(() => {
    sign_in(["ann", "bo"])
    expect send("bo", "KEY") == "OK central"
    expect send("spare", "{sign_in_line("bo")}\nUNKEY\nKEY") == "OK\nOK\nOK central"
    close("bo")
    wait(100ms)
    expect status("keyed") == "central:bo"
    close("spare")
    wait(100ms)
    expect status("keyed") == "-"
  })
}

// ## The time-out

test "a stuck key times out after a minute, whatever the date does, and reconnecting doesn't help" {
  with_server(() => {
    sign_in(["ann", "bo"])
    expect send("bo", "KEY") == "OK central"
    move_clock(-1h)
    wait(59s)
    expect send("bo", "KEY") == "ERR keyed"
    wait(1s)
    expect receive("bo") == "TIMEOUT central\n"
    expect status("keyed") == "-" and status("timed_out") == "central:bo"

    close("bo")
    sign_in(["bo"])
    expect send("bo", "KEY") == "ERR timed_out"
    expect send("bo", "UNKEY") == "OK" and send("bo", "KEY") == "OK central"
  })
}

test "a key times out even if its console has stopped reading" {
  with_server(() => {
    sign_in(["ann", "bo"])
    expect send("bo", "KEY") == "OK central"
    wait(30s)
    stop_reading("bo")
    wait(29s)
    expect status("keyed") == "central:bo"
    wait(1s)
    expect status("timed_out") == "central:bo" and send("ann", "KEY") == "OK central"
  })
}

test "each console is told of its own time-out, while another is on the air" {
  with_server(() => {
    sign_in(["ann", "bo", "cy"])
    expect send("bo", "KEY north") == "OK north"
    wait(10s)
    expect send("cy", "KEY south") == "OK south"
    wait(50s)
    expect receive("bo") == "TIMEOUT north\n" and receive("cy") == ""
    wait(10s)
    expect receive("cy") == "TIMEOUT south\n" and receive("bo") == ""
    expect send("bo", "UNKEY") == "OK" and status("timed_out") == "south:cy"
  })
}

test "a server that was frozen for a while doesn't give a key longer" {
  with_server(() => {
    sign_in(["bo"])
    expect send("bo", "KEY") == "OK central"
    scenarios.main_host().pause(50s)
    wait(59s)
    expect receive("bo") == ""
    wait(1s)
    expect receive("bo") == "TIMEOUT central\n"
  })
}

test "a console is told of a time-out that its UNKEY only just missed" {
  with_server(() => {
    sign_in(["bo"])
    expect send("bo", "KEY") == "OK central"
    wait(59s)
    scenarios.main_host().pause(2s)
    _ = send("bo", "UNKEY")
    wait(2s)
    expect receive("bo") == "TIMEOUT central\nOK\n"
  })
}

test "a slow connection is told of its time-out, though another has unkeyed since" {
  with_server(() => {
    sign_in(["bo"])
    expect send("bo", "KEY") == "OK central"
    wait(30s)
    stop_reading("bo")
    wait(31s)
    expect send("spare", "{sign_in_line("bo")}\nUNKEY") == "OK\nOK"
    expect receive("bo").count("TIMEOUT central\n") == 1
  })
}

// ## Keys on a bad link

// Ann keys as the timeline starts, and her link breaks in that frame.
fn interrupted_key(frame: Int) -> Timeline {
  sign_in(["ann"])
  timeline = Timeline()
  expect timeline.send(0, "ann", "KEY") == "OK central"
  timeline.break_link(frame)
  timeline
}

test "a key that's pressed again after a short break has only the time that was left" {
  with_server(county: hasty_county(), () => {
    timeline = interrupted_key(15)
    expect timeline.send(18, "ann", "KEY north") == "OK north"
    expect timeline.await_timeout("ann", "north") == 23
    expect send("ann", "KEY") == "ERR timed_out"
    expect logged_calls() == [
      "1 TX frames=15 transmitter=central console=ann ended=disconnected",
      "2 TX frames=5 transmitter=north console=ann ended=timed_out",
    ]

    expect timeline.send(30, "ann", "UNKEY\nKEY") == "OK\nOK central"
    expect timeline.await_timeout("ann", "central") == 50
  })
}

test "a key's time carries on through several breaks" {
  with_server(county: hasty_county(), () => {
    timeline = interrupted_key(8)
    expect timeline.send(40, "ann", "KEY") == "OK central"
    timeline.break_link(48)
    expect timeline.send(80, "ann", "KEY") == "OK central"
    expect timeline.await_timeout("ann", "central") == 84
  })
}

test "a break of fifty frames gives a key its full time again, and a shorter one doesn't" {
  with_server(county: hasty_county(), () => {
    (keyed, cut_off) = each((64, 69), (65, 85))
    timeline = interrupted_key(15)
    expect timeline.send(keyed, "ann", "KEY") == "OK central"
    expect timeline.await_timeout("ann", "central") == cut_off
  })
}

test "an UNKEY from any of the console's connections gives a key its full time again" {
  with_server(county: hasty_county(), () => {
    sign_in_on("spare", "ann")
    timeline = interrupted_key(15)
    expect timeline.send(17, each("ann", "spare"), "UNKEY") == "OK"
    expect timeline.send(18, "ann", "KEY") == "OK central"
    expect timeline.await_timeout("ann", "central") == 38
  })
}

test "a restart gives a key its full time again" {
  with_server(county: hasty_county(), () => {
    _ = interrupted_key(15)
    send_sigterm()
    start_again()
    timeline = Timeline()
    expect timeline.send(0, "ann", "KEY") == "OK central"
    expect timeline.await_timeout("ann", "central") == 20
  })
}

test "another console has its full time during a break, and a refused KEY changes nothing" {
  with_server(county: hasty_county(), () => {
    sign_in(["bo"])
    timeline = interrupted_key(15)
    expect timeline.send(16, "bo", "KEY") == "OK central"
    expect timeline.send(20, "ann", "KEY") == "ERR busy"
    expect timeline.await_timeout("bo", "central") == 36
    expect timeline.send(40, "ann", "KEY") == "OK central"
    expect timeline.await_timeout("ann", "central") == 45
  })
}

test "a line that's too long is a break like any other" {
  with_server(county: hasty_county(), () => {
    sign_in(["ann", "bo"])
    timeline = Timeline()
    expect timeline.send(0, "bo", "KEY") == "OK central"
    timeline.wait_until(15)
    send_too_long_a_line("bo")
    close("bo")
    sign_in(["bo"])
    expect timeline.send(20, "bo", "KEY") == "OK central"
    expect timeline.await_timeout("bo", "central") == 25
  })
}
