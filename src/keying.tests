import ./fixtures { sample_county }

fn sample_keying() -> Keying {
  Keying(Frozen.of(Coverage(sample_county().overlaps)), timeout: 3)
}

test "two consoles can be on the air together only where coverage doesn't overlap" {
  (first, second) = (each("north", "central", "south"), each("north", "central", "south"))
  var keying = sample_keying()
  _ = keying.press("ann", first, false)
  if (first, second) is ("north", "south") | ("south", "north") {
    expect keying.press("bo", second, false).transmitter == second
  } else {
    expect keying.press("bo", second, false) fails Rejection.busy
  }
}

test "a transmitter is free once every key that blocks it is released" {
  var keying = sample_keying()
  north = keying.press("ann", "north", false)
  south = keying.press("bo", "south", false)
  expect keying.release("cy") is none
  expect keying.release("ann") == north
  expect keying.press("cy", "central", false) fails Rejection.busy
  expect keying.release("bo") == south
  expect keying.press("cy", "central", false).transmitter == "central"
}

test "a key that's pressed over and over times out, and stays off until it's released" {
  var keying = sample_keying()
  stuck = keying.press("ann", "north", false)
  for _ in 0..2 {
    expect keying.tick() == []
    expect keying.press("ann", "south", false) fails Rejection.keyed
  }

  expect keying.tick() == [stuck] and keying.on_air == []
  expect keying.press("ann", "south", false) fails Rejection.timed_out
  expect keying.press("bo", "north", false).since == 3
  expect keying.release("ann") is none
  expect keying.press("ann", "south", false).id != stuck.id
}

test "a key can move to a transmitter that overlaps its own, but not another console's" {
  var keying = sample_keying()
  north = keying.press("ann", "north", false)
  south = keying.press("bo", "south", false)
  expect keying.move("ann", each("central", "south"), false) fails Rejection.busy
  expect keying.on_air == [north, south]
  _ = keying.release("bo")
  expect keying.move("ann", "central", false) == north
  expect keying.press("bo", "south", false) fails Rejection.busy
}

test "a key that's moved in every frame times out on time, and then can't be moved" {
  var keying = sample_keying()
  stuck = keying.press("ann", "north", false)
  for transmitter in ["south", "central"] {
    expect keying.tick() == []
    _ = keying.move("ann", Name(transmitter), false)
  }

  expect keying.tick() == [Key { ..stuck, transmitter: "central", since: 2 }]
  expect keying.move("ann", "north", false) fails Rejection.not_keyed
}
