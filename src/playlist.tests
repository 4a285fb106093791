import ./fixtures { sample_county }

// Ann's pages of two frames each, numbered from 1.
fn playlist_of(pages: [List<Name>]) -> Playlist {
  var playlist = Playlist(Frozen.of(Coverage(sample_county().overlaps)))
  for at, transmitters in pages { playlist.add(short_page(at + 1, "ann"), transmitters) }
  playlist
}

fn short_page(number: PageNumber, console: Name) -> Page {
  Page { number, kind: :routine, console, frames: 2 }
}

// What's on the air in each of the next frames.
fn Playlist.play(edit self, frames: Size, reserved: List<Name> = []) -> List<Text> {
  List.filled_by(frames, _ => {
    _ = @tick()
    @start_turns(Set.of(reserved))
    @on_air.map(turn => "{turn.transmitter}:{turn.page.number}").join(",")
  })
}

test "a page's transmitters take turns where they overlap, and play together where they don't" {
  var playlist = playlist_of([["central", "north", "south"]])
  expect playlist.play(5) == ["central:1", "central:1", "north:1,south:1", "north:1,south:1", ""]
  expect playlist.unfinished.is_empty()
}

test "a newer page goes ahead only where it clashes with no older one that's waiting" {
  var held_up = playlist_of([["central"], ["south"]]), clear = playlist_of([["north"], ["south"]])
  expect held_up.play(3, reserved: ["north"]) == ["", "", ""]
  expect held_up.play(3) == ["central:1", "central:1", "south:2"]
  expect clear.play(3, reserved: ["north"]) == ["south:2", "south:2", ""]
}

test "each console may have eight unfinished pages" {
  var playlist = playlist_of(List.filled(8, ["north"]))
  _ = playlist.play(2)
  expect playlist.add(short_page(9, "ann"), ["south"]) fails Rejection.queue_full
  expect playlist.add(short_page(9, "bo"), ["south"]) succeeds
  _ = playlist.play(1)
  expect playlist.add(short_page(10, "ann"), ["south"]) succeeds
}
