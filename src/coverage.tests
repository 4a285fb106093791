import ./fixtures { sample_county }

fn clashing_with(others: List<Name>) -> List<Name> {
  county = sample_county()
  county.transmitters.filter(name => Coverage(county.overlaps).clashes(name, Set.of(others)))
}

test "a transmitter clashes with itself and its neighbors, and not with theirs" {
  expect clashing_with([]) == []
  expect clashing_with(["north"]) == ["central", "north"]
  expect clashing_with(["south"]) == ["central", "south"]
  expect clashing_with(["central"]) == ["central", "north", "south"]
  expect clashing_with(["north", "south"]) == ["central", "north", "south"]
}
