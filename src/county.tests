import ./fixtures { sample_county }

fn validate_after(change: fn(edit County)) {
  var county = sample_county()
  change(edit county)
  county.validate()
}

test "the sample county is valid" { sample_county().validate() }

test "a county whose names don't add up is refused" {
  expect validate_after(county => county.sites.clear()) fails Mistake.no_sites
  expect validate_after(county => county.sites[1].name = "ridge") fails Mistake.repeated_site(
    "ridge"
  )
  expect validate_after(
    county => county.transmitters.push("north")
  ) fails Mistake.repeated_transmitter("north")
  expect validate_after(
    county => county.sites[0].transmitter = "east"
  ) fails Mistake.unknown_transmitter("east")
  expect validate_after(
    county => county.overlaps.push(("north", "suoth"))
  ) fails Mistake.unknown_transmitter("suoth")
  expect validate_after(
    county => county.overlaps.push(("north", "north"))
  ) fails Mistake.overlaps_itself("north")
}

test "an overlap whose first name is misspelled is refused too" {
  expect validate_after(
    county => county.overlaps.push(("nroth", "south"))
  ) fails Mistake.unknown_transmitter("nroth")
}

test "a county with no tuning gets the defaults that README.md gives" {
  expect sample_county().tuning == Tuning {
    align_frames: 3,
    usable_quality: 20,
    margin: 10,
    hold_frames: 5,
    flat_band: 4,
    stuck_frames: 300,
    call_gap_frames: 10,
    key_timeout_frames: 600,
  }
}

test "the file's tuning changes just the settings that it names" {
  file = """
    \{
      "transmitters": [], "overlaps": [], "sites": [],
      "tuning": \{ "stuck_frames": 20, "key_timeout_frames": 30 }
    }
    """
  expect json.decode<County>(file).tuning == Tuning { stuck_frames: 20, key_timeout_frames: 30 }
}

test "a name is one short word" {
  expect is_name(each("a", "Hill-2"))
  expect not is_name(each("", "-", "2nd", "big hill", "a=b", "a,b", "é"))
  expect is_name("a".repeat(32)) and not is_name("a".repeat(33))
}
