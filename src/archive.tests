fn entry(frames: Size) -> Entry {
  Entry { started: Moment.epoch(), frames, traffic: :sent("ann", "north", :unkeyed) }
}

test "a save that's tried again adds only the calls that are new" {
  var archive = Archive {}
  archive.add_calls(0, [entry(10)])
  archive.add_calls(0, [entry(10), entry(20)])
  expect archive.calls.all().to_list() == [(1, entry(10)), (2, entry(20))]
}

test "a batch that's applied twice leaves the archive as its summary says" {
  var archive = Archive {}
  archive.add_calls(0, [entry(10)])
  summary = Summary { last_call: 2, last_page: 7, controls: Controls { forced: "lake" } }
  for _ in 0..2 { archive.apply(Batch { entries: [entry(20)], summary }) }
  expect archive.calls.all().to_list() == [(1, entry(10)), (2, entry(20))]
  expect archive.last_page == 7 and archive.controls == summary.controls
}

test "a logged call can't be changed or removed" {
  var before = Archive {}
  before.add_calls(0, [entry(10)])
  var after = copy before, tx = saved_state.fake_tx("", Moment.epoch())
  if each(true, false) { after.calls.put(1, entry(11)) } else { after.calls.remove(1) }
  saved_state.run_rules(before, after, edit tx)
  expect tx.broken_rule is not none
}

test "the latest page's number can't go down" {
  var tx = saved_state.fake_tx("", Moment.epoch())
  saved_state.run_rules(Archive { last_page: 2 }, Archive { last_page: 1 }, edit tx)
  expect tx.broken_rule is not none
}
