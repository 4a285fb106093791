// With so few qualities, a signal often leaves one band while it stays in another.
type Wobble = Int where 0 <= it <= 4

test "a receiver sticks and comes back by its last four frames alone" (wobbles: [Wobble; 12]) {
  tuning = Tuning { usable_quality: 1, flat_band: each(0, 2, 100), stuck_frames: 4 }
  base = each(1, 96)
  var run = FlatRun()
  for at, wobble in wobbles {
    was_stuck = run.is_stuck(tuning)
    run = run.after(base + wobble, tuning)
    latest = wobbles[..at + 1].last_items(4).sorted()
    expect run.is_stuck(tuning) == (latest.size == 4 and latest[3] - latest[0] <= tuning.flat_band)
    if was_stuck and not run.is_stuck(tuning) { return }
  }
}
