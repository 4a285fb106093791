const tuning = Tuning {
  usable_quality: 20,
  margin: 10,
  hold_frames: 3,
  flat_band: 4,
  stuck_frames: 8,
}

// Votes on frames such as "50 70 -, 50 65 0", where a dash is a missing report. Returns the site
// that was selected in each, as a letter, or a dot if there was none.
fn Voter.play(edit self, frames: Str) -> Text {
  var selected = ""
  for frame in frames.split(',') {
    @vote(frame.words().map(word => Quality.of(try word.to_int())))
    selected.add(if @selection is some(selection) { ["a", "b", "c"][selection.site] } else { "." })
  }

  selected
}

fn play(frames: Str) -> Text {
  var voter = Voter(3, tuning)
  voter.play(frames)
}

test "the clearest usable signal is selected at once" {
  expect play("0 - 19, 20 - 19, - - -, 30 70 50") == ".a.b"
}

test "a tie goes to the site that's listed first, and never unseats the selected site" {
  expect play("0 50 50, 50 50 50, 50 50 50, 50 50 50") == "bbbb"
}

test "a rival takes over once it has been better by the margin for the hold time" {
  expect play("50 0 0, 50 60 0, 50 60 0, 50 60 0") == "aaab"
  expect play("50 0 0, 50 59 0, 50 59 0, 50 59 0, 50 59 0") == "aaaaa"
}

test "a rival that dips or misses a report starts again" {
  dip = each("59", "-")
  expect play("50 0 0, 50 99 0, 50 99 0, 50 {dip} 0, 50 99 0, 50 99 0, 50 99 0") == "aaaaaab"
}

test "two rivals can't pool their leads" {
  expect play("50 0 0, 50 90 0, 50 90 0, 50 0 90, 50 0 90, 50 90 0") == "aaaaaa"
}

test "the clearest rival with a full lead wins, and the others start again" {
  expect play("50 0 0, 50 60 70, 50 60 70, 50 60 70") == "aaac"
  expect play("50 0 0, 50 60 0, 50 60 90, 50 60 90, 50 60 90, 50 60 90, 50 60 90") == "aaabbbc"
}

test "when the selected site drops out, the best of the rest takes over at once" {
  expect play("90 30 40, {each("19", "-")} 30 40") == "ac"
}

test "each selection has its reason" {
  var voter = Voter(3, tuning)
  expect voter.play("50 0 0, 50 60 0") == "aa" and voter.selection?.reason == :best
  expect voter.play("50 60 0, 50 60 0") == "ab" and voter.selection?.reason == :better
  expect voter.play("50 0 0") == "a" and voter.selection?.reason == :fallback
}

fn times(count: Size, frames: Str) -> Text { List.filled(count, frames).join(",") }

test "a flat carrier is sidelined, and the weaker call beneath it is heard" {
  expect play(times(5, "90 30 0, 94 40 0")) == "aaaaaaabbb"
}

test "a lone carrier leaves nothing selected" { expect play(times(9, "90 0 0")) == "aaaaaaa.." }

test "what was heard just before a carrier doesn't buy it more time" {
  expect play("86 0 0, {times(6, "90 0 0")}, {times(3, "91 0 0")}") == "aaaaaaaa.."
}

test "a long call that wanders is never sidelined" {
  expect play(times(500, "90 0 0, 95 0 0")) == "a".repeat(1000)
}

test "a carrier that flickers or loses reports is sidelined all the same" {
  expect play(times(9, "90 0 0, {each("0", "-")} 0 0")) == "a.a.a.a.a.a.a....."
}

test "a stuck receiver comes back as soon as its signal moves" {
  expect play("{times(9, "50 0 0")}, 54 0 0, 55 0 0") == "aaaaaaa...a"
}

test "a receiver that has come back takes the full time to be sidelined again" {
  carrier = "{times(7, "50 0 0")}, {times(3, "54 0 0")}"
  expect play("{carrier}, {times(8, "55 0 0")}") == "aaaaaaa...aaaaaaa."
}

test "a stuck receiver comes back after a second of quiet" {
  var voter = Voter(3, tuning)
  expect voter.play("{times(8, "50 0 0")}, {times(9, "0 0 0")}, 50 0 0").ends_with(".")
  expect voter.play("{times(10, "0 0 0")}, 50 0 0").ends_with("a")
}

test "disabling the selected site moves the call at once, and enabling it doesn't move it back" {
  var voter = Voter(3, tuning)
  expect voter.play("90 30 40") == "a"
  voter.set_disabled(0, true)
  expect voter.selection == Selection { site: 2, reason: :fallback }
  voter.set_disabled(0, false)
  expect voter.play(times(3, "90 30 40")) == "cca"
}

test "a forced site wins while it hears anything usable, and never silences the others" {
  var voter = Voter(3, tuning)
  expect voter.play("90 30 0") == "a"
  voter.force(1)
  expect voter.selection == Selection { site: 1, reason: :forced }
  expect voter.play("{times(4, "90 30 0")}, 80 19 0, 90 20 0") == "bbbbab"
  voter.force(none)
  expect voter.play(times(3, "90 30 0")) == "bba"
}

test "a forced site that sticks is sidelined like any other" {
  var voter = Voter(3, tuning)
  voter.force(1)
  expect voter.play(times(5, "90 30 0, 80 30 0")) == "bbbbbbbaaa"
}

test "each force gives a dead carrier the full time once, and then the call beneath it is heard" {
  var voter = Voter(3, tuning)
  _ = voter.play(times(each(1, 7, 8, 30), "90 0 0"))
  for _ in 0..2 {
    voter.force(0)
    expect voter.selection == Selection { site: 0, reason: :forced }
    expect voter.play(times(6, "90 30 0, 90 40 0")) == "aaaaaaabbbbb" and voter.forced == 0
  }
}

test "disabling the forced site ends the force" {
  var voter = Voter(3, tuning)
  voter.force(1)
  voter.set_disabled(0, true)
  expect voter.forced == 1
  voter.set_disabled(1, true)
  expect voter.forced is none
}

// ## A plain model, which keeps no counts and looks back over all of the frames

// A missing report is -1.
type Model {
  frames: List<List<Int>> = [],
  disabled: List<Int> = [],
  forced: Int? = none,
  forced_at: [Size; 3] = [0; 3],  // Only the frames since a site was last forced can make it stuck.
  selected: Int? = none,
  selected_at: Size = 0,
}

fn Model.is_stuck(self, site: Int) -> Bool {
  var flat = List<Int>(), last_heard = 0
  for at, frame in @frames {
    if at < @forced_at[site] or frame[site] < 20 { continue }
    if at - last_heard > 10 { flat.clear() }
    while flat.last_items(7).any(earlier => (earlier - frame[site]).abs() > 4) {
      if flat.size >= 8 { flat.clear() } else { _ = flat.remove(0) }
    }

    flat.push(frame[site])
    last_heard = at
  }

  flat.size >= 8
}

fn Model.choice(self) -> Int? {
  latest = try @frames.last()
  able = [0, 1, 2]
    .filter(site => latest[site] >= 20 and not @disabled.has(site) and not @is_stuck(site))
    .sorted_by(site => -latest[site])
  if @forced is some(site) and able.has(site) { return site }
  current = @selected else return able.first()
  if not able.has(current) { return able.first() }

  recent = @frames[@selected_at..].last_items(3)
  able.first_where(site => {
    recent.count(frame => frame[site] >= frame[current] + 10) == 3
  }) else current
}

fn Model.choose(edit self) {
  choice = @choice()
  if choice != @selected { @selected_at = @frames.size }
  @selected = choice
}

type Few = Int where 0 <= it < 3

table Level | quality: Int {
  missing   | -1
  noise     | 19
  weak      | 20
  fair      | 24
  middling  | 27  // This shares one flat band with fair, and another with good.
  good      | 30
  clear     | 40
}

type Step = hear([Level; 3], repeats: Few) | set_disabled(Few, Bool) | force(Few?)

test "the voter agrees with the model" (steps: List<Step>) {
  set_time_limit(120s)
  var voter = Voter(3, tuning), model = Model {}
  for step in steps + steps + steps {  // so that a receiver has time to stick
    match step {
      :hear(levels, repeats) => for _ in 0..=repeats {
        voter.vote(levels.map(level => Quality.of(level.quality)))
        model.frames.push(levels.map(level => level.quality))
        model.choose()
      }
      :set_disabled(site, is_disabled) => {
        voter.set_disabled(site, is_disabled)
        model.disabled.retain(other => other != site)
        if is_disabled { model.disabled.push(site) }
        if is_disabled and model.forced == site { model.forced = none }
        model.choose()
      }
      :force(site) => {
        voter.force(site)
        model.forced = site
        if site is some(id) { model.forced_at[id] = model.frames.size }
        model.choose()
      }
    }

    expect voter.selection?.site == model.selected
  }
}
