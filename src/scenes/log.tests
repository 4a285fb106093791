// What the log says, and how it's listed.
import tasks
import time
import server/scenarios { power_loss, wait }
import ./helpers/client { current_frame, logged_calls, report, send, sign_in, tap_entry, tap_key }
import ./helpers/server { site_names, start_again, with_server }

with scenarios

test "the log says which sites carried a call and when, and survives a power failure" {
  with_server(() => {
    sign_in(["ann", "ridge", "lake"])
    first = current_frame() + 50
    expected_start = Clock.now() + 5s
    report("ridge", "80x20 40x20", from: first)
    report("lake", "60x40", from: first)
    wait(12s)
    expect logged_calls() == ["1 RX frames=40 sites=ridge:24:best,lake:16:better"]
    shown = send("ann", "CALLS")
    started = time.parse(shown.words().list()[3]) else panic("the call has no time")
    expect (started - expected_start).abs() <= 200ms

    power_loss()
    start_again()
    expect send("ann", "CALLS") == shown
    tap_key("ann")
    wait(1s)
    expect logged_calls("CALLS 1") == [tap_entry(2)]
  })
}

type SampleSite = Int where 0 <= it < 4
type FewFrames = Int where 1 <= it <= 12

// One site hears the caller for some frames, and then none does for some more.
data Hearing { site: SampleSite, frames: FewFrames, fade: FewFrames }

// The lines that the log should have, worked out from the hearings alone.
fn modeled_calls(hearings: [Hearing]) -> List<Text> {
  var lines = List<Text>(), carriers = List<SampleSite>(), frames = 0
  for at, hearing in hearings {
    carriers.grow_by(hearing.frames, hearing.site)
    frames += hearing.frames + hearing.fade
    if hearing.fade < 10 and at + 1 < hearings.size { continue }

    legs = carriers.chunks_by(site => site).map(leg => "{site_names[leg[0]]}:{leg.size}:best")
    lines.push("{lines.size + 1} RX frames={frames - hearing.fade} sites={legs.join(",")}")
    carriers.clear()
    frames = 0
  }

  lines
}

test "the log agrees with a model when all the sites report at once" (hearings: [Hearing; 8]) {
  with_server(() => {
    sign_in(["ann", "ridge", "quarry", "town", "lake"])
    first = current_frame() + 5
    _ = tasks.map_index(4, site => {
      runs = hearings.map(
        hearing => "{if hearing.site == site { 20 } else { 19 }}x{hearing.frames} 0x{hearing.fade}"
      )
      send(site_names[site], "REPORT {first} {runs.join(" ")}")
    })

    wait(22s)
    expect logged_calls() == modeled_calls(hearings)
  })
}

test "the log is read fifty calls at a time" {
  with_server(() => {
    sign_in(["ann"])
    expect logged_calls() == []
    for _ in 0..60 { tap_key("ann") }
    wait(1s)
    expect logged_calls() == List.filled_by(50, i => tap_entry(11 + i))
    expect logged_calls("CALLS 0") == List.filled_by(50, i => tap_entry(1 + i))
    expect logged_calls("CALLS 59") == [tap_entry(60)] and logged_calls("CALLS 99") == []
    expect send("ann", "CALLS -1") == "ERR bad"
  })
}

test "fifty of the longest calls can be listed at once" {
  with_server(() => {
    sign_in(["ann", "ridge", "lake"])
    first = current_frame() + 10
    for part in 0..8 {
      report("ridge", "90 0 80 0 ".repeat(100), from: first + 400 * part)
      report("lake", "0 90 0 80 ".repeat(100), from: first + 400 * part)
      wait(39s)
    }

    wait(10s)
    expect logged_calls().map(call => call.split(',').count()) == List.filled(50, 64)
  })
}
