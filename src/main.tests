// These tests run the real main on a simulated network, disk and clock.
import tasks
import time
import server/scenarios { DiskFault, checkpoint, power_loss, send_sigterm, set_disk_fault, wait }
import ./county { County, Name, Tuning }
import ./fixtures { sample_county }
import ./scenes/helpers/client {
  current_frame, exchange, lake_health, logged_calls, receive, report, send, send_without_waiting,
  sign_in, status, tap_entry, tap_key,
}
import ./scenes/helpers/server {
  console_names, county_with, hang_disk, hasty_county, shut_down, site_names, start_again,
  with_server,
}
import ./scenes/helpers/timeline { Timeline, with_dispatchers }

with scenarios

test "a shutdown doesn't wait for an idle client" {
  with_server(() => {
    sign_in(["ann", "ridge"])
    since = checkpoint()
    send_sigterm()
    expect since.exit_codes() == [0]
    expect checkpoint().at - since.at < 1000
  })
}

// ## Transmitting

test "a key times out on time while a save hangs" {
  with_server(() => {
    sign_in(["ann", "bo"])
    expect send("bo", "KEY") == "OK central"
    wait(55s)
    set_disk_fault(:slow(20s))
    expect send("ann", "DISABLE town") == "OK"
    wait(5s)
    expect receive("bo") == "TIMEOUT central\n"
  })
}

test "the radios work, and a key times out on time, while the disk doesn't answer at all" {
  with_server(() => {
    sign_in(["ann", "bo", "lake"])
    expect send("bo", "KEY") == "OK central"
    hang_disk()
    wait(45s)
    _ = send("lake", "REPORT now 70x20")
    wait(1s)
    selected = status("selected")
    wait(4s)
    notice = receive("bo")
    set_disk_fault(:ok)
    expect (selected, notice) == ("lake", "TIMEOUT central\n")

    wait(1s)
    expect logged_calls() == [
      "1 RX frames=20 sites=lake:20:best",
      "2 TX frames=600 transmitter=central console=bo ended=timed_out",
    ]
  })
}

test "a read of the log doesn't hold up a console's UNKEY while the disk doesn't answer" {
  with_server(() => {
    sign_in(["bo"])
    expect send("bo", "KEY") == "OK central"
    hang_disk()
    replies = exchange("bo", "CALLS\nUNKEY\n", 2s)
    set_disk_fault(:ok)
    expect replies == "ERR down\nOK\n"
  })
}

test "a console that polls the log through a hang is off the air two seconds after its UNKEY" {
  with_server(() => {
    sign_in(["ann", "bo"])
    hang_disk()
    expect send("ann", "DISABLE quarry") == "OK"
    var replies = send_without_waiting("ann", "KEY north\n")
    for _ in 0..10 {
      replies.add(send_without_waiting("ann", "STATUS\nCALLS\n"))
      wait(500ms)
    }

    replies.add(send_without_waiting("ann", "UNKEY\n"))
    wait(2s)
    keyed = send("bo", "KEY central")
    replies.add(receive("ann"))
    set_disk_fault(:ok)
    expect keyed == "OK central"
    expect replies.lines().map(line => line.cut('=').0).join(",")
      == "OK north,{"OK frame,ERR down,".repeat(10)}OK"

    expect scenarios.becomes_true(1s, () => status("unsaved") == "0")
    [reply] = logged_calls() else panic("there should be one call")
    expect reply.ends_with(" transmitter=north console=ann ended=unkeyed")
  })
}

test "a time-out isn't held up behind reads of the log while the disk hangs" {
  county = County { ..sample_county(), tuning: Tuning { key_timeout_frames: 30 } }
  with_server(county: county, () => {
    sign_in(["ann"])
    hang_disk()
    sent = Clock.now()
    replies = exchange("ann", "KEY north\n{"CALLS\n".repeat(6)}", 2s)
    wait(sent + 2.8s - Clock.now())
    early = receive("ann", 50ms)
    notice = receive("ann", 200ms)
    set_disk_fault(:ok)
    expect (replies, early, notice) == ("OK north\n{"ERR down\n".repeat(6)}", "", "TIMEOUT north\n")
  })
}

// Each kind of request, and how its reply begins while the disk hangs.
table Poll | request: Str   | reply: Str {
  latest   | "CALLS"        | "ERR down"
  oldest   | "CALLS 0"      | "ERR down"
  status   | "STATUS"       | "OK frame="
  control  | "DISABLE lake" | "OK"
  unkey    | "UNKEY"        | "OK"
  cancel   | "CANCEL 1"     | "ERR no_such_page"
}

type Repeats = Int where 1 <= it <= 40
type Seconds = Int where 0 <= it <= 5

// Requests that a console sends in one write, and how long it's quiet after their replies.
data Burst { polls: [Poll; 3], repeats: Repeats, rest: Seconds }

// Returns how long the console waited for its replies in all, or none if any was wrong or missing.
fn time_spent_waiting(console: Str, bursts: [Burst]) -> Duration? {
  var waited = 0s
  for burst in bursts {
    polls = List.filled_by(3 * burst.repeats, at => burst.polls[at % 3])
    requests = polls.map(poll => "{poll.request}\n").join("")
    sent = Clock.now()
    replies = scenarios
      .write_bytes_until(console, requests, 3s, reply => {
        reply.bytes().count(byte => byte == '\n') == polls.size
      })
      .bytes()
      .utf8_lossy()

    waited += Clock.now() - sent - 100ms  // A read returns a frame after the last byte.
    lines = replies.lines()
    if lines.size != polls.size { return none }
    for at, poll in polls {
      if not lines[at].starts_with(poll.reply) { return none }
    }

    wait(1s * burst.rest)
  }

  waited
}

test "whatever consoles send, a hang delays each by under two seconds, and then the log is back" (
  hangs: [[[Burst; 3]; 2]; 2],
) {
  set_time_limit(120s)
  with_server(() => {
    sign_in(["ann", "bo"])
    for scripts in hangs {
      hang_disk()
      waits = tasks.map_index(2, n => time_spent_waiting(console_names[n], scripts[n]))
      set_disk_fault(:ok)
      expect waits.all(waited => waited is some(total) and total < 2s)

      wait(1.1s)  // The simulated disk takes up to a second to let a stalled call go.
      expect send("ann", "CALLS\n".repeat(99) + "CALLS") == "OK 0\n".repeat(99) + "OK 0"
    }
  })
}

// ## Pages

test "a shutdown logs the turn that it cuts short" {
  with_dispatchers(county: hasty_county(), timeline => {
    expect timeline.send(0, "ann", "ALERT 10\nPAGE 10") == "OK 1\nOK 2"
    timeline.wait_until(4)
    send_sigterm()
    start_again()
    expect logged_calls()
      == ["1 ALERT frames=3 transmitter=central console=ann page=1 ended=cancelled"]
  })
}

// ## Page numbers

// The lines of standard error that name an unfinished page.
fn unfinished_pages(since: scenarios.Checkpoint) -> List<Text> {
  since.log_lines().filter(line => line.contains("unfinished"))
}

test "a shutdown names the unfinished pages, and their numbers aren't given again" {
  with_server(() => {
    sign_in(["ann", "bo"])
    expect send("ann", "ALERT 100 north") == "OK 1" and send("bo", "ALERT 5 north") == "OK 2"
    wait(500ms)
    since = checkpoint()
    send_sigterm()
    expect since.exit_codes() == [0]
    expect unfinished_pages(since)
      == ["alert 1 from ann is unfinished", "alert 2 from bo is unfinished"]

    start_again()
    [turn] = logged_calls() else panic("there should be one entry")
    expect turn.starts_with("1 ALERT ") and turn.ends_with(" console=ann page=1 ended=cancelled")
    expect send("ann", "PAGE 5") == "OK 3"
  })
}

test "a page doesn't wait for the disk, and a shutdown names no page that has ended" {
  with_server(() => {
    sign_in(["ann", "bo"])
    hang_disk()
    replies = send("bo", "PAGE 1\nPAGE 100\nPAGE 100\nCANCEL 2")
    wait(1s)
    keyed = status("keyed")
    set_disk_fault(:ok)
    expect (replies, keyed) == ("OK 1\nOK 2\nOK 3\nOK", "central:3")

    since = checkpoint()
    send_sigterm()
    expect unfinished_pages(since) == ["routine page 3 from bo is unfinished"]
  })
}

// ## The log

test "the log says which sites carried a call and when, and survives a power failure" {
  with_server(() => {
    sign_in(["ann", "ridge", "lake"])
    first = current_frame() + 50
    expected_start = Clock.now() + 5s
    report("ridge", "80x20 40x20", from: first)
    report("lake", "60x40", from: first)
    wait(12s)
    expect logged_calls() == ["1 RX frames=40 sites=ridge:24:best,lake:16:better"]
    shown = send("ann", "CALLS")
    started = time.parse(shown.words().list()[3]) else panic("the call has no time")
    expect (started - expected_start).abs() <= 200ms

    power_loss()
    start_again()
    expect send("ann", "CALLS") == shown
    tap_key("ann")
    wait(1s)
    expect logged_calls("CALLS 1") == [tap_entry(2)]
  })
}

type SampleSite = Int where 0 <= it < 4
type FewFrames = Int where 1 <= it <= 12

// One site hears the caller for some frames, and then none does for some more.
data Turn { site: SampleSite, frames: FewFrames, fade: FewFrames }

// The lines that the log should have, worked out from the turns alone.
fn modeled_calls(turns: [Turn]) -> List<Text> {
  var lines = List<Text>(), carriers = List<SampleSite>(), frames = 0
  for at, turn in turns {
    carriers.grow_by(turn.frames, turn.site)
    frames += turn.frames + turn.fade
    if turn.fade < 10 and at + 1 < turns.size { continue }

    legs = carriers.chunks_by(site => site).map(leg => "{site_names[leg[0]]}:{leg.size}:best")
    lines.push("{lines.size + 1} RX frames={frames - turn.fade} sites={legs.join(",")}")
    carriers.clear()
    frames = 0
  }

  lines
}

test "the log agrees with a model when all the sites report at once" (turns: [Turn; 8]) {
  with_server(() => {
    sign_in(["ann", "ridge", "quarry", "town", "lake"])
    first = current_frame() + 5
    _ = tasks.map_index(4, site => {
      runs =
        turns.map(turn => "{if turn.site == site { 20 } else { 19 }}x{turn.frames} 0x{turn.fade}")
      send(site_names[site], "REPORT {first} {runs.join(" ")}")
    })

    wait(22s)
    expect logged_calls() == modeled_calls(turns)
  })
}

test "the log is read fifty calls at a time" {
  with_server(() => {
    sign_in(["ann"])
    expect logged_calls() == []
    for _ in 0..60 { tap_key("ann") }
    wait(1s)
    expect logged_calls() == List.filled_by(50, i => tap_entry(11 + i))
    expect logged_calls("CALLS 0") == List.filled_by(50, i => tap_entry(1 + i))
    expect logged_calls("CALLS 59") == [tap_entry(60)] and logged_calls("CALLS 99") == []
    expect send("ann", "CALLS -1") == "ERR bad"
  })
}

test "a full page of the longest calls can be read" {
  with_server(() => {
    sign_in(["ann", "ridge", "lake"])
    first = current_frame() + 10
    for part in 0..8 {
      report("ridge", "90 0 80 0 ".repeat(100), from: first + 400 * part)
      report("lake", "0 90 0 80 ".repeat(100), from: first + 400 * part)
      wait(39s)
    }

    wait(10s)
    expect logged_calls().map(call => call.split(',').count()) == List.filled(50, 64)
  })
}

test "a shutdown logs the calls that it cuts short" {
  with_server(() => {
    sign_in(["ann", "lake"])
    report("lake", "70x100")
    wait(1s)
    expect send("ann", "KEY") == "OK south"
    send_sigterm()
    start_again()
    [reply, call] = logged_calls() else panic("there should be two calls")
    expect reply.ends_with("transmitter=south console=ann ended=disconnected")
    expect call.contains("sites=lake:")
  })
}

test "the radios work while the disk is full, and their calls are logged afterward" {
  with_server(() => {
    sign_in(["ann", "lake"])
    set_disk_fault(:full)
    tap_key("ann")
    report("lake", "70x20")
    wait(1s)
    expect status("selected") == "lake"
    wait(5s)
    expect status("unsaved") == "2" and logged_calls() == []

    set_disk_fault(:ok)
    wait(30s)
    expect logged_calls() == [tap_entry(1), "2 RX frames=20 sites=lake:20:best"]
    expect status("unsaved") == "0" and status("lost") == "0"
  })
}

test "calls that end while a save is slow or failing are logged once each, with their own times" {
  with_server(() => {
    sign_in(["ann", "lake"])
    set_disk_fault(each(DiskFault.slow(5s), :slow(45s), :error, :full))
    report("lake", "70x1 0x19 70x2 0x18 70x3 0x17 70x4 0x16 70x5")
    wait(40s)
    set_disk_fault(:ok)
    wait(60s)
    report("lake", "70x6")
    wait(3s)
    expect logged_calls() == [1, 2, 3, 4, 5, 6].map(n => "{n} RX frames={n} sites=lake:{n}:best")
    expect status("unsaved") == "0" and status("lost") == "0"

    // Each time comes from two clocks, which are read some microseconds apart.
    starts = send("ann", "CALLS").words().filter_map(word => time.parse(word))
    for call in 1..5 { expect (starts[call] - starts[call - 1] - 2s).abs() < 1ms }
  })
}

// A shutdown makes the save in progress fail though it works, and then saves once more.
test "a save that only seemed to fail doesn't log its call twice" {
  with_server(() => {
    sign_in(["ann"])
    set_disk_fault(:slow(800ms))
    tap_key("ann")
    wait(100ms)
    since = checkpoint()
    send_sigterm()
    expect since.was_logged("can't save, with 1 calls waiting")
    set_disk_fault(:ok)
    start_again()
    expect logged_calls() == [tap_entry(1)]
  })
}

test "a shutdown's last save doesn't wait behind a slow one" {
  with_server(() => {
    sign_in(["ann"])
    wait(3s)
    (sync_time, exit_code) = each((800ms, 0), (3s, 1), (20s, 1))
    set_disk_fault(:slow(sync_time))
    tap_key("ann")
    wait(200ms)
    tap_key("ann")
    expect shut_down().0 == [exit_code]
    set_disk_fault(:ok)
    start_again()
    expect logged_calls() == [tap_entry(1), tap_entry(2)]
  })
}

test "a save that only seemed to fail doesn't bring back a control that was undone" {
  with_server(() => {
    sign_in(["ann"])
    set_disk_fault(:slow(800ms))
    expect send("ann", "DISABLE lake") == "OK"
    wait(100ms)
    expect send("ann", "ENABLE lake") == "OK"
    since = checkpoint()
    send_sigterm()
    expect since.was_logged("can't save, with 0 calls waiting")
    set_disk_fault(:ok)
    start_again()
    expect send("ann", "SITES").contains("lake transmitter=south health=ok")
  })
}

// This runs many times, with a crash, a power loss or a disk failure at each write in turn.
test "whatever fails, a call that was shown is kept, and none is logged twice" {
  with_server(() => {
    sign_in(["ann"])
    shown = simulate(() => {
      tap_key("ann")
      wait(300ms)
      send("ann", "CALLS")
    })

    wait(10s)
    power_loss()
    start_again()
    expect logged_calls().size <= 1
    if shown.starts_with("OK 1") { expect send("ann", "CALLS") == shown }
  })
}

// ## Shutting down on a bad disk

fn key_and_disable_lake() {
  timeline = Timeline()
  expect timeline.send(0, "ann", "KEY north") == "OK north"
  expect timeline.send(3, "ann", "UNKEY\nDISABLE lake") == "OK\nOK"
}

fn is_lake_disabled() -> Bool { lake_health(send("ann", "SITES")) == ["disabled"] }

test "a shutdown that may have lost a call and a control says so, and exits with 1" {
  with_server(() => {
    sign_in(["ann"])
    set_disk_fault(each(DiskFault.full, :error, :slow(3s)))
    key_and_disable_lake()
    expect shut_down() == ([1], ["1 call and the controls may be lost"])
  })
}

test "a shutdown doesn't wait for a disk that hangs, and doubts only what has changed" {
  with_server(() => {
    sign_in(["ann"])
    hang_disk()
    (requests, losses) = each<(Text, List<Text>)>(
      ("KEY", ["1 call may be lost, but the controls are saved"]),
      ("FORCE lake", ["0 calls and the controls may be lost"]),
      (
        "PAGE 5\nCANCEL 1",
        ["0 calls may be lost, but the controls are saved", "the latest page number may be lost"],
      ),
    )
    _ = send("ann", requests)
    began = Clock.now()
    outcome = shut_down()
    set_disk_fault(:ok)
    expect outcome == ([1], losses) and Clock.now() - began < 2.5s
  })
}

test "a shutdown counts the calls that a full queue turned away, unless a save has worked since" {
  set_time_limit(120s)
  hills = List.filled_by(100, n => Name("hill-{n}"))
  with_server(county: county_with(hills), () => {
    sign_in(["ann"])
    set_disk_fault(:error)
    for _ in 0..101 {
      _ = send("ann", "PAGE 1 {hills.join(" ")}")
      wait(100ms)
    }

    expect status("unsaved") == "10000" and status("lost") == "100"
    if each(true, false) {
      expect shut_down()
        == (
          [1],
          [
            "10100 calls may be lost, but the controls are saved",
            "the latest page number may be lost",
          ],
        )
    } else {
      set_disk_fault(:ok)
      wait(10s)
      expect shut_down() == ([0], [])
    }
  })
}

test "a shutdown exits with 0 if the disk has recovered" {
  with_server(() => {
    sign_in(["ann"])
    set_disk_fault(each(DiskFault.full, :error))
    key_and_disable_lake()
    wait(1s)
    set_disk_fault(:ok)
    expect scenarios.becomes_true(10s, () => status("unsaved") == "0")
    expect shut_down() == ([0], [])
    start_again()
    expect logged_calls() == ["1 TX frames=3 transmitter=north console=ann ended=unkeyed"]
    expect is_lake_disabled()
  })
}

type DiskState = sound | full | failing | slow | very_slow
type Deed = tap | disable | enable | page | rest | disk(DiskState)

table fault_of(state: DiskState) -> DiskFault {
  :sound     => :ok
  :full      => :full
  :failing   => :error
  :slow      => :slow(800ms)
  :very_slow => :slow(3s)
}

test "whatever the disk does, a shutdown loses nothing that it doesn't own up to" (
  deeds: [Deed; 8],
  recovers: Bool,
) {
  set_time_limit(120s)
  with_server(() => {
    sign_in(["ann"])
    var taps = 0, pages = 0, is_disabled = false
    for deed in deeds {
      match deed {
        :tap => {
          tap_key("ann")
          taps += 1
        }
        :disable | :enable => {
          expect send("ann", "{deed.name.upper_ascii()} lake") == "OK"
          is_disabled = deed is :disable
        }
        :page => {
          pages += 1
          expect send("ann", "PAGE 5\nCANCEL {pages}") == "OK {pages}\nOK"
        }
        :rest => wait(2s)
        :disk(state) => set_disk_fault(fault_of(state), optional: true)
      }
    }

    if recovers {
      set_disk_fault(:ok)
      wait(30s)
    }

    began = Clock.now()
    (codes, losses) = shut_down()
    expect codes == if losses.is_empty() { [0] } else { [1] }
    expect losses.is_empty() or (not recovers and Clock.now() - began < 2.5s)

    set_disk_fault(:ok)
    scenarios.main_host().edit_disk(disk => disk.restart(0))  // The power fails too.
    start_again()
    said = losses.join("")
    missing = taps - logged_calls().count(line => line.contains(" TX "))
    expect 0 <= missing <= (said.cut(' ').0.to_int() else 0)
    expect is_lake_disabled() == is_disabled or said.contains("the controls may be lost")
    expect send("ann", "PAGE 5") == "OK {pages + 1}" or said.contains("page number may be lost")
  })
}
