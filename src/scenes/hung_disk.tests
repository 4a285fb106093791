// The radios and the log while the disk doesn't answer.
import tasks
import server/scenarios { set_disk_fault, wait }
import /src/county { County, Tuning }
import /src/fixtures { sample_county }
import ./helpers/client {
  exchange, logged_calls, receive, send, send_without_waiting, sign_in, status,
}
import ./helpers/server { console_names, hang_disk, with_server }

with scenarios

test "a key times out on time while a save hangs" {
  with_server(() => {
    sign_in(["ann", "bo"])
    expect send("bo", "KEY") == "OK central"
    wait(55s)
    set_disk_fault(:slow(20s))
    expect send("ann", "DISABLE town") == "OK"
    wait(5s)
    expect receive("bo") == "TIMEOUT central\n"
  })
}

test "the radios work, and a key times out on time, while the disk doesn't answer at all" {
  with_server(() => {
    sign_in(["ann", "bo", "lake"])
    expect send("bo", "KEY") == "OK central"
    hang_disk()
    wait(45s)
    _ = send("lake", "REPORT now 70x20")
    wait(1s)
    selected = status("selected")
    wait(4s)
    notice = receive("bo")
    set_disk_fault(:ok)
    expect (selected, notice) == ("lake", "TIMEOUT central\n")

    wait(1s)
    expect logged_calls() == [
      "1 RX frames=20 sites=lake:20:best",
      "2 TX frames=600 transmitter=central console=bo ended=timed_out",
    ]
  })
}

test "a read of the log doesn't hold up a console's UNKEY while the disk doesn't answer" {
  with_server(() => {
    sign_in(["bo"])
    expect send("bo", "KEY") == "OK central"
    hang_disk()
    replies = exchange("bo", "CALLS\nUNKEY\n", 2s)
    set_disk_fault(:ok)
    expect replies == "ERR down\nOK\n"
  })
}

test "a console that polls the log through a hang is off the air two seconds after its UNKEY" {
  with_server(() => {
    sign_in(["ann", "bo"])
    hang_disk()
    expect send("ann", "DISABLE quarry") == "OK"
    var replies = send_without_waiting("ann", "KEY north\n")
    for _ in 0..10 {
      replies.add(send_without_waiting("ann", "STATUS\nCALLS\n"))
      wait(500ms)
    }

    replies.add(send_without_waiting("ann", "UNKEY\n"))
    wait(2s)
    keyed = send("bo", "KEY central")
    replies.add(receive("ann"))
    set_disk_fault(:ok)
    expect keyed == "OK central"
    expect replies.lines().map(line => line.cut('=').0).join(",")
      == "OK north,{"OK frame,ERR down,".repeat(10)}OK"

    expect scenarios.becomes_true(1s, () => status("unsaved") == "0")
    [reply] = logged_calls() else panic("there should be one call")
    expect reply.ends_with(" transmitter=north console=ann ended=unkeyed")
  })
}

test "a time-out isn't held up behind reads of the log while the disk hangs" {
  county = County { ..sample_county(), tuning: Tuning { key_timeout_frames: 30 } }
  with_server(county: county, () => {
    sign_in(["ann"])
    hang_disk()
    sent = Clock.now()
    replies = exchange("ann", "KEY north\n{"CALLS\n".repeat(6)}", 2s)
    wait(sent + 2.8s - Clock.now())
    early = receive("ann", 50ms)
    notice = receive("ann", 200ms)
    set_disk_fault(:ok)
    expect (replies, early, notice) == ("OK north\n{"ERR down\n".repeat(6)}", "", "TIMEOUT north\n")
  })
}

// Each kind of request, and how its reply begins while the disk hangs.
table Poll | request: Str   | reply: Str {
  latest   | "CALLS"        | "ERR down"
  oldest   | "CALLS 0"      | "ERR down"
  status   | "STATUS"       | "OK frame="
  control  | "DISABLE lake" | "OK"
  unkey    | "UNKEY"        | "OK"
  cancel   | "CANCEL 1"     | "ERR no_such_page"
}

type Repeats = Int where 1 <= it <= 40
type Seconds = Int where 0 <= it <= 5

// Requests that a console sends in one write, and how long it's quiet after their replies.
data Burst { polls: [Poll; 3], repeats: Repeats, rest: Seconds }

// Returns how long the console waited for its replies in all, or none if any was wrong or missing.
fn time_spent_waiting(console: Str, bursts: [Burst]) -> Duration? {
  var waited = 0s
  for burst in bursts {
    polls = List.filled_by(3 * burst.repeats, at => burst.polls[at % 3])
    requests = polls.map(poll => "{poll.request}\n").join("")
    sent = Clock.now()
    replies = scenarios
      .write_bytes_until(console, requests, 3s, reply => {
        reply.bytes().count(byte => byte == '\n') == polls.size
      })
      .bytes()
      .utf8_lossy()

    waited += Clock.now() - sent - 100ms  // A read returns a frame after the last byte.
    lines = replies.lines()
    if lines.size != polls.size { return none }
    for at, poll in polls {
      if not lines[at].starts_with(poll.reply) { return none }
    }

    wait(1s * burst.rest)
  }

  waited
}

test "whatever consoles send, a hang delays each by under two seconds, and then the log is back" (
  hangs: [[[Burst; 3]; 2]; 2],
) {
  set_time_limit(120s)
  with_server(() => {
    sign_in(["ann", "bo"])
    for scripts in hangs {
      hang_disk()
      waits = tasks.map_index(2, n => time_spent_waiting(console_names[n], scripts[n]))
      set_disk_fault(:ok)
      expect waits.all(waited => waited is some(total) and total < 2s)

      wait(1.1s)  // The simulated disk takes up to a second to let a stalled call go.
      expect send("ann", "CALLS\n".repeat(99) + "CALLS") == "OK 0\n".repeat(99) + "OK 0"
    }
  })
}
