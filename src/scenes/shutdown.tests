// What a shutdown ends, saves and says.
import server/scenarios { DiskFault, checkpoint, send_sigterm, set_disk_fault, wait }
import /src/county { Name }
import ./helpers/client {
  lake_health, logged_calls, report, send, sign_in, status, tap_entry, tap_key,
}
import ./helpers/server {
  county_with, hang_disk, hasty_county, shut_down, start_again, with_server,
}
import ./helpers/timeline { Timeline, with_dispatchers }

with scenarios

test "a shutdown doesn't wait for an idle client" {
  with_server(() => {
    sign_in(["ann", "ridge"])
    since = checkpoint()
    send_sigterm()
    expect since.exit_codes() == [0]
    expect checkpoint().at - since.at < 1000
  })
}

test "a shutdown logs the calls that it cuts short" {
  with_server(() => {
    sign_in(["ann", "lake"])
    report("lake", "70x100")
    wait(1s)
    expect send("ann", "KEY") == "OK south"
    send_sigterm()
    start_again()
    [reply, call] = logged_calls() else panic("there should be two calls")
    expect reply.ends_with("transmitter=south console=ann ended=disconnected")
    expect call.contains("sites=lake:")
  })
}

test "a shutdown logs the turn that it cuts short" {
  with_dispatchers(county: hasty_county(), timeline => {
    expect timeline.send(0, "ann", "ALERT 10\nPAGE 10") == "OK 1\nOK 2"
    timeline.wait_until(4)
    send_sigterm()
    start_again()
    expect logged_calls()
      == ["1 ALERT frames=3 transmitter=central console=ann page=1 ended=cancelled"]
  })
}

// The lines of standard error that name an unfinished page.
fn unfinished_pages(since: scenarios.Checkpoint) -> List<Text> {
  since.log_lines().filter(line => line.contains("unfinished"))
}

test "a shutdown names the unfinished pages, and their numbers aren't given again" {
  with_server(() => {
    sign_in(["ann", "bo"])
    expect send("ann", "ALERT 100 north") == "OK 1" and send("bo", "ALERT 5 north") == "OK 2"
    wait(500ms)
    since = checkpoint()
    send_sigterm()
    expect since.exit_codes() == [0]
    expect unfinished_pages(since)
      == ["alert 1 from ann is unfinished", "alert 2 from bo is unfinished"]

    start_again()
    [turn] = logged_calls() else panic("there should be one entry")
    expect turn.starts_with("1 ALERT ") and turn.ends_with(" console=ann page=1 ended=cancelled")
    expect send("ann", "PAGE 5") == "OK 3"
  })
}

test "a page doesn't wait for the disk, and a shutdown names no page that has ended" {
  with_server(() => {
    sign_in(["ann", "bo"])
    hang_disk()
    replies = send("bo", "PAGE 1\nPAGE 100\nPAGE 100\nCANCEL 2")
    wait(1s)
    keyed = status("keyed")
    set_disk_fault(:ok)
    expect (replies, keyed) == ("OK 1\nOK 2\nOK 3\nOK", "central:3")

    since = checkpoint()
    send_sigterm()
    expect unfinished_pages(since) == ["routine page 3 from bo is unfinished"]
  })
}

// ## On a bad disk

fn key_and_disable_lake() {
  timeline = Timeline()
  expect timeline.send(0, "ann", "KEY north") == "OK north"
  expect timeline.send(3, "ann", "UNKEY\nDISABLE lake") == "OK\nOK"
}

fn is_lake_disabled() -> Bool { lake_health(send("ann", "SITES")) == ["disabled"] }

test "a shutdown's last save doesn't wait behind a slow one" {
  with_server(() => {
    sign_in(["ann"])
    wait(3s)
    (sync_time, exit_code) = each((800ms, 0), (3s, 1), (20s, 1))
    set_disk_fault(:slow(sync_time))
    tap_key("ann")
    wait(200ms)
    tap_key("ann")
    expect shut_down().0 == [exit_code]
    set_disk_fault(:ok)
    start_again()
    expect logged_calls() == [tap_entry(1), tap_entry(2)]
  })
}

test "a shutdown that may have lost a call and a control says so, and exits with 1" {
  with_server(() => {
    sign_in(["ann"])
    set_disk_fault(each(DiskFault.full, :error, :slow(3s)))
    key_and_disable_lake()
    expect shut_down() == ([1], ["1 call and the controls may be lost"])
  })
}

test "a shutdown doesn't wait for a disk that hangs, and doubts only what has changed" {
  with_server(() => {
    sign_in(["ann"])
    hang_disk()
    (requests, losses) = each<(Text, List<Text>)>(
      ("KEY", ["1 call may be lost, but the controls are saved"]),
      ("FORCE lake", ["0 calls and the controls may be lost"]),
      (
        "PAGE 5\nCANCEL 1",
        ["0 calls may be lost, but the controls are saved", "the latest page number may be lost"],
      ),
    )
    _ = send("ann", requests)
    began = Clock.now()
    outcome = shut_down()
    set_disk_fault(:ok)
    expect outcome == ([1], losses) and Clock.now() - began < 2.5s
  })
}

test "a shutdown counts the calls that a full queue turned away, unless a save has worked since" {
  set_time_limit(120s)
  hills = List.filled_by(100, n => Name("hill-{n}"))
  with_server(county: county_with(hills), () => {
    sign_in(["ann"])
    set_disk_fault(:error)
    for _ in 0..101 {
      _ = send("ann", "PAGE 1 {hills.join(" ")}")
      wait(100ms)
    }

    expect status("unsaved") == "10000" and status("lost") == "100"
    if each(true, false) {
      expect shut_down()
        == (
          [1],
          [
            "10100 calls may be lost, but the controls are saved",
            "the latest page number may be lost",
          ],
        )
    } else {
      set_disk_fault(:ok)
      wait(10s)
      expect shut_down() == ([0], [])
    }
  })
}

test "a shutdown exits with 0 if the disk has recovered" {
  with_server(() => {
    sign_in(["ann"])
    set_disk_fault(each(DiskFault.full, :error))
    key_and_disable_lake()
    wait(1s)
    set_disk_fault(:ok)
    expect scenarios.becomes_true(10s, () => status("unsaved") == "0")
    expect shut_down() == ([0], [])
    start_again()
    expect logged_calls() == ["1 TX frames=3 transmitter=north console=ann ended=unkeyed"]
    expect is_lake_disabled()
  })
}

type DiskState = sound | full | failing | slow | very_slow
type Deed = tap | disable | enable | page | rest | disk(DiskState)

table fault_of(state: DiskState) -> DiskFault {
  :sound     => :ok
  :full      => :full
  :failing   => :error
  :slow      => :slow(800ms)
  :very_slow => :slow(3s)
}

test "whatever the disk does, a shutdown loses nothing that it doesn't own up to" (
  deeds: [Deed; 8],
  recovers: Bool,
) {
  set_time_limit(120s)
  with_server(() => {
    sign_in(["ann"])
    var taps = 0, pages = 0, is_disabled = false
    for deed in deeds {
      match deed {
        :tap => {
          tap_key("ann")
          taps += 1
        }
        :disable | :enable => {
          expect send("ann", "{deed.name.upper_ascii()} lake") == "OK"
          is_disabled = deed is :disable
        }
        :page => {
          pages += 1
          expect send("ann", "PAGE 5\nCANCEL {pages}") == "OK {pages}\nOK"
        }
        :rest => wait(2s)
        :disk(state) => set_disk_fault(fault_of(state), optional: true)
      }
    }

    if recovers {
      set_disk_fault(:ok)
      wait(30s)
    }

    began = Clock.now()
    (codes, losses) = shut_down()
    expect codes == if losses.is_empty() { [0] } else { [1] }
    expect losses.is_empty() or (not recovers and Clock.now() - began < 2.5s)

    set_disk_fault(:ok)
    scenarios.main_host().edit_disk(disk => disk.restart(0))  // The power fails too.
    start_again()
    said = losses.join("")
    missing = taps - logged_calls().count(line => line.contains(" TX "))
    expect 0 <= missing <= (said.cut(' ').0.to_int() else 0)
    expect is_lake_disabled() == is_disabled or said.contains("the controls may be lost")
    expect send("ann", "PAGE 5") == "OK {pages + 1}" or said.contains("page number may be lost")
  })
}
