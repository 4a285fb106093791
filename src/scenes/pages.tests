// Pages and alerts, and how they share the air with keys.
import tasks
import server/scenarios { close, power_loss, send_sigterm, wait }
import ./helpers/client {
  air_in, logged_calls, receive, send, send_without_waiting, sign_in, status,
}
import ./helpers/server { console_names, hasty_county, start_again, with_server }
import ./helpers/timeline { with_dispatchers }

with scenarios

test "a page reaches the whole county in turns, though its console disconnects" {
  with_dispatchers(county: hasty_county(), timeline => {
    expect timeline.send(0, "ann", "PAGE 10\nPAGES")
      == "OK 1\nOK 1\n1 PAGE console=ann frames=10 done=- on_air=- waiting=central,north,south"
    close("ann")
    timeline.expect_keyed(1, 10, "central:1")
    timeline.expect_keyed(11, 20, "north:1,south:1")
    replies = timeline.send(21, "bo", "STATUS\nPAGES")
    expect replies.contains(" keyed=- ") and replies.ends_with("\nOK 0")
    sign_in(["ann"])
    expect logged_calls() == [
      "1 PAGE frames=10 transmitter=central console=ann page=1 ended=done",
      "2 PAGE frames=10 transmitter=north console=ann page=1 ended=done",
      "3 PAGE frames=10 transmitter=south console=ann page=1 ended=done",
    ]
  })
}

test "a key cuts off a routine turn, which plays again whole, and a refused key cuts off none" {
  with_dispatchers(county: hasty_county(), timeline => {
    expect timeline.send(0, "ann", "PAGE 10 south north") == "OK 1"
    replies = timeline.send(5, "bo", "KEY north\nSTATUS")
    expect replies.starts_with("OK north\n") and replies.contains(" keyed=north:bo,south:1 ")
    expect timeline.send(6, "ann", "KEY central") == "ERR busy"
    expect air_in(timeline.send(8, "bo", "UNKEY\nSTATUS")) == "keyed=south:1 timed_out=-"
    timeline.expect_keyed(9, 10, "north:1,south:1")
    expect timeline.send(18, "ann", "PAGES")
      == "OK 1\n1 PAGE console=ann frames=10 done=south on_air=north waiting=-"
    expect timeline.send(19, "ann", "PAGES") == "OK 0"
    wait(1s)
    expect logged_calls() == [
      "1 PAGE frames=4 transmitter=north console=ann page=1 ended=preempted",
      "2 TX frames=3 transmitter=north console=bo ended=unkeyed",
      "3 PAGE frames=10 transmitter=south console=ann page=1 ended=done",
      "4 PAGE frames=10 transmitter=north console=ann page=1 ended=done",
    ]
  })
}

test "routine pages wait in order behind a key, and a console that timed out may page" {
  with_dispatchers(county: hasty_county(), timeline => {
    expect timeline.send_behind_key("PAGE 5 central\nPAGE 5 south") == "OK 1\nOK 2"
    timeline.expect_keyed(1, 19, "north:bo")
    timeline.expect_keyed(20, 24, "central:1", timed_out: "north:bo")
    replies = send("bo", "STATUS\nPAGE 5 north")
    expect replies.starts_with("TIMEOUT north\nOK frame={timeline.first + 25} ")
    expect replies.contains(" keyed=south:2 ") and replies.ends_with("\nOK 3")
    timeline.expect_keyed(26, 26, "north:3,south:2", timed_out: "north:bo")
  })
}

test "an alert cuts off a key, which is told, and keeps the time that it had left" {
  with_dispatchers(county: hasty_county(), timeline => {
    expect timeline.send(0, "bo", "KEY north") == "OK north"
    expect timeline.send(7, "ann", "ALERT 5") == "OK 1"
    _ = tasks.all(
      () => timeline.expect_keyed(8, 8, "central:1"),
      () => { expect receive("bo", 1ms) == "PREEMPTED north\n" },
    )
    for frame in [9, 17] { expect timeline.send(frame, "bo", "KEY north") == "ERR busy" }
    expect timeline.send(18, "bo", "KEY north") == "OK north"
    expect timeline.await_timeout("bo", "north") == 30
    expect logged_calls() == [
      "1 TX frames=8 transmitter=north console=bo ended=preempted",
      "2 ALERT frames=5 transmitter=central console=ann page=1 ended=done",
      "3 ALERT frames=5 transmitter=north console=ann page=1 ended=done",
      "4 ALERT frames=5 transmitter=south console=ann page=1 ended=done",
      "5 TX frames=12 transmitter=north console=bo ended=timed_out",
    ]
  })
}

test "an alert cuts off a routine turn, and waits for an earlier alert" {
  with_dispatchers(county: hasty_county(), timeline => {
    expect timeline.send(0, "ann", "PAGE 10 north south") == "OK 1"
    expect timeline.send(3, "bo", "ALERT 4 north") == "OK 2"
    expect timeline.send(4, "ann", "PAGES") == """
      OK 2
      2 ALERT console=bo frames=4 done=- on_air=north waiting=-
      1 PAGE console=ann frames=10 done=- on_air=south waiting=north
      """
    expect timeline.send(5, "ann", "ALERT 4 north") == "OK 3"
    timeline.expect_keyed(7, 7, "north:2,south:1")
    timeline.expect_keyed(8, 10, "north:3,south:1")
    timeline.expect_keyed(11, 11, "north:3")
    timeline.expect_keyed(12, 21, "north:1")
    expect timeline.send(22, "ann", "PAGES") == "OK 0"
  })
}

test "one console's alerts refuse every key, until another console cancels them" {
  with_dispatchers(timeline => {
    expect timeline.send(0, "ann", List.filled(8, Text("ALERT 600")).join("\n"))
      == List.filled_by(8, n => "OK {n + 1}").join("\n")
    expect timeline.send(3, "bo", "KEY central\nKEY north\nKEY south")
      == "ERR busy\nERR busy\nERR busy"
    for number in reverse 1..=8 { expect send("bo", "CANCEL {number}") == "OK" }
    expect send("bo", "KEY north") == "OK north"
    wait(1s)
    [turn] = logged_calls() else panic("there should be one entry")
    expect turn.starts_with("1 ALERT ")
      and turn.ends_with(" transmitter=central console=ann page=1 ended=cancelled")
  })
}

test "a key whose time is up as an alert starts has timed out, and isn't preempted" {
  with_dispatchers(county: hasty_county(), timeline => {
    expect timeline.send(0, "bo", "KEY north") == "OK north"
    expect timeline.send(19, "ann", "ALERT 5 north") == "OK 1"
    timeline.expect_keyed(20, 20, "north:1", timed_out: "north:bo")
    expect send("bo", "KEY north") == "TIMEOUT north\nERR timed_out"
  })
}

test "a console's own alert cuts off its key, and it's told ahead of an UNKEY that just missed" {
  with_dispatchers(county: hasty_county(), timeline => {
    timeline.wait_until(0)
    _ = send_without_waiting("bo", "KEY north\nALERT 5\n")
    wait(1ms)
    scenarios.main_host().pause(1s)
    expect send("bo", "UNKEY") == "OK north\nOK 1"
    wait(1s)
    expect receive("bo") == "PREEMPTED north\nOK\n"
  })
}

test "turns count as played while the server is frozen" {
  with_server(() => {
    sign_in(["ann"])
    _ = send_without_waiting("ann", "ALERT 10\n")
    wait(1ms)
    scenarios.main_host().pause(3s)
    expect receive("ann") == "OK 1\n"
    wait(3.2s)
    expect logged_calls() == [
      "1 ALERT frames=10 transmitter=central console=ann page=1 ended=done",
      "2 ALERT frames=10 transmitter=north console=ann page=1 ended=done",
      "3 ALERT frames=10 transmitter=south console=ann page=1 ended=done",
    ]
  })
}

test "any console can cancel a page, which leaves the air at once" {
  with_dispatchers(county: hasty_county(), timeline => {
    expect timeline.send(0, "ann", "ALERT 10\nPAGE 5 south") == "OK 1\nOK 2"
    replies = timeline.send(4, "bo", "CANCEL 1\nSTATUS\nCANCEL 1")
    expect replies.starts_with("OK\n") and replies.ends_with("\nERR no_such_page")
    expect replies.contains(" keyed=- ")
    timeline.expect_keyed(5, 5, "south:2")
    wait(3s)
    expect logged_calls() == [
      "1 ALERT frames=3 transmitter=central console=ann page=1 ended=cancelled",
      "2 PAGE frames=5 transmitter=south console=ann page=2 ended=done",
    ]
  })
}

test "a page is refused for its arguments, its client or a full queue, and a restart forgets it" {
  with_dispatchers(county: hasty_county(), _ => {
    bad = ["PAGE", "PAGE 0", "ALERT 21", "PAGE 21 west", "PAGE 5 north north", "PAGE 5 west west"]
    for request in bad { expect send("ann", request) == "ERR bad" }
    for request in ["CANCEL x", "CANCEL", "CANCEL -1", "CANCEL 1 2", "PAGES 1", "ALERT north"] {
      expect send("ann", request) == "ERR bad"
    }

    for number in ["0", "1", "99999999999999999999999"] {
      expect send("ann", "CANCEL {number}") == "ERR no_such_page"
    }

    expect send("ann", "PAGE 5 north west") == "ERR no_such_transmitter"
    expect send("ridge", "PAGE 5\nALERT 5\nCANCEL 1\nPAGES") == "ERR forbidden\n".repeat(3) + "OK 0"
    expect send("ann", "PAGE 20\n".repeat(9) + "PAGE 20 west")
      == List.filled_by(8, n => "OK {n + 1}\n").join("") + "ERR queue_full\nERR no_such_transmitter"
    expect send("ann", "ALERT 20") == "OK 9" and send("bo", "PAGE 20") == "OK 10"

    wait(100ms)
    if each(true, false) { send_sigterm() } else { power_loss() }
    start_again()
    expect send("ann", "PAGES") == "OK 0" and status("keyed") == "-"
    expect send("ann", "PAGE 5") == "OK 11"
  })
}

// The first and last numbers among replies that begin and end with one to TIME.
fn frames_around(replies: Str) -> (Int, Int) {
  numbers = replies.words().filter_map(word => word.to_int())
  (numbers[0], numbers[numbers.size - 1])
}

test "consoles that page and key at the same moment get each page played whole, once" {
  with_dispatchers(county: hasty_county(), _ => {
    sign_in(["cy"])
    requests = [("ann", "PAGE 5"), ("bo", "ALERT 5"), ("cy", "PAGE 5\nKEY north")]
    replies = simulate(only: [], () => {
      tasks.map(requests, ((console, request)) => send(console, "TIME\n{request}\nTIME"))
    })

    expect replies.map(reply => reply.lines()[1]).sorted() == ["OK 1", "OK 2", "OK 3"]
    wait(5s)

    // The requests may straddle the start of a frame, and only then can the alert be first.
    (alerted, keyed) = (frames_around(replies[1]), frames_around(replies[2]))
    notices = "{replies[2]}{receive("cy")}".count("PREEMPTED north")
    if replies[2].contains("\nERR busy\n") {
      expect keyed.1 > alerted.0 and notices == 0
    } else {
      expect replies[2].contains("\nOK north\n") and keyed.0 <= alerted.1 and notices == 1
    }

    expect send("ann", "PAGES") == "OK 0"
    done = logged_calls().filter(line => line.ends_with(" ended=done")).join("\n")
    for console in console_names {
      for transmitter in ["central", "north", "south"] {
        expect done.count(" frames=5 transmitter={transmitter} console={console} ") == 1
      }
    }
  })
}
