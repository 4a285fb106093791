// Moving a key to another transmitter.
import tasks
import time
import server/scenarios { close, send_sigterm, wait }
import ./helpers/client { logged_calls, receive, send, sign_in, sign_in_on, status }
import ./helpers/server { county_with, hasty_county, start_again, with_server }
import ./helpers/timeline { with_dispatchers }

with scenarios

test "a moved reply is logged as two stretches, and a move to where it is changes nothing" {
  with_dispatchers(timeline => {
    expect timeline.send(0, "ann", "KEY north") == "OK north"
    replies = timeline.send(4, "ann", "MOVE central\nSTATUS")
    expect replies.starts_with("OK central\n") and replies.contains(" keyed=central:ann ")
    expect timeline.send(6, "ann", "MOVE central") == "OK central"
    expect timeline.send(10, "ann", "UNKEY") == "OK"
    wait(1s)
    expect logged_calls() == [
      "1 TX frames=4 transmitter=north console=ann ended=moved",
      "2 TX frames=6 transmitter=central console=ann ended=unkeyed",
    ]

    // Each time comes from two clocks, which are read some microseconds apart.
    shown = send("ann", "CALLS")
    starts = shown.words().filter_map(word => time.parse(word))
    expect (starts[1] - starts[0] - 400ms).abs() < 1ms

    send_sigterm()
    start_again()
    expect send("ann", "CALLS") == shown
  })
}

test "a move that names no transmitter goes to the one that's steered to now" {
  with_dispatchers(timeline => {
    expect send("lake", "REPORT {timeline.first} 80x10") == "OK accepted=10 late=0"
    expect timeline.send(0, "ann", "KEY") == "OK central"
    replies = timeline.send(15, "ann", "STATUS\nMOVE")
    expect replies.contains(" steer=south keyed=central:ann ") and replies.ends_with("\nOK south")
    expect timeline.send(20, "ann", "UNKEY") == "OK"
    wait(1s)
    expect logged_calls() == [
      "1 TX frames=15 transmitter=central console=ann ended=moved",
      "2 TX frames=5 transmitter=south console=ann ended=unkeyed",
      "3 RX frames=10 sites=lake:10:best",
    ]
  })
}

test "a move is refused for its arguments, its client or having no key, and changes nothing" {
  with_server(() => {
    sign_in(["ann", "bo", "ridge"])
    for request in ["MOVE", "MOVE north"] { expect send("ann", request) == "ERR not_keyed" }
    expect send("ann", "MOVE west") == "ERR no_such_transmitter"
    expect send("ann", "KEY north") == "OK north"
    expect send("ann", "MOVE south central") == "ERR bad"
    expect send("ann", "MOVE west") == "ERR no_such_transmitter"
    expect send("ridge", "MOVE south") == "ERR forbidden"
    expect send("bo", "MOVE south") == "ERR not_keyed"
    wait(1s)
    expect status("keyed") == "north:ann" and logged_calls() == []
  })
}

test "a key that another connection moves still ends with the one that pressed it" {
  with_dispatchers(timeline => {
    sign_in_on("spare", "ann")
    expect timeline.send(0, "ann", "KEY north") == "OK north"
    expect timeline.send(3, "spare", "MOVE south") == "OK south"
    close("spare")
    timeline.expect_keyed(5, 5, "south:ann")
    timeline.break_link(8)
    timeline.expect_keyed(9, 9, "-")
    wait(1s)
    expect logged_calls() == [
      "1 TX frames=3 transmitter=north console=ann ended=moved",
      "2 TX frames=5 transmitter=south console=ann ended=disconnected",
    ]
  })
}

test "a page that waited behind a key starts once the key has moved away" {
  with_dispatchers(timeline => {
    expect timeline.send_behind_key("PAGE 5 north") == "OK 1"
    expect timeline.send(4, "bo", "MOVE south") == "OK south"
    timeline.expect_keyed(5, 9, "south:bo,north:1")
    expect timeline.send(10, "ann", "PAGES") == "OK 0"
  })
}

test "identical moves within a frame share an entry" {
  with_dispatchers(timeline => {
    expect timeline.send(0, "ann", "KEY north\nMOVE south\nMOVE north\nMOVE south")
      == "OK north\nOK south\nOK north\nOK south"
    expect timeline.send(3, "ann", "UNKEY") == "OK"
    wait(1s)
    expect logged_calls() == [
      "1 TX frames=0 transmitter=north console=ann ended=moved",
      "2 TX frames=0 transmitter=south console=ann ended=moved",
      "3 TX frames=3 transmitter=south console=ann ended=unkeyed",
    ]
  })
}

test "a moved key keeps its place in STATUS" {
  with_server(county: county_with(["east"]), () => {
    sign_in(["ann", "bo"])
    expect send("ann", "KEY north") == "OK north" and send("bo", "KEY south") == "OK south"
    expect send("ann", "MOVE east") == "OK east" and status("keyed") == "east:ann,south:bo"
  })
}

test "a move toward another console's key or an alert is refused, and cuts off nothing" {
  with_dispatchers(county: hasty_county(), timeline => {
    expect timeline.send(0, "bo", "KEY north") == "OK north"
    (request, south) = each(("KEY south", "south:ann"), ("ALERT 10 south", "south:1"))
    expect timeline.send(2, "ann", request).starts_with("OK ")
    expect timeline.send(4, "bo", "MOVE\nMOVE central\nMOVE south\nMOVE north")
      == "ERR busy\n".repeat(3) + "OK north"
    timeline.expect_keyed(6, 6, "north:bo,{south}")
    expect logged_calls() == []
  })
}

test "a move cuts off a routine turn, which plays again whole" {
  with_dispatchers(county: hasty_county(), timeline => {
    expect timeline.send_behind_key("PAGE 6 south") == "OK 1"
    replies = timeline.send(4, "bo", "MOVE central\nSTATUS")
    expect replies.starts_with("OK central\n") and replies.contains(" keyed=central:bo ")
    expect timeline.send(8, "bo", "UNKEY") == "OK"
    wait(1s)
    expect logged_calls() == [
      "1 TX frames=4 transmitter=north console=bo ended=moved",
      "2 PAGE frames=3 transmitter=south console=ann page=1 ended=preempted",
      "3 TX frames=4 transmitter=central console=bo ended=unkeyed",
      "4 PAGE frames=6 transmitter=south console=ann page=1 ended=done",
    ]
  })
}

test "a moved key times out on time, and only the connection that pressed it is told" {
  with_dispatchers(county: hasty_county(), timeline => {
    sign_in_on("spare", "bo")
    expect timeline.send(0, "bo", "KEY north") == "OK north"
    expect timeline.send(15, each("bo", "spare"), "MOVE south") == "OK south"
    expect timeline.await_timeout("bo", "south") == 20
    expect send("spare", "MOVE north\nKEY") == "ERR not_keyed\nERR timed_out"
    expect status("keyed") == "-" and status("timed_out") == "south:bo"
    expect logged_calls() == [
      "1 TX frames=15 transmitter=north console=bo ended=moved",
      "2 TX frames=5 transmitter=south console=bo ended=timed_out",
    ]
  })
}

test "an alert cuts off a moved key where it is now, and the key keeps the time that it had left" {
  with_dispatchers(county: hasty_county(), timeline => {
    expect timeline.send(0, "bo", "KEY north") == "OK north"
    expect timeline.send(4, "bo", "MOVE south") == "OK south"
    expect timeline.send(5, "ann", "ALERT 2 north") == "OK 1"
    expect timeline.send(9, "ann", "ALERT 2 south") == "OK 2"
    expect receive("bo") == "PREEMPTED south\n"
    expect timeline.send(14, "bo", "MOVE north\nKEY north") == "ERR not_keyed\nOK north"
    expect timeline.await_timeout("bo", "north") == 24
  })
}

test "consoles that move at the same moment never overlap, and neither loses its key" {
  with_server(county: county_with(["east"]), () => {
    sign_in(["ann", "bo"])
    expect send("ann", "KEY north") == "OK north" and send("bo", "KEY east") == "OK east"
    moves = [("ann", "central"), ("bo", "south")]
    replies = simulate(only: [], () => {
      tasks.map(moves, ((console, transmitter)) => send(console, "MOVE {transmitter}"))
    })

    keyed = status("keyed")
    expect (replies == ["OK central", "ERR busy"] and keyed == "central:ann,east:bo")
      or (replies == ["ERR busy", "OK south"] and keyed == "north:ann,south:bo")
  })
}
