// Reports, and the site that the vote selects.
import tasks
import server/scenarios { close, wait }
import ./helpers/client { current_frame, logged_calls, report, send, sign_in, status }
import ./helpers/server { with_server }
import ./helpers/timeline { with_dispatchers }

with scenarios

test "the sites are listed in the county's order" {
  with_server(() => {
    sign_in(["ann"])
    expect send("ann", "SITES") == """
      OK 4
      ridge transmitter=north health=ok quality=- late=0
      quarry transmitter=north health=ok quality=- late=0
      town transmitter=central health=ok quality=- late=0
      lake transmitter=south health=ok quality=- late=0
      """
  })
}

test "a scripted call moves to the site that becomes clearer" {
  with_server(() => {
    sign_in(["ann", "ridge", "lake"])
    expect send("ridge", "REPORT now 80x20 40x20") == "OK accepted=40 late=0"
    expect send("lake", "REPORT now 60x39") == "OK accepted=39 late=0"
    wait(1s)
    expect status("selected") == "ridge" and status("reason") == "best"
    expect send("ann", "SITES").contains("lake transmitter=south health=ok quality=60 late=0")
    wait(2s)
    expect status("selected") == "lake" and status("reason") == "better"
    wait(2s)
    expect status("selected") == "-" and status("reason") == "-"
  })
}

test "a clear site on a slow link wins the start of a call from a weak one on a fast link" {
  with_server(() => {
    sign_in(["ann", "ridge", "lake"])
    first = current_frame() + 1
    _ = tasks.all(
      () => send("ridge", "REPORT {first} 55x30"),
      () => {
        wait(250ms)
        send("lake", "REPORT {first} 60x30")
      },
    )
    wait(1s)
    expect status("selected") == "lake" and status("reason") == "best"
  })
}

test "late reports are counted, and those from the far future are refused" {
  with_server(() => {
    sign_in(["ann", "ridge"])
    wait(2s)
    expect send("ridge", "REPORT 0 90x5") == "OK accepted=0 late=5"
    expect send("ridge", "REPORT 72057594037927936 90x600") == "ERR early"
    expect send("ann", "SITES").contains("ridge transmitter=north health=ok quality=- late=5")
    expect send("ann", "REPORT now 90") == "ERR forbidden"
  })
}

test "each site's late frames add up" {
  with_server(() => {
    sign_in(["ann", "town", "lake"])
    wait(2s)
    for site in ["lake", "town", "lake"] { expect send(site, "REPORT 0 90x5").ends_with("late=5") }
    counts = send("ann", "SITES").words().filter_map(word => word.strip_prefix("late=")).join(" ")
    expect counts == "0 0 5 10"
  })
}

test "a report for now is for the frame that TIME gives" {
  with_server(() => {
    sign_in(["ann", "ridge", "lake"])
    reply = send("ridge", "TIME\nREPORT now 60x5")
    _ = send("lake", "REPORT {reply.words().list()[1]} 50x5")
    wait(3s)
    expect logged_calls() == ["1 RX frames=5 sites=ridge:5:best"]
  })
}

test "a clear site that misses every fifth report loses the call, and its reply, to a weak one" {
  with_dispatchers(timeline => {
    report("ridge", "21x50", from: timeline.first)
    lossy = List.filled_by(10, n => "REPORT {timeline.first + 5 * n} 90x4")
    expect send("lake", lossy.join("\n")).lines().count(line => line == "OK accepted=4 late=0")
      == 10
    timeline.wait_until(70)
    expect logged_calls() == ["1 RX frames=50 sites=lake:4:best,ridge:46:fallback"]
    expect send("ann", "KEY") == "OK north"
    expect send("ann", "SITES").ends_with("\nlake transmitter=south health=ok quality=- late=0")
  })
}

test "a second report replaces the first, and a script plays on after its site disconnects" {
  with_dispatchers(timeline => {
    expect send("lake", "REPORT {timeline.first} 80x30") == "OK accepted=30 late=0"
    expect send("lake", "REPORT {timeline.first + 10} 0x10") == "OK accepted=10 late=0"
    close("lake")
    timeline.wait_until(50)
    expect logged_calls() == [1, 2].map(n => "{n} RX frames=10 sites=lake:10:best")
  })
}

test "a dead carrier is sidelined after thirty seconds" {
  with_server(() => {
    sign_in(["ann", "town"])
    expect send("town", "REPORT now 90x600") == "OK accepted=600 late=0"
    wait(29s)
    expect status("selected") == "town"
    wait(2s)
    expect status("selected") == "-"
    expect send("ann", "SITES").contains("town transmitter=central health=stuck quality=90")
  })
}

test "a dead carrier that stays flat stays sidelined, whatever was heard just before it" {
  with_dispatchers(timeline => {
    sign_in(["town"])
    report("town", "86 90x320 91x200", from: timeline.first)
    report("lake", "50 60 ".repeat(50), from: timeline.first + 310)
    timeline.wait_until(360)
    expect status("selected") == "lake" and status("steer") == "south"
    expect send("ann", "SITES").contains("town transmitter=central health=stuck quality=91")
  })
}
