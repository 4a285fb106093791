// Disabling and forcing sites.
import server/scenarios { power_loss, wait }
import ./helpers/client { lake_health, logged_calls, report, send, sign_in, status }
import ./helpers/server { hasty_county, start_again, with_server }
import ./helpers/timeline { Timeline }

with scenarios

test "a console disables a noisy site and forces another" {
  with_server(() => {
    sign_in(["ann", "bo", "ridge", "town", "lake"])
    report("ridge", "90x200")
    report("town", "60x200")
    report("lake", "30x200")
    wait(1s)
    expect send("bo", "DISABLE ridge") == "OK" and status("selected") == "town"
    expect send("ann", "SITES").contains("ridge transmitter=north health=disabled quality=90")
    expect send("ann", "FORCE ridge") == "ERR disabled"
    expect send("ann", "FORCE lake") == "OK" and send("bo", "ENABLE ridge") == "OK"
    wait(1s)
    expect status("selected") == "lake" and status("forced") == "lake"
    expect send("ann", "AUTO") == "OK"
    expect status("selected") == "ridge" and status("forced") == "-"
  })
}

test "only a console has the controls, and only over sites that exist" {
  with_server(() => {
    sign_in(["ann", "ridge"])
    for command in ["DISABLE", "ENABLE", "FORCE"] {
      expect send("ridge", "{command} lake") == "ERR forbidden"
      expect send("ann", "{command} pond") == "ERR no_such_site"
      expect send("ann", command) == "ERR bad"
    }
  })
}

test "a restart keeps the controls, and keys nothing" {
  with_server(() => {
    sign_in(["ann"])
    for command in ["DISABLE ridge", "DISABLE town", "ENABLE town", "FORCE lake"] {
      expect send("ann", command) == "OK"
    }

    expect send("ann", "KEY") == "OK central"
    wait(200ms)
    power_loss()
    start_again()
    disabled = send("ann", "SITES").lines().filter(line => line.contains("disabled")).join("")
    expect disabled == "ridge transmitter=north health=disabled quality=- late=0"
    expect status("forced") == "lake" and status("keyed") == "-"
  })
}

// ## Forcing a stuck site

// The lake hears a firefighter who doesn't move for ten seconds.
fn steady_call() -> Timeline {
  sign_in(["ann", "lake"])
  timeline = Timeline()
  expect send("lake", "REPORT {timeline.first} 98x100") == "OK accepted=100 late=0"
  timeline
}

test "forcing a stuck site brings it back at once, until it has stayed flat for the full time" {
  with_server(county: hasty_county(), () => {
    timeline = steady_call()
    replies = timeline.send(40, "ann", "SITES\nFORCE lake\nSITES\nSTATUS")
    expect lake_health(replies) == ["stuck", "ok"] and replies.lines().has("OK")
    expect replies.contains(" selected=lake reason=forced forced=lake steer=south ")
    expect timeline.send(59, "ann", "STATUS").contains(" selected=lake ")

    later = timeline.send(60, "ann", "SITES\nSTATUS")
    expect lake_health(later) == ["stuck"]
    expect later.contains(" selected=- reason=- forced=lake steer=central ")
    wait(2s)
    expect logged_calls()
      == ["1 RX frames=19 sites=lake:19:best", "2 RX frames=19 sites=lake:19:forced"]
  })
}

test "a dispatcher who repeats FORCE keeps a steady caller without a break" {
  with_server(county: hasty_county(), () => {
    timeline = steady_call()
    for frame in [15, 30] { expect timeline.send(frame, "ann", "FORCE lake") == "OK" }
    expect timeline.send(49, "ann", "STATUS").contains(" selected=lake ")
    expect lake_health(timeline.send(50, "ann", "SITES")) == ["stuck"]
    wait(2s)
    expect logged_calls() == ["1 RX frames=46 sites=lake:46:best"]
  })
}

test "no other control brings a stuck site back, and FORCE brings back only the one it names" {
  with_server(county: hasty_county(), () => {
    timeline = steady_call()
    sign_in(["town"])
    expect send("town", "REPORT {timeline.first} 90x100") == "OK accepted=100 late=0"
    expect timeline.send(40, "ann", "ENABLE lake\nAUTO\nDISABLE lake\nFORCE lake\nENABLE lake")
      == "OK\nOK\nOK\nERR disabled\nOK"
    expect lake_health(send("ann", "SITES")) == ["stuck"]

    expect send("ann", "FORCE lake") == "OK"
    sites = send("ann", "SITES")
    expect lake_health(sites) == ["ok"] and sites.contains("town transmitter=central health=stuck")
  })
}
