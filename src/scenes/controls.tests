// Disabling and forcing sites.
import json
import server/scenarios { power_loss, start, wait, write_file }
import /src/fixtures { county_file, sample_county }
import ./helpers/client { lake_health, logged_calls, report, send, sign_in, status }
import ./helpers/server {
  hasty_county, site_tokens, shut_down, site_names, start_again, with_server,
}
import ./helpers/timeline { Timeline, with_dispatchers }

with scenarios

test "a console disables a noisy site and forces another" {
  with_server(() => {
    sign_in(["ann", "bo", "ridge", "town", "lake"])
    report("ridge", "90x200")
    report("town", "60x200")
    report("lake", "30x200")
    wait(1s)
    expect send("bo", "DISABLE ridge") == "OK" and status("selected") == "town"
    expect send("ann", "SITES").contains("ridge transmitter=north health=disabled quality=90")
    expect send("ann", "FORCE ridge") == "ERR disabled"
    expect send("ann", "FORCE lake") == "OK" and send("bo", "ENABLE ridge") == "OK"
    wait(1s)
    expect status("selected") == "lake" and status("forced") == "lake"
    expect send("ann", "AUTO") == "OK"
    expect status("selected") == "ridge" and status("forced") == "-"
  })
}

test "the reason stays forced after AUTO, and the log doesn't show a force partway through a leg" {
  with_dispatchers(timeline => {
    report("ridge", "80x40", from: timeline.first)
    report("lake", "75x40", from: timeline.first)
    replies = timeline.send(15, "ann", "FORCE ridge\nAUTO\nSTATUS")
    expect replies.starts_with("OK\nOK\n")
      and replies.contains(" selected=ridge reason=forced forced=- ")
    timeline.wait_until(60)
    expect logged_calls() == ["1 RX frames=40 sites=ridge:40:best"]
  })
}

test "only a console has the controls, and only over sites that exist" {
  with_server(() => {
    sign_in(["ann", "ridge"])
    for command in ["DISABLE", "ENABLE", "FORCE"] {
      expect send("ridge", "{command} lake") == "ERR forbidden"
      expect send("ann", "{command} pond") == "ERR no_such_site"
      expect send("ann", command) == "ERR bad"
    }
  })
}

test "a restart keeps the controls, and keys nothing" {
  with_server(() => {
    sign_in(["ann"])
    for command in ["DISABLE ridge", "DISABLE town", "ENABLE town", "FORCE lake"] {
      expect send("ann", command) == "OK"
    }

    expect send("ann", "KEY") == "OK central"
    wait(200ms)
    power_loss()
    start_again()
    disabled = send("ann", "SITES").lines().filter(line => line.contains("disabled")).join("")
    expect disabled == "ridge transmitter=north health=disabled quality=- late=0"
    expect status("forced") == "lake" and status("keyed") == "-"
  })
}

test "one start with a site missing from the county's file drops its DISABLE" {
  with_server(() => {
    sign_in(["ann"])
    expect send("ann", "DISABLE lake") == "OK"
    expect shut_down() == ([0], [])

    var without_lake = sample_county()
    without_lake.sites.retain(site => site.name != "lake")
    write_file("county.json", json.encode(without_lake))
    start([site_tokens(without_lake.sites.map(site => site.name))])
    wait(500ms)
    expect shut_down() == ([0], [])

    write_file("county.json", county_file)
    start_again([site_tokens(site_names)])
    expect lake_health(send("ann", "SITES")) == ["ok"]
  })
}

// ## Forcing a stuck site

// The lake hears a firefighter who doesn't move for ten seconds.
fn steady_call() -> Timeline {
  sign_in(["ann", "lake"])
  timeline = Timeline()
  expect send("lake", "REPORT {timeline.first} 98x100") == "OK accepted=100 late=0"
  timeline
}

test "forcing a stuck site brings it back at once, until it has stayed flat for the full time" {
  with_server(county: hasty_county(), () => {
    timeline = steady_call()
    replies = timeline.send(40, "ann", "SITES\nFORCE lake\nSITES\nSTATUS")
    expect lake_health(replies) == ["stuck", "ok"] and replies.lines().has("OK")
    expect replies.contains(" selected=lake reason=forced forced=lake steer=south ")
    expect timeline.send(59, "ann", "STATUS").contains(" selected=lake ")

    later = timeline.send(60, "ann", "SITES\nSTATUS")
    expect lake_health(later) == ["stuck"]
    expect later.contains(" selected=- reason=- forced=lake steer=central ")
    wait(2s)
    expect logged_calls()
      == ["1 RX frames=19 sites=lake:19:best", "2 RX frames=19 sites=lake:19:forced"]
  })
}

test "a dispatcher who repeats FORCE keeps a steady caller without a break" {
  with_server(county: hasty_county(), () => {
    timeline = steady_call()
    for frame in [15, 30] { expect timeline.send(frame, "ann", "FORCE lake") == "OK" }
    expect timeline.send(49, "ann", "STATUS").contains(" selected=lake ")
    expect lake_health(timeline.send(50, "ann", "SITES")) == ["stuck"]
    wait(2s)
    expect logged_calls() == ["1 RX frames=46 sites=lake:46:best"]
  })
}

test "no other control brings a stuck site back, and FORCE brings back only the one it names" {
  with_server(county: hasty_county(), () => {
    timeline = steady_call()
    sign_in(["town"])
    expect send("town", "REPORT {timeline.first} 90x100") == "OK accepted=100 late=0"
    expect timeline.send(40, "ann", "ENABLE lake\nAUTO\nDISABLE lake\nFORCE lake\nENABLE lake")
      == "OK\nOK\nOK\nERR disabled\nOK"
    expect lake_health(send("ann", "SITES")) == ["stuck"]

    expect send("ann", "FORCE lake") == "OK"
    sites = send("ann", "SITES")
    expect lake_health(sites) == ["ok"] and sites.contains("town transmitter=central health=stuck")
  })
}
