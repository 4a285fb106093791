// Where the reply goes.
import server/scenarios { wait }
import ./helpers/client { logged_calls, report, send, sign_in, status }
import ./helpers/timeline { with_dispatchers }

with scenarios

const lake_call = "90x10 80x10"

test "a receiver that closes a frame late doesn't take the reply" {
  with_dispatchers(timeline => {
    report("lake", lake_call, from: timeline.first)
    report("ridge", "22x21", from: timeline.first)
    timeline.wait_until(50)
    expect logged_calls() == ["1 RX frames=21 sites=lake:20:best,ridge:1:fallback"]
    expect send("ann", "KEY") == "OK south"
  })
}

test "a frame of noise after the call doesn't take the reply" {
  with_dispatchers(timeline => {
    report("lake", lake_call, from: timeline.first)
    report("ridge", "21", from: timeline.first + 32)
    timeline.wait_until(50)
    expect send("ann", "KEY") == "OK south"
  })
}

test "half a second of noise takes the reply by the tie, and less doesn't" {
  with_dispatchers(timeline => {
    (noise, steered) = each(("60x4", "south"), ("60x5", "north"))
    report("lake", lake_call, from: timeline.first)
    report("ridge", noise, from: timeline.first + 40)
    timeline.wait_until(60)
    expect status("steer") == steered
  })
}

test "the reply goes to where a moving caller ended up" {
  with_dispatchers(timeline => {
    report("ridge", "85x10 75x10 60x10 40x10 25x10", from: timeline.first)
    report("lake", "10x10 45x10 65x10 75x10 90x10", from: timeline.first)
    timeline.wait_until(80)
    expect logged_calls() == ["1 RX frames=50 sites=ridge:34:best,lake:16:better"]
    expect send("ann", "KEY") == "OK south"
  })
}

test "sites that share a transmitter count together" {
  with_dispatchers(timeline => {
    sign_in(["quarry"])
    report("ridge", "60x3", from: timeline.first)
    report("quarry", "60x3", from: timeline.first + 3)
    report("lake", "60x4", from: timeline.first + 6)
    timeline.wait_until(30)
    expect send("ann", "KEY") == "OK north"
  })
}

test "a disabled site's frames are forgotten for good, and older ones count in their place" {
  with_dispatchers(timeline => {
    report("lake", lake_call, from: timeline.first)
    report("ridge", "50x20", from: timeline.first + 40)
    timeline.wait_until(80)
    expect status("steer") == "north"
    expect send("ann", "DISABLE ridge") == "OK" and status("steer") == "south"
    expect send("ann", "ENABLE ridge") == "OK" and status("steer") == "south"
  })
}

test "a stuck site's frames are forgotten with no command" {
  with_dispatchers(timeline => {
    report("lake", lake_call, from: timeline.first)
    report("ridge", "50x300", from: timeline.first + 40)
    timeline.wait_until(300)
    expect status("steer") == "north"
    wait(10s)
    expect status("steer") == "south"
  })
}

test "one frame steers the reply if there are no others" {
  with_dispatchers(timeline => {
    report("lake", "60", from: timeline.first)
    timeline.wait_until(20)
    expect send("ann", "KEY") == "OK south"
  })
}

test "forcing a site steers to it at once" {
  with_dispatchers(timeline => {
    report("ridge", "80x40", from: timeline.first)
    report("lake", "40x40", from: timeline.first)
    timeline.wait_until(25)
    expect status("steer") == "north"
    expect send("ann", "FORCE lake") == "OK"
    expect status("selected") == "lake" and status("steer") == "south"
  })
}
