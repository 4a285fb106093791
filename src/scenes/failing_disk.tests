// Saving while the disk is full, slow or failing.
import time
import server/scenarios { DiskFault, checkpoint, power_loss, send_sigterm, set_disk_fault, wait }
import ./helpers/client { logged_calls, report, send, sign_in, status, tap_entry, tap_key }
import ./helpers/server { start_again, with_server }

with scenarios

test "the radios work while the disk is full, and their calls are logged afterward" {
  with_server(() => {
    sign_in(["ann", "lake"])
    set_disk_fault(:full)
    tap_key("ann")
    report("lake", "70x20")
    wait(1s)
    expect status("selected") == "lake"
    wait(5s)
    expect status("unsaved") == "2" and logged_calls() == []

    set_disk_fault(:ok)
    wait(30s)
    expect logged_calls() == [tap_entry(1), "2 RX frames=20 sites=lake:20:best"]
    expect status("unsaved") == "0" and status("lost") == "0"
  })
}

test "calls that end while a save is slow or failing are logged once each, with their own times" {
  with_server(() => {
    sign_in(["ann", "lake"])
    set_disk_fault(each(DiskFault.slow(5s), :slow(45s), :error, :full))
    report("lake", "70x1 0x19 70x2 0x18 70x3 0x17 70x4 0x16 70x5")
    wait(40s)
    set_disk_fault(:ok)
    wait(60s)
    report("lake", "70x6")
    wait(3s)
    expect logged_calls() == [1, 2, 3, 4, 5, 6].map(n => "{n} RX frames={n} sites=lake:{n}:best")
    expect status("unsaved") == "0" and status("lost") == "0"

    // Each time comes from two clocks, which are read some microseconds apart.
    starts = send("ann", "CALLS").words().filter_map(word => time.parse(word))
    for call in 1..5 { expect (starts[call] - starts[call - 1] - 2s).abs() < 1ms }
  })
}

// A shutdown makes the save in progress fail though it works, and then saves once more.
test "a save that only seemed to fail doesn't log its call twice" {
  with_server(() => {
    sign_in(["ann"])
    set_disk_fault(:slow(800ms))
    tap_key("ann")
    wait(100ms)
    since = checkpoint()
    send_sigterm()
    expect since.was_logged("can't save, with 1 calls waiting")
    set_disk_fault(:ok)
    start_again()
    expect logged_calls() == [tap_entry(1)]
  })
}

test "a save that only seemed to fail doesn't bring back a control that was undone" {
  with_server(() => {
    sign_in(["ann"])
    set_disk_fault(:slow(800ms))
    expect send("ann", "DISABLE lake") == "OK"
    wait(100ms)
    expect send("ann", "ENABLE lake") == "OK"
    since = checkpoint()
    send_sigterm()
    expect since.was_logged("can't save, with 0 calls waiting")
    set_disk_fault(:ok)
    start_again()
    expect send("ann", "SITES").contains("lake transmitter=south health=ok")
  })
}

// This runs many times, with a crash, a power loss or a disk failure at each write in turn.
test "whatever fails, a call that was shown is kept, and none is logged twice" {
  with_server(() => {
    sign_in(["ann"])
    shown = simulate(() => {
      tap_key("ann")
      wait(300ms)
      send("ann", "CALLS")
    })

    wait(10s)
    power_loss()
    start_again()
    expect logged_calls().size <= 1
    if shown.starts_with("OK 1") { expect send("ann", "CALLS") == shown }
  })
}
