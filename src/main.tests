// These tests run the real main on a simulated network, disk and clock.
import tasks
import server/scenarios { checkpoint, close, move_clock, send_sigterm, start, wait, write_bytes }
import ./fixtures { county_file }

with scenarios

const site_names: List<Text> = ["ridge", "quarry", "town", "lake"]
const console_names: List<Text> = ["ann", "bo", "cy"]

fn token_of(name: Str) -> Text { "the-test-token-of-{name}" }
fn token_list(names: [Text]) -> Text { names.map(name => "{name}:{token_of(name)}").join(",") }

fn with_server(scenario: fn()) {
  site_tokens = "SITE_TOKENS={token_list(site_names)}"
  console_tokens = "CONSOLE_TOKENS={token_list(console_names)}"
  scenarios.run(
    main,
    settings: [
      "--listen",
      "127.0.0.1:8090",
      "--county",
      "county.json",
      site_tokens,
      console_tokens,
    ],
    files: [("county.json", county_file)],
    scenario,
  )
}

// Sends a request on the named connection, which stays open, and returns the reply.
fn send(connection: Str, request: Str) -> Text {
  write_bytes(connection, "{request}\n", 1s).bytes().utf8_lossy().trim_end()
}

// Opens a new connection for each of these sites and consoles, under its name.
fn sign_in(names: [Str]) {
  for name in names {
    role = if site_names.has(name) { "SITE" } else { "CONSOLE" }
    expect send(name, "{role} {token_of(name)}") == "OK"
  }
}

test "a client that doesn't sign in is disconnected, and its later lines aren't run" {
  with_server(() => {
    for line in ["SITES", "", "CONSOLE", "CONSOLE guess", "CONSOLE the-test-token-of-ridge"] {
      reply = write_bytes("stranger", "{line}\nSITES\n", 1s)
      expect reply.bytes() == "ERR denied\n"
      expect reply.is_closed()
      close("stranger")
    }
  })
}

test "a mistyped line doesn't end a session" {
  with_server(() => {
    sign_in(["ann"])
    expect send("ann", "HELLO") == "ERR unknown"
    expect send("ann", "SITES please") == "ERR bad"
    expect send("ann", "SITES\r").starts_with("OK 4")
  })
}

test "the server won't start with tokens that don't fit the county" {
  with_server(() => {
    send_sigterm()
    since = checkpoint()
    start([
      each(
        "SITE_TOKENS=nowhere:the-test-token-of-nowhere",
        "CONSOLE_TOKENS=a=b:the-test-token-of-ann",
        "CONSOLE_TOKENS=ann:the-test-token-of-ridge",
      ),
    ])
    expect since.exit_codes() == [2]
  })
}

test "the sites are listed in the county's order" {
  with_server(() => {
    sign_in(["ann"])
    expect send("ann", "SITES") == """
      OK 4
      ridge transmitter=north health=ok quality=- late=0
      quarry transmitter=north health=ok quality=- late=0
      town transmitter=central health=ok quality=- late=0
      lake transmitter=south health=ok quality=- late=0
      """
  })
}

test "a shutdown doesn't wait for an idle client" {
  with_server(() => {
    sign_in(["ann", "ridge"])
    since = checkpoint()
    send_sigterm()
    expect since.exit_codes() == [0]
    expect checkpoint().at - since.at < 1000
  })
}

// ## Voting

fn current_frame() -> Int {
  send("ann", "TIME").trim_prefix("OK ").to_int() else panic("TIME didn't give a number")
}

// The value of one field of STATUS.
fn status(field: Str) -> Text {
  reply = send("ann", "STATUS")
  reply.words().filter_map(word => word.strip_prefix("{field}=")).join("")
}

test "a scripted call moves to the site that becomes clearer" {
  with_server(() => {
    sign_in(["ann", "ridge", "lake"])
    expect send("ridge", "REPORT now 80x20 40x20") == "OK accepted=40 late=0"
    expect send("lake", "REPORT now 60x39") == "OK accepted=39 late=0"
    wait(1s)
    expect status("selected") == "ridge" and status("reason") == "best"
    expect send("ann", "SITES").contains("lake transmitter=south health=ok quality=60 late=0")
    wait(2s)
    expect status("selected") == "lake" and status("reason") == "better"
    wait(2s)
    expect status("selected") == "-" and status("reason") == "-"
  })
}

test "a clear site on a slow link wins the start of a call from a weak one on a fast link" {
  with_server(() => {
    sign_in(["ann", "ridge", "lake"])
    first = current_frame() + 1
    _ = tasks.all(
      () => send("ridge", "REPORT {first} 55x30"),
      () => {
        wait(250ms)
        send("lake", "REPORT {first} 60x30")
      },
    )
    wait(1s)
    expect status("selected") == "lake" and status("reason") == "best"
  })
}

test "late reports are counted, and those from the far future are refused" {
  with_server(() => {
    sign_in(["ann", "ridge"])
    wait(2s)
    expect send("ridge", "REPORT 0 90x5") == "OK accepted=0 late=5"
    expect send("ridge", "REPORT 72057594037927936 90x600") == "ERR early"
    expect send("ann", "SITES").contains("ridge transmitter=north health=ok quality=- late=5")
    expect send("ann", "REPORT now 90") == "ERR forbidden"
  })
}

test "a dead carrier is sidelined after thirty seconds" {
  with_server(() => {
    sign_in(["ann", "town"])
    expect send("town", "REPORT now 90x600") == "OK accepted=600 late=0"
    wait(29s)
    expect status("selected") == "town"
    wait(2s)
    expect status("selected") == "-"
    expect send("ann", "SITES").contains("town transmitter=central health=stuck quality=90")
  })
}

// ## Controls

// Scripts a site's signal from now on.
fn script(site: Str, runs: Str) { expect send(site, "REPORT now {runs}").ends_with(" late=0") }

test "a console disables a noisy site and forces another" {
  with_server(() => {
    sign_in(["ann", "bo", "ridge", "town", "lake"])
    script("ridge", "90x200")
    script("town", "60x200")
    script("lake", "30x200")
    wait(1s)
    expect send("bo", "DISABLE ridge") == "OK" and status("selected") == "town"
    expect send("ann", "SITES").contains("ridge transmitter=north health=disabled quality=90")
    expect send("ann", "FORCE ridge") == "ERR disabled"
    expect send("ann", "FORCE lake") == "OK" and send("bo", "ENABLE ridge") == "OK"
    wait(1s)
    expect status("selected") == "lake" and status("forced") == "lake"
    expect send("ann", "AUTO") == "OK"
    expect status("selected") == "ridge" and status("forced") == "-"
  })
}

test "only a console has the controls, and only over sites that exist" {
  with_server(() => {
    sign_in(["ann", "ridge"])
    for command in ["DISABLE", "ENABLE", "FORCE"] {
      expect send("ridge", "{command} lake") == "ERR forbidden"
      expect send("ann", "{command} pond") == "ERR no_such_site"
      expect send("ann", command) == "ERR bad"
    }
  })
}

// ## Transmitting

fn receive(connection: Str) -> Text { write_bytes(connection, "", 100ms).bytes().utf8_lossy() }

test "a reply goes out where the call came in, and blocks the transmitters that overlap" {
  with_server(() => {
    sign_in(["ann", "bo", "lake"])
    script("lake", "70x10")
    wait(3s)
    expect send("ann", "KEY") == "OK south"
    expect send("bo", "KEY") == "ERR busy" and send("bo", "KEY central") == "ERR busy"
    expect send("bo", "KEY east") == "ERR no_such_transmitter"
    expect send("lake", "KEY north") == "ERR forbidden" and send("lake", "UNKEY") == "ERR forbidden"
    expect send("bo", "KEY north") == "OK north"
    expect status("keyed") == "south:ann,north:bo"
    expect send("ann", "UNKEY") == "OK" and status("keyed") == "north:bo"
  })
}

test "a key stays on its transmitter when the steering moves" {
  with_server(() => {
    sign_in(["ann", "lake"])
    expect send("ann", "KEY") == "OK central"
    script("lake", "70x10")
    wait(1s)
    expect status("steer") == "south" and status("keyed") == "central:ann"
  })
}

test "consoles that key at the same moment never overlap" {
  with_server(() => {
    sign_in(["ann", "bo", "cy"])
    presses = [("ann", "north"), ("bo", "central"), ("cy", "south")]
    replies = simulate(only: [], () => {
      tasks.map(presses, ((console, transmitter)) => send(console, "KEY {transmitter}"))
    })

    expect replies == ["OK north", "ERR busy", "OK south"]
      or replies == ["ERR busy", "OK central", "ERR busy"]
  })
}

test "a stuck key times out after a minute, whatever the date does, and reconnecting doesn't help" {
  with_server(() => {
    sign_in(["ann", "bo"])
    expect send("bo", "KEY") == "OK central"
    move_clock(-1h)
    wait(59s)
    expect send("bo", "KEY") == "ERR keyed"
    wait(1s)
    expect receive("bo") == "TIMEOUT central\n"
    expect status("keyed") == "-" and status("timed_out") == "central:bo"

    close("bo")
    sign_in(["bo"])
    expect send("bo", "KEY") == "ERR timed_out"
    expect send("bo", "UNKEY") == "OK" and send("bo", "KEY") == "OK central"
  })
}

test "a key ends with the connection that pressed it, and not with the console's other ones" {
  with_server(() => {
    sign_in(["ann", "bo"])
    expect send("bo", "KEY") == "OK central"
    expect send("spare", "CONSOLE {token_of("bo")}\nUNKEY\nKEY") == "OK\nOK\nOK central"
    close("bo")
    wait(100ms)
    expect status("keyed") == "central:bo"
    close("spare")
    wait(100ms)
    expect status("keyed") == "-"
  })
}
