// What sites and consoles send, and how they read the replies.
import server/scenarios { write_bytes }
import ./server { site_names, token_of }

// Sends a request on the named connection, which stays open, and returns the reply.
pub fn send(connection: Str, request: Str) -> Text {
  write_bytes(connection, "{request}\n", 1s).bytes().utf8_lossy().trim_end()
}

pub fn send_without_waiting(connection: Str, requests: Str) -> Text {
  write_bytes(connection, requests, 0s).bytes().utf8_lossy()
}

pub fn receive(connection: Str) -> Text { write_bytes(connection, "", 100ms).bytes().utf8_lossy() }

// Opens a new connection for each of these sites and consoles, under its name.
pub fn sign_in(names: [Str]) {
  for name in names { expect send(name, sign_in_line(name)) == "OK" }
}

pub fn sign_in_line(name: Str) -> Text {
  role = if site_names.has(name) { "SITE" } else { "CONSOLE" }
  "{role} {token_of(name)}"
}

pub fn current_frame() -> Int {
  send("ann", "TIME").trim_prefix("OK ").to_int() else panic("TIME didn't give a number")
}

// The value of one field of STATUS.
pub fn status(field: Str) -> Text {
  reply = send("ann", "STATUS")
  reply.words().filter_map(word => word.strip_prefix("{field}=")).join("")
}

// The lake's health, in each listing of the sites.
pub fn lake_health(replies: Str) -> List<Text> {
  replies.lines().filter_map(line => {
    Text(try (try line.strip_prefix("lake transmitter=south health=")).words().first())
  })
}

// The fields `keyed` and `timed_out` of a STATUS among these replies.
pub fn air_in(replies: Str) -> Text {
  replies.words().filter(word => word.cut('=').0 is "keyed" | "timed_out").join(" ")
}

// The lines of a page of calls, without their times.
pub fn logged_calls(request: Str = "CALLS") -> List<Text> {
  reply = send("ann", request)
  lines = reply.lines()
  expect lines[0] == "OK {lines.size - 1}"
  lines[1..].map(line => {
    words = line.words().list()
    "{words[0]} {words[2..].join(" ")}"
  })
}

pub fn whole_log() -> List<Text> {
  var lines = List<Text>()
  loop {
    page = logged_calls("CALLS {lines.size}")
    if page.is_empty() { return lines }
    lines.append(page)
  }
}

// Scripts a site's signal from now on.
pub fn script(site: Str, runs: Str) { expect send(site, "REPORT now {runs}").ends_with(" late=0") }

// Signs in the dispatcher and these sites. Each reports its runs from so many frames after a common
// first one, which is a little ahead.
pub fn report(scripts: [(Str, Int, Str)]) {
  sign_in(["ann"])
  first = current_frame() + 5
  for (site, offset, runs) in scripts {
    sign_in([site])
    expect send(site, "REPORT {first + offset} {runs}").ends_with(" late=0")
  }
}

// Logs a transmission that's shorter than a frame.
pub fn tap_key(console: Str) { _ = send(console, "KEY\nUNKEY") }

pub fn tap_entry(number: Int) -> Text {
  "{number} TX frames=0 transmitter=central console=ann ended=unkeyed"
}
