// What sites and consoles send, and how their replies are read. Each connection has a name, and
// stays open. Ann's is the one that polls.
import server/scenarios { write_bytes }
import ./server { site_names, token_of }

// ## Sending and receiving

// Sends just this text, and returns all that has come. It waits that long for the first byte, and
// returns a frame after the last.
pub fn exchange(connection: Str, text: Str, timeout: Duration) -> Text {
  write_bytes(connection, text, timeout).bytes().utf8_lossy()
}

// Sends one or more lines, and returns their replies.
pub fn send(connection: Str, requests: Str) -> Text {
  exchange(connection, "{requests}\n", 1s).trim_end()
}

pub fn send_without_waiting(connection: Str, text: Str) -> Text { exchange(connection, text, 0s) }

pub fn receive(connection: Str, timeout: Duration = 100ms) -> Text {
  exchange(connection, "", timeout)
}

// The server then closes the connection.
pub fn send_too_long_a_line(connection: Str) {
  expect send(connection, "TIME".pad_end(4_097)) == "ERR too_long"
}

// Asks for more than the connection can hold, and leaves it unread.
pub fn stop_reading(connection: Str) {
  _ = send_without_waiting(connection, "SITES\n".repeat(2_000))
}

// ## Signing in

pub fn sign_in_line(name: Str) -> Text {
  role = if site_names.has(name) { "SITE" } else { "CONSOLE" }
  "{role} {token_of(name)}"
}

pub fn sign_in_on(connection: Str, name: Str) {
  expect send(connection, sign_in_line(name)) == "OK"
}

// Opens a new connection for each of these sites and consoles, under its name.
pub fn sign_in(names: [Str]) {
  for name in names { sign_in_on(name, name) }
}

// ## Making traffic

// Scripts a site's signal from that frame on, or else from now. All of it has to be in time.
pub fn report(site: Str, runs: Str, from: Int? = none) {
  first = from.map(frame => "{frame}") else "now"
  expect send(site, "REPORT {first} {runs}").ends_with(" late=0")
}

// Logs a transmission that's shorter than a frame.
pub fn tap_key(console: Str) { _ = send(console, "KEY\nUNKEY") }

pub fn tap_entry(number: Int) -> Text {
  "{number} TX frames=0 transmitter=central console=ann ended=unkeyed"
}

// ## Polling

pub fn current_frame() -> Int {
  send("ann", "TIME").trim_prefix("OK ").to_int() else panic("TIME didn't give a number")
}

// The value of one field of STATUS.
pub fn status(field: Str) -> Text {
  reply = send("ann", "STATUS")
  reply.words().filter_map(word => word.strip_prefix("{field}=")).join("")
}

// The fields `keyed` and `timed_out` of a STATUS among these replies.
pub fn air_in(replies: Str) -> Text {
  replies.words().filter(word => word.cut('=').0 is "keyed" | "timed_out").join(" ")
}

// The lake's health, in each listing of the sites.
pub fn lake_health(replies: Str) -> List<Text> {
  replies.lines().filter_map(line => {
    Text(try (try line.strip_prefix("lake transmitter=south health=")).words().first())
  })
}

// The lines that CALLS lists, without their times.
pub fn logged_calls(request: Str = "CALLS") -> List<Text> {
  reply = send("ann", request)
  lines = reply.lines()
  expect lines[0] == "OK {lines.size - 1}"
  lines[1..].map(line => {
    words = line.words().list()
    "{words[0]} {words[2..].join(" ")}"
  })
}

pub fn whole_log() -> List<Text> {
  var lines = List<Text>()
  loop {
    excerpt = logged_calls("CALLS {lines.size}")
    if excerpt.is_empty() { return lines }
    lines.append(excerpt)
  }
}
