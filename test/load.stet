// Runs the built server for a very large county, on real sockets and the real clock. Every site
// scripts as far ahead as it may, while two consoles fight over transmitters that overlap. They
// move their keys over every hill, page the whole county as often as they may, and read the log in
// bulk. Then a faulty site signs in over and over.
import exec
import io
import net
import settings
import tasks
import server/listener { Connection }

const site_count = 200
const presses = 10_000
const laps = 10
const reads = 2_000

fn token_of(name: Str) -> Text { "the-load-test-token-of-{name}" }
fn token_list(names: [Text]) -> Text { names.map(name => "{name}:{token_of(name)}").join(",") }

fn write_county(sites: [Text]) {
  entries = sites.map(name => `{"name": "` + name + `", "transmitter": "east"}`)
  io.save("county.json", concat([
    `{"transmitters": ["east", "west", "`,
    sites.join(`", "`),
    `"], "overlaps": [["east", "west"]], "sites": [`,
    entries.join(","),
    `], "tuning": {"key_timeout_frames": 50}}`,
  ]))
}

fn ask(edit connection: Connection, request: Str) -> Text {
  connection.send("{request}\n")
  connection.read_line(4_096).utf8_lossy()
}

fn ensure(reply: Str, wanted: Str) {
  if not reply.contains(wanted) { panic("wanted {wanted}, and got {reply}") }
}

fn as_client(
  port: net.Port,
  role: Str,
  name: Str,
  talk: fn(edit Connection) fails listener.EndReason,
) {
  socket = net.connect("127.0.0.1", port)
  var connection = listener.wrap_outgoing(socket.id(), 30s)
  ensure(ask(edit connection, "{role} {token_of(name)}"), "OK")
  talk(edit connection)
}

fn await_status(edit connection: Connection, wanted: Str) {
  for _ in 0..200 {
    if ask(edit connection, "STATUS").contains(wanted) { return }
    _ = tasks.sleep(100ms)
  }

  ensure(ask(edit connection, "STATUS"), wanted)
}

// The console has its transmitter's name. Whenever it gets on the air, it has to be alone there.
fn fight(edit connection: Connection, name: Str) {
  for _ in 0..presses {
    if ask(edit connection, "KEY {name}") == "ERR busy" { continue }
    ensure(ask(edit connection, "STATUS"), " keyed={name}:{name} ")
    ensure(ask(edit connection, "UNKEY"), "OK")
  }
}

// Whether or not the other console is in the way, a move never drops the key.
fn roam(edit connection: Connection, name: Str, hills: [Text]) {
  for _ in 0..laps {
    while ask(edit connection, "KEY {name}") == "ERR busy" {}
    var keyed = Text(name)
    for hill in hills {
      reply = ask(edit connection, "MOVE {hill}")
      if reply == "OK {hill}" { keyed = hill } else { ensure(reply, "ERR busy") }
      ensure(ask(edit connection, "STATUS"), "{keyed}:{name}")
    }

    ensure(ask(edit connection, "UNKEY"), "OK")
  }
}

// Eight pages and eight alerts, each for east, west and a transmitter on every hill.
fn fill_queues(edit connection: Connection) {
  connection.send("PAGE 1\nALERT 1\n".repeat(8))
  for _ in 0..16 { ensure(connection.read_line(4_096).utf8_lossy(), "OK ") }
}

fn await_last_page(edit connection: Connection) {
  for _ in 0..300 {
    count = ask(edit connection, "PAGES").trim_prefix("OK ").to_int() else panic("no listing")
    if count == 0 { return }
    for _ in 0..count {
      ensure(connection.read_line(4_096).utf8_lossy(), "hill-{site_count - 1}")
    }

    _ = tasks.sleep(100ms)
  }

  panic("the pages didn't finish")
}

fn read_log_in_bulk(edit connection: Connection) {
  connection.send(List.filled_by(reads, after => "CALLS {after}\n").join(""))
  for after in 0..reads {
    ensure(connection.read_line(4_096).utf8_lossy(), "OK 50")
    for n in 1..=50 {
      ensure(connection.read_line(4_096).utf8_lossy(), "{after + n} ")
    }
  }
}

// Each refused connection holds one of the server's slots until the server stops listening to it.
fn flood(port: net.Port, name: Str) {
  var held = List<net.Conn>()
  for _ in 0..16 {
    socket = net.connect("127.0.0.1", port)
    var connection = listener.wrap_outgoing(socket.id(), 30s)
    ensure(ask(edit connection, "SITE {token_of(name)}"), "OK")
    held.push(socket)
  }

  _ = tasks.map_index(100, _ => {
    socket = net.connect("127.0.0.1", port)
    var connection = listener.wrap_outgoing(socket.id(), 30s)
    ensure(ask(edit connection, "SITE {token_of(name)}"), "ERR too_many")
    for _ in 0..40 {
      if Net.write(socket, "REPORT now 50\n") is :closed { return }
      _ = tasks.sleep(100ms)
    }

    panic("a refused site kept its slot for four seconds, by going on sending")
  })

  _ = take held
}

fn main() {
  program = Env.get("PROGRAM") else panic("PROGRAM isn't set")
  port = settings.port("PORT") else panic("PORT isn't set")
  sites = List.filled_by(site_count, i => "hill-{i}")
  consoles: List<Text> = ["east", "west"]
  write_county(sites)

  command = exec.any_program("env", [
    "SITE_TOKENS={token_list(sites)}",
    "CONSOLE_TOKENS={token_list(consoles)}",
    copy Str(program),
    "--listen=127.0.0.1:{port}",
    "--county=county.json",
  ])
  :started(server) = exec.start(command, exec.Start { output: :pipe, error: :inherit })
    else panic("the server didn't start")
  if Exec.stream(server, :output)?.next() is none { panic("the server didn't start") }

  _ = tasks.map(sites, name => as_client(port, "SITE", name, connection => {
    runs = if name == "hill-150" { " 100 90" } else { " 60 50" }
    ensure(ask(edit connection, "REPORT now{runs.repeat(300)}"), "OK accepted=600 late=0")
  }))

  _ = tasks.map(
    consoles,
    name => as_client(port, "CONSOLE", name, connection => fight(edit connection, name)),
  )

  _ = tasks.map(
    consoles,
    name => as_client(port, "CONSOLE", name, connection => roam(edit connection, name, sites)),
  )

  as_client(port, "CONSOLE", "west", connection => {
    await_status(edit connection, " selected=hill-150 ")
    ensure(ask(edit connection, "KEY"), "OK east")
    ensure(connection.read_line(4_096).utf8_lossy(), "TIMEOUT east")
    await_status(edit connection, " keyed=- timed_out=east:west unsaved=0 lost=0")
  })

  _ = tasks.map(consoles, name => as_client(port, "CONSOLE", name, connection => {
    fill_queues(edit connection)
    await_last_page(edit connection)
    await_status(edit connection, " keyed=- timed_out=east:west unsaved=0 lost=0")
    read_log_in_bulk(edit connection)
  }))

  flood(port, "hill-0")
  if exec.stop(server, :term, 10s) is not :exited(0) { panic("the server didn't stop cleanly") }
}
