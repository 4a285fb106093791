// Signing in, and the places that each client has.
import tasks
import server/scenarios { close, send_sigterm, start, wait, write_bytes }
import /src/access { Refusal }
import ./helpers/client {
  send, send_too_long_a_line, send_without_waiting, sign_in, sign_in_line, sign_in_on, status,
  stop_reading,
}
import ./helpers/server { token_of, with_server }

with scenarios

// Whether a new connection that sends these lines is refused and closed, with no later line
// answered.
fn is_turned_away(lines: Str, reason: Refusal) -> Bool {
  reply = write_bytes("extra", "{lines}\nTIME\n", 1s)
  close("extra")
  reply.bytes() == "ERR {reason.name}\n" and reply.is_closed()
}

// The connections have the client's name and a number, from 0 to 15.
fn take_all_places(name: Str) {
  for n in 0..16 { sign_in_on("{name}-{n}", name) }
}

test "a client that doesn't sign in is disconnected, and its later lines aren't run" {
  with_server(() => {
    for line in ["SITES", "", "CONSOLE", "CONSOLE guess", "CONSOLE {token_of("ridge")}"] {
      expect is_turned_away(line, :denied)
    }
  })
}

test "a token with a space in it, or too long for a line, is accepted but can never sign in" {
  with_server(() => {
    (token, reply) = each<(Text, Text)>(
      ("correct horse battery staple", "ERR denied"),
      ("long".repeat(1_024), "ERR too_long"),
    )
    start(["CONSOLE_TOKENS=ann:{token}"])
    expect send("ann", "CONSOLE {token}") == reply
  })
}

test "a mistyped line doesn't end a session" {
  with_server(() => {
    sign_in(["ann"])
    expect send("ann", "HELLO") == "ERR unknown"
    expect send("ann", "SITES please") == "ERR bad"
    expect send("ann", "SITES\r").starts_with("OK 4")
  })
}

// ## Places

test "a site has sixteen places, and gets one back whenever a connection ends" {
  with_server(() => {
    take_all_places("ridge")
    for _ in 0..100 { expect is_turned_away(sign_in_line("ridge"), :too_many) }
    for n in 0..16 { expect send("ridge-{n}", "TIME").starts_with("OK ") }
    sign_in(["lake", "ann"])

    close("ridge-0")
    send_too_long_a_line("ridge-1")
    for n in 16..18 { sign_in_on("ridge-{n}", "ridge") }
    expect is_turned_away(sign_in_line("ridge"), :too_many)
  })
}

test "a console that's turned away keeps the key that it holds" {
  with_server(() => {
    sign_in(["ann"])
    take_all_places("bo")
    expect send("bo-0", "KEY") == "OK central"
    expect is_turned_away("{sign_in_line("bo")}\nUNKEY", :too_many)
      and status("keyed") == "central:bo"
  })
}

test "a site and a console that share a name are counted apart" {
  with_server(() => {
    send_sigterm()
    start(["CONSOLE_TOKENS=ridge:{token_of("ann")}"])
    for holder in ["ridge", "ann"] {  // Ann's token now belongs to a console named ridge.
      take_all_places(holder)
      expect is_turned_away(sign_in_line(holder), :too_many)
    }
  })
}

test "a client that stops reading gets its place back once the server gives up on it" {
  with_server(() => {
    take_all_places("ridge")
    stop_reading("ridge-0")
    expect is_turned_away(sign_in_line("ridge"), :too_many)
    wait(2m)
    sign_in_on("ridge-16", "ridge")
    expect is_turned_away(sign_in_line("ridge"), :too_many)
  })
}

// A scene's network doesn't act on this option. slow/vanish.py shows what it does on a real one.
test "the system is told to drop a site or a console that stops acknowledging" {
  with_server(() => {
    sign_in(["ann", "ridge"])
    expect Sockets.set_option.calls.count(call => {
      call.args.what is :user_timeout and call.args.value == :time(150s) and call.result is :done
    }) == 2
  })
}

type Crowd = Int where 6 <= it <= 18
type Farewell = hang_up | hang_up_mid_line | hang_up_unanswered | too_long

// A site and a console each open a crowd of connections at once, and then some of those end.
data Rush { sites: Crowd, consoles: Crowd, farewells: [Farewell; 3] }

fn end_connection(connection: Str, farewell: Farewell) {
  match farewell {
    :hang_up => {}
    :hang_up_mid_line => _ = send_without_waiting(connection, "TI")
    :hang_up_unanswered => _ = send_without_waiting(connection, "KEY\nCALLS\n")
    :too_long => {
      send_too_long_a_line(connection)
      return
    }
  }

  close(connection)
}

test "however connections come and go, a client gets in just while it has under sixteen" (
  rushes: [Rush; 4],
) {
  set_time_limit(120s)
  with_server(() => {
    var open = Map<Text, List<Text>>()
    for round, rush in rushes {
      clients = List.filled(rush.sites, "lake") + List.filled(rush.consoles, "bo")
      replies = tasks.map_index(clients.size, n => send("{round}-{n}", sign_in_line(clients[n])))
      for client in ["lake", "bo"] {
        edit connections = open.get_or_insert(client, [])
        expected = min(connections.size + clients.count(other => other == client), 16)
        for n, reply in replies {
          if clients[n] == client and reply != "ERR too_many" { connections.push("{round}-{n}") }
        }

        expect connections.size == expected
        for farewell in rush.farewells { end_connection(connections.remove(0), farewell) }
      }

      wait(100ms)
    }

    for _, connections in open {
      for connection in connections { expect send(connection, "TIME").starts_with("OK ") }
    }
  })
}
