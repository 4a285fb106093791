// Handles one connection: it signs the client in, and then replies to each line.
import net
import sockets
import server/listener
import ./access { Client, Roster }
import ./live
import ./protocol
import ./session { Session }

const max_line_size = 4_096

// A vanished client's place has to be free in 200 s. Keepalive first probes a quiet connection
// after 100 s, so this leaves a live one time to answer through a break in its link.
const max_unacknowledged_time = 150s

pub const options: listener.Options = listener.Options {
  request_read_timeout: 30s,
  shutdown_timeout: 4s,
  memory_per_connection: 1 << 20,  // This allows for listing 50 of the longest calls.
}

pub fn handle_connection(edit connection: listener.Connection, roster: Roster) {
  var session = Session(sign_in(edit connection, roster)) catch access.Refusal(reason) {
    return refuse(edit connection, reason)
  }

  drop_if_vanished(connection.socket)
  connection.send("OK\n")
  connection.idle_timeout = forever  // A night can be quiet.
  loop {
    if session.take_notice() is some(notice) { connection.send("{notice}\n") }
    connection.mark_idle()  // A shutdown doesn't wait for a connection that is between requests.
    line = connection.read_line_or(max_line_size, live.key_cut_off, () => session.has_notice())
      else continue
    reply = session.respond(line) catch reason { "ERR {reason.name}" }
    connection.send("{reply}\n")
  }
}

fn sign_in(edit connection: listener.Connection, roster: Roster) -> Client {
  connection.mark_idle()
  line = connection.read_line(max_line_size)
  roster.identify(connection.socket, protocol.parse_sign_in(line) else fail access.Refusal.denied)
}

// Keepalive alone isn't enough, since it stops while a line is waiting to be acknowledged.
fn drop_if_vanished(socket: net.Conn) {
  if Sockets.set_option(socket, :user_timeout, :time(max_unacknowledged_time)) is :failed(reason) {
    Log.line("a client may keep its place if it vanishes: {reason.name}")
  }
}

fn refuse(edit connection: listener.Connection, reason: access.Refusal) {
  connection.send("ERR {reason.name}\n")

  // After a normal return, a client that goes on sending keeps the listener's slot for 8 s, and a
  // faulty site could fill the server that way. After this failure it has half a second.
  if reason is :too_many {
    connection.flush()
    connection.mark_idle()
    fail listener.EndReason.closed
  }
}

// The listener calls this whenever a connection ends, unless handle_connection returned normally.
pub fn send_goodbye(socket: net.Conn, reason: listener.EndReason) {
  match reason {
    :full => _ = Net.write(socket, "ERR full\n")
    :too_long => _ = Net.write(socket, "ERR too_long\n")
    :draining | :idle | :stopped(_) | :closed | :aborted => {}
  }
}
