// Handles one connection: it reads each line, and sends the reply.
import net
import server/listener
import ./county { County }

const max_line_size = 4_096

pub const options: listener.Options = listener.Options {
  request_read_timeout: 30s,
  shutdown_timeout: 4s,
}

pub fn handle_connection(edit connection: listener.Connection, county: County) {
  loop {
    connection.mark_idle()  // A shutdown doesn't wait for a connection that is between requests.
    if connection.read_line(max_line_size) != "SITES" { return connection.send("ERR unknown\n") }
    connection.send("OK {county.sites.size}\n")
    for site in county.sites {
      connection.send("{site.name} transmitter={site.transmitter}\n")
    }
  }
}

// The listener calls this whenever a connection ends, unless handle_connection returned normally.
pub fn send_goodbye(socket: net.Conn, reason: listener.EndReason) {
  match reason {
    :full => _ = Net.write(socket, "ERR full\n")
    :too_long => _ = Net.write(socket, "ERR too_long\n")
    :draining | :idle | :stopped(_) | :closed | :aborted => {}
  }
}
