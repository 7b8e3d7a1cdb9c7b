// Handles one connection, which has a brush of its own: it reads each line, and sends the reply.
import net
import tasks
import server/listener
import ./ink { Ink, Units, brush_capacity }

const max_line_size = 256

pub const options: listener.Options = listener.Options {
  idle_timeout: 30m,  // A tablet lies unused between visitors.
  shutdown_timeout: 4s,
  files_per_connection: 0,
  limits: tasks.Limits { cpu: :per_slice(10s), memory: 1 << 20 },
}

fn parse_dip(line: [u8]) -> Units? {
  match (try line.utf8()).words().list() {
    ["dip"] => brush_capacity
    ["dip", units] => Units.of(try units.to_int())
    else => none
  }
}

pub fn handle_connection(edit connection: listener.Connection) {
  var ink = Ink()
  loop {
    connection.mark_idle()  // A shutdown doesn't wait for a connection that is between requests.
    line = connection.read_line(max_line_size)

    // A bad line closes the connection, since the client may be speaking some other protocol.
    ink.dip(parse_dip(line) else return connection.send("error bad_line\n"))
    connection.send("ink {ink.dipped} {ink.laid} {ink.left()}\n")
  }
}

// The listener calls this whenever a connection ends, unless handle_connection returned normally.
pub fn send_goodbye(socket: net.Conn, reason: listener.EndReason) {
  match reason {
    :full => _ = Net.write(socket, "error server_full\n")
    :too_long => _ = Net.write(socket, "error bad_line\n")
    :draining | :idle | :stopped(_) | :closed | :aborted => {}
  }
}
