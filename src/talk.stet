// Handles one connection, which has a brush of its own: it reads each line, and sends the reply.
import net
import tasks
import server/listener
import ./brush { Brush }
import ./path { TimeWentBack }
import ./protocol { Refusal }

const max_line_size = 256
const max_memory = 4 << 20  // room for the largest reply, as patches and as text

pub const options: listener.Options = listener.Options {
  idle_timeout: 30m,  // A tablet lies unused between visitors.
  shutdown_timeout: 4s,
  files_per_connection: 0,
  memory_per_connection: max_memory,
  limits: tasks.Limits { cpu: :per_slice(10s), memory: max_memory },
}

pub fn handle_connection(edit connection: listener.Connection) {
  var brush = Brush()
  loop {
    connection.mark_idle()  // A shutdown doesn't wait for a connection that is between requests.
    line = connection.read_line(max_line_size)
    reply = answer(edit brush, line) catch refusal {
      // A bad line closes the connection, since the client may be speaking some other protocol.
      if refusal is :bad_line { return connection.send(refusal.line()) }
      refusal.line()
    }

    connection.send(reply)
  }
}

fn answer(edit brush: Brush, line: [u8]) -> Text uses nothing {
  // A line that's refused changes nothing.
  claim if fails { identical(brush, old brush) }

  // A well-formed line is refused only if it's a `move` whose time goes back.
  claim if protocol.parse_movement(line) returns movement {
    if movement is :move(sample) and (old brush).is_past(sample.time) {
      fails :time_went_back
    } else {
      succeeds
    }
  }

  // Any other line gets the parser's refusal.
  claim if protocol.parse_movement(line) fails refusal { fails reason and reason == refusal }

  movement = protocol.parse_movement(line)
  patches = brush.apply(movement) catch TimeWentBack(_) { fail Refusal.time_went_back }
  protocol.reply(patches, brush.ink)
}

// The listener calls this whenever a connection ends, unless handle_connection returned normally.
pub fn send_goodbye(socket: net.Conn, reason: listener.EndReason) {
  match reason {
    :full => _ = Net.write(socket, Refusal.server_full.line())
    :too_long => _ = Net.write(socket, Refusal.bad_line.line())
    :draining | :idle | :stopped(_) | :closed | :aborted => {}
  }
}
