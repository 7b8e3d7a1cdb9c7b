// brush --listen HOST:PORT
//
// Turns a stylus's movements into brush marks, and keeps each visitor's sheet. README.md describes
// the protocol.

import cli
import net
import tasks
import server/listener
import ./stall { Sheets }
import ./talk

// The rack is reached only through these.
claim never uses Sheets except [
  stall.numbers,
  stall.start,
  stall.resume,
  stall.release,
  stall.draw,
  stall.show,
]

data Options is cli.Cli {
  listen: net.Address,  // where tablets connect
}

// The exit code is 2 for a bad option, and 1 for any other failure.
fn main() {
  Options { listen: address } = cli.read<Options>("brush")
  with Sheets = stall.empty() {
    has_listened = listener.serve(
      address.host,
      address.port,
      talk.options,
      port => Console.line("listening on {address.line_with_port(port)}"),
      connection => talk.handle_connection(edit connection),
      talk.send_goodbye,
    )
    if not has_listened { tasks.quit(1) }
  }
}
