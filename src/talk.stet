// Handles one connection: it reads each line, and sends the reply.
import net
import tasks
import server/listener { Connection }
import ./brush { Brush, Movement, applied }
import ./ink { Ink }
import ./patch { Patch }
import ./path { TimeWentBack }
import ./protocol { Request }
import ./rack { Summary }
import ./refusal { Refusal }
import ./stall { Hold }

const max_line_size = 256
const max_memory = 4 << 20  // room for the largest reply, as patches and as text

pub const options: listener.Options = listener.Options {
  idle_timeout: 30m,  // A tablet lies unused between visitors.
  shutdown_timeout: 4s,
  files_per_connection: 0,
  memory_per_connection: max_memory,
  limits: tasks.Limits { cpu: :per_slice(10s), memory: max_memory },
}

data Reply { text: Text, is_last: Bool = false }

// What a connection's movements use: its own brush, until it first takes a sheet.
type Tool = own(Brush) | sheet(Hold)

pub fn handle_connection(edit connection: Connection) {
  // Each line is answered once, before the next is read. So a reply can't depend on a later line,
  // and nothing more is ever sent about an earlier one.
  claim before Connection.read_line(_, _) {
    Connection.read_line.calls.size == answer.calls.size == Connection.send.calls.size
  }

  claim before answer(_, line) {
    last Connection.read_line returned received and line == received
  }

  claim before Connection.send(_, bytes) {
    Connection.read_line.calls.size == answer.calls.size == Connection.send.calls.size + 1
      and last answer returned reply
      and bytes == reply.text.bytes
  }

  // This hangs up only for a bad line, and answers that one too.
  claim if succeeds {
    Connection.read_line.calls.size == Connection.send.calls.size
      and last answer returned reply
      and reply.is_last
  }

  claim never uses network.io except [Connection.read_line, Connection.send]

  // It starts with its own brush, large, dry and lifted, and only its own lines change its tool.
  claim before answer(given, _) {
    if last answer(left, _) returned _ {
      identical(given, left)
    } else {
      given is :own(brush) and brush.is_lifted() and brush.ink.dipped == 0 and brush.size is :large
    }
  }

  var tool = Tool.own(Brush())
  loop {
    connection.mark_idle()  // A shutdown doesn't wait for a connection that is between requests.
    line = connection.read_line(max_line_size)
    reply = answer(edit tool, line)
    connection.send(reply.text)
    if reply.is_last { return }
  }
}

fn answer(edit tool: Tool, line: [u8]) -> Reply {
  // A line that isn't well formed gets the parser's refusal, and changes nothing.
  claim if protocol.parse_request(line) fails refusal {
    result.text == "error {refusal.name}\n" and identical(tool, old tool)
  }

  // Only a well-formed line is carried out, and only once. Its outcome is the reply.
  claim before carry_out(given, request) {
    protocol.parse_request(line) returns parsed
      and identical(request, parsed)
      and identical(given, old tool)
  }

  claim carry_out.calls.size == if protocol.parse_request(line) succeeds { 1 } else { 0 }
  claim every carry_out(left, _) returned text { result.text == text and identical(tool, left) }
  claim every carry_out(_, _) failed refusal {
    result.text == "error {refusal.name}\n" and identical(tool, old tool)
  }

  claim never uses stall.Sheets except [carry_out]
  claim result.is_last == (protocol.parse_request(line) fails :bad_line)

  text = carry_out(edit tool, protocol.parse_request(line)) catch refusal { return refuse(refusal) }
  Reply { text }
}

// A bad line closes the connection, since the client may be speaking some other protocol.
fn refuse(refusal: Refusal) -> Reply {
  Reply { text: refusal.line(), is_last: refusal is :bad_line }
}

fn carry_out(edit tool: Tool, request: Request) -> Text {
  // A refusal leaves the connection the brush or the sheet that it had.
  claim if fails { identical(tool, old tool) }

  // The rack is changed at most once.
  claim stall.start.calls.size + stall.resume.calls.size + stall.draw.calls.size <= 1

  // A movement of the connection's own brush is refused only if it's a `move` whose time goes back.
  // Otherwise it's applied once, and the reply is its patches and the account after it.
  claim if request is :draw(movement) and old tool is :own(brush) {
    if movement is :move(sample) and brush.is_past(sample.time) {
      fails :time_went_back
    } else {
      succeeds
        and applied(brush, movement) returns (after, patches)
        and tool is :own(left)
        and identical(left, after)
        and result.bytes == protocol.reply_bytes(patches, after.ink)
    }
  }

  // A movement on a sheet goes to the rack with the connection's own hold, and the reply is the
  // patches and the account that the rack answered.
  claim before stall.draw(hold, movement) {
    request is :draw(asked)
      and identical(movement, asked)
      and old tool is :sheet(held)
      and identical(hold, held)
  }

  claim if succeeds and request is :draw(_) and old tool is :sheet(_) {
    last stall.draw returned (patches, ink)
      and result.bytes == protocol.reply_bytes(patches, ink)
      and identical(tool, old tool)
  }

  // `new` and `resume` go to the rack with the tablet's key, and take the sheet that it hands over.
  claim before stall.start(key) { request is :new(given) and key == given }
  claim before stall.resume(number, key) {
    request is :resume(asked, given) and number == asked and key == given
  }

  claim if succeeds and request is :new(_) {
    any stall.start(_) returned taken { has_taken(tool, taken, result) }
  }

  claim if succeeds and request is :resume(_, _) {
    any stall.resume(_, _) returned taken { has_taken(tool, taken, result) }
  }

  // `show` passes on what the rack answered. Neither it nor `sheets` disturbs the asker.
  claim before stall.show(number, from) {
    request is :show(asked, skipped) and number == asked and from == skipped
  }

  claim if succeeds and request is :show(_, _) {
    last stall.show returned (patches, summary)
      and result.bytes == protocol.sheet_reply_bytes(patches, summary)
  }

  claim if request is :show(_, _) | :sheets { identical(tool, old tool) }

  match request {
    :draw(movement) => {
      (patches, ink) = match edit tool {
        :own(brush) => draw_alone(edit brush, movement)
        :sheet(hold) => stall.draw(hold, movement)
      }

      protocol.reply(patches, ink)
    }
    :new(key) => take_sheet(edit tool, stall.start(key))
    :resume(number, key) => take_sheet(edit tool, stall.resume(number, key))
    :show(number, from) => {
      (patches, summary) = stall.show(number, from)
      protocol.sheet_reply(patches, summary)
    }
    :sheets => protocol.sheets_reply(stall.numbers())
  }
}

spec fn has_taken(tool: Tool, taken: (Hold, Summary), reply: Str) -> Bool {
  tool is :sheet(hold)
    and identical(hold, taken.0)
    and reply.bytes == protocol.sheet_reply_bytes([], taken.1)
}

fn take_sheet(edit tool: Tool, take taken: (Hold, Summary)) -> Text {
  (hold, summary) = take taken
  tool = :sheet(hold)
  protocol.sheet_reply([], summary)
}

fn draw_alone(edit brush: Brush, movement: Movement) -> (List<Patch>, Ink) uses nothing {
  patches = brush.apply(movement) catch TimeWentBack(_) { fail Refusal.time_went_back }
  (patches, brush.ink)
}

// The listener calls this whenever a connection ends, unless handle_connection returned normally.
pub fn send_goodbye(socket: net.Conn, reason: listener.EndReason) {
  match reason {
    :full => _ = Net.write(socket, Refusal.server_full.line())
    :too_long => _ = Net.write(socket, Refusal.bad_line.line())
    :draining | :idle | :stopped(_) | :closed | :aborted => {}
  }
}
