// Checks the built server, for what a simulation can't show: real sockets, speed and memory.
import exec
import net
import settings
import tasks
import unix
import server/listener

fn main() {
  program = Env.get("PROGRAM") else panic("PROGRAM isn't set")
  port = settings.port("PORT") else panic("PORT isn't set")
  command = exec.any_program(program, ["--listen", "127.0.0.1:{port}"])
  :started(server) = exec.start(command, exec.Start { output: :pipe, error: :inherit })
    else panic("the server didn't start")
  if Exec.stream(server, :output)?.next() is none { panic("the server didn't start") }

  // A long, light, slow move makes every bristle mark in every step, with the longest numbers.
  largest: List<Text> = ["dip", "down -1000000 -1000000 0.1 0", "move -999000 -999000 0.1 3000"]
  alone = draw(port, largest)
  if alone.count("patch") != 40 + 10_240 { panic("that wasn't the largest reply") }
  is_same = tasks.map_index(50, _ => draw(port, largest) == alone)
  if is_same.has(false) { panic("tablets that drew at once got different strokes") }

  most = Int.max_value()
  for size in ["large", "small"] {
    _ = draw(port, [
      "dip {most}",
      "brush {size}",
      "down -1000000 -1000000 1 0",
      "move 1000000 1000000 1 0",
      "dip {most}",
      "down 1000000 -1000000 1 0",
      "move -1000000 1000000 1 {most}",
    ])
  }

  // A minute of scribbling, at 250 samples a second.
  minute = List.filled_by(15_000, index => scribble(index))
  scribbled = draw(port, minute)
  if not scribbled.starts_with(draw(port, minute[..7_250])) {
    panic("a scribble that stopped halfway got different patches")
  }

  // It ends with a full dip and a stroke, which a new brush has to draw in just the same way.
  last_stroke = draw(port, minute[14_500..])
  if last_stroke.is_empty() or not scribbled.ends_with(last_stroke) {
    panic("a well-used brush drew a different stroke")
  }

  // Every sheet is filled at once, by tablets that close, so one more has to drop a full sheet.
  tasks.map_index(32, _ => fill_sheet(port))
  fill_sheet(port, stalled_screens: 20)

  // On Windows, :term is a kill.
  stopped = exec.stop(server, :term, 10s)
  if stopped is not :exited(0) and Process.system() is not :windows {
    panic("the server didn't stop cleanly")
  }
}

fn scribble(index: Int) -> Text {
  angle = F64(index) / 100.0
  sample = "{300.0 * angle.cos()} {200.0 * (1.7 * angle).sin()} {angle.sin().abs()} {4 * index}"
  match index % 500 {
    0 => "dip"
    1 => "down {sample}"
    else => "move {sample}"
  }
}

// A reply's patch lines, the ink that they hold, and the lines after them.
data Reply { patches: Text = "", ink: Int = 0, ending: Text = "" }

// Sends one line, and reads its whole reply.
fn ask(edit connection: listener.Connection, command: Str) -> Reply {
  connection.send("{command}\n")
  var reply = Reply {}
  loop {
    line = connection.read_line(100).utf8_lossy()
    words = line.words().list()
    if words is ["patch", _, _, _, _, _, _, units] {
      reply.patches.add("{line}\n")
      reply.ink += whole(units)
    } else {
      reply.ending.add("{line}\n")
      if words is ["ink" | "error", ..] { return reply }
    }
  }
}

// Sends the commands from a new tablet, checks the account after each, and returns the patches.
fn draw(port: net.Port, commands: [Text]) -> Text {
  socket = net.connect("127.0.0.1", port)
  var connection = listener.wrap_outgoing(socket.id(), 60s)
  var patches = "", on_paper = 0
  for command in commands {
    reply = ask(edit connection, command)
    patches.add(reply.patches)
    on_paper += reply.ink
    ["ink", dipped, laid, left] = reply.ending.words().list() else panic("unexpected reply")
    if whole(laid) != on_paper or on_paper + whole(left) != whole(dipped) {
      panic("the ink doesn't add up")
    }
  }

  patches
}

// Fills a new sheet, and checks that it shows just what was drawn.
fn fill_sheet(port: net.Port, stalled_screens: Size = 0) {
  socket = net.connect("127.0.0.1", port)
  var connection = listener.wrap_outgoing(socket.id(), 30s), drawn = ""
  started = ask(edit connection, "new k").ending
  number = started.words().get(1) else panic("unexpected reply")
  screens = List.filled_by(stalled_screens, _ => net.connect("127.0.0.1", port))
  for _ in 0..20 {
    // In all, each screen asks for far more than a socket holds, and reads none of it.
    for screen in screens { _ = Net.write(screen.id(), "show {number} 0\n".repeat(10)) }

    round = ["dip", "down 0 0 0.1 0", "move 1100 0 0.1 3000"]
    patches = round.map(command => ask(edit connection, command).patches).join("")
    if patches.count("patch") != 10_280 { panic("a round wasn't answered in full") }
    drawn.add(patches)
  }

  if ask(edit connection, "brush large").ending != "ink 2752123 1844340 907783\n" {
    panic("a full sheet's brush can't be given a size")
  }

  for command in ["move 0 0 0.1 0", "down 0 0 0.1 0"] {
    if ask(edit connection, command).ending != "error sheet_full\n" {
      panic("the sheet isn't full")
    }
  }

  lifted = ask(edit connection, "lift").ending
  ink = ask(edit connection, "dip").ending
  if not lifted.starts_with("ink") or not ink.ends_with(" 1000000\n") {
    panic("a full sheet's brush can't be lifted and dipped")
  }

  var shown = ""
  for from in 0..205_600 by 10_240 {
    Reply { patches, ending, .. } = ask(edit connection, "show {number} {from}")
    if patches.count("patch") != min(10_240, 205_600 - from) { panic("too many or few are shown") }
    if ending != "sheet {number} 205600\n{ink}" { panic("unexpected reply") }
    shown.add(patches)
  }

  if shown != drawn { panic("the sheet doesn't show what was drawn") }
}

fn whole(word: Str) -> Int { word.to_int() else panic("not a whole number") }
