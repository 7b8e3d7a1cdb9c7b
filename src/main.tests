// These tests run the real main on a simulated network and clock.
import server/scenarios { checkpoint, close, send_sigterm, wait, write_bytes }
import ./helpers/sessions { Gestures, session }
import ./helpers/tablets {
  first_ink, first_stroke, is_reply, listing, patches_in, send, stroke_end, stroke_start,
}

pub fn with_server(scenario: fn()) {
  scenarios.run(main, settings: ["--listen", "127.0.0.1:8090"], scenario)
}

test "each tablet dips its own brush" with scenarios {
  with_server(() => {
    expect send("a", "dip 200\ndip 300\r\n") == "ink 200 0 200\nink 500 0 500\n"
    expect send("b", "dip\n") == "ink 1000000 0 1000000\n"
    expect send("a", "dip 0\n") == "ink 500 0 500\n"
  })
}

test "the ink in the patches that were sent, plus what's left, is what was dipped" with scenarios {
  with_server(() => {
    var on_paper = 0
    lines = send("a", stroke_start + stroke_end)
    for line in lines.lines() {
      if line.words().list() is ["patch", _, _, _, _, _, _, units] {
        on_paper += units.to_int() else panic("not a whole number")
      } else {
        expect line == "ink 1000000 {on_paper} {1_000_000 - on_paper}"
      }
    }

    expect on_paper > 0 and lines.count("ink") == 5
  })
}

test "a lifted brush leaves no mark, however hard the stylus says that it presses" with scenarios {
  with_server(() => {
    expect send("a", "dip 80\nmove 5 5 1 0\n") == "ink 80 0 80\nink 80 0 80\n"
    expect send("a", stroke_start).contains("patch")
    hover = send("a", "lift\nmove 90 90 1 500\nlift\n")
    expect hover.lines().size == 3 and hover.count("ink") == 3
  })
}

test "a bad number is refused without spoiling the stroke" with scenarios {
  with_server(() => {
    so_far = send("a", stroke_start)
    expect send("a", "move 99 99 1.2 30\n") == "error bad_pressure\n"
    expect send("a", "move 99 99 1 19\n") == "error time_went_back\n"
    expect send("a", "dip -1\n") == "error bad_units\n"
    expect so_far + send("a", stroke_end) == send("b", stroke_start + stroke_end)
  })
}

test "a tablet that reconnects gets a dry, lifted brush" with scenarios {
  with_server(() => {
    _ = send("a", stroke_start)
    close("a")
    expect send("a", stroke_end) == "ink 0 0 0\nink 0 0 0\n"
  })
}

test "a line that isn't a command closes the connection" with scenarios {
  line: Text = each("", "erase", "dip 1 2", "dip " + "0".repeat(300))
  with_server(() => {
    reply = write_bytes("a", "{line}\ndip\n", 1s)
    expect reply.bytes() == "error bad_line\n"
    expect reply.is_closed()
  })
}

test "a line may have 256 bytes besides its ending, and no more" with scenarios {
  ending = each("\n", "\r\n")
  with_server(() => {
    expect send("a", "dip 7".pad_end(256) + ending) == "ink 7 0 7\n"
    reply = write_bytes("a", "dip 7".pad_end(257) + ending, 1s)
    expect reply.bytes() == "error bad_line\n" and reply.is_closed()
  })
}

test "a brush keeps its ink between visitors, for 30 minutes of silence" with scenarios {
  with_server(() => {
    expect send("a", "dip 7\n") == "ink 7 0 7\n"
    wait(29m + 55s)
    expect send("a", "dip 1\n") == "ink 8 0 8\n"

    // Each line starts the 30 minutes again.
    wait(29m + 55s)
    expect not write_bytes("a", "", 1s).is_closed()
    wait(10s)
    goodbye = write_bytes("a", "", 1s)
    expect goodbye.is_closed() and goodbye.bytes().is_empty()
  })
}

// The real server has as many places as fit in memory, which has no limit in a simulation.
fn serve_two_tablets() -> u8 {
  has_listened = listener.serve(
    "127.0.0.1",
    scenarios.port,
    listener.Options { ..talk.options, max_connections: 2 },
    _ => {},
    connection => talk.handle_connection(edit connection),
    talk.send_goodbye,
  )
  if has_listened { 0 } else { 1 }
}

test "a full server turns a newcomer away, and not a tablet that's in use" with scenarios {
  scenarios.run(serve_two_tablets, () => {
    whole = send("a", stroke_start + stroke_end)
    so_far = send("b", stroke_start)
    wait(1m)
    refusal = write_bytes("newcomer", "dip 3\n", 10s)
    expect refusal.bytes() == "error server_full\n" and refusal.is_closed()
    expect so_far + send("b", stroke_end) == whole

    close("a")
    wait(5s)
    expect send("latecomer", "dip 3\n") == "ink 3 0 3\n"
  })
}

test "a shutdown doesn't wait for an idle tablet" with scenarios {
  with_server(() => {
    expect send("a", "dip 1\n") == "ink 1 0 1\n"
    since = checkpoint()
    send_sigterm()
    expect since.exit_codes() == [0]
    elapsed_ms = checkpoint().at - since.at
    expect elapsed_ms < 1000
  })
}

test "each line of any session gets the reply that it should" (gestures: Gestures) with scenarios {
  with_server(() => {
    var dipped = 0, on_paper = 0
    for command in session(gestures) {
      reply = send("a", command.line)
      if command.refusal is some(refusal) {
        expect reply == "error {refusal}\n"
        continue
      }

      lines = reply.lines()
      expect command.may_mark or lines.size == 1
      for line in lines[..lines.size - 1] {
        ["patch", _, _, _, _, _, _, units] = line.words().list() else panic("not a patch")
        on_paper += units.to_int() else panic("not a whole number")
      }

      dipped = min(dipped + command.offered, on_paper + 1_000_000)
      expect lines.last() == "ink {dipped} {on_paper} {dipped - on_paper}"
    }
  })
}

test "movements on a new sheet get the very patches that they get without one" with scenarios {
  with_server(() => {
    expect send("a", "sheets\n") == "sheets\n"
    expect send("a", "new lotus\n") == "sheet 1 0\nink 0 0 0\n"
    dip = send("a", "dip\n")
    down = send("a", "down 0 0 0.5 0\n")
    move = send("a", "move 100 0 0.5 200\n")
    expect is_reply(down, 40, "ink 1000000 2600 997400\n") and is_reply(move, 1000, first_ink)
    expect send("b", first_stroke) == dip + down + move
    expect send("b", "sheets\n") == "sheets 1\n"
  })
}

test "a new sheet's brush is dry and lifted, whatever the tablet had before" with scenarios {
  with_server(() => {
    for number in 1..=2 {
      _ = send("a", stroke_start)
      expect send("a", "new k\n") == "sheet {number} 0\nink 0 0 0\n"
      expect send("a", "move 0 0 1 0\n") == "ink 0 0 0\n"
    }
  })
}

test "a screen is shown the patches as they were sent, and keeps its own brush" with scenarios {
  with_server(() => {
    drawn = patches_in(send("a", "new lotus\n" + first_stroke))
    ending = "sheet 1 1040\n" + first_ink
    expect send("b", "show 1 0\n") == drawn + ending
    rest = send("b", "show 1 40\n")
    expect is_reply(rest, 1000, ending) and (drawn + ending).ends_with(rest)
    expect send("b", "show 1 1040\n") == ending and send("b", "show 1 99999\n") == ending
    expect send("b", "lift\n") == "ink 0 0 0\n"
  })
}

test "showing a sheet disturbs no stroke, even the asker's" with scenarios {
  with_server(() => {
    whole = send("alone", stroke_start + stroke_end)
    _ = send("holder", "new k\n")
    for tablet in ["holder", "watcher"] {
      so_far = send(tablet, stroke_start)
      expect send(tablet, "show 1 0\nsheets\n").starts_with("patch")
      expect so_far + send(tablet, stroke_end) == whole
    }
  })
}

test "a screen that doesn't read holds nobody up, and each reply is of one moment" with scenarios {
  with_server(() => {
    early = patches_in(send("a", "new k\n" + first_stroke))
    unread = write_bytes("screen", "show 1 0\n".repeat(8), 0s).bytes().utf8_lossy()
    wait(5s)
    late = early + patches_in(send("a", stroke_start))
    expect late.size > early.size

    before = early + "sheet 1 1040\n" + first_ink
    after = send("b", "show 1 0\n")
    expect patches_in(after) == late
    shown = unread + send("screen", "")
    stalled_at = shown.count("sheet 1 1040\n")
    expect 0 < stalled_at < 8
    expect shown == before.repeat(stalled_at) + after.repeat(8 - stalled_at)
  })
}

test "a refusal leaves a tablet its sheet, and the sheet outlives a bad line" with scenarios {
  with_server(() => {
    _ = send("a", "new lotus\nnew lotus\ndip 5\n")
    expect send("a", "new a-b\nnew {"k".repeat(33)}\n") == "error bad_key\n".repeat(2)
    expect send("a", "show 1 -1\nresume x a-b\n") == "error bad_number\n".repeat(2)
    expect send("a", "show 0 0\nresume 3 lotus\n") == "error no_sheet\n".repeat(2)
    expect send("a", "lift\nsheets\n") == "ink 5 0 5\nsheets 1 2\n"

    goodbye = write_bytes("a", "show 1\n", 1s)
    expect goodbye.bytes() == "error bad_line\n" and goodbye.is_closed()
    expect send("b", "show 2 0\n") == "sheet 2 0\nink 5 0 5\n"
  })
}

fn from_to(first: Int, last: Int) -> List<Int> {
  List.filled_by(last - first + 1, index => first + index)
}

test "the 33rd sheet takes the place of the one that has gone longest unused" with scenarios {
  with_server(() => {
    _ = send("a", "new k\n".repeat(32) + "resume 1 k\nresume 32 k\nshow 2 0\n")
    expect send("a", "resume 2 wrong\n") == "error wrong_key\n"
    expect send("a", "new k\n") == "sheet 33 0\nink 0 0 0\n"
    expect send("a", "sheets\n") == listing([1] + from_to(3, 33))
    expect send("a", "resume 2 k\n") == "error no_sheet\n"
  })
}

test "a screen that shows every sheet doesn't cost a visitor theirs" with scenarios {
  with_server(() => {
    for lines in List.filled(32, "new k\n") + ["resume 1 k\ndip\ndown 0 0 0.5 0\n"] {
      _ = send("visitor", lines)
      close("visitor")
      wait(1s)
    }

    for number in 1..=32 { _ = send("screen", "show {number} 0\n") }
    expect send("a", "new z\n") == "sheet 33 0\nink 0 0 0\n"
    expect send("a", "show 2 0\n") == "error no_sheet\n"
    expect send("a", "resume 1 k\n") == "sheet 1 40\nink 1000000 2600 997400\n"
  })
}

fn hold_every_sheet() {
  for number in 1..=32 { _ = send("tablet-{number}", "new k\n") }
}

test "there's no room while all 32 sheets are held, counting the asker's" with scenarios {
  with_server(() => {
    hold_every_sheet()
    expect send("tablet-1", "new k\n") == "error no_room\n"
    expect send("tablet-1", "dip 5\nshow 1 0\n") == "ink 5 0 5\nsheet 1 0\nink 5 0 5\n"
    expect send("other", "dip 7\nnew k\nlift\n") == "ink 7 0 7\nerror no_room\nink 7 0 7\n"

    // Resuming one's own sheet doesn't let go of it.
    expect send("tablet-1", "resume 1 k\nnew k\n") == "sheet 1 0\nink 5 0 5\nerror no_room\n"

    expect send("tablet-1", "resume 2 k\n") == "sheet 2 0\nink 0 0 0\n"
    expect send("tablet-1", "new k\n") == "sheet 33 0\nink 0 0 0\n"
    expect send("tablet-1", "sheets\n") == listing(from_to(2, 33))

    // The tablet whose sheet was taken holds nothing, so that sheet is the next to go.
    expect send("other", "new k\nsheets\n").ends_with(listing(from_to(3, 34)))
    expect send("tablet-2", "lift\n") == "error sheet_taken\n"
  })
}

type Ending = hang_up | bad_line | long_line | silence | never_reading

test "a connection lets go of its sheet, however it ends" with scenarios {
  ending = each(Ending.all)
  with_server(() => {
    _ = send("leaver", "new k\n" + first_stroke)
    wait(10m)
    for number in 2..=32 { _ = send("tablet-{number}", "new k\n") }
    expect send("other", "new k\n") == "error no_room\n"
    match ending {
      :hang_up => close("leaver")
      :bad_line => _ = send("leaver", "erase\n")
      :long_line => _ = send("leaver", "x".repeat(300))
      :silence => wait(20m)
      :never_reading => _ = write_bytes("leaver", "show 1 0\n".repeat(8), 0s)
    }

    wait(5m)
    expect send("other", "new k\nsheets\n").ends_with(listing(from_to(2, 33)))
  })
}

test "an older connection's end doesn't cost the newer one its sheet" with scenarios {
  with_server(() => {
    hold_every_sheet()
    _ = send("back", "resume 1 k\n")
    close("tablet-1")
    wait(5s)
    expect send("other", "new k\n") == "error no_room\n"
    expect send("back", "dip 5\n") == "ink 5 0 5\n"
  })
}

test "the leftmost bad word is named" with scenarios {
  with_server(() => {
    expect send("a", "move x 0 2 -1\n") == "error bad_position\n"
    expect send("a", "move 0 0 2 -1\n") == "error bad_pressure\n"
    expect send("a", "move 0 0 1 -1\n") == "error bad_time\n"
  })
}

test "a last line with no ending is ignored" with scenarios {
  sheet = "sheet 1 40\nink 1002600 2600 1000000\n"
  with_server(() => {
    _ = send("a", "new k\ndip\ndown 0 0 0.5 0\nbrush small\n")
    _ = send("b", "resume 1 k\nbrush large\ndip\n")
    expect send("c", "resume 1 k\nbrush small") == sheet
    close("c")
    wait(5s)
    expect send("d", "show 1 40\n") == sheet
  })
}

test "a browser's connection is closed with no reply" with scenarios {
  with_server(() => {
    reply = write_bytes("browser", "GET / HTTP/1.1\r\n\r\n", 1s)
    expect reply.is_closed() and reply.bytes().is_empty()
  })
}
