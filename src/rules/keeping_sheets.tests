// `new` makes a blank sheet. The server keeps 32, and drops the unheld one that's longest unused.
import server/scenarios { close, wait, write_bytes }
import /src/helpers/tablets { first_ink, first_stroke, is_reply, listing, send, stroke_start }
import /src/main { with_server }

test "movements on a new sheet get the very patches that they get without one" with scenarios {
  with_server(() => {
    expect send("a", "sheets\n") == "sheets\n"
    expect send("a", "new lotus\n") == "sheet 1 0\nink 0 0 0\n"
    dip = send("a", "dip\n")
    down = send("a", "down 0 0 0.5 0\n")
    move = send("a", "move 100 0 0.5 200\n")
    expect is_reply(down, 40, "ink 1000000 2600 997400\n") and is_reply(move, 1000, first_ink)
    expect send("b", first_stroke) == dip + down + move
    expect send("b", "sheets\n") == "sheets 1\n"
  })
}

test "a new sheet's brush is dry and lifted, whatever the tablet had before" with scenarios {
  with_server(() => {
    for number in 1..=2 {
      _ = send("a", stroke_start)
      expect send("a", "new k\n") == "sheet {number} 0\nink 0 0 0\n"
      expect send("a", "move 0 0 1 0\n") == "ink 0 0 0\n"
    }
  })
}

test "a refusal leaves a tablet its sheet, and the sheet outlives a bad line" with scenarios {
  with_server(() => {
    _ = send("a", "new lotus\nnew lotus\ndip 5\n")
    expect send("a", "new a-b\nnew {"k".repeat(33)}\n") == "error bad_key\n".repeat(2)
    expect send("a", "show 1 -1\nresume x a-b\n") == "error bad_number\n".repeat(2)
    expect send("a", "show 0 0\nresume 3 lotus\n") == "error no_sheet\n".repeat(2)
    expect send("a", "lift\nsheets\n") == "ink 5 0 5\nsheets 1 2\n"

    goodbye = write_bytes("a", "show 1\n", 1s)
    expect goodbye.bytes() == "error bad_line\n" and goodbye.is_closed()
    expect send("b", "show 2 0\n") == "sheet 2 0\nink 5 0 5\n"
  })
}

fn from_to(first: Int, last: Int) -> List<Int> {
  List.filled_by(last - first + 1, index => first + index)
}

test "the 33rd sheet takes the place of the one that has gone longest unused" with scenarios {
  with_server(() => {
    _ = send("a", "new k\n".repeat(32) + "resume 1 k\nresume 32 k\nshow 2 0\n")
    expect send("a", "resume 2 wrong\n") == "error wrong_key\n"
    expect send("a", "new k\n") == "sheet 33 0\nink 0 0 0\n"
    expect send("a", "sheets\n") == listing([1] + from_to(3, 33))
    expect send("a", "resume 2 k\n") == "error no_sheet\n"
  })
}

fn hold_every_sheet() {
  for number in 1..=32 { _ = send("tablet-{number}", "new k\n") }
}

test "there's no room while all 32 sheets are held, counting the asker's" with scenarios {
  with_server(() => {
    hold_every_sheet()
    expect send("tablet-1", "new k\n") == "error no_room\n"
    expect send("tablet-1", "dip 5\nshow 1 0\n") == "ink 5 0 5\nsheet 1 0\nink 5 0 5\n"
    expect send("other", "dip 7\nnew k\nlift\n") == "ink 7 0 7\nerror no_room\nink 7 0 7\n"

    // Resuming one's own sheet doesn't let go of it.
    expect send("tablet-1", "resume 1 k\nnew k\n") == "sheet 1 0\nink 5 0 5\nerror no_room\n"

    expect send("tablet-1", "resume 2 k\n") == "sheet 2 0\nink 0 0 0\n"
    expect send("tablet-1", "new k\n") == "sheet 33 0\nink 0 0 0\n"
    expect send("tablet-1", "sheets\n") == listing(from_to(2, 33))

    // The tablet whose sheet was taken holds nothing, so that sheet is the next to go.
    expect send("other", "new k\nsheets\n").ends_with(listing(from_to(3, 34)))
    expect send("tablet-2", "lift\n") == "error sheet_taken\n"
  })
}

type Ending = hang_up | bad_line | long_line | silence | never_reading

test "a connection lets go of its sheet, however it ends" with scenarios {
  ending = each(Ending.all)
  with_server(() => {
    _ = send("leaver", "new k\n" + first_stroke)
    wait(10m)
    for number in 2..=32 { _ = send("tablet-{number}", "new k\n") }
    expect send("other", "new k\n") == "error no_room\n"
    match ending {
      :hang_up => close("leaver")
      :bad_line => _ = send("leaver", "erase\n")
      :long_line => _ = send("leaver", "x".repeat(300))
      :silence => wait(20m)
      :never_reading => _ = write_bytes("leaver", "show 1 0\n".repeat(8), 0s)
    }

    wait(5m)
    expect send("other", "new k\nsheets\n").ends_with(listing(from_to(2, 33)))
  })
}

test "an older connection's end doesn't cost the newer one its sheet" with scenarios {
  with_server(() => {
    hold_every_sheet()
    _ = send("back", "resume 1 k\n")
    close("tablet-1")
    wait(5s)
    expect send("other", "new k\n") == "error no_room\n"
    expect send("back", "dip 5\n") == "ink 5 0 5\n"
  })
}
