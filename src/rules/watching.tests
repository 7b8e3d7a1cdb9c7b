// `show` gives a sheet's patches as they were sent, and watching changes nothing for anyone.
import server/scenarios { close, wait, write_bytes }
import /src/helpers/tablets {
  first_ink, first_stroke, is_reply, patches_in, send, stroke_end, stroke_start,
}
import /src/main { with_server }

test "a screen is shown the patches as they were sent, and keeps its own brush" with scenarios {
  with_server(() => {
    drawn = patches_in(send("a", "new lotus\n" + first_stroke))
    ending = "sheet 1 1040\n" + first_ink
    expect send("b", "show 1 0\n") == drawn + ending
    rest = send("b", "show 1 40\n")
    expect is_reply(rest, 1000, ending) and (drawn + ending).ends_with(rest)
    expect send("b", "show 1 1040\n") == ending and send("b", "show 1 99999\n") == ending
    expect send("b", "lift\n") == "ink 0 0 0\n"
  })
}

test "showing a sheet disturbs no stroke, even the asker's" with scenarios {
  with_server(() => {
    whole = send("alone", stroke_start + stroke_end)
    _ = send("holder", "new k\n")
    for tablet in ["holder", "watcher"] {
      so_far = send(tablet, stroke_start)
      expect send(tablet, "show 1 0\nsheets\n").starts_with("patch")
      expect so_far + send(tablet, stroke_end) == whole
    }
  })
}

test "a screen that doesn't read holds nobody up, and each reply is of one moment" with scenarios {
  with_server(() => {
    early = patches_in(send("a", "new k\n" + first_stroke))
    unread = write_bytes("screen", "show 1 0\n".repeat(8), 0s).bytes().utf8_lossy()
    wait(5s)
    late = early + patches_in(send("a", stroke_start))
    expect late.size > early.size

    before = early + "sheet 1 1040\n" + first_ink
    after = send("b", "show 1 0\n")
    expect patches_in(after) == late
    shown = unread + send("screen", "")
    stalled_at = shown.count("sheet 1 1040\n")
    expect 0 < stalled_at < 8
    expect shown == before.repeat(stalled_at) + after.repeat(8 - stalled_at)
  })
}

test "a screen that shows every sheet doesn't cost a visitor theirs" with scenarios {
  with_server(() => {
    for lines in List.filled(32, "new k\n") + ["resume 1 k\ndip\ndown 0 0 0.5 0\n"] {
      _ = send("visitor", lines)
      close("visitor")
      wait(1s)
    }

    for number in 1..=32 { _ = send("screen", "show {number} 0\n") }
    expect send("a", "new z\n") == "sheet 33 0\nink 0 0 0\n"
    expect send("a", "show 2 0\n") == "error no_sheet\n"
    expect send("a", "resume 1 k\n") == "sheet 1 40\nink 1000000 2600 997400\n"
  })
}
