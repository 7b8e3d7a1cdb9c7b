// Only its key takes a sheet from its holder, and resuming is the same as a `lift`.
import tasks
import server/scenarios { close, wait }
import /src/helpers/sessions { Gestures, session, text_of }
import /src/helpers/tablets {
  first_ink, first_stroke, is_reply, patches_in, send, stroke_end, stroke_start,
}
import /src/main { with_server }

const second_ink = "ink 1000000 74116 925884\n"

test "resuming needs the key, lifts the brush, and takes the sheet from its holder" with scenarios {
  with_server(() => {
    _ = send("a", "new lotus\n" + first_stroke)
    expect send("c", "resume 1 Lotus\n") == "error wrong_key\n"
    expect send("c", "resume 1 lotus\n") == "sheet 1 1040\n" + first_ink
    expect send("c", "move 200 0 0.5 400\n") == first_ink
    expect send("c", "down 0 50 0.5 0\n").count("patch") == 40
    expect is_reply(send("c", "move 100 50 0.5 200\n"), 1000, second_ink)

    expect send("a", "dip\n") == "error sheet_taken\n"
    expect send("a", "move 0 0 1 0\n") == "error sheet_taken\n"
    close("c")
    wait(5s)
    expect send("a", "dip\n") == "error sheet_taken\n"
    expect send("a", "down 0 0 2 0\n") == "error bad_pressure\n"
    expect send("a", "show 1 2080\n") == "sheet 1 2080\n" + second_ink
    expect send("a", "new lotus\n") == "sheet 2 0\nink 0 0 0\n"
    expect send("a", "dip 5\n") == "ink 5 0 5\n"
  })
}

test "a wrong key spoils neither the holder's stroke nor the asker's" with scenarios {
  with_server(() => {
    _ = send("holder", "new k\n")
    for tablet in ["alone", "holder", "asker"] { _ = send(tablet, stroke_start) }
    rest = send("alone", stroke_end)
    expect send("asker", "resume 1 kk\n" + stroke_end) == "error wrong_key\n" + rest
    expect send("holder", stroke_end) == rest
  })
}

test "losing the connection and resuming is the same as a `lift`, anywhere in any session" (
  gestures: Gestures,
  cut: u8,
  is_noticed: Bool,
) with scenarios {
  commands = session(gestures)
  split = commands.size - cut % commands.size
  (earlier, later) = (text_of(commands[..split]), text_of(commands[split..]) + stroke_end)
  with_server(() => {
    drawn = send("steady", earlier)
    lifted = send("steady", "lift\n")
    rest = send("steady", later)

    _ = send("lost", "new k\n" + earlier)
    if is_noticed { close("lost") }
    expect send("back", "resume 1 k\n") == "sheet 1 {drawn.count("patch")}\n" + lifted
    expect send("back", later) == rest
    expect patches_in(send("screen", "show 1 0\n")) == patches_in(drawn + rest)
  })
}

test "of tablets that resume at once, one keeps the sheet, and no mark is lost" with scenarios {
  with_server(() => {
    _ = send("a", "new k\ndip\n")
    replies = simulate(only: [], () => tasks.map_index(3, index => {
      send("tablet-{index}", "resume 1 k\ndown {100 * index} 0 0.5 0\n")
    }))

    shown = patches_in(send("a", "show 1 0\n"))
    expect shown.size > 0 and shown.size == replies.sum(reply => patches_in(reply).size)
    expect replies.all(reply => shown.contains(patches_in(reply)))

    lifts = List.filled_by(3, index => send("tablet-{index}", "lift\n"))
    expect lifts.count(reply => reply == "error sheet_taken\n") == 2
    expect lifts.count(reply => reply.starts_with("ink")) == 1
  })
}
