// A patch that was sent is never changed, whatever comes later and however the lines arrive.
import server/scenarios { wait }
import /src/helpers/sessions { Gestures, session, text_of }
import /src/helpers/tablets { send, stroke_end, stroke_start }
import /src/main { with_server }

test "what comes later doesn't change the patches, even if it has already arrived" with scenarios {
  with_server(() => {
    so_far = send("a", stroke_start)
    expect send("b", stroke_start + "move 0 0 1 21\n").starts_with(so_far)

    // Nor does it matter when the bytes arrive, or where they're split.
    expect send("a", stroke_end[..6]) == ""
    wait(5s)
    expect so_far + send("a", stroke_end[6..]) == send("c", stroke_start + stroke_end)
  })
}

test "no later lines, pauses or other tablets change what any session was sent" (
  gestures: Gestures,
  later: Gestures,
  cut: u16,
) with scenarios {
  commands = session(gestures)
  longer = text_of(session(gestures + later))
  with_server(() => {
    var in_turn = ""
    for command in commands { in_turn.add(send("in turn", command.line)) }
    at_once = send("at once", longer)
    expect at_once.starts_with(in_turn)

    // Another tablet draws during a pause, which may be in the middle of a line.
    split = cut % longer.size
    before_pause = send("split", longer[..split])
    _ = send("other", text_of(session(later)))
    wait(1m)
    expect before_pause + send("split", longer[split..]) == at_once
  })
}
