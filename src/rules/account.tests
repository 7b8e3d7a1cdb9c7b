// The ink laid down plus the ink left always equals the ink dipped.
import server/scenarios
import /src/brush { Movement }
import /src/helpers/brushes { dipped, line, painted, play }
import /src/helpers/marks { ink_in, streaks_at }
import /src/helpers/sessions { Gestures, session }
import /src/helpers/tablets { send, stroke_end, stroke_start }
import /src/ink { full_dip }
import /src/main { with_server }
import /src/path { TimeWentBack }

test "the ink in the patches that were sent, plus what's left, is what was dipped" with scenarios {
  with_server(() => {
    var on_paper = 0
    lines = send("a", stroke_start + stroke_end)
    for line in lines.lines() {
      if line.words().list() is ["patch", _, _, _, _, _, _, units] {
        on_paper += units.to_int() else panic("not a whole number")
      } else {
        expect line == "ink 1000000 {on_paper} {1_000_000 - on_paper}"
      }
    }

    expect on_paper > 0 and lines.count("ink") == 5
  })
}

test "any movements give patches that can be drawn, and the ink adds up" (movements: [Movement]) {
  var brush = dipped(), on_paper = 0
  for movement in movements {
    patches = brush.apply(movement) catch TimeWentBack(_) { continue }
    on_paper += ink_in(patches)
    expect on_paper + brush.ink.left() == brush.ink.dipped
    expect patches.all(patch => patch.shape.from.is_finite() and patch.shape.to.is_finite())
    expect patches.all(patch => 0.2 < patch.shape.width / brush.size.scale < 30.0)
  }
}

test "each line of any session gets the reply that it should" (gestures: Gestures) with scenarios {
  with_server(() => {
    var dipped = 0, on_paper = 0
    for command in session(gestures) {
      reply = send("a", command.line)
      if command.refusal is some(refusal) {
        expect reply == "error {refusal}\n"
        continue
      }

      lines = reply.lines()
      expect command.may_mark or lines.size == 1
      for line in lines[..lines.size - 1] {
        ["patch", _, _, _, _, _, _, units] = line.words().list() else panic("not a patch")
        on_paper += units.to_int() else panic("not a whole number")
      }

      dipped = min(dipped + command.offered, on_paper + 1_000_000)
      expect lines.last() == "ink {dipped} {on_paper} {dipped - on_paper}"
    }
  })
}

test "a brush that's low on ink streaks, runs dry, and is restored by a dip" {
  var brush = dipped(50_000)
  expect streaks_at(play(edit brush, line()), 300.0) >= 3
  for _ in 0..12 { _ = play(edit brush, line()) }
  expect brush.ink.left() == 0 and brush.ink.laid == 50_000
  expect play(edit brush, line()).is_empty()
  expect play(edit brush, [Movement.dip(full_dip)] + line()) == painted(line())
}
