// A stroke begins at `down`, goes forward in time, and ends when the brush is lifted. A lifted
// brush leaves no mark.
import server/scenarios
import /src/brush { Movement }
import /src/helpers/brushes { dipped, line, painted, play }
import /src/helpers/hand { at }
import /src/helpers/tablets { send, stroke_start }
import /src/main { with_server }
import /src/path { TimeWentBack }

test "a lifted brush leaves no mark, however hard the stylus says that it presses" with scenarios {
  with_server(() => {
    expect send("a", "dip 80\nmove 5 5 1 0\n") == "ink 80 0 80\nink 80 0 80\n"
    expect send("a", stroke_start).contains("patch")
    hover = send("a", "lift\nmove 90 90 1 500\nlift\n")
    expect hover.lines().size == 3 and hover.count("ink") == 3
  })
}

test "`lift` or `dip` ends a stroke, and the next isn't joined to it" {
  var brush = dipped()
  _ = play(edit brush, line())
  expect play(edit brush, [each(Movement.lift, Movement.dip(5)), :move(at(600.0, 0.0, 900))])
    .is_empty()
  patches = play(edit brush, [:down(at(900.0, 0.0, 1000)), :move(at(920.0, 0.0, 1040))])
  expect not patches.is_empty() and patches.all(patch => patch.shape.from.x > 850.0)
}

test "a `down` during a stroke starts a new one, at any time, with no line between them" {
  var brush = dipped()
  _ = play(edit brush, line(start: 5000))
  patches = play(edit brush, [:down(at(900.0, 0.0, 0)), :move(at(920.0, 0.0, 40))])
  expect not patches.is_empty() and patches.all(patch => patch.shape.from.x > 850.0)
}

test "a sample from the past is refused, and the stroke carries on as if it hadn't come" {
  movements = line()
  var brush = dipped()
  first_half = play(edit brush, movements[..10])
  expect brush.apply(:move(at(5.0, 500.0, 3))) fails TimeWentBack {}
  expect first_half + play(edit brush, movements[10..]) == painted(movements)
}
