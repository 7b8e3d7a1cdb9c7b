// A move with no pressure at either end gets no patches, then or later, and its stroke stays open.
import server/scenarios
import /src/brush { Brush }
import /src/helpers/brushes { dipped, line, painted, play }
import /src/helpers/hand { Nudge, at, nudged }
import /src/helpers/marks { reach }
import /src/helpers/tablets { is_reply, large_ink, send }
import /src/main { with_server }
import /src/size { BrushSize }
import /src/stylus { Point, Sample }

test "there's no mark without ink, or without pressure" {
  var dry = Brush()
  expect play(edit dry, line()).is_empty()
  expect painted(line(pressure: 0.0)).is_empty()
}

test "the lightest touch that marks is a pressure of 0.001" {
  expect painted([:down(at(0.0, 0.0, 0, pressure: 0.00099))]).is_empty()
  expect not painted([:down(at(0.0, 0.0, 0, pressure: 0.001))]).is_empty()
}

test "a stroke that eases off to no pressure stops marking, and leaves its pool behind" {
  var brush = dipped()
  _ = play(edit brush, [:down(at(0.0, 0.0, 0)), :move(at(0.0, 0.0, 2000))])
  _ = brush.apply(:move(at(0.0, 0.0, 2200, pressure: 0.0)))
  expect play(edit brush, line(pressure: 0.0, start: 2200)[1..]).is_empty()

  pressed_again = brush.apply(:move(at(400.0, 0.0, 3040)))
  expect not pressed_again.is_empty()
  expect reach(pressed_again) < reach(painted(line()))
}

test "a long move at no pressure draws no hairline, even just after a release" {
  var brush = dipped()
  released = play(edit brush, [:down(at(0.0, 0.0, 0)), :move(at(0.0, 0.0, 8, 0.0))])
  expect brush.apply(:move(at(300.0, 0.0, 100, 0.0))).size == 0

  pressed_again = brush.apply(:move(at(310.0, 0.0, 150)))
  expect not pressed_again.is_empty()
  for patch in released + pressed_again {
    expect [patch.shape.from, patch.shape.to].all(end => end.x < 30.0 or end.x > 250.0)
  }
}

test "moves at no pressure get no patches, then or later, whatever came before" (
  size: BrushSize,
  earlier: [Nudge<32, 255>; 3],
  released: [Nudge<32, 255>; 4],
) {
  var brush = dipped(size: size), sample = at(0.0, 0.0, 0)
  _ = brush.apply(:down(sample))
  for nudge in earlier {
    sample = nudged(sample, nudge)
    _ = brush.apply(:move(sample))
  }

  for index, nudge in released {
    sample = Sample { ..nudged(sample, nudge), pressure: 0.0 }
    patches = brush.apply(:move(sample))
    if index > 0 { expect patches.size == 0 }
  }

  // A light press marks just where it is.
  place = Point { x: sample.x, y: sample.y }
  dot = brush.apply(:move(at(sample.x, sample.y, sample.time + 50, 0.02)))
  expect not dot.is_empty()
  expect dot.all(patch => (patch.shape.from - place).length() < 1.0)
  expect dot.all(patch => (patch.shape.to - place).length() < 1.0)
}

test "a move with no pressure keeps time" with scenarios {
  with_server(() => {
    expect send("a", "dip\ndown 0 0 0 0\nmove 300 0 -0 100\n") == large_ink.repeat(3)
    expect send("a", "move 310 0 0.8 99\n") == "error time_went_back\n"
    expect is_reply(send("a", "move 310 0 0.8 100\n"), 33, "ink 1000000 182 999818\n")
  })
}
