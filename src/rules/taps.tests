// However short a tap is, a full brush has marked by its first sample of 0.1 or more.
import /src/helpers/brushes { dipped, painted }
import /src/helpers/hand { Nudge, at, nudged }
import /src/helpers/marks { darkness, reach }
import /src/ink { bristle_count }
import /src/patch { Patch }
import /src/path { Path }
import /src/size { BrushSize }
import /src/stylus { Point, Sample }

test "a tap leaves a dot" {
  patches = painted([:down(at(0.0, 0.0, 0)), :lift])
  expect patches.size == bristle_count
  expect patches.all(patch => patch.shape.to.length() < 20.0)
}

test "a quick tap leaves a dot, though its `down` has no pressure" {
  var brush = dipped()
  expect brush.apply(:down(at(0.0, 0.0, 0, 0.0))).is_empty()
  first = brush.apply(:move(at(1.0, 0.0, 8)))
  expect not first.is_empty()

  dot = first + brush.apply(:move(at(1.5, 0.0, 15, 0.9)))
  across = List.filled_by(100, y => darkness(dot, Point { x: 0.5, y: F64(y - 50) }))
  expect across.count(dark => dark > 0.5) >= 15 and 2.0 * reach(dot) <= 50.0
  expect brush.apply(:lift).is_empty()
}

type Faint = F64 where 0.0 <= it < 0.1
type Firm = F64 where 0.1 <= it <= 1.0

test "any tap has marked by its first firm sample, with or without a `down` of its own" (
  size: BrushSize,
  lead_in: [(Nudge<4, 20>, Faint); 2],
  press: Nudge<4, 20>,
  pressure: Firm,
  away: Nudge<32, 255>,
) {
  count = each(0..=2)
  faintness = each(0.0, 0.01, 1.0)
  var brush = dipped(size: size), sample = at(0.0, 0.0, 0, 0.0)
  _ = brush.apply(:down(sample))
  for _ in 0..2 {
    var tap = List<Patch>()
    for (nudge, faint) in lead_in[..count] {
      sample = Sample { ..nudged(sample, nudge), pressure: faint * faintness }
      tap.append(brush.apply(:move(sample)))
    }

    sample = Sample { ..nudged(sample, press), pressure }
    tap.append(brush.apply(:move(sample)))
    expect not tap.is_empty()

    // The stylus lets go and moves on, but the stroke stays open.
    sample = Sample { ..sample, pressure: 0.0 }
    _ = brush.apply(:move(sample))
    sample = Sample { ..nudged(sample, away), pressure: 0.0 }
    _ = brush.apply(:move(sample))
  }
}

test "a tap's step doesn't put off the next, and comes once for each touch" {
  var path = Path(at(0.0, 0.0, 0, 0.0))
  expect path.advance(at(0.0, 0.0, 4, 0.099)).is_empty()
  expect path.advance(at(0.0, 0.0, 8, 0.5)).map(step => step.pressure) == [0.25]
  expect path.advance(at(0.0, 0.0, 10, 0.05)).is_empty()
  expect path.advance(at(0.0, 0.0, 12, 0.5)).is_empty()
  expect path.advance(at(0.0, 0.0, 16, 0.5)).map(step => step.ms) == [16.0]
}

test "a tap gets just a dot, even if a step is due that wouldn't reach the paper" {
  var path = Path(at(0.0, 0.0, 0, 0.0))

  // The first move is smoothed to just under 2 pixels, and the second to just over.
  expect path.advance(at(3.64575, 0.0, 0, 0.0001)).is_empty()
  var faint = copy path
  expect faint.advance(at(2.01, 0.0, 0, 0.099)).map(step => step.is_on_paper()) == [false]
  expect path.advance(at(2.01, 0.0, 0, 0.1)).map(step => step.pressure) == [0.05]
}
