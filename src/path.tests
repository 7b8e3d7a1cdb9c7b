import ./helpers/hand { Nudge, at, nudged }
import ./helpers/marks { distance_to_line }
import ./stylus { Coordinate, mix }

fn steps_through(samples: [Sample]) -> List<Step> {
  var path = Path(samples[0]), steps = List<Step>()
  for sample in samples[1..] { steps.append(path.advance(sample)) }
  steps
}

// This may be a tremor, a jump or a long pause.
type AnyNudge = Nudge<128, 65_535>

test "a shaky line is steadied" {
  samples = List.filled_by(100, i => at(F64(i), F64([0, 1, -1][i % 3]), 4 * i))
  steps = steps_through(samples)
  expect steps.size > 20
  expect steps.all(step => step.position.y.abs() < 0.5)
}

test "a tremor of half a pixel doesn't bend the long move after it" {
  steps = steps_through([at(0.0, 0.0, 0), at(0.3, 0.4, 20), at(400.0, 0.0, 820)])
  for step in steps { expect step.position.y.abs() < 0.5 }
}

test "a turn swings no wider than the shorter of its two moves warrants" (nudges: [AnyNudge; 30]) {
  var sample = at(0.0, 0.0, 0, 0.5), path = Path(sample), earlier_length = 0.0
  for nudge in nudges {
    from = sample.position()
    sample = nudged(sample, nudge)
    to = sample.position()
    length = (to - from).length()
    reached = path.handle.pose
    steps = path.advance(sample)

    // The handle's lag allows 5 pixels more, and a quarter of the 8 that it can add to a move.
    for step in steps {
      expect distance_to_line(step.position, from, to) < min(length, earlier_length) / 4.0 + 7.0
    }

    // A tap's step is no part of a curve, so the next one carries on from the move before it.
    is_tap = sample.pressure > 0.0 and path.handle.pose == reached
    if not steps.is_empty() and not is_tap { earlier_length = length }
  }
}

test "twelve samples of a circle give a circle, and not a polygon" {
  samples = List.filled_by(25, i => {
    angle = F64(30 * i).to_radians()
    at(200.0 * angle.cos(), 200.0 * angle.sin(), 30 * i)
  })

  // A polygon's sides would be nearly 7 pixels inside.
  second_lap = steps_through(samples).last_items(300).map(step => step.position.length())
  expect second_lap.all(radius => (radius - 200.0).abs() < 1.5)
}

test "the steps keep up with the stylus, and share out its time" (x: Coordinate, y: Coordinate) {
  steps = steps_through([at(0.0, 0.0, 100), at(x, y, 120)])
  expect (steps[steps.size - 1].position - at(x, y, 0).position()).length() < 3.0
  expect (steps.sum(step => step.ms) - 20.0).abs() < 1e-9
}

test "samples with the same time have a finite speed" {
  steps = steps_through([at(0.0, 0.0, 5), at(50.0, 0.0, 5), at(50.0, 0.0, 5), at(0.0, 0.0, 5)])
  expect not steps.is_empty()
  expect steps.all(step => 0.0 < step.speed < 10.0 and step.position.is_finite())
}

test "the pressure soon matches the stylus's, whatever came before" (nudges: [AnyNudge; 30]) {
  var to = at(0.0, 0.0, 0, 0.5), path = Path(to)
  for nudge in nudges {
    from = replace(edit to, nudged(to, nudge))
    for step in path.advance(to) {
      gone = (step.position - from.position()).length()
      if gone < 50.0 { continue }
      part = gone / (to.position() - from.position()).length()
      expect (step.pressure - mix(from.pressure, to.pressure, part)).abs() < 0.2
    }
  }
}

test "the speed soon matches a steady pace, whatever came before" (earlier: [AnyNudge; 4]) {
  pace = each(0.5, 3.0)
  gap = each(4, 16, 60)
  var samples: List<Sample> = [at(0.0, 0.0, 0, 0.5)]
  for index, nudge in earlier { samples.push(nudged(samples[index], nudge)) }
  start = samples[earlier.size]
  for ms in gap..=240 by gap {
    samples.push(at(start.x + pace * F64(ms), start.y, start.time + ms))
    if ms < 80 { continue }
    steps = steps_through(samples)
    speed = steps[steps.size - 1].speed
    expect speed > 0.85 * pace
    if ms == 240 { expect (speed - pace).abs() < 0.02 * pace }
  }
}

test "time can't go back, even between two steps" {
  expect steps_through([at(0.0, 0.0, 5), at(0.0, 0.0, 7), at(0.0, 0.0, 6)]) fails TimeWentBack {}
}

test "a move within 2 pixels and 16 ms gets no step, and counts toward the next" {
  var path = Path(at(0.0, 0.0, 100))
  expect path.advance(at(0.0, 0.0, 115)).is_empty()
  expect path.advance(at(0.0, 0.0, 116)).map(step => step.ms) == [16.0]

  // Smoothing takes the handle 1.96 pixels toward the first of these, and 2.01 toward the second.
  expect steps_through([at(0.0, 0.0, 0), at(3.6, 0.0, 0)]).is_empty()
  expect steps_through([at(0.0, 0.0, 0), at(3.66, 0.0, 0)]).size == 1
}

test "the handle is always within 5 pixels of the stylus" (nudges: [Nudge<128, 255>]) {
  var sample = at(0.0, 0.0, 0), path = Path(sample)
  for nudge in nudges {
    sample = Sample { ..nudged(sample, nudge), pressure: sample.pressure }
    _ = path.advance(sample)
    expect (path.handle.pose.position - sample.position()).length() < 5.0
  }
}

test "it's within 5 pixels even after a jump, and a last move too short for a step" {
  last = 500.0 + F64(each(0..100)) / 10.0
  steps = steps_through([at(0.0, 0.0, 0), at(500.0, 0.0, 0), at(last, 0.0, 0)])
  expect last - steps[steps.size - 1].position.x < 5.0
}
