// How strokes look: bristles spread under pressure, trail through turns, pool when they're slow and
// streak when they're fast. sizes.tests compares the small brush with this one.
import /src/brush { Movement }
import /src/helpers/brushes { dipped, line, painted, play }
import /src/helpers/hand { at }
import /src/helpers/marks { center, ink_in, reach, streaks_at }
import /src/ink { bristle_count }
import /src/stylus { Coordinate, Pressure, Time }

test "bristles spread under pressure" {
  expect 0.5 < reach(painted(line(pressure: 0.05))) < 3.0
  expect 8.0 < reach(painted(line(pressure: 0.5))) < 14.0
  expect 18.0 < reach(painted(line(pressure: 1.0))) < 26.0
}

test "a wet stroke is about 50 pixels wide at full pressure" {
  expect 22.5 < reach(painted(line(pressure: 1.0))) < 26.0
}

test "a quick press or release holds for the long move after it" {
  (first, then) = each((0.0, 0.8), (0.8, 0.0))
  patches = painted([
    :down(at(0.0, 0.0, 0, first)),
    :move(at(0.0, 0.0, 8, then)),
    :move(at(400.0, 0.0, 808, then)),
  ])

  middle = patches.filter(patch => 120.0 < patch.shape.to.x < 200.0)
  expect if then == 0.0 { middle.is_empty() } else { reach(middle) > 18.0 }
}

test "ink stays near a straight move, of any length" (x: Coordinate, y: Coordinate, time: Time) {
  patches = painted([:down(at(0.0, 0.0, 0)), :move(at(x, y, time))])
  expect patches.all(patch => min(x, 0.0) - 50.0 < patch.shape.to.x < max(x, 0.0) + 50.0)
  expect patches.all(patch => min(y, 0.0) - 50.0 < patch.shape.to.y < max(y, 0.0) + 50.0)
}

test "bristles trail behind the handle, and swing round after a turn" {
  var brush = dipped()
  before = center(play(edit brush, line()).last_items(bristle_count))
  expect 380.0 < before.x < 392.0 and before.y.abs() < 3.0

  // The handle turns a corner at (400, 0).
  during = center(brush.apply(:move(at(400.0, 8.0, 840))).last_items(bristle_count))
  expect during.x < 394.0 and during.y < 5.0

  after = center(brush.apply(:move(at(400.0, 100.0, 1100))).last_items(bristle_count))
  expect (after.x - 400.0).abs() < 3.0 and 80.0 < after.y < 92.0
}

test "a slow stroke pools" {
  slow = painted(line(ms_per_sample: 400))
  steady = painted(line())
  expect ink_in(slow) > 2 * ink_in(steady)
  expect reach(slow) > reach(steady) + 1.0
}

test "the slower the writing, the wider and wetter it is" {
  (pixels_a_second, width, ink) =
    each((5, 32.1, 98_742), (15, 30.2, 65_133), (30, 29.0, 48_196), (100, 27.4, 30_500))
  moves = List.filled_by(5_000 / pixels_a_second, index => {
    ms = 8 * (index + 1)
    Movement.move(at(F64(pixels_a_second * ms) / 1000.0, 0.0, ms, 0.5))
  })

  patches = painted([Movement.down(at(0.0, 0.0, 0, 0.5))] + moves)
  expect (2.0 * reach(patches) - width).abs() < 0.5

  // Up to a fifth of that ink is from rounding each patch up to a whole unit.
  expect 8 * ink <= 10 * ink_in(patches) <= 11 * ink
}

// The ink that a brush lays while its pressure changes in one place, as reported in `count` moves.
fn ink_in_place(from: Pressure, to: Pressure, ms: Time, count: Int = 1) -> Int {
  moves = List.filled_by(count, index => {
    pressure = stylus.mix(from, to, F64(index + 1) / F64(count))
    Movement.move(at(0.0, 0.0, ms * (index + 1) / count, pressure))
  })

  ink_in(painted([Movement.down(at(0.0, 0.0, 0, from))] + moves))
}

test "a slow press takes less ink than pressing hard for all that time" {
  expect ink_in_place(0.0, 0.8, 2000) < ink_in_place(0.8, 0.8, 2000)
}

test "a slow release pools" {
  expect ink_in_place(0.8, 0.0, 2000) > 3 * ink_in(painted([:down(at(0.0, 0.0, 0))]))
}

test "a slow press or release in one move takes from half to twice its ink in twenty" (
  from: Pressure,
  to: Pressure,
  extra_ms: u16,
) {
  ms = 500 + Int(extra_ms)
  once = ink_in_place(from, to, ms)
  often = ink_in_place(from, to, ms, count: 20)

  // Even a plain rest takes more in one move, which soaks the whole of its final pool. The lightest
  // touches take so little that rounding matters.
  expect once < 2 * often + 2000
  expect often < 2 * once + 2000
}

test "a fast stroke breaks into streaks, where a steady one is solid" {
  steady = painted(line())
  fast = painted(line(ms_per_sample: 6))
  x = each(150.0, 250.0, 350.0)
  expect streaks_at(steady, x) == 1
  expect streaks_at(fast, x) >= 3
  expect 3 * ink_in(fast) < ink_in(steady)
}

test "streaks begin at about 1,500 pixels a second" {
  x = each(250.0, 350.0)
  expect streaks_at(painted(line(ms_per_sample: 20)), x) == 1
  expect streaks_at(painted(line(ms_per_sample: 11)), x) > 1
}

test "the same fast stroke streaks differently in another place" {
  here = painted([:down(at(0.0, 0.0, 0)), :move(at(400.0, 0.0, 120))])
  there = painted([:down(at(0.0, 64.0, 0)), :move(at(400.0, 64.0, 120))])
  expect here.map(patch => patch.ink) != there.map(patch => patch.ink)
}
