// A resting brush makes a growing blot, in ever rarer steps that take few patches and little ink.
import random
import server/scenarios
import /src/brush { Brush, Movement, applied }
import /src/handle { max_steps }
import /src/helpers/brushes { dipped, line, painted, play }
import /src/helpers/hand { at }
import /src/helpers/marks { ink_in, reach, streaks_at }
import /src/helpers/tablets { is_reply, send }
import /src/main { with_server }
import /src/patch { Patch }
import /src/path { Path }
import /src/size { BrushSize }
import /src/stylus { Pressure, Sample, Time }

// A rest at the origin that lasts for `ms`, with a report every `gap` ms.
fn resting(pressure: Pressure, ms: Time, gap: Int = 8, start: Time = 0) -> List<Movement> {
  List.filled_by(ms / gap, index => {
    Movement.move(at(0.0, 0.0, start + gap * (index + 1), pressure))
  })
}

test "a resting brush makes a growing blot, however often the tablet reports" {
  touch = Movement.down(at(0.0, 0.0, 0))
  once = painted([touch, :move(at(0.0, 0.0, 2000))])
  often = painted([touch] + resting(0.8, 2000, gap: 4))
  expect reach(once) > reach(painted([touch])) + 4.0
  expect (reach(once) - reach(often)).abs() < 1.0
}

test "a rest that's reported every 8 ms pools" {
  var brush = dipped()
  dot = brush.apply(:down(at(0.0, 0.0, 0)))
  moves = resting(0.8, 2000)
  early = play(edit brush, moves[..25])
  late = play(edit brush, moves[25..])
  expect reach(dot) < reach(early) < reach(late)
  expect 47.0 <= 2.0 * reach(late) <= 55.0
  expect 65_000 <= brush.ink.laid <= 284_000
}

test "a rest's steps grow rarer" with scenarios {
  with_server(() => {
    _ = send("a", "dip\ndown 0 0 0.5 0\n")
    replies = [96, 127, 128, 169, 170].map(time => send("a", "move 0 0 0.5 {time}\n"))
    expect replies.map(reply => reply.count("patch")) == [40, 0, 40, 0, 40]
    expect is_reply(replies[4], 40, "ink 1000000 11720 988280\n")
  })
}

test "95 ms isn't yet a rest" with scenarios {
  with_server(() => {
    _ = send("a", "dip\ndown 0 0 0.5 0\n")
    expect send("a", "move 0 0 0.5 95\n").count("patch") == 40
    expect is_reply(send("a", "move 0 0 0.5 111\n"), 40, "ink 1000000 9560 990440\n")
  })
}

test "`lift` doesn't finish a rest" with scenarios {
  with_server(() => {
    _ = send("a", "dip\ndown 0 0 0.5 0\nmove 0 0 0.5 3000\n")
    expect send("a", "move 0 0 0.5 3900\nlift\n") == "ink 1000000 68480 931520\n".repeat(2)
  })
}

test "a long rest spreads at once when it's pressed harder" {
  var brush = dipped()
  light = play(edit brush, [Movement.down(at(0.0, 0.0, 0, 0.2))] + resting(0.2, 30_000))
  pressed = play(edit brush, resting(0.8, 80, start: 30_000))
  expect reach(light) < 12.0 and reach(pressed) > 20.0
}

test "a flick streaks, even after a pause that one move reports" {
  pause: List<Movement> = [:down(at(0.0, 0.0, 0)), :move(at(0.0, 0.0, 2000))]
  flick = line(ms_per_sample: 6, start: 2000)[1..]
  expect streaks_at(painted(pause + flick), each(150.0, 250.0, 350.0)) >= 3
}

test "a flick streaks from its start, wherever in a rest it comes" {
  ms = each(2000, 2200, 2400, 2600)
  var brush = dipped()
  _ = play(edit brush, [Movement.down(at(0.0, 0.0, 0))] + resting(0.8, ms))
  flick = brush.apply(:move(at(400.0, 0.0, ms + 120)))
  expect streaks_at(flick, each(100.0, 200.0, 300.0)) >= 3
}

test "a jump after a rest shares the limit on steps with the end of that rest" {
  var path = Path(at(0.0, 0.0, 0))
  _ = path.advance(at(0.0, 0.0, 3000))
  expect path.advance(at(0.0, 0.0, 3900)).is_empty()
  steps = path.advance(at(5000.0, 0.0, 3910))
  expect steps.size == max_steps and steps[0].ms == 900.0 and steps[0].position.x == 0.0
  expect (steps[1..].sum(step => step.ms) - 10.0).abs() < 1e-9
}

// The same moves, each up to half a pixel off in X and in Y.
fn with_tremor(moves: [Movement], seed: Int) -> List<Movement> {
  var rng = random.new(seed)
  moves.map(movement => {
    :move(sample) = movement else panic("it's a move")
    (dx, dy) = (rng.float() - 0.5, rng.float() - 0.5)
    Movement.move(Sample { ..sample, x: sample.x + dx, y: sample.y + dy })
  })
}

test "a small brush that rests lightly for 40 seconds keeps its ink" {
  still = resting(0.05, 40_000)
  moves = each(still, with_tremor(still, 1))
  patches = painted([Movement.down(at(0.0, 0.0, 0, 0.05))] + moves, :small)
  expect patches.size <= 5_000 and ink_in(patches) <= 2_800
}

test "a rest whose pressure wavers takes few patches too" (seed: Int) {
  var rng = random.new(seed)
  moves = List.filled_by(7_500, index => {
    Movement.move(at(0.0, 0.0, 8 * (index + 1), 0.47 + 0.06 * rng.float()))
  })

  expect painted([Movement.down(at(0.0, 0.0, 0, 0.5))] + moves).size <= 5_000
}

type RestMs = Int where 0 <= it <= 60_000
type Gap = Int where 1 <= it <= 300
type Tremor = F64 where -0.5 <= it <= 0.5
data Report { gap: Gap, x: Tremor, y: Tremor }

// A stroke that gets to the origin at time 10,000: at once, or by 10 moves of a pixel each.
fn arriving(pressure: Pressure, ms_per_pixel: Gap?) -> List<Movement> {
  gap = ms_per_pixel else return [:down(at(0.0, 0.0, 10_000, pressure))]
  List.filled_by(11, index => {
    sample = at(F64(index - 10), 0.0, 10_000 + gap * (index - 10), pressure)
    if index == 0 { Movement.down(sample) } else { Movement.move(sample) }
  })
}

// A rest that's too short to get patches as one `move` is compared with the shortest one that does.
fn pool_in_one_move(brush: Brush, pressure: Pressure, end: Time) -> List<Patch> {
  for time in end..end + 400 by 8 {
    patches = applied(brush, :move(at(0.0, 0.0, time, pressure))).1
    if not patches.is_empty() { return patches }
  }

  []
}

test "any rest takes little more than it does as one move, however it's reported" (
  size: BrushSize,
  pressure: Pressure,
  ms_per_pixel: Gap?,
  some_ms: RestMs,
  reports: [Report; 5],
) {
  end = 10_000 + each(some_ms, 60_000)
  var brush = dipped(size: size), moves = List<Movement>(), time = 10_000
  _ = play(edit brush, arriving(pressure, ms_per_pixel))
  once = pool_in_one_move(brush, pressure, end)
  while time < end {
    report = reports[moves.size % reports.size]
    time = min(time + report.gap, end)
    moves.push(:move(at(report.x, report.y, time, pressure)))
  }

  often = play(edit brush, moves)
  expect often.size <= 5_000
  expect ink_in(often) <= 2 * ink_in(once) + 2_000

  // A rest of 2 seconds or more makes as wide a blot either way.
  if end >= 12_000 { expect reach(often) >= 0.95 * reach(once) - 0.5 }
}
