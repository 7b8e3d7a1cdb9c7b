// Smooths one stroke's samples into short steps. A step depends only on the samples so far, so
// it never has to be revised. Lengths are in pixels, and times are in milliseconds.
import vectors { Vec2 }

pub const max_steps = 256  // A longer jump takes longer steps, which bounds the size of a reply.

// Smoothed pressure only approaches 0, so less than this is no touch.
pub const min_pressure = 0.001
const firm_pressure = 0.1  // A touch has marked by the time that it's this firm.

const step_length = 4.0
const step_pressure = 0.02
const touch_ms = 24.0  // how long the first touch counts for, so that a tap leaves a dot
const smoothing_ms = 25.0
const max_lag = 3.0

// Samples that are closer than both of these are gathered into one step, since their own patches
// would be too faint to draw.
const min_step_length = 2.0
const min_step_ms = 16

// A handle that has stayed near one place for `rest_ms` is resting. A pool grows ever more slowly,
// so each step then waits a third as long as the rest has lasted, and a minute takes about 30.
const rest_ms = 96
const rest_per_wait = 3

pub type Point = Vec2<F64>
pub type Coordinate = F64 where -1_000_000.0 <= it <= 1_000_000.0
pub type Pressure = F64 where 0.0 <= it <= 1.0
pub type Time = Int where it >= 0

// What the tablet reports.
pub data Sample { x: Coordinate, y: Coordinate, pressure: Pressure, time: Time }

// Where the brush's handle has got to, and how long it took since the step before.
pub data Step { position: Point, pressure: F64, speed: F64, ms: F64 }

data Pose { position: Point, pressure: F64, time: Time }

pub type Path {
  reported: Pressure,            // the latest sample's own pressure
  is_firm: Bool,                 // whether a sample has been firm since there was last no pressure
  smoothed: Pose,                // the latest sample, without its jitter
  reached: Pose,                 // where the latest step ended
  arrived: Pose,                 // where and when the handle came to the place that it's near
  chord: Point = Vec2.zero(),    // the line from the latest curve's start to its end
  heading: Point = Vec2.zero(),  // the direction at that curve's end
  speed: F64 = 0.0,              // a fading average
}

pub data TimeWentBack {}

fn Sample.position(self) -> Point { Vec2 { x: @x, y: @y } }

fn Sample.pose(self) -> Pose {
  Pose { position: @position(), pressure: @pressure, time: @time }
}

// Returns the step in which the brush meets the paper.
pub fn Sample.first_touch(self) -> Step {
  Step { position: @position(), pressure: @pressure, speed: 0.0, ms: touch_ms }
}

pub fn Path.new(first: Sample) -> Path {
  claim result.latest_time() == first.time

  pose = first.pose()
  is_firm = first.pressure >= firm_pressure
  Path { reported: first.pressure, is_firm, smoothed: pose, reached: pose, arrived: pose }
}

pub spec fn Path.latest_time(self) -> Time { @smoothed.time }
pub spec fn Path.latest_pressure(self) -> Pressure { @reported }

// Returns the steps that take the handle on toward the sample.
pub fn Path.advance(edit self, sample: Sample) -> List<Step> {
  claim fails == (sample.time < (old self).latest_time())
  claim if fails { identical(self, old self) } else { result.size <= max_steps }
  claim if succeeds { @latest_time() == sample.time }

  if sample.time < @smoothed.time { fail TimeWentBack {} }
  steps = @follow(sample)
  was_firm = @is_firm
  @is_firm = sample.pressure >= firm_pressure or (was_firm and sample.pressure > 0.0)
  is_tap = @is_firm and not was_firm and steps.all(step => step.pressure < min_pressure)
  if is_tap { [@tap(sample)] } else { steps }
}

// A touch may end before its first step is due, so it gets one at once. Half its pressure is about
// what smoothing would have let through by then. The later steps come just as they would have.
fn Path.tap(self, sample: Sample) -> Step {
  pressure = max(@smoothed.pressure, sample.pressure / 2.0)
  Step { position: @smoothed.position, pressure, speed: 0.0, ms: touch_ms }
}

fn Path.follow(edit self, sample: Sample) -> List<Step> {
  reported = replace(edit @reported, sample.pressure)
  if reported == 0.0 and sample.pressure == 0.0 { return [@hover(sample)] }

  earlier = replace(edit @smoothed, @smoothed.toward(sample))
  if not @smoothed.is_near(@arrived) { @arrived = @smoothed }

  waited_ms = @smoothed.time - @reached.time
  if @is_resting() {
    if waited_ms < @rested_ms() / rest_per_wait { return [] }

    // The handle holds still, so that a tremor neither wipes off ink nor stirs the pool.
    return @steps_to(Pose { ..@smoothed, position: @reached.position }, reported, max_steps)
  }

  if @smoothed.is_near(@reached) and waited_ms < min_step_ms { return [] }

  // The end of a rest pools where it was, and doesn't slow the move that follows it.
  has_rested = earlier.time - @reached.time >= min_step_ms
  pool = if has_rested { @steps_to(earlier, reported, 1) } else { [] }
  pool + @steps_to(@smoothed, reported, max_steps - pool.size)
}

// With no pressure there's nothing to smooth. The handle goes all the way in one step, and leaves
// no pressure, distance or time for a later one to make up.
fn Path.hover(edit self, sample: Sample) -> Step {
  @reached = replace(edit @smoothed, sample.pose())
  @arrived = @smoothed
  Step { ..@steps_to(@smoothed, 0.0, 1)[0], pressure: 0.0 }
}

fn Path.rested_ms(self) -> Int { @reached.time - @arrived.time }

// Pressing harder interrupts a rest, since the blot has to spread at once.
fn Path.is_resting(self) -> Bool {
  @rested_ms() >= rest_ms
    and @smoothed.is_near(@reached)
    and @smoothed.pressure - @reached.pressure < step_pressure
}

// Takes the handle to the pose, in at most `most` steps. `reported` is the stylus's own pressure as
// they begin.
fn Path.steps_to(edit self, to: Pose, reported: Pressure, most: Int) -> List<Step> {
  from = replace(edit @reached, to)
  distance = (to.position - from.position).length()
  ms = F64(to.time - from.time)
  @speed = speed_after(@speed, distance, ms)
  curve = @steer(from.position, to.position)
  count = min(step_count(distance, to.pressure - from.pressure, ms), most)
  List.filled_by(count, index => {
    part = F64(index + 1) / F64(count)

    // The pressure that smoothing held back catches up early, however long the move is.
    caught_up = mix(reported, from.pressure, lag(part * distance, part * ms))
    pressure = mix(caught_up, to.pressure, part)
    Step { position: curve.at(part), pressure, speed: @speed, ms: ms / F64(count) }
  })
}

// A slow change of pressure takes steps too, even in one place.
fn step_count(distance: F64, pressure_change: F64, ms: F64) -> Int {
  for_pressure = min(pressure_change.abs() / step_pressure, ms / F64(min_step_ms))
  max(distance / step_length, for_pressure).ceil().to_int_clamped(1, max_steps)
}

// The share of a change that smoothing holds back. It damps a small, quick movement, but never
// falls more than `max_lag` behind a large one.
fn lag(distance: F64, ms: F64) -> F64 { fading(ms) * max_lag / (max_lag + distance) }

fn Pose.is_near(self, other: Pose) -> Bool {
  (@position - other.position).length() < min_step_length
}

fn Pose.toward(self, sample: Sample) -> Pose {
  distance = (sample.position() - @position).length()
  kept = lag(distance, F64(sample.time - @time))
  Pose {
    position: sample.position().mix(@position, kept),
    pressure: mix(sample.pressure, @pressure, kept),
    time: sample.time,
  }
}

// Two samples may have the same time. The average is then its limit as `ms` goes to 0.
fn speed_after(speed: F64, distance: F64, ms: F64) -> F64 {
  if ms == 0.0 { speed + distance / smoothing_ms } else { mix(distance / ms, speed, fading(ms)) }
}

// Returns a curve that carries on from the previous one. A sharp turn is left as a corner.
fn Path.steer(edit self, from: Point, to: Point) -> Curve {
  earlier = replace(edit @chord, to - from)
  length = @chord.length()
  direction = @chord.normalize_or_zero()
  earlier_direction = earlier.normalize_or_zero()
  is_corner = direction.dot(earlier_direction) < 0.5

  // A short move may be just a tremor, so it bends a longer one only in proportion.
  sway = if is_corner { 0.0 } else { min(earlier.length() / length, 1.0) }
  leaving = direction.mix(@heading, sway)

  // On an arc, the end has turned past the chord by half the angle between two chords.
  @heading = (direction + (direction - earlier_direction) * (0.5 * sway)).normalize_or_zero()
  reach = length / 3.0
  Curve { from, pull_out: from + leaving * reach, pull_in: to - @heading * reach, to }
}

// A cubic Bézier curve.
data Curve { from: Point, pull_out: Point, pull_in: Point, to: Point }

fn Curve.at(self, part: F64) -> Point {
  middle = @pull_out.mix(@pull_in, part)
  early = @from.mix(@pull_out, part).mix(middle, part)
  late = middle.mix(@pull_in.mix(@to, part), part)
  early.mix(late, part)
}

fn fading(ms: F64) -> F64 { (-ms / smoothing_ms).exp() }

pub fn mix(from: F64, to: F64, part: F64) -> F64 { from + (to - from) * part }
