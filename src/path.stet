// Turns one stroke's samples into steps, by deciding when the handle moves. A step depends only on
// the samples so far, so it never has to be revised. Lengths are in pixels, and times are in
// milliseconds.
import ./handle { Handle, Step, max_steps, step_ms, step_pressure }
import ./stylus { Point, Pose, Pressure, Sample, Time }

const firm_pressure = 0.1  // A touch has marked by the time that it's this firm.
const dot_ms = 24.0        // how long meeting the paper counts for, so that a tap leaves a dot

const near_length = 2.0  // Poses that are closer than this count as one place.

// A handle that has stayed in one place for `rest_ms` is resting. A pool grows ever more slowly,
// so each step then waits a third as long as the rest has lasted, and a minute takes about 30.
const rest_ms = 96
const rest_per_wait = 3

pub type Path {
  touch: Touch,
  smoothed: Pose,  // the latest sample
  arrived: Pose,   // where and when the stylus came to the place that it's in
  handle: Handle,  // It's behind `smoothed` while a step is put off.
}

// How the stylus itself is pressing, before any smoothing.
data Touch {
  pressure: Pressure,
  has_been_firm: Bool,  // since it last had no pressure
}

pub data TimeWentBack {}

// Returns the step in which a `down` meets the paper.
pub fn first_touch(sample: Sample) -> Step { dot(sample.position(), sample.pressure) }

pub fn Path.new(first: Sample) -> Path {
  claim result.latest_time() == first.time

  lifted = Touch { pressure: 0.0, has_been_firm: false }
  pose = first.pose()
  Path { touch: lifted.then(first.pressure), smoothed: pose, arrived: pose, handle: Handle(pose) }
}

pub spec fn Path.latest_time(self) -> Time { @smoothed.time }
pub spec fn Path.latest_pressure(self) -> Pressure { @touch.pressure }

// Returns the steps that take the handle on toward the sample.
pub fn Path.advance(edit self, sample: Sample) -> List<Step> {
  claim fails == (sample.time < (old self).latest_time())
  claim if fails { identical(self, old self) } else { result.size <= max_steps }
  claim if succeeds { @latest_time() == sample.time }

  if sample.time < @smoothed.time { fail TimeWentBack {} }
  previous = replace(edit @touch, @touch.then(sample.pressure))
  if previous.pressure == 0.0 and sample.pressure == 0.0 {
    [@hover(sample)]
  } else if @touch.has_been_firm and not previous.has_been_firm {
    @tap(sample, previous.pressure)
  } else {
    @follow(sample, previous.pressure)
  }
}

fn Touch.then(self, pressure: Pressure) -> Touch {
  has_been_firm = pressure >= firm_pressure or (@has_been_firm and pressure > 0.0)
  Touch { pressure, has_been_firm }
}

// A move with no pressure at either end isn't smoothed, since the pressure that smoothing holds
// back would draw a hairline. The handle goes all the way, and drops any step that was put off, so
// no later mark reaches back along this move.
fn Path.hover(edit self, sample: Sample) -> Step {
  previous = replace(edit @smoothed, sample.pose())
  @arrived = @smoothed
  @handle.hop(previous, @smoothed)
}

// A touch may end at its first firm sample, so that has to mark. If following it doesn't reach the
// paper, it gets a dot instead, at about the pressure that smoothing would soon have let through.
// The dot doesn't move the handle, so the later steps come just as they would have.
fn Path.tap(edit self, sample: Sample, previous_pressure: Pressure) -> List<Step> {
  steps = @follow(sample, previous_pressure)
  if steps.any(step => step.is_on_paper()) { return steps }
  [dot(@smoothed.position, max(@smoothed.pressure, sample.pressure / 2.0))]
}

fn dot(position: Point, pressure: F64) -> Step {
  Step { position, pressure, speed: 0.0, ms: dot_ms }
}

// Smooths the sample, and returns any steps that are now due.
fn Path.follow(edit self, sample: Sample, previous_pressure: Pressure) -> List<Step> {
  previous = replace(edit @smoothed, @smoothed.toward(sample))
  if not is_near(@smoothed, @arrived) { @arrived = @smoothed }
  if @is_resting() { @rest(previous_pressure) } else { @move_on(previous, previous_pressure) }
}

// Pressing harder interrupts a rest, since the blot has to spread at once.
fn Path.is_resting(self) -> Bool {
  @ms_in_place() >= rest_ms
    and is_near(@smoothed, @handle.pose)
    and @smoothed.pressure - @handle.pose.pressure < step_pressure
}

// The handle holds still, so that a tremor neither wipes off ink nor stirs the pool.
fn Path.rest(edit self, previous_pressure: Pressure) -> List<Step> {
  if @ms_behind(@smoothed) < @ms_in_place() / rest_per_wait { return [] }
  @handle.glide(Pose { ..@smoothed, position: @handle.pose.position }, previous_pressure)
}

fn Path.move_on(edit self, previous: Pose, previous_pressure: Pressure) -> List<Step> {
  // A short, quick move is put off, since its own patches would be too faint to draw.
  if is_near(@smoothed, @handle.pose) and @ms_behind(@smoothed) < step_ms { return [] }

  // Time that a rest put off pools where the rest was, and doesn't slow the move that ends it.
  owes_a_step = @ms_behind(previous) >= step_ms
  pool = if owes_a_step { @handle.glide(previous, previous_pressure, most: 1) } else { [] }
  pool + @handle.glide(@smoothed, previous_pressure, most: max_steps - pool.size)
}

// How long the stylus had been in its place, as of the handle's latest step.
fn Path.ms_in_place(self) -> Int { @handle.pose.time - @arrived.time }

// How long before the pose the handle took its latest step.
fn Path.ms_behind(self, pose: Pose) -> Int { pose.time - @handle.pose.time }

fn is_near(pose: Pose, other: Pose) -> Bool {
  (pose.position - other.position).length() < near_length
}
