// Smooths one stroke's samples into short steps. A step depends only on the samples so far, so
// it never has to be revised. Lengths are in pixels, and times are in milliseconds.
import ./handle { Handle, Step, max_steps, step_ms, step_pressure }
import ./stylus { Pose, Pressure, Sample, Time }

const firm_pressure = 0.1  // A touch has marked by the time that it's this firm.
const touch_ms = 24.0      // how long the first touch counts for, so that a tap leaves a dot

// Samples that are closer than both this and `step_ms` are gathered into one step, since their own
// patches would be too faint to draw.
const min_step_length = 2.0

// A handle that has stayed near one place for `rest_ms` is resting. A pool grows ever more slowly,
// so each step then waits a third as long as the rest has lasted, and a minute takes about 30.
const rest_ms = 96
const rest_per_wait = 3

pub type Path {
  reported: Pressure,  // the latest sample's own pressure
  is_firm: Bool,       // whether a sample has been firm since there was last no pressure
  smoothed: Pose,      // the latest sample, without its jitter
  arrived: Pose,       // where and when the handle came to the place that it's near
  handle: Handle,
}

pub data TimeWentBack {}

// Returns the step in which the brush meets the paper.
pub fn first_touch(sample: Sample) -> Step {
  Step { position: sample.position(), pressure: sample.pressure, speed: 0.0, ms: touch_ms }
}

pub fn Path.new(first: Sample) -> Path {
  claim result.latest_time() == first.time

  pose = first.pose()
  is_firm = first.pressure >= firm_pressure
  Path { reported: first.pressure, is_firm, smoothed: pose, arrived: pose, handle: Handle(pose) }
}

pub spec fn Path.latest_time(self) -> Time { @smoothed.time }
pub spec fn Path.latest_pressure(self) -> Pressure { @reported }

// Returns the steps that take the handle on toward the sample.
pub fn Path.advance(edit self, sample: Sample) -> List<Step> {
  claim fails == (sample.time < (old self).latest_time())
  claim if fails { identical(self, old self) } else { result.size <= max_steps }
  claim if succeeds { @latest_time() == sample.time }

  if sample.time < @smoothed.time { fail TimeWentBack {} }
  steps = @follow(sample)
  was_firm = @is_firm
  @is_firm = sample.pressure >= firm_pressure or (was_firm and sample.pressure > 0.0)
  is_tap = @is_firm and not was_firm and steps.all(step => step.is_off_paper())
  if is_tap { [@tap(sample)] } else { steps }
}

// A touch may end before its first step is due, so it gets one at once. Half its pressure is about
// what smoothing would have let through by then. The later steps come just as they would have.
fn Path.tap(self, sample: Sample) -> Step {
  pressure = max(@smoothed.pressure, sample.pressure / 2.0)
  Step { position: @smoothed.position, pressure, speed: 0.0, ms: touch_ms }
}

fn Path.follow(edit self, sample: Sample) -> List<Step> {
  reported = replace(edit @reported, sample.pressure)
  if reported == 0.0 and sample.pressure == 0.0 { return [@hover(sample)] }

  earlier = replace(edit @smoothed, @smoothed.toward(sample))
  if not is_near(@smoothed, @arrived) { @arrived = @smoothed }

  waited_ms = @smoothed.time - @handle.pose.time
  if @is_resting() {
    if waited_ms < @rested_ms() / rest_per_wait { return [] }

    // The handle holds still, so that a tremor neither wipes off ink nor stirs the pool.
    return @handle.glide(Pose { ..@smoothed, position: @handle.pose.position }, reported)
  }

  if is_near(@smoothed, @handle.pose) and waited_ms < step_ms { return [] }

  // The end of a rest pools where it was, and doesn't slow the move that follows it.
  has_rested = earlier.time - @handle.pose.time >= step_ms
  pool = if has_rested { @handle.glide(earlier, reported, 1) } else { [] }
  pool + @handle.glide(@smoothed, reported, max_steps - pool.size)
}

// With no pressure there's nothing to smooth. The handle goes all the way in one step, and leaves
// no pressure, distance or time for a later one to make up.
fn Path.hover(edit self, sample: Sample) -> Step {
  previous = replace(edit @smoothed, sample.pose())
  @arrived = @smoothed
  @handle.hop(previous, @smoothed)
}

fn Path.rested_ms(self) -> Int { @handle.pose.time - @arrived.time }

// Pressing harder interrupts a rest, since the blot has to spread at once.
fn Path.is_resting(self) -> Bool {
  @rested_ms() >= rest_ms
    and is_near(@smoothed, @handle.pose)
    and @smoothed.pressure - @handle.pose.pressure < step_pressure
}

fn is_near(pose: Pose, other: Pose) -> Bool {
  (pose.position - other.position).length() < min_step_length
}
