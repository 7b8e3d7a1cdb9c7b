// What the tablet reports, and how its jitter is smoothed away. Lengths are in pixels, and times
// are in milliseconds.
import vectors { Vec2 }
import ./whole { Whole }

const smoothing_ms = 25.0
const max_lag = 3.0

pub type Point = Vec2<F64>
pub type Coordinate = F64 where -1_000_000.0 <= it <= 1_000_000.0
pub type Pressure = F64 where 0.0 <= it <= 1.0
pub type Time = Whole

// What the tablet reports.
pub data Sample { x: Coordinate, y: Coordinate, pressure: Pressure, time: Time }

// A sample without its jitter.
pub data Pose { position: Point, pressure: F64, time: Time }

pub fn Sample.position(self) -> Point { Vec2 { x: @x, y: @y } }

pub fn Sample.pose(self) -> Pose {
  Pose { position: @position(), pressure: @pressure, time: @time }
}

// Returns the pose that follows this one, when the sample comes.
pub fn Pose.toward(self, sample: Sample) -> Pose {
  distance = (sample.position() - @position).length()
  kept = lag(distance, F64(sample.time - @time))
  Pose {
    position: sample.position().mix(@position, kept),
    pressure: mix(sample.pressure, @pressure, kept),
    time: sample.time,
  }
}

// The share of a change that smoothing holds back. It damps a small, quick movement, but never
// falls more than `max_lag` behind a large one.
pub fn lag(distance: F64, ms: F64) -> F64 { fading(ms) * max_lag / (max_lag + distance) }

// Speed is a fading average. Two samples may have the same time, and it's then its limit as `ms`
// goes to 0.
pub fn speed_after(speed: F64, distance: F64, ms: F64) -> F64 {
  if ms == 0.0 { speed + distance / smoothing_ms } else { mix(distance / ms, speed, fading(ms)) }
}

fn fading(ms: F64) -> F64 { (-ms / smoothing_ms).exp() }

pub fn mix(from: F64, to: F64, part: F64) -> F64 { from + (to - from) * part }
