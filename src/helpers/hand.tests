// Samples, as a hand would make them.
import /src/stylus { Pressure, Sample, Time }

pub fn at(x: F64, y: F64, time: Time, pressure: Pressure = 0.8) -> Sample {
  Sample { x, y, pressure, time }
}

pub type Drift<most> = F64 where -F64(most) <= it <= F64(most)
pub type Delay<most> = Int where 0 <= it <= most

// A move from wherever the stylus was. Generated samples are nearly always far apart, so a test
// takes these when it needs them close together.
pub data Nudge<max_pixels, max_ms> {
  dx: Drift<max_pixels>,
  dy: Drift<max_pixels>,
  pressure: Pressure,
  ms: Delay<max_ms>,
}

pub fn nudged<max_pixels, max_ms>(from: Sample, nudge: Nudge<max_pixels, max_ms>) -> Sample {
  at(from.x + nudge.dx, from.y + nudge.dy, from.time + nudge.ms, nudge.pressure)
}
