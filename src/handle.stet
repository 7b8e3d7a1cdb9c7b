// The brush's handle, which goes from pose to pose along a curve, in short steps. path.stet decides
// when it moves. Lengths are in pixels, and times are in milliseconds.
import vectors { Vec2 }
import ./stylus { Point, Pose, Pressure, lag, mix, speed_after }

pub const max_steps = 256  // A longer jump takes longer steps, which bounds the size of a reply.

// A move takes a step for each `step_length`. A slow change of pressure takes steps too, even in
// one place: one for each `step_pressure`, as long as they're `step_ms` apart.
const step_length = 4.0
pub const step_pressure = 0.02
pub const step_ms = 16

// Smoothed pressure only approaches 0, so less than this is no touch.
const min_pressure = 0.001

// Where the handle has got to, and how long it took since the step before.
pub data Step { position: Point, pressure: F64, speed: F64, ms: F64 }

pub fn Step.is_on_paper(self) -> Bool { @pressure >= min_pressure }

pub type Handle {
  pub readonly pose: Pose,       // where the latest move ended
  chord: Point = Vec2.zero(),    // the line from that move's start to its end
  heading: Point = Vec2.zero(),  // the direction at its end
  speed: F64 = 0.0,
}

pub fn Handle.new(pose: Pose) -> Handle { Handle { pose } }

// Goes on to the pose, in at most `most` steps. `start_pressure` is the stylus's own as they begin,
// before smoothing.
pub fn Handle.glide(
  edit self,
  to: Pose,
  start_pressure: Pressure,
  most: Int = max_steps,
) -> List<Step> {
  from = @pose
  Leg { curve, distance, ms } = @travel(from, to)
  count = min(step_count(distance, to.pressure - from.pressure, ms), most)
  List.filled_by(count, index => {
    part = F64(index + 1) / F64(count)

    // The pressure that smoothing held back catches up early, however long the move is.
    caught_up = mix(start_pressure, from.pressure, lag(part * distance, part * ms))
    pressure = mix(caught_up, to.pressure, part)
    Step { position: curve.at(part), pressure, speed: @speed, ms: ms / F64(count) }
  })
}

// Goes from one pose to the other through the air, wherever it was before. Its one step leaves no
// mark, but brings the bristles along, and its speed and heading carry into the next move.
pub fn Handle.hop(edit self, from: Pose, to: Pose) -> Step {
  leg = @travel(from, to)
  Step { position: leg.curve.at(1.0), pressure: 0.0, speed: @speed, ms: leg.ms }
}

fn step_count(distance: F64, pressure_change: F64, ms: F64) -> Int {
  for_pressure = min(pressure_change.abs() / step_pressure, ms / F64(step_ms))
  max(distance / step_length, for_pressure).ceil().to_int_clamped(1, max_steps)
}

// One move of the handle, before it's cut into steps.
data Leg { curve: Curve, distance: F64, ms: F64 }

fn Handle.travel(edit self, from: Pose, to: Pose) -> Leg {
  distance = (to.position - from.position).length()
  ms = F64(to.time - from.time)
  @pose = to
  @speed = speed_after(@speed, distance, ms)
  Leg { curve: @steer(from.position, to.position), distance, ms }
}

// Returns a curve that carries on from the previous one. A sharp turn is left as a corner.
fn Handle.steer(edit self, from: Point, to: Point) -> Curve {
  earlier = replace(edit @chord, to - from)
  length = @chord.length()
  direction = @chord.normalize_or_zero()
  earlier_direction = earlier.normalize_or_zero()
  is_corner = direction.dot(earlier_direction) < 0.5

  // A short move may be just a tremor, so it bends a longer one only in proportion.
  sway = if is_corner { 0.0 } else { min(earlier.length() / length, 1.0) }
  leaving = direction.mix(@heading, sway)

  // On an arc, the end has turned past the chord by half the angle between two chords.
  @heading = (direction + (direction - earlier_direction) * (0.5 * sway)).normalize_or_zero()
  reach = length / 3.0
  Curve { from, pull_out: from + leaving * reach, pull_in: to - @heading * reach, to }
}

// A cubic Bézier curve.
data Curve { from: Point, pull_out: Point, pull_in: Point, to: Point }

fn Curve.at(self, part: F64) -> Point {
  middle = @pull_out.mix(@pull_in, part)
  early = @from.mix(@pull_out, part).mix(middle, part)
  late = middle.mix(@pull_in.mix(@to, part), part)
  early.mix(late, part)
}
