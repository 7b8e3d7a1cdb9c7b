// Where a bristle goes, and how much ink the paper draws from it. This only asks for ink, so the
// look of a stroke can be tuned here with no risk to the account. Lengths are in pixels.
import math { pi }
import ./ink { BristleIndex, Units, bristle_count }
import ./patch { Shape, units_per_coat }
import ./path { Point, Step, mix }

// The bundle's radius at the lightest touch and at full pressure.
const tip_radius = 0.6
const belly_radius = 20.0

const max_trail = 30.0  // how far the longest bristle bends behind the handle, at full pressure

const wet_width = 0.45       // as a share of the bundle's radius
const coats_per_pass = 0.45  // what a bristle wipes off, however fast it goes

pub type Bristle {
  seat: Point,  // its place in a bundle of radius 1
  bend: Point,  // where the bundle's center would be, if every bristle trailed as this one does
  tip: Point,   // where it meets the paper
}

// The paper that a bristle has just crossed, and the ink that this would take.
pub data Contact { shape: Shape, wanted: Units }

// Seats follow a sunflower's spiral, which is evenly filled from whichever side it's dragged.
pub fn Bristle.new(index: BristleIndex, touch: Step) -> Bristle {
  angle = F64(index) * pi * (3.0 - 5.0.sqrt())
  distance = ((F64(index) + 0.5) / F64(bristle_count)).sqrt()
  seat = Point { x: angle.cos(), y: angle.sin() } * distance
  Bristle { seat, bend: touch.position, tip: touch.position + seat * spread(touch.pressure) }
}

// Returns none if the bristle doesn't touch the paper in this step.
pub fn Bristle.drag(edit self, step: Step) -> Contact? {
  radius = spread(step.pressure)
  @trail(step)
  from = replace(edit @tip, @bend + @seat * radius)
  if step.pressure <= 0.0 { return none }

  shape = Shape { from, to: @tip, width: radius * wet_width }
  wanted = (shape.area() * coats_per_pass * units_per_coat).ceil()
  Contact { shape, wanted: wanted.to_int(low: 0) else panic("a contact's size is finite") }
}

// A bristle stays put until the handle pulls it taut, so it cuts inside a turn. The middle ones
// are the longest, which draws the bundle out into a teardrop.
fn Bristle.trail(edit self, step: Step) {
  length = max_trail * step.pressure * mix(1.0, 0.25, @seat.length())
  behind = @bend - step.position
  if behind.length() > length { @bend = step.position + behind * (length / behind.length()) }
}

fn spread(pressure: F64) -> F64 { mix(tip_radius, belly_radius, pressure) }
