// Where a bristle goes, and how much ink the paper draws from it. This only asks for ink, so the
// look of a stroke can be tuned here with no risk to the account. Lengths are in pixels.
import math { pi }
import ./ink { BristleIndex, Units, bristle_count }
import ./patch { Shape, units_per_coat }
import ./path { Point, Step, mix }

// The bundle's radius at the lightest touch and at full pressure.
const tip_radius = 0.6
const belly_radius = 20.0

const max_trail = 30.0  // how far the longest bristle bends behind the handle, at full pressure

const wet_width = 0.5       // as a share of the bundle's radius
const coats_per_pass = 0.8  // what a bristle wipes off, however fast it goes

// A bristle that lingers bleeds outward, by half of `max_bleed` times its width in `bleed_ms`.
const max_bleed = 1.9
const bleed_ms = 600.0
const pool_length = 8.0  // how far a bristle has to go to leave most of its pool behind

pub type Bristle {
  seat: Point,  // its place in a bundle of radius 1
  bend: Point,  // where the bundle's center would be, if every bristle trailed as this one does
  tip: Point,  // where it meets the paper
  soak_ms: F64 = 0.0,  // how long it has been near there
}

// The paper that a bristle has just crossed, and the ink that this would take.
pub data Contact { shape: Shape, wanted: Units }

// Seats follow a sunflower's spiral, which is evenly filled from whichever side it's dragged.
pub fn Bristle.new(index: BristleIndex, touch: Step) -> Bristle {
  angle = F64(index) * pi * (3.0 - 5.0.sqrt())
  distance = ((F64(index) + 0.5) / F64(bristle_count)).sqrt()
  seat = Point { x: angle.cos(), y: angle.sin() } * distance
  Bristle { seat, bend: touch.position, tip: touch.position + seat * spread(touch.pressure) }
}

// Returns none if the bristle doesn't touch the paper in this step.
pub fn Bristle.drag(edit self, step: Step) -> Contact? {
  radius = spread(step.pressure)
  @trail(step)
  from = replace(edit @tip, @bend + @seat * radius)
  if step.pressure <= 0.0 { return none }

  distance = (@tip - from).length()
  soaked_coats = @soak(distance, step.ms)
  bleed = max_bleed * @soak_ms / (@soak_ms + bleed_ms)
  shape = Shape { from, to: @tip, width: radius * wet_width * (1.0 + bleed) }
  wiped = distance * shape.width * coats_per_pass
  wanted = ((wiped + shape.area() * soaked_coats) * units_per_coat).ceil()
  Contact { shape, wanted: wanted.to_int(low: 0) else panic("a contact's size is finite") }
}

// Returns how many coats seep in during a step.
fn Bristle.soak(edit self, distance: F64, ms: F64) -> F64 {
  earlier_ms = @soak_ms * (-distance / pool_length).exp()
  @soak_ms = earlier_ms + ms
  coats_after(@soak_ms) - coats_after(earlier_ms)
}

// Paper drinks quickly at first, and ever more slowly as it gets wet.
fn coats_after(ms: F64) -> F64 { 1.4 * (1.0 + ms / 24.0).ln() }

// A bristle stays put until the handle pulls it taut, so it cuts inside a turn. The middle ones
// are the longest, which draws the bundle out into a teardrop.
fn Bristle.trail(edit self, step: Step) {
  length = max_trail * step.pressure * mix(1.0, 0.25, @seat.length())
  behind = @bend - step.position
  if behind.length() > length { @bend = step.position + behind * (length / behind.length()) }
}

fn spread(pressure: F64) -> F64 { mix(tip_radius, belly_radius, pressure) }
