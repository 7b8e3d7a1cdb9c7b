// Where a bristle goes, and how much ink the paper draws from it. This only asks for ink, so the
// look of a stroke can be tuned here with no risk to the account. Lengths are in pixels.
import math { pi }
import random
import ./handle { Step }
import ./ink { BristleIndex, Load, Units, bristle_count }
import ./patch { Shape, units_per_coat }
import ./size { BrushSize }
import ./stylus { Point, mix }

// A large bundle's radius at the lightest touch and at full pressure.
const tip_radius = 0.6
const belly_radius = 20.0

const max_trail = 30.0  // how far the longest bristle bends behind the handle, at full pressure

// A bristle's track, as a share of the bundle's radius. Wet tracks merge, and dry ones part.
const wet_width = 0.5
const dry_width = 0.04
const min_width = 0.5  // Unless this shrinks with the brush, it closes the gaps between streaks.

// The coats that a bristle wipes off in passing. A dry track is narrow, but its ink is thick.
const wet_coats = 0.15
const dry_coats = 1.1

// A bristle that lingers bleeds outward, by up to `max_bleed` times its width, mostly in
// `bleed_ms`.
const max_bleed = 1.9
const bleed_ms = 1200.0
const pool_length = 8.0  // how far a bristle has to go to leave most of its pool behind

const streak_speed = 1.05  // in pixels per millisecond, where the flow of ink is halved
const streak_length = 45.0
const grain_length = 5.0
const settle_ms = 120.0  // Even a dry bristle finds the paper, if it lingers for this long.

pub type Bristle {
  pub readonly size: BrushSize,
  seed: Int,  // for its streaks, which differ for each bristle and each starting point
  seat: Point,  // its place in a bundle of radius 1
  bend: Point,  // where the bundle's center would be, if every bristle trailed as this one does
  tip: Point,  // where it meets the paper
  soak_ms: F64 = 0.0,  // how long it has been near there
  traveled: F64 = 0.0,
}

// The paper that a bristle has just crossed, and the ink that this would take.
pub data Contact { shape: Shape, wanted: Units }

// Seats follow a sunflower's spiral, which is evenly filled from whichever side it's dragged.
pub fn Bristle.new(index: BristleIndex, size: BrushSize, touch: Step) -> Bristle {
  angle = F64(index) * pi * (3.0 - 5.0.sqrt())
  distance = ((F64(index) + 0.5) / F64(bristle_count)).sqrt()
  seat = Point { x: angle.cos(), y: angle.sin() } * distance
  start = (touch.position.x + 4099.0 * touch.position.y).to_int() else panic("it's on the paper")
  seed = start * bristle_count + index
  tip = touch.position + seat * spread(size, touch.pressure)
  Bristle { size, seed, seat, bend: touch.position, tip }
}

// Returns none if the bristle doesn't touch the paper in this step.
pub fn Bristle.drag(edit self, step: Step, load: Load) -> Contact? {
  radius = spread(@size, step.pressure)
  @trail(step)
  from = replace(edit @tip, @bend + @seat * radius)
  if not step.is_on_paper() {
    @soak_ms = 0.0
    return none
  }

  distance = (@tip - from).length()
  soaked_coats = @soak(distance, step.ms)
  @traveled += distance
  flow = ink_flow(@size, load, step.speed)
  if @is_skipping(flow) { return none }

  bleed = max_bleed * flow * (@soak_ms / (@soak_ms + bleed_ms)).sqrt()
  width = max(@size.scale * min_width, radius * mix(dry_width, wet_width, flow)) * (1.0 + bleed)
  shape = Shape { from, to: @tip, width }
  wiped = distance * width * mix(dry_coats, wet_coats, flow.sqrt())
  wanted = ((wiped + shape.area() * soaked_coats) * units_per_coat).ceil()
  Contact { shape, wanted: wanted.to_int(low: 0) else panic("a contact's size is finite") }
}

// How freely ink reaches the tip, from 0 to 1. It falls as the bristle empties or hurries.
fn ink_flow(size: BrushSize, load: Load, speed: F64) -> F64 {
  emptiness = 1.0 - F64(load) / F64(size.capacity)
  (1.0 - emptiness.powi(2)) / (1.0 + (speed / streak_speed).powi(3))
}

// A starved bristle loses the paper for long stretches, which the paper's grain makes ragged.
fn Bristle.is_skipping(self, flow: F64) -> Bool {
  streak = noise(2 * @seed, @traveled / streak_length + @seat.x)
  grain = noise(2 * @seed + 1, @traveled / grain_length)
  mix(streak, grain, 0.3) > 0.38 + flow + @soak_ms / settle_ms
}

// A curve that wanders from 0 to 1, and is always the same for one seed.
fn noise(seed: Int, at: F64) -> F64 {
  cell = at.floor().to_int() else panic("a stroke's length is finite")
  var before = random.stream(seed, cell), after = random.stream(seed, cell + 1)
  mix(before.float(), after.float(), at - at.floor())
}

// Returns how many coats seep in during a step.
fn Bristle.soak(edit self, distance: F64, ms: F64) -> F64 {
  earlier_ms = @soak_ms * (-distance / pool_length).exp()
  @soak_ms = earlier_ms + ms
  coats_after(@soak_ms) - coats_after(earlier_ms)
}

// Paper drinks quickly at first, and ever more slowly as it gets wet.
fn coats_after(ms: F64) -> F64 { 1.4 * (1.0 + ms / 24.0).ln() }

// A bristle stays put until the handle pulls it taut, so it cuts inside a turn. The middle ones
// are the longest, which draws the bundle out into a teardrop.
fn Bristle.trail(edit self, step: Step) {
  length = @size.scale * max_trail * step.pressure * mix(1.0, 0.25, @seat.length())
  behind = @bend - step.position
  if behind.length() > length { @bend = step.position + behind * (length / behind.length()) }
}

fn spread(size: BrushSize, pressure: F64) -> F64 {
  size.scale * mix(tip_radius, belly_radius, pressure)
}
