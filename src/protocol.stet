// The lines that a tablet sends, and the lines that it gets back.
import ./brush { Movement }
import ./ink { Ink, Units, brush_capacity }
import ./patch { Patch }
import ./path { Coordinate, Point, Pressure, Sample, Time }

// A case's name is what the tablet is told.
pub type Refusal =
  | bad_line
  | bad_position
  | bad_pressure
  | bad_time
  | bad_units
  | time_went_back
  | server_full

pub fn parse_movement(line: [u8]) -> Movement {
  text = line.utf8() else fail Refusal.bad_line
  match text.words().list() {
    ["down", x, y, pressure, time] => :down(parse_sample(x, y, pressure, time))
    ["move", x, y, pressure, time] => :move(parse_sample(x, y, pressure, time))
    ["lift"] => :lift
    ["dip"] => :dip(brush_capacity)
    ["dip", units] => :dip(parse_units(units) else fail Refusal.bad_units)
    else => fail Refusal.bad_line
  }
}

fn parse_sample(x: Str, y: Str, pressure: Str, time: Str) -> Sample {
  Sample {
    x: parse_coordinate(x) else fail Refusal.bad_position,
    y: parse_coordinate(y) else fail Refusal.bad_position,
    pressure: parse_pressure(pressure) else fail Refusal.bad_pressure,
    time: parse_time(time) else fail Refusal.bad_time,
  }
}

fn parse_coordinate(word: Str) -> Coordinate? { Coordinate.of(try word.to_float()) }
fn parse_pressure(word: Str) -> Pressure? { Pressure.of(try word.to_float()) }
fn parse_time(word: Str) -> Time? { Time.of(try word.to_int()) }
fn parse_units(word: Str) -> Units? { Units.of(try word.to_int()) }

pub fn reply(patches: [Patch], ink: Ink) -> Text {
  var text = ""
  for patch in patches { text.add(patch_line(patch)) }
  text.add("ink {ink.dipped} {ink.laid} {ink.left()}\n")
  text
}

pub fn Refusal.line(self) -> Text { "error {@name}\n" }

fn patch_line(patch: Patch) -> Text {
  ends = "{point_text(patch.shape.from)} {point_text(patch.shape.to)}"
  "patch {ends} {patch.shape.width.to_fixed(2)} {patch.shade()} {patch.ink}\n"
}

fn point_text(point: Point) -> Text { "{point.x.to_fixed(2)} {point.y.to_fixed(2)}" }
