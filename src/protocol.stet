// The lines that a tablet sends, and the lines that it gets back.
import ./brush { Movement }
import ./ink { Ink, full_dip }
import ./patch { Patch }
import ./rack { Summary }
import ./refusal { Refusal }
import ./sheet { SheetKey }
import ./size { BrushSize }
import ./stylus { Coordinate, Point, Pressure, Sample }
import ./whole { Whole }

pub type Request =
  | draw(Movement)
  | new(SheetKey)
  | resume(number: Whole, key: SheetKey)
  | show(number: Whole, from: Whole)
  | sheets

pub fn parse_request(line: [u8]) -> Request {
  // A line is accepted just when it's well formed, and then it's read as it was written.
  claim succeeds == (line.utf8() is some(text) and is_well_formed(text.words().list()))
  claim if succeeds {
    line.utf8() is some(text) and spells(text.words().list(), result)
  }

  claim if fails refusal {
    refusal is :bad_line | :bad_position | :bad_pressure | :bad_time | :bad_units
      or refusal is :bad_size | :bad_key | :bad_number
  }

  // A bad line costs the tablet its brush, so a command with a bad word never counts as one.
  claim (fails :bad_line) != (line.utf8() is some(text) and is_command(text.words().list()))

  text = line.utf8() else fail Refusal.bad_line
  match text.words().list() {
    ["down", x, y, pressure, time] => :draw(:down(parse_sample(x, y, pressure, time)))
    ["move", x, y, pressure, time] => :draw(:move(parse_sample(x, y, pressure, time)))
    ["lift"] => :draw(:lift)
    ["dip"] => :draw(:dip(full_dip))
    ["dip", units] => :draw(:dip(parse_whole(units) else fail Refusal.bad_units))
    ["brush", size] => :draw(:resize(BrushSize.from_name(size) else fail Refusal.bad_size))
    ["new", key] => :new(parse_key(key))
    ["resume", number, key] => :resume(parse_number(number), parse_key(key))
    ["show", number, from] => :show(parse_number(number), parse_number(from))
    ["sheets"] => :sheets
    else => fail Refusal.bad_line
  }
}

spec fn is_command(words: [Str]) -> Bool {
  words is ["down" | "move", _, _, _, _] | ["lift"] | ["dip"] | ["dip" | "brush", _]
    or words is ["new", _] | ["resume" | "show", _, _] | ["sheets"]
}

// The lines that README.md allows.
spec fn is_well_formed(words: [Str]) -> Bool {
  match words {
    ["down" | "move", x, y, pressure, time] => {
      is_between(x, -1_000_000.0, 1_000_000.0)
        and is_between(y, -1_000_000.0, 1_000_000.0)
        and is_between(pressure, 0.0, 1.0)
        and is_whole(time)
    }
    ["lift"] | ["dip"] | ["sheets"] => true
    ["dip", units] => is_whole(units)
    ["brush", "small" | "large"] => true
    ["new", key] => is_key(key)
    ["resume", number, key] => is_whole(number) and is_key(key)
    ["show", number, from] => is_whole(number) and is_whole(from)
    else => false
  }
}

spec fn is_between(word: Str, low: F64, high: F64) -> Bool {
  word.to_float() is some(number) and low <= number <= high
}

spec fn is_whole(word: Str) -> Bool { word.to_int() is some(number) and number >= 0 }

spec fn is_key(word: Str) -> Bool {
  1 <= word.size <= 32 and every byte in word.bytes { byte is 'a'..='z' | 'A'..='Z' | '0'..='9' }
}

spec fn spells(words: [Str], request: Request) -> Bool {
  match request {
    :draw(movement) => spells_movement(words, movement)
    :new(key) => words is ["new", word] and word == key
    :resume(number, key) => {
      words is ["resume", first, second] and first.to_int() == number and second == key
    }
    :show(number, from) => {
      words is ["show", first, second] and first.to_int() == number and second.to_int() == from
    }
    :sheets => words is ["sheets"]
  }
}

spec fn spells_movement(words: [Str], movement: Movement) -> Bool {
  match movement {
    :down(sample) => spells_sample(words, "down", sample)
    :move(sample) => spells_sample(words, "move", sample)
    :lift => words is ["lift"]
    :dip(units) => (words is ["dip"] and units == 1_000_000)
      or (words is ["dip", word] and word.to_int() == units)
    :resize(:small) => words is ["brush", "small"]
    :resize(:large) => words is ["brush", "large"]
  }
}

spec fn spells_sample(words: [Str], command: Str, sample: Sample) -> Bool {
  words is [first, x, y, pressure, time]
    and first == command
    and x.to_float() == sample.x
    and y.to_float() == sample.y
    and pressure.to_float() == sample.pressure
    and time.to_int() == sample.time
}

fn parse_sample(x: Str, y: Str, pressure: Str, time: Str) -> Sample {
  Sample {
    x: parse_coordinate(x) else fail Refusal.bad_position,
    y: parse_coordinate(y) else fail Refusal.bad_position,
    pressure: parse_pressure(pressure) else fail Refusal.bad_pressure,
    time: parse_whole(time) else fail Refusal.bad_time,
  }
}

fn parse_coordinate(word: Str) -> Coordinate? { Coordinate.of(try word.to_float()) }
fn parse_pressure(word: Str) -> Pressure? { Pressure.of(try word.to_float()) }
fn parse_whole(word: Str) -> Whole? { Whole.of(try word.to_int()) }
fn parse_number(word: Str) -> Whole { parse_whole(word) else fail Refusal.bad_number }
fn parse_key(word: Str) -> SheetKey { SheetKey.of(word) else fail Refusal.bad_key }

pub fn reply(patches: [Patch], ink: Ink) -> Text {
  claim result.bytes == reply_bytes(patches, ink)

  var text = patch_lines(patches)
  text.add(ink_line(ink))
  text
}

// A line for each patch, in order, and then the account.
pub spec fn reply_bytes(patches: [Patch], ink: Ink) -> [u8] {
  patches.flat_map(patch => patch_line(patch).bytes)
    + "ink {ink.dipped} {ink.laid} {ink.dipped - ink.laid}\n".bytes
}

pub fn sheet_reply(patches: [Patch], summary: Summary) -> Text {
  claim result.bytes == sheet_reply_bytes(patches, summary)

  var text = patch_lines(patches)
  text.add("sheet {summary.number} {summary.count}\n")
  text.add(ink_line(summary.ink))
  text
}

// The very lines that a movement's reply has for these patches, then the sheet and its account.
pub spec fn sheet_reply_bytes(patches: [Patch], summary: Summary) -> [u8] {
  patches.flat_map(patch => patch_line(patch).bytes)
    + "sheet {summary.number} {summary.count}\n".bytes
    + reply_bytes([], summary.ink)
}

pub fn sheets_reply(numbers: [Int]) -> Text {
  var text = "sheets"
  for number in numbers { text.add(" {number}") }
  text + "\n"
}

fn ink_line(ink: Ink) -> Text { "ink {ink.dipped} {ink.laid} {ink.left()}\n" }

fn patch_lines(patches: [Patch]) -> Text {
  claim result.bytes == patches.flat_map(patch => patch_line(patch).bytes)

  var text = ""
  for patch in patches { text.add(patch_line(patch)) }
  text
}

fn patch_line(patch: Patch) -> Text {
  spec from = "{patch.shape.from.x.to_fixed(2)} {patch.shape.from.y.to_fixed(2)}"
  spec to = "{patch.shape.to.x.to_fixed(2)} {patch.shape.to.y.to_fixed(2)}"
  claim result == "patch {from} {to} {patch.shape.width.to_fixed(2)} {patch.shade()} {patch.ink}\n"

  ends = "{point_text(patch.shape.from)} {point_text(patch.shape.to)}"
  "patch {ends} {patch.shape.width.to_fixed(2)} {patch.shade()} {patch.ink}\n"
}

fn point_text(point: Point) -> Text { "{point.x.to_fixed(2)} {point.y.to_fixed(2)}" }
