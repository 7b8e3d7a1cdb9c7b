// The sheets that the server keeps, and the rules for who may draw on each.
import ./brush { Movement }
import ./ink { Ink }
import ./paper { is_window }
import ./patch { Patch }
import ./refusal { Refusal }
import ./sheet { Sheet, SheetKey }
import ./whole { Whole }

const max_sheets = 32
const max_shown = 10_240

// The right to draw on one sheet, until it's released or resumed. Only this module can make one.
pub type Pass { number: Int, turn: Int }

// What a reply says about a sheet, as of one moment.
pub data Summary { number: Int, count: Int, ink: Ink }

type Slot {
  sheet: Frozen<Sheet>,  // Each change edits a copy of the rack, which shares the other sheets.
  turn: Int,             // how many times the sheet has been resumed
  is_held: Bool,
  last_use: Int,  // the rack's count of uses at the time
}

fn Slot.accepts(self, pass: Pass) -> Bool { @is_held and @turn == pass.turn }

fn Slot.count_use(edit self, edit uses: Int) {
  uses += 1
  @last_use = uses
}

pub type Rack { slots: Map<Int, Slot>, latest_number: Int, uses: Int }
  claim @slots.size <= 32 and @latest_number >= 0
  claim every number, slot in @slots { 1 <= number <= @latest_number and slot.last_use <= @uses }
  // A pass that has stopped working never works again.
  claim every method {
    every pass: Pass {
      if (old self).has_issued(pass) {
        @has_issued(pass) and (not @accepts(pass) or (old self).accepts(pass))
      }
    }
  }
  // A kept sheet changes only by `resume`, which needs its key, or `draw`, which needs its pass.
  claim every method except [resume, draw] {
    every number, slot in @slots {
      if (old @slots).get(number) is some(earlier) { identical(slot.sheet, earlier.sheet) }
    }
  }

spec fn Rack.accepts(self, pass: Pass) -> Bool {
  @slots.get(pass.number) is some(slot) and slot.is_held and slot.turn == pass.turn
}

spec fn Rack.has_issued(self, pass: Pass) -> Bool {
  slot = @slots.get(pass.number) else return pass.number <= @latest_number
  pass.turn <= slot.turn
}

// Whether nobody had this pass before, and it's now the one for this sheet.
spec fn Rack.has_handed_over(self, earlier: Rack, number: Int, pass: Pass) -> Bool {
  pass.number == number and @accepts(pass) and not earlier.has_issued(pass)
}

spec fn Rack.is_same_except(self, earlier: Rack, number: Int) -> Bool {
  @latest_number == earlier.latest_number and every other: Int {
    other == number or identical(@slots.get(other), earlier.slots.get(other))
  }
}

spec fn Rack.was_used_last(self, number: Int) -> Bool {
  @slots.get(number) is some(used)
    and every other, slot in @slots { other == number or slot.last_use < used.last_use }
}

spec fn Rack.is_summary(self, number: Int, summary: Summary) -> Bool {
  @slots.get(number) is some(slot)
    and summary.number == number
    and summary.count == slot.sheet.paper.patches.size
    and identical(summary.ink, slot.sheet.brush.ink)
}

pub fn Rack.new() -> Rack {
  claim result.slots.is_empty() and result.latest_number == 0

  Rack { slots: Map(), latest_number: 0, uses: 0 }
}

pub fn Rack.numbers(self) -> List<Int> {
  claim result.is_sorted() and is_permutation(result, @slots.keys())

  @slots.keys().sorted()
}

pub fn Rack.start(edit self, key: SheetKey) -> (Pass, Summary) {
  claim fails == ((old @slots).size == 32 and every _, slot in old @slots { slot.is_held })
  claim if fails { fails :no_room and identical(self, old self) }

  spec number = old @latest_number + 1
  claim if succeeds {
    @latest_number == number
      and @slots.get(number) is some(slot)
      and slot.sheet.value.has_key(key)
      and slot.sheet.value.is_blank()
      and @has_handed_over(old self, number, result.0)
      and @is_summary(number, result.1)
      and @was_used_last(number)
  }

  // Nobody's work is dropped while there's room, while it's held, or ahead of an older unheld one.
  claim @slots.size == min((old @slots).size + 1, 32)
  claim every other, earlier in old @slots {
    if @slots.get(other) is some(slot) {
      identical(slot, earlier)
    } else {
      not earlier.is_held
        and every _, rival in old @slots { rival.is_held or earlier.last_use <= rival.last_use }
    }
  }

  if @slots.size >= max_sheets {
    dropped = @longest_unused() else fail Refusal.no_room
    @slots.swap_remove(dropped)
  }

  @latest_number += 1
  @uses += 1
  sheet = Sheet(key)
  summary = summarize(@latest_number, sheet)
  @slots[@latest_number] = Slot { sheet: Frozen.of(sheet), turn: 0, is_held: true, last_use: @uses }
  (Pass { number: @latest_number, turn: 0 }, summary)
}

// The number of the unheld sheet that has gone longest unused.
fn Rack.longest_unused(self) -> Int? {
  unheld = @slots.keys().filter(number => not @slots[number].is_held)
  unheld.min_by(number => @slots[number].last_use)
}

pub fn Rack.resume(edit self, number: Int, key: SheetKey) -> (Pass, Summary) {
  claim match (old @slots).get(number) {
    none => fails :no_sheet
    some(earlier) => if earlier.sheet.value.has_key(key) { succeeds } else { fails :wrong_key }
  }

  claim if fails { identical(self, old self) }
  claim if succeeds {
    @slots[number].sheet.value.follows((old @slots)[number].sheet.value, :lift, [])
      and @has_handed_over(old self, number, result.0)
      and @is_summary(number, result.1)
      and @was_used_last(number)
      and @is_same_except(old self, number)
  }

  edit slot = @slots.get(number) else fail Refusal.no_sheet
  slot.sheet.edit_value(sheet => sheet.resume(key))
  slot.turn += 1
  slot.is_held = true
  slot.count_use(edit @uses)
  (Pass { number, turn: slot.turn }, summarize(number, slot.sheet.value))
}

// Does nothing if the sheet has been resumed or dropped since the pass was made.
pub fn Rack.release(edit self, pass: Pass) {
  claim if (old self).accepts(pass) {
    identical(@slots[pass.number], Slot { ..(old @slots)[pass.number], is_held: false })
      and @is_same_except(old self, pass.number)
  } else {
    identical(self, old self)
  }

  edit slot = @slots.get(pass.number) else return
  if slot.accepts(pass) { slot.is_held = false }
}

// Returns the movement's patches, and the account after it.
pub fn Rack.draw(edit self, pass: Pass, movement: Movement) -> (List<Patch>, Ink) {
  claim if not (old self).accepts(pass) {
    fails :sheet_taken
  } else if (old @slots)[pass.number].sheet.value.refusal(movement) is some(expected) {
    fails refusal and refusal == expected
  } else {
    succeeds
  }

  claim if fails { identical(self, old self) }
  claim if succeeds {
    sheet = @slots[pass.number].sheet.value
    sheet.follows((old @slots)[pass.number].sheet.value, movement, result.0)
      and identical(result.1, sheet.brush.ink)
      and @accepts(pass)
      and @was_used_last(pass.number)
      and @is_same_except(old self, pass.number)
  }

  edit slot = @slots.get(pass.number) else fail Refusal.sheet_taken
  if not slot.accepts(pass) { fail Refusal.sheet_taken }
  patches = slot.sheet.edit_value(sheet => sheet.draw(movement))
  slot.count_use(edit @uses)
  (patches, slot.sheet.brush.ink)
}

// This only reads the rack, so watching can't decide which sheets are kept.
pub fn Rack.show(self, number: Int, from: Whole) -> (List<Patch>, Summary) {
  claim if @slots.get(number) is some(shown) {
    succeeds
      and is_window(result.0, shown.sheet.paper.patches, from, 10_240)
      and @is_summary(number, result.1)
  } else {
    fails :no_sheet
  }

  slot = @slots.get(number) else fail Refusal.no_sheet
  (slot.sheet.paper.after(from, max_shown), summarize(number, slot.sheet.value))
}

fn summarize(number: Int, sheet: Sheet) -> Summary {
  Summary { number, count: sheet.paper.count(), ink: sheet.brush.ink }
}
