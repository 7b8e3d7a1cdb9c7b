// The sheets that the server keeps, and the rules for who may draw on each.
import ./brush { Movement }
import ./ink { Ink }
import ./paper { Whole }
import ./patch { Patch }
import ./refusal { Refusal }
import ./sheet { Sheet, SheetKey }

const max_shown = 10_240

// The right to draw on one sheet, until it's next resumed. Only this module can make one.
pub type Pass { number: Int, turn: Int }

// What a reply says about a sheet, as of one moment.
pub data Summary { number: Int, count: Int, ink: Ink }

type Slot {
  sheet: Frozen<Sheet>,  // Each change edits a copy of the rack, which shares the other sheets.
  turn: Int,             // how many times the sheet has been resumed
}

fn Slot.accepts(self, pass: Pass) -> Bool { @turn == pass.turn }

pub type Rack { slots: Map<Int, Slot>, latest_number: Int }

pub fn Rack.new() -> Rack { Rack { slots: Map(), latest_number: 0 } }

pub fn Rack.numbers(self) -> List<Int> { @slots.keys().sorted() }

pub fn Rack.start(edit self, key: SheetKey) -> (Pass, Summary) {
  @latest_number += 1
  sheet = Sheet(key)
  summary = summarize(@latest_number, sheet)
  @slots[@latest_number] = Slot { sheet: Frozen.of(sheet), turn: 0 }
  (Pass { number: @latest_number, turn: 0 }, summary)
}

pub fn Rack.resume(edit self, number: Int, key: SheetKey) -> (Pass, Summary) {
  edit slot = @slots.get(number) else fail Refusal.no_sheet
  slot.sheet.edit_value(sheet => sheet.resume(key))
  slot.turn += 1
  (Pass { number, turn: slot.turn }, summarize(number, slot.sheet.value))
}

// Returns the movement's patches, and the account after it.
pub fn Rack.draw(edit self, pass: Pass, movement: Movement) -> (List<Patch>, Ink) {
  edit slot = @slots.get(pass.number) else fail Refusal.sheet_taken
  if not slot.accepts(pass) { fail Refusal.sheet_taken }
  patches = slot.sheet.edit_value(sheet => sheet.draw(movement))
  (patches, slot.sheet.brush.ink)
}

pub fn Rack.show(self, number: Int, from: Whole) -> (List<Patch>, Summary) {
  slot = @slots.get(number) else fail Refusal.no_sheet
  (slot.sheet.paper.after(from, max_shown), summarize(number, slot.sheet.value))
}

fn summarize(number: Int, sheet: Sheet) -> Summary {
  Summary { number, count: sheet.paper.count(), ink: sheet.brush.ink }
}
