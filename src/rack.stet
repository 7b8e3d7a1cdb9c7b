// The sheets that the server keeps, and the rules for who may draw on each.
import ./brush { Movement }
import ./ink { Ink }
import ./paper { Whole }
import ./patch { Patch }
import ./refusal { Refusal }
import ./sheet { Sheet, SheetKey }

const max_sheets = 32
const max_shown = 10_240

// The right to draw on one sheet, until it's released or resumed. Only this module can make one.
pub type Pass { number: Int, turn: Int }

// What a reply says about a sheet, as of one moment.
pub data Summary { number: Int, count: Int, ink: Ink }

type Slot {
  sheet: Frozen<Sheet>,  // Each change edits a copy of the rack, which shares the other sheets.
  turn: Int,             // how many times the sheet has been resumed
  is_held: Bool,
  last_use: Int,  // the rack's count of uses at the time
}

fn Slot.accepts(self, pass: Pass) -> Bool { @is_held and @turn == pass.turn }

fn Slot.count_use(edit self, edit uses: Int) {
  uses += 1
  @last_use = uses
}

pub type Rack { slots: Map<Int, Slot>, latest_number: Int, uses: Int }

pub fn Rack.new() -> Rack { Rack { slots: Map(), latest_number: 0, uses: 0 } }

pub fn Rack.numbers(self) -> List<Int> { @slots.keys().sorted() }

pub fn Rack.start(edit self, key: SheetKey) -> (Pass, Summary) {
  if @slots.size >= max_sheets {
    dropped = @longest_unused() else fail Refusal.no_room
    @slots.swap_remove(dropped)
  }

  @latest_number += 1
  @uses += 1
  sheet = Sheet(key)
  summary = summarize(@latest_number, sheet)
  @slots[@latest_number] = Slot { sheet: Frozen.of(sheet), turn: 0, is_held: true, last_use: @uses }
  (Pass { number: @latest_number, turn: 0 }, summary)
}

// The number of the unheld sheet that has gone longest unused.
fn Rack.longest_unused(self) -> Int? {
  unheld = @slots.keys().filter(number => not @slots[number].is_held)
  unheld.min_by(number => @slots[number].last_use)
}

pub fn Rack.resume(edit self, number: Int, key: SheetKey) -> (Pass, Summary) {
  edit slot = @slots.get(number) else fail Refusal.no_sheet
  slot.sheet.edit_value(sheet => sheet.resume(key))
  slot.turn += 1
  slot.is_held = true
  slot.count_use(edit @uses)
  (Pass { number, turn: slot.turn }, summarize(number, slot.sheet.value))
}

// Does nothing if the sheet has been resumed or dropped since the pass was made.
pub fn Rack.release(edit self, pass: Pass) {
  edit slot = @slots.get(pass.number) else return
  if slot.accepts(pass) { slot.is_held = false }
}

// Returns the movement's patches, and the account after it.
pub fn Rack.draw(edit self, pass: Pass, movement: Movement) -> (List<Patch>, Ink) {
  edit slot = @slots.get(pass.number) else fail Refusal.sheet_taken
  if not slot.accepts(pass) { fail Refusal.sheet_taken }
  patches = slot.sheet.edit_value(sheet => sheet.draw(movement))
  slot.count_use(edit @uses)
  (patches, slot.sheet.brush.ink)
}

pub fn Rack.show(edit self, number: Int, from: Whole) -> (List<Patch>, Summary) {
  edit slot = @slots.get(number) else fail Refusal.no_sheet
  slot.count_use(edit @uses)
  (slot.sheet.paper.after(from, max_shown), summarize(number, slot.sheet.value))
}

fn summarize(number: Int, sheet: Sheet) -> Summary {
  Summary { number, count: sheet.paper.count(), ink: sheet.brush.ink }
}
