// The rack that all connections share. Each call here is one step that never waits, so a slow
// reader can't hold up the others. If it fails or panics, the rack stays as it was.
import shared_state { SharedState }
import ./brush { Movement }
import ./ink { Ink }
import ./paper { Whole }
import ./patch { Patch }
import ./rack { Pass, Rack, Summary }
import ./sheet { SheetKey }

pub shared port Sheets = SharedState<Rack>

pub fn empty() -> SharedState<Rack> { shared_state.new(Rack()) }

pub fn numbers() -> List<Int> { shared_state.read(Sheets, rack => rack.numbers()) }

pub fn start(key: SheetKey) -> (Pass, Summary) {
  shared_state.change(Sheets, (rack, _) => rack.start(key))
}

pub fn resume(number: Int, key: SheetKey) -> (Pass, Summary) {
  shared_state.change(Sheets, (rack, _) => rack.resume(number, key))
}

pub fn draw(pass: Pass, movement: Movement) -> (List<Patch>, Ink) {
  shared_state.change(Sheets, (rack, _) => rack.draw(pass, movement))
}

pub fn show(number: Int, from: Whole) -> (List<Patch>, Summary) {
  shared_state.read(Sheets, rack => rack.show(number, from))
}
