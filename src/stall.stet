// The rack that all connections share. Each call here is one step that never waits, so a slow
// reader can't hold up the others. If it fails or panics, the rack stays as it was.
import shared_state { SharedState }
import ./brush { Movement }
import ./ink { Ink }
import ./patch { Patch }
import ./rack { Pass, Rack, Summary }
import ./sheet { SheetKey }
import ./whole { Whole }

pub shared port Sheets = SharedState<Rack>

// A connection's hold on a sheet. It ends when it's replaced, or however the connection does.
pub unique type Hold { pass: Pass } cleanup release(pass)

pub fn empty() -> SharedState<Rack> { shared_state.new(Rack()) }

pub fn numbers() -> List<Int> { shared_state.read(Sheets, rack => rack.numbers()) }

pub fn start(key: SheetKey) -> (Hold, Summary) {
  (pass, summary) = shared_state.change(Sheets, (rack, _) => rack.start(key))
  (Hold { pass }, summary)
}

pub fn resume(number: Int, key: SheetKey) -> (Hold, Summary) {
  (pass, summary) = shared_state.change(Sheets, (rack, _) => rack.resume(number, key))
  (Hold { pass }, summary)
}

fn release(pass: Pass) { shared_state.change(Sheets, (rack, _) => rack.release(pass)) }

pub fn draw(hold: Hold, movement: Movement) -> (List<Patch>, Ink) {
  shared_state.change(Sheets, (rack, _) => rack.draw(hold.pass, movement))
}

pub fn show(number: Int, from: Whole) -> (List<Patch>, Summary) {
  shared_state.read(Sheets, rack => rack.show(number, from))
}
