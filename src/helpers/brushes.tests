// Brushes to test, and movements to play on them.
import ./hand { at }
import /src/brush { Brush, Movement }
import /src/ink { Units, full_dip }
import /src/patch { Patch }
import /src/path { TimeWentBack }
import /src/size { BrushSize }
import /src/stylus { Pressure, Time }

pub type Movements = List<Movement> where it.size <= 8

pub fn dipped(units: Units = full_dip, size: BrushSize = :large) -> Brush {
  var brush = Brush()
  _ = play(edit brush, [:resize(size), :dip(units)])
  brush
}

pub fn play(edit brush: Brush, movements: [Movement]) -> List<Patch> {
  var patches = List<Patch>()
  for movement in movements { patches.append(brush.apply(movement)) }
  patches
}

// Gives a brush a past. Generated movements may go back in time, and those are just refused.
pub fn play_history(edit brush: Brush, movements: [Movement]) {
  for movement in movements {
    _ = brush.apply(movement) catch TimeWentBack(_) {}
  }
}

// What a full brush leaves.
pub fn painted(movements: [Movement], size: BrushSize = :large) -> List<Patch> {
  var brush = dipped(size: size)
  play(edit brush, movements)
}

// A stroke along the x axis from 0 to 400, with a sample every 20 pixels.
pub fn line(ms_per_sample: Int = 40, pressure: Pressure = 0.8, start: Time = 0) -> List<Movement> {
  List.filled_by(21, index => {
    sample = at(F64(20 * index), 0.0, start + ms_per_sample * index, pressure)
    if index == 0 { Movement.down(sample) } else { Movement.move(sample) }
  })
}
