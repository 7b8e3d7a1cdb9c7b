// One visitor's sheet: its key, its own brush, and every patch that the brush has drawn.
import ./brush { Brush, Movement }
import ./paper { Paper }
import ./patch { Patch }
import ./path { TimeWentBack }
import ./refusal { Refusal }

const full_count = 200_000

pub type SheetKey = Text
  where 1 <= it.size <= 32 and it.bytes.all(byte => byte.is_letter() or byte.is_digit())

pub type Sheet { key: SheetKey, pub readonly brush: Brush, pub readonly paper: Paper }

pub fn Sheet.new(take key: SheetKey) -> Sheet { Sheet { key, brush: Brush(), paper: Paper() } }

// Returns the movement's patches, which the sheet keeps too.
pub fn Sheet.draw(edit self, movement: Movement) -> List<Patch> uses nothing {
  if movement is :down(_) | :move(_) and @paper.count() >= full_count { fail Refusal.sheet_full }
  patches = @brush.apply(movement) catch TimeWentBack(_) { fail Refusal.time_went_back }
  @paper.add(patches)
  patches
}

pub fn Sheet.resume(edit self, key: SheetKey) {
  if key != @key { fail Refusal.wrong_key }
  _ = @draw(:lift)
}
