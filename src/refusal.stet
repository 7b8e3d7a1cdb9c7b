// Why a line is refused. A case's name is what the tablet is told.
pub type Refusal =
  | bad_line
  | bad_position
  | bad_pressure
  | bad_time
  | bad_units
  | bad_size
  | bad_key
  | bad_number
  | no_sheet
  | wrong_key
  | no_room
  | sheet_taken
  | sheet_full
  | time_went_back
  | server_full

pub fn Refusal.line(self) -> Text { "error {@name}\n" }
