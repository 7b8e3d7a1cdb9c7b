// What tablets send to a simulated server, and what they get back.
import server/scenarios { write_bytes }

// Sends text on the named connection, which stays open, and returns what arrives within a second.
pub fn send(connection: Str, text: Str) -> Text {
  write_bytes(connection, text, 1s).bytes().utf8_lossy()
}

// A short stroke, in two parts so that a test can do something between them.
pub const stroke_start = "dip\ndown 10 10 0.3 0\nmove 16 11 0.6 20\n"
pub const stroke_end = "move 18 19 0.2 40\nlift\n"

// A stroke of 1,040 patches, and the account after it.
pub const first_stroke = "dip\ndown 0 0 0.5 0\nmove 100 0 0.5 200\n"
pub const first_ink = "ink 1000000 37170 962830\n"

// The account of a full brush that hasn't drawn yet.
pub const small_ink = "ink 100000 0 100000\n"
pub const large_ink = "ink 1000000 0 1000000\n"

// Whether the reply is this many patches, and then just this ending.
pub fn is_reply(reply: Str, patch_count: Int, ending: Str) -> Bool {
  lines = (reply.strip_suffix(ending) else return false).lines()
  lines.size == patch_count and lines.all(line => line.starts_with("patch "))
}

pub fn patches_in(reply: Str) -> Text {
  reply.lines().filter(line => line.starts_with("patch ")).map(line => "{line}\n").join("")
}

// The reply to `sheets`.
pub fn listing(numbers: [Int]) -> Text {
  "sheets" + numbers.map(number => " {number}").join("") + "\n"
}
