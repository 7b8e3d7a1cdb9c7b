// One visitor's sheet: its key, its own brush, and every patch that the brush has drawn.
import ./brush { Brush, Movement, applied }
import ./paper { Paper }
import ./patch { Patch }
import ./path { TimeWentBack }
import ./refusal { Refusal }

const full_count = 200_000

pub type SheetKey = Text
  where 1 <= it.size <= 32 and it.bytes.all(byte => byte.is_letter() or byte.is_digit())

pub type Sheet { key: SheetKey, pub readonly brush: Brush, pub readonly paper: Paper }
  // The ink on the sheet is its LAID.
  claim @paper.patches.sum(patch => patch.ink) == @brush.ink.laid

pub fn Sheet.new(take key: SheetKey) -> Sheet {
  claim result.has_key(key) and result.is_blank()

  Sheet { key, brush: Brush(), paper: Paper() }
}

pub spec fn Sheet.has_key(self, key: Str) -> Bool { @key == key }

pub spec fn Sheet.is_blank(self) -> Bool {
  @paper.patches.is_empty()
    and @brush.is_lifted()
    and @brush.ink.dipped == 0
    and @brush.size is :large
}

pub spec fn Sheet.refusal(self, movement: Movement) -> Refusal? {
  match movement {
    :down(_) | :move(_) if @paper.patches.size >= 200_000 => :sheet_full
    :move(sample) if @brush.is_past(sample.time) => :time_went_back
    else => none
  }
}

// Whether this is the earlier sheet after a movement: its brush did just what it would do alone,
// and drew these patches, which follow the older ones.
pub spec fn Sheet.follows(self, earlier: Sheet, movement: Movement, patches: [Patch]) -> Bool {
  applied(earlier.brush, movement) returns (after, drawn)
    and identical(@brush, after)
    and identical(patches, drawn)
    and identical(@paper.patches, earlier.paper.patches + patches)
    and @key == earlier.key
}

// Returns the movement's patches, which the sheet keeps too.
pub fn Sheet.draw(edit self, movement: Movement) -> List<Patch> uses nothing {
  claim if fails refusal {
    (old self).refusal(movement) == refusal and identical(self, old self)
  }

  claim if succeeds {
    (old self).refusal(movement) is none and @follows(old self, movement, result)
  }

  if movement is :down(_) | :move(_) and @paper.count() >= full_count { fail Refusal.sheet_full }
  patches = @brush.apply(movement) catch TimeWentBack(_) { fail Refusal.time_went_back }
  @paper.add(patches)
  patches
}

pub fn Sheet.resume(edit self, key: SheetKey) {
  // With the key, resuming is just a `lift`. Without it, nothing changes.
  claim if (old self).has_key(key) {
    succeeds and @follows(old self, :lift, [])
  } else {
    fails :wrong_key and identical(self, old self)
  }

  if key != @key { fail Refusal.wrong_key }
  _ = @draw(:lift)
}
