// The account of a brush's ink, in whole units. Only this module can add ink or take it away.

pub const bristle_count = 40
pub const bristle_capacity = 25_000
pub const brush_capacity = bristle_count * bristle_capacity

pub type BristleIndex = Int where 0 <= it < bristle_count
pub type Units = Int where it >= 0

// The ink in one bristle.
pub type Load = Int where 0 <= it <= bristle_capacity

pub type Ink {
  pub readonly loads: List<Load>,
  pub readonly dipped: Units,
  pub readonly laid: Units,
}
  claim @loads.size == bristle_count
  // No ink is ever made or lost.
  claim @laid + @loads.sum() == @dipped

pub fn Ink.new() -> Ink {
  claim result.dipped == 0 and result.laid == 0

  Ink { loads: List.filled(bristle_count, 0), dipped: 0, laid: 0 }
}

pub fn Ink.left(self) -> Int {
  claim @laid + result == @dipped

  @loads.sum()
}

// Takes up as much of the offer as fits. Each bristle's share is in proportion to its room.
pub fn Ink.dip(edit self, offered: Units) {
  claim @loads.sum() == min((old @loads).sum() + offered, brush_capacity)
  claim @laid == old @laid

  var room_left = brush_capacity - @left()
  var unshared = min(offered, room_left)
  @dipped += unshared
  for bristle in 0..bristle_count {
    invariant room_left == (bristle_count - bristle) * bristle_capacity - @loads[bristle..].sum()
    invariant @laid + @loads.sum() + unshared == @dipped

    room = bristle_capacity - @loads[bristle]
    share = fair_share(unshared, room, room_left)
    @loads[bristle] += share
    unshared -= share
    room_left -= room
  }
}

fn fair_share(units: Int, room: Int, total_room: Int) -> Int {
  require 0 <= units <= total_room and 0 <= room <= total_room

  // The share fits this bristle, and what remains fits the others.
  claim 0 <= result <= room
  claim 0 <= units - result <= total_room - room

  if room == 0 { 0 } else { units * room / total_room }
}

// Moves ink from a bristle to the paper, and returns how much the bristle could give.
pub fn Ink.lay(edit self, bristle: BristleIndex, wanted: Units) -> Load {
  claim result == min(wanted, (old @loads)[bristle])
  claim @laid == old @laid + result and @dipped == old @dipped

  // A bristle gives only its own ink.
  claim every other in 0..bristle_count {
    if other != bristle { @loads[other] == (old @loads)[other] }
  }

  given = min(wanted, @loads[bristle])
  @loads[bristle] -= given
  @laid += given
  given
}
