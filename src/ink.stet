// The account of a brush's ink, in whole units. Only this module can add ink or take it away.
import ./sharing { is_enough, share_out }
import ./size { BrushSize }
import ./whole { Whole }

pub const bristle_count = 40

// What a plain `dip` offers, which is enough to fill a brush of any size.
pub const full_dip = bristle_count * BrushSize.large.capacity

pub type BristleIndex = Int where 0 <= it < bristle_count
pub type Units = Whole

// The ink in one bristle.
pub type Load = Int where 0 <= it <= BrushSize.large.capacity

pub type Ink {
  pub readonly loads: List<Load>,
  pub readonly dipped: Units,
  pub readonly laid: Units,
}
  claim @loads.size == bristle_count
  // No ink is ever made or lost.
  claim @laid + @loads.sum() == @dipped

pub fn Ink.new() -> Ink {
  claim result.dipped == 0 and result.laid == 0

  Ink { loads: List.filled(bristle_count, 0), dipped: 0, laid: 0 }
}

pub fn Ink.left(self) -> Int {
  claim @laid + result == @dipped

  @loads.sum()
}

// Takes up as much of the offer as fits.
pub fn Ink.dip(edit self, offered: Units, size: BrushSize) {
  proved require every load in @loads { load <= capacity(size) }
  claim @loads == after_dip(old @loads, offered, size) and @laid == old @laid

  @loads = after_dip(@loads, offered, size)
  @dipped = @laid + @loads.sum()
}

// Each bristle's share of a dip is in proportion to its room.
fn after_dip(loads: [Load], offered: Units, size: BrushSize) -> List<Load> {
  proved require loads.size == bristle_count and every load in loads { load <= capacity(size) }

  claim result.size == bristle_count
  claim result.sum() == loads.sum() + min(offered, total_room(loads, size))
  claim if offered >= bristle_count * capacity(size) {
    every load in result { load == capacity(size) }
  }

  // No bristle loses ink, so none passes from one to another.
  claim every bristle in 0..bristle_count { result[bristle] >= loads[bristle] }
  claim is_shared_fairly(loads, result, size)

  // Shares are rounded down, and what's over is passed along, so the emptiest have to come last.
  order = fullest_first(loads)
  rooms = order.map(bristle => size.capacity - loads[bristle])
  prove rooms.sum() == total_room(loads, size) <= bristle_count * size.capacity

  taken = min(offered, rooms.sum())
  shares = share_out(taken, rooms)

  // Without this step, the claim about a full dip takes a long search.
  prove if offered >= bristle_count * size.capacity {
    every at, share in shares { share == rooms[at] }
  }

  var after = copy loads
  for at, bristle in order {
    invariant after.sum() == loads.sum() + shares[..at].sum()
    invariant every done in 0..at { after[order[done]] == loads[order[done]] + shares[done] }

    invariant every later in at..bristle_count { after[order[later]] == loads[order[later]] }

    after[bristle] += shares[at]
  }

  // The three parts of a fair share are much quicker to prove one at a time.
  prove every bristle, load in loads {
    is_enough(after[bristle] - load, taken, room(load, size), total_room(loads, size))
  }

  prove every bristle in 0..bristle_count { after[bristle] <= capacity(size) }
  prove every bristle, load in loads {
    every other, other_load in loads {
      if other_load > load { after[bristle] - load >= after[other] - other_load }
    }
  }

  after
}

// Whatever a bristle can't hold at this size goes back to the well, and no longer counts as dipped.
pub fn Ink.give_back_spare(edit self, size: BrushSize) {
  claim every bristle, load in @loads { load == min((old @loads)[bristle], capacity(size)) }
  claim @laid == old @laid

  for bristle in 0..bristle_count {
    spare = max(@loads[bristle] - size.capacity, 0)
    @loads[bristle] -= spare
    @dipped -= spare
  }
}

// A bristle's part of the 100,000 or 1,000,000 units that README.md gives. It has its own numbers,
// so that the claims hold size.stet to them.
pub spec fn capacity(size: BrushSize) -> Int {
  if size is :small { 2_500 } else { 25_000 }
}

spec fn room(load: Load, size: BrushSize) -> Int { capacity(size) - load }

pub spec fn total_room(loads: [Load], size: BrushSize) -> Int {
  loads.sum(load => room(load, size))
}

// Whether a dip gave each bristle at least its proportion, rounded down, no more than its room,
// and never less than it gave a fuller one.
pub spec fn is_shared_fairly(before: [Load], after: [Load], size: BrushSize) -> Bool {
  before.size == after.size and every bristle, load in before {
    gain = after[bristle] - load
    is_enough(gain, after.sum() - before.sum(), room(load, size), total_room(before, size))
      and gain <= room(load, size)
      and every other, other_load in before {
        if other_load > load { gain >= after[other] - other_load }
      }
  }
}

fn fullest_first(loads: [Load]) -> List<BristleIndex> {
  proved require loads.size == bristle_count
  claim result.size == bristle_count
  claim every bristle in 0..bristle_count { result.has(bristle) }
  claim every size: BrushSize {
    result.sum(bristle => room(loads[bristle], size)) == total_room(loads, size)
  }

  claim every later in 0..bristle_count {
    every earlier in 0..later {
      result[earlier] != result[later] and loads[result[earlier]] >= loads[result[later]]
    }
  }

  var order = List.filled_by(bristle_count, index => BristleIndex(index))
  order.sort_by_int(bristle => -loads[bristle])
  order
}

// Moves ink from a bristle to the paper, and returns how much the bristle could give.
pub fn Ink.lay(edit self, bristle: BristleIndex, wanted: Units) -> Load {
  claim result == min(wanted, (old @loads)[bristle])
  claim @laid == old @laid + result and @dipped == old @dipped

  // A bristle gives only its own ink.
  claim every other in 0..bristle_count {
    if other != bristle { @loads[other] == (old @loads)[other] }
  }

  given = min(wanted, @loads[bristle])
  @loads[bristle] -= given
  @laid += given
  given
}
