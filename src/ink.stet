// The account of a brush's ink, in whole units. Only this module can add ink or take it away.
import ./sharing { is_enough, share_out }

pub const bristle_count = 40
pub const bristle_capacity = 25_000
pub const brush_capacity = bristle_count * bristle_capacity

pub type BristleIndex = Int where 0 <= it < bristle_count
pub type Units = Int where it >= 0

// The ink in one bristle.
pub type Load = Int where 0 <= it <= bristle_capacity

pub type Ink {
  pub readonly loads: List<Load>,
  pub readonly dipped: Units,
  pub readonly laid: Units,
}
  claim @loads.size == bristle_count
  // No ink is ever made or lost.
  claim @laid + @loads.sum() == @dipped

pub fn Ink.new() -> Ink {
  claim result.dipped == 0 and result.laid == 0

  Ink { loads: List.filled(bristle_count, 0), dipped: 0, laid: 0 }
}

pub fn Ink.left(self) -> Int {
  claim @laid + result == @dipped

  @loads.sum()
}

// Takes up as much of the offer as fits. Each bristle's share is in proportion to its room.
pub fn Ink.dip(edit self, offered: Units) {
  claim @loads.sum() == min((old @loads).sum() + offered, brush_capacity)
  claim @laid == old @laid
  claim if offered >= brush_capacity {
    every load in @loads { load == bristle_capacity }
  }

  // No bristle loses ink, so none passes from one to another.
  claim every bristle in 0..bristle_count { @loads[bristle] >= (old @loads)[bristle] }
  claim is_shared_fairly(old @loads, @loads)

  taken = min(offered, brush_capacity - @left())

  // Shares are rounded down, and what's over is passed along, so the emptiest have to come last.
  order = fullest_first(@loads)
  shares = share_out(taken, order.map(bristle => bristle_capacity - @loads[bristle]))

  // Without this step, the claim about a full dip takes a long search.
  prove if offered >= brush_capacity {
    every at, bristle in order { @loads[bristle] + shares[at] == bristle_capacity }
  }

  for at, bristle in order {
    invariant @loads.sum() == (old @loads).sum() + shares[..at].sum()
    invariant every done in 0..at {
      @loads[order[done]] == (old @loads)[order[done]] + shares[done]
    }

    invariant every later in at..bristle_count {
      @loads[order[later]] == (old @loads)[order[later]]
    }

    @loads[bristle] += shares[at]
  }

  @dipped += taken
}

// Whether a dip gave each bristle at least its proportion, rounded down, and never less than it
// gave a fuller one.
pub spec fn is_shared_fairly(before: [Load], after: [Load]) -> Bool {
  before.size == after.size and every bristle, load in before {
    gain = after[bristle] - load
    is_enough(
      gain,
      after.sum() - before.sum(),
      bristle_capacity - load,
      brush_capacity - before.sum(),
    )
      and every other, other_load in before {
        if other_load > load { gain >= after[other] - other_load }
      }
  }
}

fn fullest_first(loads: [Load]) -> List<BristleIndex> {
  proved require loads.size == bristle_count
  claim result.size == bristle_count
  claim every bristle in 0..bristle_count { result.has(bristle) }
  claim result.sum(bristle => bristle_capacity - loads[bristle]) == brush_capacity - loads.sum()
  claim every later in 0..bristle_count {
    every earlier in 0..later {
      result[earlier] != result[later] and loads[result[earlier]] >= loads[result[later]]
    }
  }

  var order = List.filled_by(bristle_count, index => BristleIndex(index))
  order.sort_by_int(bristle => -loads[bristle])
  order
}

// Moves ink from a bristle to the paper, and returns how much the bristle could give.
pub fn Ink.lay(edit self, bristle: BristleIndex, wanted: Units) -> Load {
  claim result == min(wanted, (old @loads)[bristle])
  claim @laid == old @laid + result and @dipped == old @dipped

  // A bristle gives only its own ink.
  claim every other in 0..bristle_count {
    if other != bristle { @loads[other] == (old @loads)[other] }
  }

  given = min(wanted, @loads[bristle])
  @loads[bristle] -= given
  @laid += given
  given
}
