// Shares out whole units in proportion, with none left over.

// Whether the share is at least `units * room / total_room`, rounded down.
pub spec fn is_enough(share: Int, units: Int, room: Int, total_room: Int) -> Bool {
  total_room == 0 or (share + 1) * total_room > units * room
}

pub spec fn is_rising(numbers: [Int]) -> Bool {
  every later in 0..numbers.size {
    every earlier in 0..later { numbers[earlier] <= numbers[later] }
  }
}

// Splits the units in proportion to the rooms, which go from the smallest to the largest.
pub fn share_out(units: Int, rooms: [Int]) -> List<Int> {
  proved require 0 <= units <= rooms.sum()
  proved require every room in rooms { room >= 0 }
  proved require is_rising(rooms)

  claim result.size == rooms.size and result.sum() == units and is_rising(result)
  claim every at, share in result {
    0 <= share <= rooms[at] and is_enough(share, units, rooms[at], rooms.sum())
  }

  var shares = List<Int>(), unshared = units, room_left = rooms.sum()
  for at, room in rooms {
    invariant room_left == rooms[at..].sum() and 0 <= unshared <= room_left
    invariant shares.size == at and shares.sum() + unshared == units and is_rising(shares)
    invariant every done, share in shares {
      0 <= share <= rooms[done] and is_enough(share, units, rooms[done], rooms.sum())
    }

    // Rounding down never leaves less ink for each unit of the room that's left.
    invariant units * room_left <= unshared * rooms.sum()
    invariant if at > 0 { shares[at - 1] * room_left <= unshared * rooms[at - 1] }

    share = fair_share(unshared, room, room_left)
    proof rounding_favors_the_rest(units, rooms.sum(), unshared, room_left, room, share)
    prove if at > 0 { shares[at - 1] <= share }

    shares.push(share)
    unshared -= share
    room_left -= room
  }

  shares
}

fn fair_share(units: Int, room: Int, total_room: Int) -> Int {
  require 0 <= units <= total_room and 0 <= room <= total_room

  // The share fits this bristle, and what remains fits the others.
  claim 0 <= result <= room
  claim 0 <= units - result <= total_room - room
  claim result * total_room <= units * room and is_enough(result, units, room, total_room)

  if room == 0 { 0 } else { units * room / total_room }
}

proof fn rounding_favors_the_rest(
  units: Int,
  total_room: Int,
  unshared: Int,
  room_left: Int,
  room: Int,
  share: Int,
) {
  require 0 <= room <= room_left <= total_room and 0 <= unshared <= room_left and 0 <= share <= room
  require units >= 0 and units * room_left <= unshared * total_room
  require share * room_left <= unshared * room and is_enough(share, unshared, room, room_left)

  claim units * (room_left - room) <= (unshared - share) * total_room
  claim share * (room_left - room) <= (unshared - share) * room
  claim is_enough(share, units, room, total_room)

  // The ink for each unit of room is compared over the room that's left after this share.
  if room_left > 0 {
    prove unshared * total_room * (room_left - room) >= units * room_left * (room_left - room)
  }
}
