// Coins come from the bank in rolls, and breaking one means counting by hand.
import ./cash { Cash }
import ./tubes { Tube }

// Rounds each tube's count up to whole rolls. If those wouldn't fit, it fills the tube.
pub fn round_up(tubes: [Tube], refill: [Size], roll_sizes: Cash) -> List<Size> {
  require refill.size == tubes.size
  claim result.size == tubes.size
  claim every i, tube in tubes {
    is_rounded(result[i], refill[i], roll_sizes.count(tube.denomination), tube.room())
  }

  // No coin is taken off, less than a roll is added, and no tube is overfilled.
  claim every i, tube in tubes {
    added = result[i] - refill[i]
    (added == 0 or 0 < added < roll_sizes.count(tube.denomination))
      and tube.coins + result[i] <= tube.capacity
  }

  List.filled_by(tubes.size, i => {
    round_count(refill[i], roll_sizes.count(tubes[i].denomination), tubes[i].room())
  })
}

// `roll_size` is 0 for a denomination that has none.
fn round_count(count: Size, roll_size: Int, room: Int) -> Size {
  require count <= room and roll_size >= 0
  claim is_rounded(result, count, roll_size, room)

  if roll_size == 0 { count } else { min(count.round_up(roll_size), room) }
}

// Whether `listed` is the first number from `count` on that makes whole rolls or fills the tube.
spec fn is_rounded(listed: Int, count: Int, roll_size: Int, room: Int) -> Bool {
  if roll_size <= 0 { return listed == count }
  count <= listed <= room
    and (listed % roll_size == 0 or listed == room)
    and every fewer in count..listed { fewer % roll_size != 0 }
}
