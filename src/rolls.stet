// Coins come from the bank in rolls, and breaking one means counting by hand.
import ./cash { Cash }
import ./tubes { Tube }

// Rounds each tube's count up to whole rolls. If those wouldn't fit, it fills the tube.
pub fn round_up(tubes: [Tube], refill: [Size], roll_sizes: Cash) -> List<Size> {
  require refill.size == tubes.size
  claim result.size == tubes.size

  List.filled_by(tubes.size, i => {
    round_count(refill[i], roll_sizes.count(tubes[i].denomination), tubes[i].room())
  })
}

// `roll_size` is 0 for a denomination that has none.
fn round_count(count: Size, roll_size: Int, room: Int) -> Size {
  require count <= room and roll_size >= 0

  if roll_size == 0 { count } else { min(count.round_up(roll_size), room) }
}
