// The tubes that a station pays change from.
import json { Json }
import ./cash { Denomination }

pub type Capacity = Int where 1 <= it <= 1000

pub data TubeSize { denomination: Denomination, capacity: Capacity }
pub TubeSize is Json { is_saved = true }

// A station's tubes. Money that has no tube, such as notes, goes straight to the box.
pub type Layout = List<TubeSize>
  where 1 <= it.size <= 8 and has_no_repeats(it), "must be 1 to 8 tubes of different denominations"

fn has_no_repeats(sizes: [TubeSize]) -> Bool {
  Set.of(sizes.map(size => size.denomination)).size == sizes.size
}
