// Compares what an auditor counted in a box with what the books expected.
import json { Json }
import ./cash { Cash, Denomination }

pub data Difference is Json { denomination: Denomination, expected: Int, counted: Int }

// The denominations that don't agree, smallest first. A box balances if there are none.
pub fn differences(expected: Cash, counted: Cash) -> List<Difference> {
  claim every d: Denomination {
    result.any(line => line.denomination == d) == (expected.count(d) != counted.count(d))
  }

  claim every line in result {
    line.expected == expected.count(line.denomination)
      and line.counted == counted.count(line.denomination)
  }

  var present = Set.of(expected.counts.keys())
  present.extend(counted.counts.keys())

  var lines = List<Difference>()
  in_order = present.keys().sorted()
  prove every d: Denomination { in_order.has(d) == present.has(d) }
  for at, denomination in in_order {
    invariant every line in lines {
      line.expected == expected.count(line.denomination)
        and line.counted == counted.count(line.denomination)
        and line.expected != line.counted
    }

    invariant every d in in_order[..at] {
      expected.count(d) == counted.count(d) or lines.any(line => line.denomination == d)
    }

    line = Difference {
      denomination,
      expected: expected.count(denomination),
      counted: counted.count(denomination),
    }

    if line.expected != line.counted { lines.push(line) }
  }

  lines
}

pub type Status = uncounted | awaiting_uploads | balanced | mismatched | withdrawn
pub Status is Json

// There's no verdict until the station has uploaded every payment that went into the box.
pub fn status(expected: Cash, counted: Cash?, is_uploaded: Bool) -> Status {
  claim (result == :balanced)
    == (is_uploaded
      and counted is some(found)
      and every d: Denomination { found.count(d) == expected.count(d) })

  // No collector is accused over payments that we haven't heard about yet.
  claim if result == :mismatched { is_uploaded and counted is not none }

  found = counted else return :uncounted
  if not is_uploaded { return :awaiting_uploads }
  if differences(expected, found).is_empty() { :balanced } else { :mismatched }
}
