// How much a set of messages can carry. A larger set has longer numbers, and so less room in each.
import ./layout { Limit }
import ./message { Count, max_count, overhead }
import ./pieces { Piece }

// The size of each message's piece. It's 0 or less if the numbers leave no room.
pub fn room(limit: Limit, total: Count) -> Int {
  claim result == limit - overhead - 2 * decimal(total).size

  limit - overhead - 2 * "{total}".size
}

// What `total` messages carry, if each has room for a part number that's as long as the total.
pub spec fn carried(limit: Limit, total: Int) -> Int {
  opaque

  total * (limit - overhead - 2 * decimal(total).size)
}

// Whether `size` characters of records can go in `ration` messages or fewer.
pub spec fn fits(size: Int, limit: Limit, ration: Count) -> Bool {
  any total in 1..=ration { size <= carried(limit, total) }
}

// The most that `ration` messages can carry. Under a tight limit, nine may carry more than ten.
pub fn most_carried(limit: Limit, ration: Count) -> Int {
  claim result >= 1 and fits(result, limit, ration)
  claim every total in 1..=ration { carried(limit, total) <= result }

  var most = ration * room(limit, ration), nines = 9
  while nines < ration {
    invariant fits(most, limit, ration) and most >= carried(limit, ration)
    invariant every total in 1..=nines / 10 { carried(limit, total) <= most }
    invariant nines == 9 or most >= 1

    prove carried(limit, nines) == nines * room(limit, nines)
    proof more_of_one_length_carry_more(limit, nines, nines)
    most = max(most, nines * room(limit, nines))
    nines = nines * 10 + 9
  }

  proof more_of_one_length_carry_more(limit, ration, nines)
  most
}

spec fn is_all_nines(number: Int) -> Bool {
  number is 9 | 99 | 999 | 9999 | 99_999 | 999_999 | 9_999_999 | 99_999_999 | 999_999_999
}

// Among totals with as many digits as `nines`, a larger one carries more, if it carries anything.
proof fn more_of_one_length_carry_more(limit: Limit, large: Int, nines: Int) {
  require is_all_nines(nines)
  require nines / 10 < large <= nines
  claim every small in nines / 10 + 1..=large {
    carried(limit, small) <= max(carried(limit, large), 0)
  }

  prove decimal(nines / 10 + 1).size == decimal(nines).size
  prove every small in nines / 10 + 1..=large {
    carried(limit, small) <= max(carried(limit, large), 0)
  } by {
    smaller_is_no_longer(nines / 10 + 1, small)
    smaller_is_no_longer(large, nines)
  }
}

// Cuts the records into the fewest pieces, or returns none if they need more than the ration.
pub fn cut_to_fit(records: [List<u8>], limit: Limit, ration: Count) -> List<Piece>? {
  claim if result is some(all) {
    1 <= all.size <= ration and every piece in all {
      overhead + 2 * decimal(all.size).size + piece.chars.size <= limit
    }
  }

  claim if result is some(all) { pieces.are_cut_from(all, records) }
  claim (result is not none) == fits(records.sum(record => record.size + 1), limit, ration)

  size = records.sum(record => pieces.cost(record))
  for total in 1..=ration {
    piece_size = room(limit, total)
    prove carried(limit, total) == total * piece_size
    if piece_size < 1 {
      prove every more in total..=ration { carried(limit, more) <= 0 } by {
        smaller_is_no_longer(total, more)
      }

      break
    }

    if size > total * piece_size { continue }
    all = pieces.cut(records, piece_size)
    proof smaller_is_no_longer(all.size, total)
    return all
  }

  none
}

pub proof fn smaller_is_no_longer(small: Int, large: Int) {
  require 0 <= small <= large
  claim decimal(small).size <= decimal(large).size

  if small >= 10 { smaller_is_no_longer(small / 10, large / 10) }
}
