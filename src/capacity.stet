// How much a set of messages can carry. A larger set has longer numbers, and so less room in each.
import ./layout { Limit }
import ./message { Count, max_count, overhead }
import ./pieces { Piece }

// The size of each message's piece. It's 0 or less if the numbers leave no room.
pub fn room(limit: Limit, total: Count) -> Int {
  claim result == limit - overhead - 2 * decimal(total).size

  limit - overhead - 2 * "{total}".size
}

// The most that `ration` messages can carry. Under a tight limit, nine may carry more than ten.
pub fn most_carried(limit: Limit, ration: Count) -> Int {
  var most = ration * room(limit, ration), nines = 9
  while nines < ration {
    most = max(most, nines * room(limit, nines))
    nines = nines * 10 + 9
  }

  most
}

// Cuts the records into the fewest pieces, or returns none if they need more than the ration.
pub fn cut_to_fit(records: [List<u8>], limit: Limit, ration: Count) -> List<Piece>? {
  claim if result is some(all) {
    1 <= all.size <= ration and every piece in all {
      overhead + 2 * decimal(all.size).size + piece.chars.size <= limit
    }
  }

  size = records.sum(record => pieces.cost(record))
  for total in 1..=ration {
    piece_size = room(limit, total)
    if piece_size < 1 { break }
    if size > total * piece_size { continue }
    all = pieces.cut(records, piece_size)
    proof smaller_is_no_longer(all.size, total)
    return all
  }

  none
}

pub proof fn smaller_is_no_longer(small: Int, large: Int) {
  require 0 <= small <= large
  claim decimal(small).size <= decimal(large).size

  if small >= 10 { smaller_is_no_longer(small / 10, large / 10) }
}
