// Why counting the parts is enough to tell that none is missing.
part of parts

proof fn full_count_leaves_no_gap(parts: [Count], total: Count) {
  require parts.strictly_sorted((a, b) => a < b) and every part in parts { part <= total }
  claim (parts.size == total) == every part in 1..=total { parts.has(part) }
  claim if parts.size == total {
    every index, part in parts { part == index + 1 }
  }

  prove every index in 0..parts.size {
    index + 1 <= parts[index] <= total - (parts.size - 1 - index)
  } by {
    numbers_are_spread_out(parts, 0, index)
  }

  if parts.size == total {} else if every part in 1..=total { parts.has(part) } {
    no_number_is_skipped(parts, total, total)
  }
}

proof fn numbers_are_spread_out(parts: [Count], low: Int, high: Int) {
  require parts.strictly_sorted((a, b) => a < b) and 0 <= low <= high < parts.size
  claim parts[high] - parts[low] >= high - low

  if low < high { numbers_are_spread_out(parts, low, high - 1) }
}

proof fn no_number_is_skipped(parts: [Count], total: Count, part: Count) {
  require parts.strictly_sorted((a, b) => a < b) and part <= total
  require every other in 1..=total { parts.has(other) }
  claim part <= parts.size and parts[part - 1] == part

  if part > 1 { no_number_is_skipped(parts, total, part - 1) }
}
