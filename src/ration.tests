// Takes each record's priority and cost, and returns the positions of those that are sent.
fn sent_positions(records: [(Priority, Int)], capacity: Int) -> List<Size> {
  var items = List<Item>()
  for position, (priority, cost) in records {
    record = Record { kind: 0, priority, values: [] }
    items.push(Item { position, record, chars: List.filled(cost - 1, u8('x')) })
  }

  choose(items, capacity).sent.map(item => item.position)
}

test "routine records are left out first, and ties keep the report's order" {
  records: List<(Priority, Int)> = [(:routine, 5), (:urgent, 5), (:important, 5), (:urgent, 5)]
  expect sent_positions(records, 20) == [1, 3, 2, 0]
  expect sent_positions(records, 19) == [1, 3, 2]
  expect sent_positions(records, 10) == [1, 3]
  expect sent_positions(records, 9) == [1]
  expect sent_positions(records, 0) == []
}

test "a record that's too long holds back less urgent ones, but not its equals" {
  expect sent_positions([(:urgent, 50), (:urgent, 5), (:routine, 2)], 20) == [1]
}
