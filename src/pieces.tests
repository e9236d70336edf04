test "pieces, worked by hand" {
  expect cut(["abc", "defgh", "i"], 4) == [
    Piece { chars: "!abc", is_continued: false },
    Piece { chars: "!def", is_continued: true },
    Piece { chars: "gh!i", is_continued: false },
  ]
  expect cut([], 4) == [Piece { chars: [], is_continued: false }]
}

type Small = Int where 1 <= it <= 12

test "a run of pieces gives just the records that lie inside it" (
  sizes: List<Small>,
  room: Small,
  skipped: Small,
  count: Small,
) {
  records = List.filled_by(sizes.size, index => List.filled(sizes[index], u8('a' + index % 26)))
  pieces = cut(records, room)
  first = skipped % pieces.size
  run = pieces[first..].first_items(count)

  var expected = List<List<u8>>(), start = 0
  for record in records {
    end = start + 1 + record.size
    if first * room <= start and end <= (first + run.size) * room { expected.push(record) }
    start = end
  }

  expect whole_records(run) == expected
}
