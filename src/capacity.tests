test "what messages carry, worked by hand" {
  expect most_carried(160, 1) == 136
  expect most_carried(160, 10) == 1340
  expect most_carried(32, 10) == 72  // Ten messages would carry only 60.
  expect most_carried(32, max_count) == 2 * 9999
}

test "what's said to be carried fits, and one more character doesn't" {
  (limit, ration) = (each(32, 33, 60, 160), each(1, 2, 9, 10, 11, 13, 99, 100, 101, 1000))
  most = most_carried(limit, ration)
  expect cut_to_fit([List.filled(most - 1, u8('x'))], limit, ration) is not none
  expect cut_to_fit([List.filled(most, u8('x'))], limit, ration) is none
}

test "a tight limit carries no more, however many messages are allowed" {
  expect cut_to_fit([List.filled(19_997, u8('x'))], 32, max_count)?.size == 9999
  expect cut_to_fit([List.filled(19_998, u8('x'))], 32, max_count) is none
}

test "no more messages are used than are needed" {
  expect cut_to_fit([List.filled(135, u8('x'))], 160, max_count)?.size == 1
  expect cut_to_fit([List.filled(136, u8('x'))], 160, max_count)?.size == 2
}
