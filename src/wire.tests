fn spell_number(number: Int) -> Text {
  var out = List<u8>()
  put_number(edit out, number)
  out.utf8_lossy()
}

fn read_number(chars: Str) -> Int {
  var reader = Reader { rest: chars.bytes }
  reader.number()
}

test "numbers, worked by hand" {
  (number, chars) = each((0, "0"), (31, "V"), (32, "W1"), (1023, "-V"))
  expect spell_number(number) == chars
  expect read_number(chars) == number
  expect read_number("------------7") == Int.max_value()
}

test "a number that's cut short or too large is refused" {
  expect read_number(each("", "W", "!", "------------8")) fails Malformed {}
  expect read_number("W".repeat(100_000)) fails Malformed {}
}

test "text, worked by hand" {
  var out = List<u8>()
  put_text(edit out, "T2 at -40°!_")
  expect out.utf8_lossy() == "T2_at_-40&2%m#X$V;"
}

test "text is spelled in the basic SMS alphabet, with no spaces" (text: Text) {
  var out = List<u8>()
  put_text(edit out, text)
  expect out.all(char => char.is_letter() or char.is_digit() or "'()+,-./:;_#$%&".has(char))
}

test "text that's cut short or isn't UTF-8 is refused" {
  var reader = Reader { rest: each("abc", "a&", "a!;", "&2;").bytes }
  expect reader.text() fails Malformed {}
}
