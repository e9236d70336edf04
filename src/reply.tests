import unicode

// The convoy splits a line at any kind of space, but `reply_reads_back` only knows the ASCII ones.
fn read(line: Str) -> Reply? {
  expect unicode.words(line) == line.words().list()
  Reply.parse(unicode.words(line))
}

test "a reply is read and written again, without what a messenger added" {
  line = each("ACK 0a+Z-", "FULL 0a+Z-", "NEED 0a+Z- 2", "NEED 0a+Z- 1,3-5,999999999")
  reply = read("{line} Sent from base") else panic("it's a reply")
  expect reply.lines(32) == [line]
}

test "a long request is split at the limit" {
  reply = read("NEED 00000 1,3,5-7,9,11,13,15,17,19-30") else panic("it's a reply")
  expect reply.lines(32) == ["NEED 00000 1,3,5-7,9,11,13,15,17", "NEED 00000 19-30"]
}

test "splitting a request loses none of it" (code: Code, spans: List<Span>) {
  var asked = List<Span>()
  reply = Reply { code, request: :need(spans) }
  for line in reply.lines(32) {
    part = read(line) else panic("each line is a reply")
    expect part.code == code
    if part.request is :need(more) { asked.extend(more) }
  }

  expect asked == spans
}

test "a damaged reply is refused" {
  expect read(each("", "ACK", "ACK 0000", "no ACK 00000", "NEED 00000")) is none
  expect read("NEED 00000 {each("0", "2-1", "1,", "1-", "1-2-3", "x", "1000000000")}") is none
}
