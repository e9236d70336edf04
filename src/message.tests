fn example() -> Message {
  heading = Heading {
    date: time.Date { year: 2027, month: 1, day: 8 },
    basis: :report(Code { bits: 11 }),
    highest_left_out: :routine,
    total: 12,
  }

  Message {
    code: Code { bits: 10 },
    heading,
    part: 2,
    piece: Piece { chars: "!0A", is_continued: true },
  }
}

test "the checksum has the check value that's published for CRC-30/CDMA" {
  expect checksum("123456789").bits == 0x04c3_4abf
}

test "a message's characters" {
  expect example().chars().utf8_lossy() == "2/12:0000A0000B0jC0h!0ACiJ0K"
}

test "a message reads back" (message: Message) { expect Message.parse(message.chars()) == message }

test "a message with any one character changed, added or lost is refused" {
  chars = example().chars()
  for at in 0..chars.size {
    expect Message.parse(chars[..at]) is none
    expect Message.parse(concat([chars[..at], chars[at + 1..]])) is none
    for char in u8(' ')..=u8('~') {
      expect Message.parse(concat([chars[..at], [char], chars[at..]])) is none
      if char == chars[at] { continue }
      expect Message.parse(concat([chars[..at], [char], chars[at + 1..]])) is none
    }
  }
}

test "other words aren't taken for damaged messages" {
  expect looks_like_message("2/12:0000")
  expect not looks_like_message(each("12:30", "1/2", "https://example.org/1/2:3", "8/1/2027:"))
}

test "the long words that a messenger adds aren't taken for damaged messages" {
  word = each(
    "https://example.org/v1/textmessage?id=08dc1f2e-77aa-4b1c-9d3e-0123456789ab",
    "IMEI:300234010753370",
    "mailto:antarctictraverse2027@example.org",
    "2027-01-08T18:02:33.123456+00:00",
    "08/01/2027-18:02:33-UTC+08:00",
    "Congratulations-to-everyone!",
  )
  expect not looks_like_message(word)
}
