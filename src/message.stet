// One numbered message. It's a single word, so it can be picked out of whatever is pasted with it:
//
//     PART/TOTAL: code basis details piece checksum    (without the spaces)
//
// Each message has the whole heading, so any one of them can be read without the others.
import crc
import time
import ./code { Code, code_size }
import ./layout { Priority }
import ./pieces { Piece }
import ./wire { record_mark }

// Nine digits let a request for any range of parts fit in the smallest limit.
pub const max_count = 999_999_999
pub type Count = Int where 1 <= it <= max_count

// What the records are differences from: just the layout, or an earlier report.
pub type Basis = layout(Code) | report(Code)

pub fn Basis.code(self) -> Code {
  match self {
    :layout(code) | :report(code) => code
  }
}

// `highest_left_out` is the priority of the most urgent record that rationing left out.
pub data Heading { date: time.Date, basis: Basis, highest_left_out: Priority?, total: Count }

// `code` names the report, as it was packed this time.
pub data Message { code: Code, heading: Heading, part: Count, piece: Piece }
  where part <= heading.total

// The characters that aren't the piece or the two numbers.
pub const overhead = "/:".size + 4 * code_size

pub spec fn Message.size(self) -> Int {
  overhead + decimal(@part).size + decimal(@heading.total).size + @piece.chars.size
}

// What comes between the numbers and the checksum.
spec fn Message.body(self) -> List<u8> {
  @code.chars() + @heading.basis.code().chars() + @details().chars() + @piece.chars
}

spec fn numbered(part: Count, total: Count, rest: [u8]) -> List<u8> {
  decimal(part) + "/" + decimal(total) + ":" + rest
}

pub fn Message.chars(self) -> List<u8> {
  claim result.size == @size()
  claim result.starts_with(numbered(@part, @heading.total, @body()))

  var chars = "{@part}/{@heading.total}:".into_bytes()
  chars.extend(@code.text())
  chars.extend(@heading.basis.code().text())
  chars.extend(@details().text())
  chars.extend(@piece.chars)
  chars.extend(checksum(chars).text())
  chars
}

pub fn Message.text(self) -> Text {
  claim result.size == @size() and result.bytes == @chars()

  @chars().into_text() else panic("a message is packed as ASCII, or parsed from text")
}

// Whether a word has a message's numbers or its heading. If it then doesn't parse, it's damaged.
pub fn looks_like_message(word: [u8]) -> Bool {
  split_numbering(word) is not none or has_heading(word)
}

// Any long word reads as three codes, so they have to follow one of the numbers or precede a
// record.
fn has_heading(word: [u8]) -> Bool {
  has_part = word.cut('/') is (part, some(_)) and parse_count(part) is not none
  any start in 0..=word.size - 4 * code_size {
    end = start + 3 * code_size
    (has_part or word[..start] is [.., '0'..='9', ':'] or word[end] == record_mark)
      and word[start..end].chunks(code_size).all(chars => Code.parse(chars) is not none)
  }
}

// Returns none unless the word is exactly some message's characters.
pub fn Message.parse(word: [u8]) -> Message? {
  claim if result is some(message) { message.chars() == word and looks_like_message(word) }

  (part, total, rest) = try split_numbering(word)
  if part > total or rest.size < 4 * code_size { return none }
  code = try Code.parse(rest[..code_size])
  basis = try Code.parse(rest[code_size..2 * code_size])
  details = (try Code.parse(rest[2 * code_size..3 * code_size])).bits
  heading = Heading {
    date: time.Date.from_day_number(try time.DayNumber.of(details / 16 + first_day)),
    basis: if details / 2 % 2 == 1 { :report(basis) } else { :layout(basis) },
    highest_left_out: Priority.all.get(details / 4 % 4),
    total,
  }

  chars = rest[3 * code_size..rest.size - code_size]
  message = Message { code, heading, part, piece: Piece { chars, is_continued: details % 2 == 1 } }

  // Spelling it again works out the checksum that the word has to end with.
  if message.chars() == word { message } else { none }
}

fn split_numbering(word: [u8]) -> (Count, Count, [u8])? {
  (numbering, some(rest)) = word.cut(':') else return none
  (part, some(total)) = numbering.cut('/') else return none
  (try parse_count(part), try parse_count(total), rest)
}

pub fn parse_count(digits: [u8]) -> Count? { Count.of(try digits.parse_digits(10)) }

// The day number of 0000-01-01.
const first_day = -719_528

// From the top: the day, two bits for what was left out, one for the basis and one for the piece.
fn Message.details(self) -> Code {
  day = @heading.date.day_number() - first_day
  rank = if @heading.highest_left_out is some(priority) { Int(priority.rank) } else { 3 }
  is_difference = if @heading.basis is :report(_) { 1 } else { 0 }
  is_continued = if @piece.is_continued { 1 } else { 0 }
  Code { bits: day * 16 + rank * 4 + is_difference * 2 + is_continued }
}

// CRC-30/CDMA, which catches any damage that's within three neighboring characters.
const crc30 = crc.HighCrc.of(0x2030_b9c7, 30)

fn checksum(chars: [u8]) -> Code {
  Code { bits: ~crc30.update_raw(0x3fff_ffff, chars) & 0x3fff_ffff }
}

// Every message reads back as it was written.
pub proof fn message_reads_back(message: Message) {
  claim Message.parse(message.chars()) == message

  (part, total, word) = (message.part, message.heading.total, message.chars())
  rest = word[numbered(part, total, []).size..]
  prove word == numbered(part, total, rest)
  prove split_numbering(word) == (part, total, rest)
  prove rest[..rest.size - code_size] == message.body()
  prove rest[..code_size] == message.code.chars()
  prove rest[code_size..2 * code_size] == message.heading.basis.code().chars()
  prove rest[2 * code_size..3 * code_size] == message.details().chars()
  prove rest[3 * code_size..rest.size - code_size] == message.piece.chars
  time.epoch_day_round_trip(message.heading.date)
  details = message.details().bits
  prove details / 16 + first_day == message.heading.date.day_number()
  prove Priority.all.get(details / 4 % 4) == message.heading.highest_left_out
  prove (details / 2 % 2 == 1) == (message.heading.basis is :report(_))
  prove (details % 2 == 1) == message.piece.is_continued
}
