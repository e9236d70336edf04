// Numbers and text, spelled in characters that survive a satellite messenger. All of them are in
// the basic SMS alphabet, where each counts as one, and none is a space.
//
// Each spelling has a spec function. Its writer claims to append that, and its reader claims that
// if that comes next, it returns the same value and moves past it.

// Comes before each record. No number or text has one, so a reader can start again after a gap.
pub const record_mark: u8 = '!'
const text_end: u8 = ';'

// One of these begins a late record. Neither is a digit, as the start of any other record is.
pub const all_tag: u8 = ')'
pub const more_tag: u8 = '('

// The characters aren't anything that a writer produces.
pub data Malformed {}

pub data Reader { rest: [u8] }

fn Reader.char(edit self) -> u8 {
  char = @rest.first() else fail Malformed {}
  @rest = @rest[1..]
  char
}

// ## Digits, in base 64

pub type Digit = Int where 0 <= it < 64

pub fn digit_char(digit: Digit) -> u8 {
  match digit {
    0..=9 => u8(digit + '0')
    10..=35 => u8(digit - 10 + 'A')
    36..=61 => u8(digit - 36 + 'a')
    62 => '+'
    else => '-'
  }
}

fn digit_of_char(char: u8) -> Digit? {
  claim every digit: Digit { (char == digit_char(digit)) == (result == digit) }

  match char {
    '0'..='9' => Int(char) - '0'
    'A'..='Z' => Int(char) - 'A' + 10
    'a'..='z' => Int(char) - 'a' + 36
    '+' => 62
    '-' => 63
    else => none
  }
}

pub fn Reader.digit(edit self) -> Digit { digit_of_char(@char()) else fail Malformed {} }

// ## Numbers

// Each digit holds five bits, lowest first, and has 32 added if another follows.
pub spec fn number_chars(number: Int) -> List<u8> {
  claim result.size >= 1 and not result.has(record_mark)
  claim result[0] != all_tag and result[0] != more_tag

  if number < 32 { return [digit_char(max(number, 0))] }
  [digit_char(number % 32 + 32)] + number_chars(number / 32)
}

pub fn put_number(edit out: List<u8>, number: Int) {
  require number >= 0
  claim out == old out + number_chars(number)

  if number < 32 { return out.push(digit_char(number)) }
  out.push(digit_char(number % 32 + 32))
  put_number(edit out, number / 32)
}

pub fn Reader.number(edit self) -> Int {
  claim if succeeds { result >= 0 }
  claim every number: Int {
    if number >= 0 and (old @rest).starts_with(number_chars(number)) {
      succeeds and result == number and old @rest == number_chars(number) + @rest
    }
  }

  @number_up_to(Int.max_value())
}

fn Reader.number_up_to(edit self, most: Int) -> Int {
  require most >= 0
  claim if succeeds { 0 <= result <= most }
  claim every number: Int {
    if 0 <= number <= most and (old @rest).starts_with(number_chars(number)) {
      succeeds and result == number and old @rest == number_chars(number) + @rest
    }
  }

  digit = @digit()
  if digit < 32 and digit <= most { return digit }
  if most < 32 { fail Malformed {} }
  low_bits = digit - 32
  @number_up_to((most - low_bits) / 32) * 32 + low_bits
}

// Maps 0, -1, 1, -2 to 0, 1, 2, 3, so that a small number of either sign is short.
pub fn zigzag(signed: Int) -> Int {
  claim result >= 0 and unzigzag(result) == signed

  if signed >= 0 { signed * 2 } else { -signed * 2 - 1 }
}

pub fn unzigzag(number: Int) -> Int {
  if number % 2 == 0 { number / 2 } else { -(number / 2) - 1 }
}

// ## Text

fn is_plain(byte: u8) -> Bool {
  byte is 'a'..='z' | 'A'..='Z' | '0'..='9' | '\'' | '(' | ')' | '+' | ',' | '-' | '.' | '/' | ':'
}

// Any other byte is one of # $ % & for its top two bits, and a digit for the rest.
spec fn byte_chars(byte: u8) -> List<u8> {
  if byte == ' ' { return ['_'] }
  if is_plain(byte) { [byte] } else { ['#' + byte / 64, digit_char(byte % 64)] }
}

pub spec fn text_chars(text: Str) -> List<u8> {
  claim not result.has(record_mark)

  text.bytes.flat_map(byte_chars) + [text_end]
}

pub fn put_text(edit out: List<u8>, text: Str) {
  claim out == old out + text_chars(text)

  for index, byte in text.bytes {
    invariant out == old out + text.bytes[..index].flat_map(byte_chars)

    if byte == ' ' {
      out.push('_')
    } else if is_plain(byte) {
      out.push(byte)
    } else {
      out.push('#' + byte / 64)
      out.push(digit_char(byte % 64))
    }
  }

  out.push(text_end)
}

// Returns none at the end of the text.
fn Reader.text_byte(edit self) -> u8? {
  claim every byte: u8 {
    if (old @rest).starts_with(byte_chars(byte)) {
      succeeds and result == byte and old @rest == byte_chars(byte) + @rest
    }
  }

  claim if (old @rest).starts_with([text_end]) {
    succeeds and result is none and old @rest == [text_end] + @rest
  }

  char = @char()
  if char == text_end { return none }
  if char == '_' { return ' ' }
  if char is '#'..='&' { return (char - '#') * 64 + u8(@digit()) }
  if not is_plain(char) { fail Malformed {} }
  char
}

pub fn Reader.text(edit self) -> Text {
  claim every text: Text {
    if (old @rest).starts_with(text_chars(text)) {
      succeeds and result == text and old @rest == text_chars(text) + @rest
    }
  }

  var bytes = List<u8>()
  loop {
    invariant every text: Text {
      if (old @rest).starts_with(text_chars(text)) {
        bytes.size <= text.size
          and bytes == text.bytes[..bytes.size]
          and old @rest == text.bytes[..bytes.size].flat_map(byte_chars) + @rest
      }
    }

    bytes.push(@text_byte() else break)
  }

  bytes.into_text() else fail Malformed {}
}
