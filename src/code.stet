// Thirty bits, spelled as five digits. Reports and layouts are named by these.
import sha256
import ./wire { Digit, Reader, digit_char }

pub const code_size = 5

pub type Bits = Int where 0 <= it < 1 << 30

pub data Code { bits: Bits }

// Place 0 is the last digit.
spec fn Code.digit(self, place: Size) -> Digit { (@bits >> (6 * place)) % 64 }

pub spec fn Code.chars(self) -> List<u8> {
  claim result.size == code_size

  [4, 3, 2, 1, 0].map(place => digit_char(@digit(place)))
}

Code is Shown {
  fn text(self) -> Text {
    claim result.size == code_size and result.bytes == @chars()

    var text = ""
    for place in reverse 0..code_size { text.push(digit_char((@bits >> (6 * place)) % 64)) }
    text
  }
}

pub fn Code.parse(chars: [u8]) -> Code? {
  // A code reads back, and nothing else reads as that code.
  claim if result is some(code) { chars == code.chars() }
  claim every code: Code {
    if chars == code.chars() { result == code }
  }

  if chars.size != code_size { return none }
  var input = Reader { rest: chars }, bits = 0
  for done in 0..code_size {
    invariant input.rest == chars[done..] and 0 <= bits < 1 << (6 * done)
    invariant every at in 0..done {
      chars[at] == digit_char((bits >> (6 * (done - 1 - at))) % 64)
    }

    invariant every code: Code {
      if chars == code.chars() { bits == code.bits >> (6 * (code_size - done)) }
    }

    bits = bits * 64 + (input.digit() catch _ { return none })
  }

  Code { bits }
}

// Names some contents, so that both ends can tell whether they have the same ones.
pub fn Code.of_contents(contents: [u8]) -> Code {
  start = sha256.sha256(contents).be32(0) else panic("a hash has 32 bytes")
  Code { bits: start >> 2 }
}

expect "{Code { bits: 64 + 63 }}" == "0001-"
expect Code.parse(each("0001", "000001", "0000!")) is none

// The SHA-256 of "abc" begins with ba7816bf.
expect Code.of_contents("abc").bits == 0xba78_16bf >> 2

test "a code reads back" (code: Code) { expect Code.parse("{code}") == code }
