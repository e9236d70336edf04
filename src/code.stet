// Thirty bits, spelled as five digits. Reports and layouts are named by these.
import sha256
import ./wire { Reader, digit_char }

pub const code_size = 5

pub type Bits = Int where 0 <= it < 1 << 30

pub data Code { bits: Bits }

Code is Shown {
  fn text(self) -> Text {
    claim result.size == code_size

    var text = ""
    for place in reverse 0..code_size { text.push(digit_char((@bits >> (6 * place)) % 64)) }
    text
  }
}

pub fn Code.parse(chars: [u8]) -> Code? {
  if chars.size != code_size { return none }
  var input = Reader { rest: chars }, bits = 0
  for _ in 0..code_size {
    bits = bits * 64 + (input.digit() catch _ { return none })
  }

  Code { bits }
}

// Names some contents, so that both ends can tell whether they have the same ones.
pub fn Code.of_contents(contents: [u8]) -> Code {
  start = sha256.sha256(contents).be32(0) else panic("a hash has 32 bytes")
  Code { bits: start >> 2 }
}

expect "{Code { bits: 64 + 63 }}" == "0001-"
expect Code.parse(each("0001", "000001", "0000!")) is none

// The SHA-256 of "abc" begins with ba7816bf.
expect Code.of_contents("abc").bits == 0xba78_16bf >> 2

test "a code reads back" (code: Code) { expect Code.parse("{code}") == code }
