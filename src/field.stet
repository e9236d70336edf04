// The value of one field, and how it's spelled in a report.
//
// A field's format only decides how briefly it can be sent. Whatever isn't spelled just as the
// format would spell it is kept as text, so nothing is ever rounded, tidied or refused.

// Eighteen digits leave room in an Int for the difference of two numbers, and its sign.
pub type Number = Int where -999_999_999_999_999_999 <= it <= 999_999_999_999_999_999
pub type Places = Int where 0 <= it <= 18

// A number counts units of the last decimal place, minutes since midnight, or a choice's position.
pub type Value = blank | number(Number) | text(Text)

pub type Format = number(Places) | time | choice(List<Text>) | text

pub fn Format.read(self, spelling: Str) -> Value {
  // Whatever is written in a field is spelled the same way again.
  claim @spell(result) is some(again) and again == spelling

  if @guess_number(spelling) is some(number)
      and @spell(:number(number)) is some(again)
      and again == spelling {
    return :number(number)
  }

  :text(spelling)
}

// Returns none for a blank, and for a number that means nothing in this format.
pub fn Format.spell(self, value: Value) -> Text? {
  match value {
    :blank => none
    :text(text) => text
    :number(number) => @spell_number(number)
  }
}

// Says how a value has to be written to be sent as a number.
pub fn Format.description(self) -> Text {
  match self {
    :number(0) => "a whole number"
    :number(places) => "a number with {places.with_noun("decimal place", "decimal places")}"
    :time => "a time such as 06:30"
    :choice(words) => "one of {words.join(", ")}"
    :text => "text"
  }
}

// This may be loose, since `read` only keeps a number that spells the same text again.
fn Format.guess_number(self, spelling: Str) -> Number? {
  match self {
    :number(_) => Number.of(try spelling.replace(".", "").to_int())
    :time => {
      digits = try spelling.replace(":", "").to_int()
      Number.of(digits / 100 * 60 + digits % 100)
    }
    :choice(words) => Number.of(try words.find_where(word => word == spelling))
    :text => none
  }
}

fn Format.spell_number(self, number: Number) -> Text? {
  match self {
    :number(0) => "{number}"
    :number(places) => {
      sign = if number < 0 { "-" } else { "" }
      digits = number.abs().zero_pad(places + 1)
      point = digits.size - places
      "{sign}{digits[..point]}.{digits[point..]}"
    }
    :time if 0 <= number < 24 * 60 => "{(number / 60).zero_pad(2)}:{(number % 60).zero_pad(2)}"
    :choice(words) => copy try words.get(number)
    :time | :text => none
  }
}
