// Why a printed report reads back.
part of report

// ## A value

// Where the quotes end, if they're open at `at`.
spec fn quote_end(text: [u8], at: Int) -> Int? {
  decreases text.size - at
  claim if result is some(end) { at < end <= text.size and text[end - 1] == '"' }

  char = try text.get(at)
  if char == '"' {
    at + 1
  } else {
    quote_end(text, at + if char == '\\' { 2 } else { 1 })
  }
}

proof fn quote_ends_alike(token: [u8], text: [u8], at: Int) {
  require text.starts_with(token) and quote_end(token, at) is not none
  decreases token.size - at
  claim quote_end(text, at) == quote_end(token, at)

  if token[at] != '"' {
    quote_ends_alike(token, text, at + if token[at] == '\\' { 2 } else { 1 })
  }
}

// A token is a value as it's written, with any quotes.
spec fn stands_for(token: [u8], value: Text) -> Bool {
  if token.starts_with("\"") {
    quote_end(token, 1) == token.size and not token.has('\n') and json.means(token, value)
  } else {
    is_word(token) and token == value.bytes
  }
}

// Whether the text is the token alone, or goes on with one space and then something else.
spec fn starts_with_token(text: [u8], token: [u8]) -> Bool {
  text.starts_with(token) and is_spaced(text[token.size..])
}

spec fn is_spaced(rest: [u8]) -> Bool {
  rest.is_empty() or (rest.size >= 2 and rest[0] == ' ' and rest[1] is not ' ' | '\t')
}

spec fn unindented(rest: [u8]) -> [u8] {
  if rest.is_empty() { rest } else { rest[1..] }
}
