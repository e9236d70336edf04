// Finds what base may have meant in a paste, but `reply` doesn't follow since it could be chat:
// stray replies, and the words after a reply. Each gets a warning.
import time
import unicode
import ../archive { Archive }
import ../code { Code, code_size }
import ../layout { Layout }
import ../output { Output }
import ../reply { Reply, looks_like_reply }
import ../report { is_record }
import ./wording

const date_size = "YYYY-MM-DD".size

// ## Stray replies

spec fn is_keyword_in_any_case(letters: [u8]) -> Bool {
  letters.equals_no_case_ascii("ACK")
    or letters.equals_no_case_ascii("NEED")
    or letters.equals_no_case_ascii("FULL")
}

// Whether the word at this position is the code or the numbers of a reply that begins its line.
spec fn is_in_first_reply(words: [Str], at: Int) -> Bool {
  (at == 1 and words is ["ACK" | "NEED" | "FULL", ..])
    or (at == 2 and Reply.parse(words) is some(Reply { request: :need(_), .. }))
}

// Whether a line's words have a reply about this report that doesn't begin the line in capitals.
spec fn has_stray(words: [Str], code: Code) -> Bool {
  any at in 1..words.size {
    (any start in 0..words[at - 1].size { is_keyword_in_any_case(words[at - 1].bytes[start..]) })
      and words[at].bytes.starts_with(code.chars())
      and not is_in_first_reply(words, at)
  }
}

// The same, for an ACK by this date.
spec fn has_stray_date(words: [Str], date: time.Date) -> Bool {
  any at in 1..words.size {
    (any start in 0..words[at - 1].size {
      words[at - 1].bytes[start..].equals_no_case_ascii("ACK")
    })
      and time.parsed_date(words[at].bytes.first_items(date_size)) == date
      and not is_in_first_reply(words, at)
  }
}

pub spec fn holds_stray(line: Str, archive: Archive, layout: Layout) -> Bool {
  not is_record(line, layout) and any code, parts in archive.sets {
    has_stray(unicode.words(line), code) or has_stray_date(unicode.words(line), parts.heading.date)
  }
}

// A stray reply is never followed, since it may be chat such as `No ACK Kcuz1 yet`.
pub fn warn_of_strays(pasted: Str, archive: Archive, layout: Layout, edit output: Output) {
  claim output.lines == old output.lines
  claim output.needs_attention
    == (old output.needs_attention
      or any line in pasted.lines() { holds_stray(line, archive, layout) })

  spec all = pasted.lines()
  for index, line in pasted.lines() {
    invariant output.needs_attention
      == (old output.needs_attention
        or any done in 0..index { holds_stray(all[done], archive, layout) })

    spec had_warning = output.needs_attention
    for warned, name in strays_in(line, archive, layout) {
      invariant output.needs_attention == (had_warning or warned > 0)

      output.warn(wording.stray(index + 1, name))
    }
  }
}

// The code or the date that each of a line's stray replies gives.
fn strays_in(line: Str, archive: Archive, layout: Layout) -> List<Text> {
  claim result.is_empty() == not holds_stray(line, archive, layout)

  words = unicode.words(line)
  codes = stray_codes(words).filter(code => archive.sets.has(code))
  dates = stray_dates(words).filter(date => not archive.codes_dated(date).is_empty())
  prove if dates.first() is some(date) {
    archive.is_dated(archive.codes_dated(date)[0], date) and has_stray_date(words, date)
  }

  if (codes.is_empty() and dates.is_empty()) or is_record(line, layout) { return [] }
  codes.map(code => "{code}") + dates.map(date => "{date}")
}

// The code of each reply among a line's words, but for one that begins the line in capitals.
fn stray_codes(words: [Str]) -> List<Code> {
  claim every code: Code { result.has(code) == has_stray(words, code) }

  var codes = List<Code>()
  for at in stray_start(words)..words.size {
    if ["ACK", "NEED", "FULL"].any(keyword => ends_with_keyword(words[at - 1], keyword))
        and Code.parse(words[at].bytes.first_items(code_size)) is some(code) {
      codes.push(code)
    }
  }

  codes
}

// The same, for each ACK by date.
fn stray_dates(words: [Str]) -> List<time.Date> {
  claim every date: time.Date { result.has(date) == has_stray_date(words, date) }

  var dates = List<time.Date>()
  for at in stray_start(words)..words.size {
    if ends_with_keyword(words[at - 1], "ACK")
        and time.Date.parse(words[at].bytes.first_items(date_size)) is some(date) {
      dates.push(date)
    }
  }

  dates
}

// The first reply's own words are passed over, or `NEED stack 10-12` would hold `ack 10-12`.
fn stray_start(words: [Str]) -> Size {
  is_request = Reply.parse(words) is some(Reply { request: :need(_), .. })
  if is_request { 3 } else if looks_like_reply(words) { 2 } else { 1 }
}

fn ends_with_keyword(word: [u8], keyword: [u8]) -> Bool {
  word.last_items(keyword.size).equals_no_case_ascii(keyword)
}

// ## Words after a reply

spec fn could_be_parts(word: Str) -> Bool {
  (any char in word.char_list() { unicode.is_digit(char) })
    and every char in word.char_list() { not unicode.is_letter(char) and char != ':' }
}

// Whether the word begins with a logged code or date, other than those of the report `own`.
spec fn names_another(word: Str, own: Code?, archive: Archive) -> Bool {
  any code, parts in archive.sets {
    (word.bytes.starts_with(code.chars()) and own != code)
      or (time.parsed_date(word.bytes.first_items(date_size)) == parts.heading.date
        and not (own is some(acknowledged) and archive.is_dated(acknowledged, parts.heading.date)))
  }
}

// Whether a word after the reply may be more of what base said.
pub spec fn has_more(words: [Str], reply: Reply?, archive: Archive) -> Bool {
  opaque

  if reply is some(Reply { request: :need(_), .. }) {
    any at in 3..words.size { could_be_parts(words[at]) }
  } else {
    words is ["ACK", ..]
      and any at in 2..words.size { names_another(words[at], reply?.code, archive) }
  }
}

// Words after a reply are never followed, since a messenger adds its own.
pub fn warn_of_later_words(
  line_number: Int,
  words: [Str],
  reply: Reply?,
  archive: Archive,
  edit output: Output,
) {
  claim output.lines == old output.lines
  claim output.needs_attention == (old output.needs_attention or has_more(words, reply, archive))

  for warned, word in later_words(words, reply, archive) {
    invariant output.needs_attention == (old output.needs_attention or warned > 0)

    output.warn(wording.later_word(line_number, word))
  }
}

fn later_words(words: [Str], reply: Reply?, archive: Archive) -> List<Str> {
  claim result.is_empty() == not has_more(words, reply, archive)

  if reply is some(Reply { request: :need(_), .. }) {
    return words[3..].filter(word => is_bare_number(word))
  }

  if words is not ["ACK", _, ..] { return [] }
  words[2..].filter(word => begins_with_another(word, reply?.code, archive))
}

fn is_bare_number(word: Str) -> Bool {
  claim result == could_be_parts(word)

  chars = word.char_list()
  chars.any(char => unicode.is_digit(char))
    and not chars.any(char => unicode.is_letter(char) or char == ':')
}

fn begins_with_another(word: Str, own: Code?, archive: Archive) -> Bool {
  claim result == names_another(word, own, archive)

  if Code.parse(word.bytes.first_items(code_size)) is some(code)
      and archive.sets.has(code)
      and own != code {
    return true
  }

  date = time.Date.parse(word.bytes.first_items(date_size)) else return false
  codes = archive.codes_dated(date)
  prove if codes.first() is some(code) { archive.is_dated(code, date) }
  not codes.is_empty() and not (own is some(acknowledged) and codes.has(acknowledged))
}
