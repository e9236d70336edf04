// What base sends back. A reply has no checksum. A damaged code almost never names a logged report,
// and a damaged part number only means asking again. But a mistyped date may well name another
// report, and nothing can tell that it wasn't meant.
part proofs/reply

import time
import ./code { Code }
import ./layout { Limit }
import ./message { Count, max_count, parse_count }
import ./parts { Span, covers }
import ./proofs/words { first_word, is_word }

pub type Request =
  | ack               // Base has the whole report.
  | need(List<Span>)  // Base lacks these parts.
  | full              // Base can't read it, and wants it again with no differences.

pub data Reply { code: Code, request: Request }

// ## What a reply's line means

// The first and the last part that an item such as 2 or 4-6 names.
spec fn span_in(item: [u8]) -> (Int, Int)? {
  (from, to) = item.cut('-')
  (first, last) = (try from.parse_digits(10), try (to else from).parse_digits(10))
  if 1 <= first <= last <= max_count { (first, last) } else { none }
}

spec fn is_list(numbers: [u8]) -> Bool {
  every item in numbers.parts(',') { span_in(item) is not none }
}

spec fn lists(numbers: [u8], part: Count) -> Bool {
  any item in numbers.parts(',') {
    span_in(item) is some((first, last)) and first <= part <= last
  }
}

pub spec fn is_ack(line: [u8], code: Code) -> Bool { line == "ACK " + code.chars() }

pub spec fn is_full(line: [u8], code: Code) -> Bool { line == "FULL " + code.chars() }

pub spec fn is_need(line: [u8], code: Code) -> Bool {
  start = "NEED " + code.chars() + " "
  line.starts_with(start) and is_list(line[start.size..])
}

pub spec fn asks_for(line: [u8], code: Code, part: Count) -> Bool {
  is_need(line, code) and lists(line["NEED 00000 ".size..], part)
}

// This is true of every reply, and of no line of a report, even if a record is called NEED.
pub spec fn could_be_reply(line: [u8]) -> Bool {
  line.first() is some('A'..='Z') and line.has(' ') and not line.has('=')
}

pub proof fn replies_stand_out(line: [u8], code: Code) {
  require is_ack(line, code) or is_full(line, code) or is_need(line, code)
  claim could_be_reply(line)

  if is_need(line, code) { list_is_one_word(line[11..]) }
}

// ## Writing and reading

// A long request is split into several that each stand alone.
pub fn Reply.lines(self, limit: Limit) -> List<Text> {
  // No reply is over the limit.
  claim every line in result { line.size <= limit }

  claim if @request is :ack { result is [line] and is_ack(line, @code) }
  claim if @request is :full { result is [line] and is_full(line, @code) }

  // However a request is split, its lines ask for just its parts.
  claim if @request is :need(spans) {
    (every line in result { is_need(line, @code) }) and every part: Count {
      covers(spans, part) == any line in result { asks_for(line, @code, part) }
    }
  }

  code = @code.text()
  match @request {
    :ack => ["ACK {code}"]
    :full => ["FULL {code}"]
    :need(spans) => {
      var lines = List<Text>()
      for index, span in spans {
        // The lines so far ask for just the spans so far.
        invariant every part: Count {
          covers(spans[..index], part) == any line in lines { asks_for(line, @code, part) }
        }

        numbers = span_text(span)
        proof one_span_is_asked_for(@code, numbers, span)
        proof if lines.last() is some(line) { one_more_is_asked_for(line, @code, numbers, span) }
        if edit lines.last() is some(line) and line.size + 1 + numbers.size <= limit {
          line.add(",{numbers}")
        } else {
          lines.push("NEED {code} {numbers}")
        }
      }

      lines
    }
  }
}

fn span_text(span: Span) -> Text {
  claim result.size <= 19
  claim is_item_for(result, span)

  proof span_reads_back(span)
  if span.first == span.last { "{span.first}" } else { "{span.first}-{span.last}" }
}

// Whether a line's words begin as a reply does. If they then don't parse, it's a damaged one.
pub fn looks_like_reply(words: [Str]) -> Bool { words is ["ACK" | "NEED" | "FULL", ..] }

// Ignores any words after the reply, since messengers add their own.
pub fn Reply.parse(words: [Str]) -> Reply? {
  claim if result is some(reply) {
    words.size >= 2 and words[1].bytes == reply.code.chars() and match reply.request {
      :ack => words[0] == "ACK"
      :full => words[0] == "FULL"
      :need(spans) => words[0] == "NEED"
        and words.size >= 3
        and every part: Count { covers(spans, part) == lists(words[2], part) }
    }
  }

  claim every code: Code {
    if words.size >= 2 and words[1].bytes == code.chars() {
      (result?.code == code)
        == (words[0] is "ACK" | "FULL"
          or words[0] == "NEED" and words.size >= 3 and is_list(words[2]))
    }
  }

  request: Request = match words {
    ["ACK", _, ..] => :ack
    ["FULL", _, ..] => :full
    ["NEED", _, numbers, ..] => :need(try parse_spans(numbers))
    else => return none
  }

  Reply { code: try Code.parse(words[1]), request }
}

// The date of a line such as `ACK 2027-01-07`, which the crew types when base acknowledges by
// radio.
pub fn acknowledged_date(words: [Str]) -> time.Date? {
  claim every date: time.Date {
    (result == date) == (words is ["ACK", day, ..] and time.parsed_date(day) == date)
  }

  if words is ["ACK", day, ..] { time.Date.parse(day) } else { none }
}

fn parse_spans(text: Str) -> List<Span>? {
  claim (result is not none) == is_list(text)
  claim if result is some(all) {
    every part: Count { covers(all, part) == lists(text, part) }
  }

  var spans = List<Span>()
  spec items = text.parts(',')
  for numbers in text.split(',') {
    invariant spans.size <= items.size and _rest.remaining() == items[spans.size..]
    invariant every index, span in spans {
      span_in(items[index]) == (Int(span.first), Int(span.last))
    }

    (from, to) = numbers.cut('-')
    (first, last) = (try parse_count(from), try parse_count(to else from))
    if first > last { return none }
    spans.push(Span { first, last })
  }

  spans
}

// Each line that base writes is read as the reply that it stands for.
pub proof fn reply_reads_back(line: Str, code: Code) {
  spec reply = Reply.parse(line.words().list())
  claim if is_ack(line, code) { reply == Reply { code, request: :ack } }
  claim if is_full(line, code) { reply == Reply { code, request: :full } }
  claim if is_need(line, code) {
    reply is some(Reply { code: named, request: :need(spans) })
      and named == code
      and every part: Count { covers(spans, part) == asks_for(line, code, part) }
  }

  words_of_reply(line, code)
}
