// What base sends back. A reply needs no checksum: a damaged code names no report, and a damaged
// part number only means asking again.
import ./code { Code }
import ./layout { Limit }
import ./message { parse_count }
import ./parts { Span }

pub type Request =
  | ack               // Base has the whole report.
  | need(List<Span>)  // Base lacks these parts.
  | full              // Base can't read it, and wants it again with no differences.

pub data Reply { code: Code, request: Request }

// A long request is split into several that each stand alone.
pub fn Reply.lines(self, limit: Limit) -> List<Text> {
  // No reply is over the limit.
  claim every line in result { line.size <= limit }

  code = @code.text()
  match @request {
    :ack => ["ACK {code}"]
    :full => ["FULL {code}"]
    :need(spans) => {
      var lines = List<Text>()
      for span in spans {
        numbers = span_text(span)
        if edit lines.last() is some(line) and line.size + 1 + numbers.size <= limit {
          line.add(",{numbers}")
        } else {
          lines.push("NEED {code} {numbers}")
        }
      }

      lines
    }
  }
}

fn span_text(span: Span) -> Text {
  claim result.size <= 19

  if span.first == span.last { "{span.first}" } else { "{span.first}-{span.last}" }
}

// Whether a line's words begin as a reply does. If they then don't parse, it's a damaged one.
pub fn looks_like_reply(words: [Str]) -> Bool { words is ["ACK" | "NEED" | "FULL", ..] }

// Ignores any words after the reply, since messengers add their own.
pub fn Reply.parse(words: [Str]) -> Reply? {
  request: Request = match words {
    ["ACK", _, ..] => :ack
    ["FULL", _, ..] => :full
    ["NEED", _, numbers, ..] => :need(try parse_spans(numbers))
    else => return none
  }

  Reply { code: try Code.parse(words[1]), request }
}

fn parse_spans(text: Str) -> List<Span>? {
  var spans = List<Span>()
  for numbers in text.split(',') {
    (from, to) = numbers.cut('-')
    (first, last) = (try parse_count(from), try parse_count(to else from))
    if first > last { return none }
    spans.push(Span { first, last })
  }

  spans
}
