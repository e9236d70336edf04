// The queue's lines in the convoy's log. Each stands alone, so that a damaged one can be deleted.
//
//     queue report DATE NUMBER DIGEST PRIORITIES checksum
//     queue waiting DATE NUMBER POSITION PRIORITY RECORD checksum
//     queue carried DATE NUMBER CODE POSITIONS checksum
//     queue acknowledged CODE checksum
part of queue

pub fn is_queue_line(line: Str) -> Bool { line.starts_with("queue ") }

// Whether some text has what's left of one of these lines: a report's date and number, a record's
// fields and a checksum, or an acknowledged code and its checksum.
pub fn has_trace_of_queue(text: Str) -> Bool {
  words = text.words().list()
  [.., previous, last] = words else return false
  (any at in 1..words.size {
    time.Date.parse(words[at - 1]) is not none and words[at].parse_digits(10) is not none
  })
    or (text.has('=') and Code.parse(last) is not none)
    or sealed("queue acknowledged {previous}").ends_with(" {last}")
}

pub fn Queue.log_lines(self) -> List<Text> {
  var lines = List<Text>()
  for (origin, Identity { digest, priorities }) in @identities {
    lines.push(sealed("queue report {origin.words()} {digest} {priority_letters(priorities)}"))
  }

  for Place { origin, position }, Waiting { priority, text } in @waiting {
    lines.push(sealed("queue waiting {origin.words()} {position} {priority.name} {text}"))
  }

  for (code, origin), positions in @carried {
    numbers = positions.map(position => "{position}").join(",")
    lines.push(sealed("queue carried {origin.words()} {code} {numbers}"))
  }

  for code in @acknowledged { lines.push(sealed("queue acknowledged {code}")) }
  lines
}

fn Origin.words(self) -> Text { "{@date} {@number}" }

// Each record has its priority's first letter, as a capital if it overrides the layout's.
fn priority_letters(priorities: [RecordPriority]) -> Text {
  var letters = ""
  for RecordPriority { priority, overrides_layout } in priorities {
    letters.push(if overrides_layout { priority.name[0].upper_ascii() } else { priority.name[0] })
  }

  letters
}

fn sealed(body: Str) -> Text { "{body} {Code.of_contents(body)}" }

// The line isn't one that `log_lines` writes.
pub data Damaged {}

pub fn Queue.read_log_line(edit self, line: Str) {
  body = line.cut_last(' ').0
  if sealed(body) != line { fail Damaged {} }
  words = body.split(' ').list()
  match words[1..] {
    ["report", date, number, digest, letters] => {
      origin = @read_origin(date, number)
      @identities.add((origin, Identity { digest, priorities: read_priorities(letters) }))
    }
    ["waiting", date, number, position, priority, _, ..] => {
      place = Place { origin: @read_origin(date, number), position: read_size(position) }
      @waiting[place] = Waiting {
        priority: Priority.from_name(priority) else fail Damaged {},
        text: words[6..].join(" "),
      }
    }
    ["carried", date, number, name, positions] => {
      (origin, code) = (@read_origin(date, number), read_code(name))
      for position in positions.split(',') {
        @carry(code, Place { origin, position: read_size(position) })
      }
    }
    ["acknowledged", name] => @acknowledged.add(read_code(name))
    else => fail Damaged {}
  }
}

// A number that any line uses is never given to another report.
fn Queue.read_origin(edit self, date: Str, number: Str) -> Origin {
  origin = Origin { date: time.Date.parse(date) else fail Damaged {}, number: read_size(number) }
  @origins.add(origin)
  origin
}

fn read_priorities(letters: Str) -> List<RecordPriority> {
  var priorities = List<RecordPriority>()
  for letter in letters.bytes {
    priority = Priority.all.first_where(other => other.name[0] == letter.lower_ascii())
      else fail Damaged {}
    priorities.push(RecordPriority { priority, overrides_layout: letter is 'A'..='Z' })
  }

  priorities
}

fn read_code(name: Str) -> Code { Code.parse(name) else fail Damaged {} }

fn read_size(digits: Str) -> Size {
  Size.of(digits.parse_digits(10) else fail Damaged {}) else fail Damaged {}
}
