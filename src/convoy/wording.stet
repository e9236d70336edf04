// The notes and warnings that `pack` and `reply` give the crew.
import ../baseline { Baseline }
import ../code { code_size }
import ../layout { Layout }
import ../logbook { Logbook }
import ../pack { Packed }
import ../parts { Parts }
import ../queue { Backlog, Queue }
import ../reply { acknowledged_date }

// ## Packing

pub fn pack_notes(
  packed: Packed,
  baseline: Baseline,
  backlog: Backlog,
  queue: Queue,
  layout: Layout,
) -> List<Text> {
  var notes = unsent_notes(packed, backlog, queue, layout)
  notes.push(summary(packed, baseline))
  if count_waiting(queue) is some(count) { notes.push(count) }
  notes
}

// A backlog may be long, so only those of its records that need attention are named.
fn unsent_notes(packed: Packed, backlog: Backlog, queue: Queue, layout: Layout) -> List<Text> {
  var notes = packed.own_unsent.map(record => "left out: {record.line(layout)}")
  for item in packed.unsent {
    if item.origin is some(origin) and item.record.priority is :urgent {
      notes.push("left out an urgent record of {origin.date}: {item.record.line(layout)}")
    }
  }

  for place in backlog.unreadable {
    line = queue.waiting[place].line(layout)
    notes.push("the layout can't read a waiting record of {place.origin.date}: {line}")
  }

  notes
}

fn summary(packed: Packed, baseline: Baseline) -> Text {
  var records = packed.own_sent.size.with_noun("record", "records")
  late = packed.late.sum(other => other.records.size)
  if late > 0 { records.add(" and {late.with_noun("late record")}") }
  messages = packed.messages.size.with_noun("message", "messages")
  manner = if baseline.basis is :report(code) { "as differences from {code}" } else { "in full" }
  "report {packed.code} has {records} in {messages}, {manner}"
}

fn count_waiting(queue: Queue) -> Text? {
  if queue.waiting.is_empty() { return none }
  "{queue.waiting.size.with_noun("record is", "records are")} waiting"
}

pub fn not_packed(reason: Str, queue: Queue) -> Text {
  if count_waiting(queue) is some(count) { "{reason}\n{count}" } else { reason }
}

pub const same_code =
  "by chance an earlier report has the same code, so change or reorder any record"

// ## Replies

pub fn acknowledged(parts: Parts) -> Text { "base has {name_of(parts)}" }

pub fn unreadable(parts: Parts) -> Text {
  "base can't read {name_of(parts)}, so pack it again with --full"
}

pub fn not_sent_again(parts: Parts) -> Text {
  "those parts of {name_of(parts)} aren't in the log or are over the limit, so pack it again"
}

fn name_of(parts: Parts) -> Text { "report {parts.code} of {parts.heading.date}" }

pub fn no_reply(warnings: [Text]) -> Text {
  "no line of the input begins with ACK, NEED or FULL{warnings.map(note => "\n{note}").join("")}"
}

pub fn ignored(line_number: Int, words: [Str], log: Logbook) -> Text {
  "line {line_number}: {why_ignored(words, log)}"
}

fn why_ignored(words: [Str], log: Logbook) -> Text {
  date = acknowledged_date(words) else {
    if words is ["ACK", day, ..] and looks_like_date(day) {
      return "ignored a reply that's damaged, since '{day}' isn't a date as a report writes it"
    }

    return "ignored a reply that's damaged, or for another convoy"
  }

  if log.archive.codes_dated(date).is_empty() {
    return "ignored an ACK of {date}, since the log has no report of that date"
  }

  codes = log.codes_meant_by(date).map(code => "{code}")
  meant = if codes.size > 1 {
    "report {codes.join(" or ")}"
  } else {
    "messages that were deleted from the log"
  }

  "ignored an ACK of {date}, which could mean {meant}, so ask base for the code"
}

// Whether a word begins as a date does, and is too long to be a code such as 2027-.
fn looks_like_date(word: [u8]) -> Bool {
  word.size > code_size and word[..4].all(char => char.is_digit()) and word[4] == '-'
}

// `name` is the code or the date that the reply gives.
pub fn stray(line_number: Int, name: Str) -> Text {
  "line {line_number}: didn't follow a reply about report {name}. "
    + "If base meant it, paste it at the start of a line, with ACK, NEED or FULL in capitals"
}

pub fn later_word(line_number: Int, word: Str) -> Text {
  "line {line_number}: didn't follow '{word}' after the reply. "
    + "If base meant it, paste it in a reply of its own"
}
