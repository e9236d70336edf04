// What one end remembers between runs. It's saved as the messages themselves, one to a line, so a
// person can read it, and their checksums guard it too. The convoy's queue comes after them.
import time
import ./archive { Archive }
import ./code { Code }
import ./message { Message }
import ./problem { refuse }
import ./queue { Origin, Queue, has_trace_of_queue, is_queue_line }
import ./recovery/damaged_line
import ./recovery/old_log
import ./reply { Reply }

// The title keeps either end from using the other's log, or saving over some other file.
pub table End | title: Str {
  convoy      | "# traverse convoy log, version 1"
  base        | "# traverse base log, version 1"
}

// Base's ACK or FULL for a report.
pub data Verdict { code: Code, is_ack: Bool }

// Only the convoy uses the queue, or has a verdict. That's for the latest report that has had one.
pub data Logbook { end: End, archive: Archive, queue: Queue, verdict: Verdict? }

pub fn Logbook.new(end: End) -> Logbook {
  Logbook { end, archive: Archive(), queue: Queue(), verdict: none }
}

// The report that differences may be taken from.
pub fn Logbook.acknowledged(self) -> Code? {
  if @verdict is some(Verdict { code, is_ack: true }) { code } else { none }
}

// Base may have messages that were since deleted from the log, and may know them by the date of any
// record that they carried. `DeletedSets` says which dates they may have been packed for.
pub spec fn Logbook.could_mean(self, date: time.Date, code: Code) -> Bool {
  @archive.is_dated(code, date)
    or (not @archive.sets.has(code)
      and any origin: Origin { origin.date == date and @queue.carried.has((code, origin)) })
}

// The codes that base could mean by a date.
pub fn Logbook.codes_meant_by(self, date: time.Date) -> List<Code> {
  claim every code: Code { result.has(code) == @could_mean(date, code) }
  claim result.all_distinct(code => code)

  var codes = @archive.codes_dated(date)
  for (code, origin), _ in @queue.carried {
    invariant every other in codes { @could_mean(date, other) }
    invariant every other: Code {
      if @archive.is_dated(other, date) { codes.has(other) }
    }

    invariant every (other, done), _ in @queue.carried {
      if not _rest.has((other, done)) and done.date == date and not @archive.sets.has(other) {
        codes.has(other)
      }
    }

    if origin.date == date and not @archive.sets.has(code) { codes.push_unique(code) }
  }

  codes
}

pub fn Logbook.parse(text: Str, end: End) -> Logbook {
  if text.lines().first() is some(title) and title != end.title {
    refuse("it isn't a {end.name} log. If it is, add this line above all the others:\n{end.title}")
  }

  // The lines after a damaged one are read too, since they show what it may have held.
  var log = Logbook(end), first_damaged: Size? = none
  for index, line in text.lines() {
    if not log.read_line(line.trim()) and first_damaged is none { first_damaged = index }
  }

  if end is :convoy { old_log.restore_acknowledgements(edit log) }
  at = first_damaged else return log
  refuse("line {at + 1}: {damaged_line.advice(text, at, log)}")
}

// Returns false if the line is damaged.
fn Logbook.read_line(edit self, line: Str) -> Bool {
  if line.is_empty() { return true }
  if line.starts_with("#") { return @end is :base or not has_trace_of_queue(line) }
  if is_queue_line(line) {
    @queue.read_log_line(line) catch _ { return false }
    return true
  }

  words = line.words().list()
  if words.size == 2 and Reply.parse(words) is some(reply) {
    @verdict = Verdict { code: reply.code, is_ack: reply.request is :ack }
    return true
  }

  Message.parse(line) is some(message) and @archive.add(message) is not :conflict
}

pub fn Logbook.contents(self) -> List<u8> {
  var contents = "{@end.title}\n".into_bytes()
  for _, parts in @archive.sets {
    for message in parts.messages() {
      contents.extend(message.chars())
      contents.push('\n')
    }
  }

  for line in @queue.log_lines() { contents.extend("{line}\n") }
  if @verdict is some(Verdict { code, is_ack }) {
    contents.extend("{if is_ack { "ACK" } else { "FULL" }} {code}\n")
  }

  contents
}
