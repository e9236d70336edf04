// What one end remembers between runs. It's saved as the messages themselves, one to a line, so a
// person can read it, and their checksums guard it too. The convoy's queue comes after them.
import time
import ./archive { Archive }
import ./code { Code }
import ./message { Message }
import ./old_log
import ./problem { each_line, refuse }
import ./queue { Origin, Queue, is_queue_line }
import ./reply { Reply }

// The title keeps either end from using the other's log, or saving over some other file.
pub table End | title: Str {
  convoy      | "# traverse convoy log, version 1"
  base        | "# traverse base log, version 1"
}

// Base's ACK or FULL for a report.
pub data Verdict { code: Code, is_ack: Bool }

// Only the convoy uses the queue, or has a verdict. That's for the latest report that has had one.
pub data Logbook { end: End, archive: Archive, queue: Queue, verdict: Verdict? }

pub fn Logbook.new(end: End) -> Logbook {
  Logbook { end, archive: Archive(), queue: Queue(), verdict: none }
}

// The report that differences may be taken from.
pub fn Logbook.acknowledged(self) -> Code? {
  if @verdict is some(Verdict { code, is_ack: true }) { code } else { none }
}

// Base may have messages that were since deleted from the log, and the only sign of their date is
// the records that the queue says they carried.
pub spec fn Logbook.could_mean(self, date: time.Date, code: Code) -> Bool {
  @archive.is_dated(code, date)
    or (not @archive.reports.has(code)
      and any origin: Origin { origin.date == date and @queue.carried.has((code, origin)) })
}

// The codes that base could mean by a date.
pub fn Logbook.codes_meant_by(self, date: time.Date) -> List<Code> {
  claim every code: Code { result.has(code) == @could_mean(date, code) }
  claim result.all_distinct(code => code)

  var codes = @archive.codes_dated(date)
  for (code, origin), _ in @queue.carried {
    invariant every other in codes { @could_mean(date, other) }
    invariant every other: Code {
      if @archive.is_dated(other, date) { codes.has(other) }
    }

    invariant every (other, done), _ in @queue.carried {
      if not _rest.has((other, done)) and done.date == date and not @archive.reports.has(other) {
        codes.has(other)
      }
    }

    if origin.date == date and not @archive.reports.has(code) { codes.push_unique(code) }
  }

  codes
}

pub fn Logbook.parse(text: Str, end: End) -> Logbook {
  if text.lines().first() is some(title) and title != end.title {
    refuse("it isn't a {end.name} log")
  }

  var log = Logbook(end)
  each_line(text, line => {
    if Reply.parse(line.words().list()) is some(reply) and reply.request is :ack | :full {
      log.verdict = Verdict { code: reply.code, is_ack: reply.request is :ack }
      return
    }

    if is_queue_line(line) {
      log.queue.read_log_line(line) catch _ {
        refuse("it's damaged, so delete this line, and pack any report that it names again")
      }

      return
    }

    is_kept = Message.parse(line) is some(message) and log.archive.add(message) is not :conflict
    if not is_kept { refuse("it's damaged, and it's safe to delete this line") }
  })

  if end is :convoy and log.queue.acknowledged.is_empty() {
    for code in old_log.acknowledged_codes(log) { log.queue.acknowledge(code) }
  }

  log
}

pub fn Logbook.contents(self) -> List<u8> {
  var contents = "{@end.title}\n".into_bytes()
  for _, parts in @archive.reports {
    for message in parts.messages() {
      contents.extend(message.chars())
      contents.push('\n')
    }
  }

  for line in @queue.log_lines() { contents.extend("{line}\n") }
  if @verdict is some(Verdict { code, is_ack }) {
    contents.extend("{if is_ack { "ACK" } else { "FULL" }} {code}\n")
  }

  contents
}
