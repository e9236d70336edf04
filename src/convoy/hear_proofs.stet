// Why acting on a paste a line at a time meets `hear`'s claims.
part of hear

// ## What one line does

// Whether a line means the same reply to `log` as it did to `first`, from before the paste.
spec fn reads_alike(first: Logbook, log: Logbook, deleted: DeletedSets) -> Bool {
  identical(log.archive, first.archive)
    and identical(log.queue.carried, first.queue.carried)
    and identical(deleted, DeletedSets.of(first))
}

// Whether the log, and the messages to send, have changed just as a line's reply calls for.
spec fn is_acted_on(
  reply: Reply?,
  before: Logbook,
  after: Logbook,
  earlier: [Text],
  sent: [Text],
  limit: Limit,
) -> Bool {
  identical(after.archive, before.archive)
    and identical(after.queue.carried, before.queue.carried)
    and (every line in sent {
      earlier.has(line) or (line.size <= limit and is_asked_for(line, reply, before.archive))
    })
    and is_met(reply, sent, before.archive, limit)
    and meets_as_much(sent, earlier)
    and (every other: Reply? {
      if other == reply or is_heeded(other, before) { is_heeded(other, after) }
    })
    and (after.verdict == before.verdict or reply is some(Reply { request: :ack | :full, .. }))
    and (if after.acknowledged() is some(code) and after.acknowledged() != before.acknowledged() {
      reply == Reply { code, request: :ack } and before.archive.sets.has(code)
    })
    and every place: Place {
      after.queue.waiting.get(place)
        == if is_receipt(reply, place, before) { none } else { before.queue.waiting.get(place) }
    }
}

// ## What holds after each line

// Whether the log, and the messages to send, are as they should be after the first `count` lines.
spec fn are_heard(
  lines: [Str],
  count: Int,
  before: Logbook,
  after: Logbook,
  sent: [Text],
  limit: Limit,
) -> Bool {
  require count <= lines.size

  identical(after.archive, before.archive)
    and identical(after.queue.carried, before.queue.carried)
    and are_requests_met(lines, count, before, sent, limit)
    and are_verdicts_heeded(lines, count, before, after)
    and are_waits_ended(lines, count, before, after)
}

spec fn are_requests_met(
  lines: [Str],
  count: Int,
  log: Logbook,
  sent: [Text],
  limit: Limit,
) -> Bool {
  require count <= lines.size

  (every message in sent { message.size <= limit })
    and (every message in sent {
      any at in 0..count { is_asked_for(message, reply_in(lines[at], log), log.archive) }
    })
    and every at in 0..count { is_met(reply_in(lines[at], log), sent, log.archive, limit) }
}

spec fn are_verdicts_heeded(lines: [Str], count: Int, before: Logbook, after: Logbook) -> Bool {
  require count <= lines.size

  (every at in 0..count { is_heeded(reply_in(lines[at], before), after) })
    and (after.verdict == before.verdict or any at in 0..count {
      reply_in(lines[at], before) is some(Reply { request: :ack | :full, .. })
    })
    and if after.acknowledged() is some(code) and after.acknowledged() != before.acknowledged() {
      after.archive.sets.has(code)
        and any at in 0..count { reply_in(lines[at], before) == Reply { code, request: :ack } }
    }
}

spec fn are_waits_ended(lines: [Str], count: Int, before: Logbook, after: Logbook) -> Bool {
  require count <= lines.size

  every place: Place {
    after.queue.waiting.get(place)
      == if any at in 0..count { is_receipt(reply_in(lines[at], before), place, before) } {
        none
      } else {
        before.queue.waiting.get(place)
      }
  }
}

// ## Requests

// Whether `more` meets every request that `lines` does.
spec fn meets_as_much(more: [Text], lines: [Text]) -> Bool {
  every reply: Reply? {
    every archive: Archive {
      every limit: Limit {
        if is_met(reply, lines, archive, limit) { is_met(reply, more, archive, limit) }
      }
    }
  }
}

proof fn more_lines_meet_as_much(more: [Text], lines: [Text]) {
  require every line in lines { more.has(line) }
  claim meets_as_much(more, lines)
}

// ## An ACK by date

// An ACK by date stands for the ACK of a logged report just when base could mean no other.
pub proof fn an_ack_is_never_a_guess(line: Str, log: Logbook) {
  claim if date_in(line) is some(date) {
    every code: Code {
      is_only_one_of(date, code, log)
        == (reply_in(line, log) == Reply { code, request: :ack } and log.archive.sets.has(code))
    }
  }

  claim if reply_in(line, log) is some(Reply { code, request: :ack })
      and log.archive.sets.has(code) {
    surely_acknowledges(line, code, log)
  }

  if date_in(line) is some(date) {
    codes = log.codes_meant_by(date)
    prove if codes.size > 1 {
      codes[0] != codes[1] and log.could_mean(date, codes[0]) and log.could_mean(date, codes[1])
    }
  }
}

proof fn no_line_is_a_guess(lines: [Str], log: Logbook) {
  claim every line in lines {
    if reply_in(line, log) is some(Reply { code, request: :ack }) and log.archive.sets.has(code) {
      surely_acknowledges(line, code, log)
        and (if date_in(line) is some(date) { is_only_one_of(date, code, log) })
    }
  } by {
    an_ack_is_never_a_guess(line, log)
  }
}
