// The terms in which `hear`'s claims are stated. They're written apart from the code that they
// check, so that one slip can't change both.
part of hear

// ## What a line says

spec fn date_in(line: Str) -> time.Date? { acknowledged_date(unicode.words(line)) }

// The reply that a line stands for. An ACK by date stands for that of the date's only code.
spec fn reply_in(line: Str, log: Logbook) -> Reply? {
  date = date_in(line) else return Reply.parse(unicode.words(line))
  if DeletedSets.of(log).may_be_of(date) { return none }
  if log.codes_meant_by(date) is [code] { Reply { code, request: :ack } } else { none }
}

// Whether the line begins with a reply, which may be damaged.
spec fn begins_with_reply(line: Str, layout: Layout) -> Bool {
  Reply.parse(unicode.words(line)) is not none
    or date_in(line) is not none
    or (unicode.words(line) is ["ACK" | "NEED" | "FULL", ..] and not is_record(line, layout))
}

// ## Sending parts again

spec fn is_text_of(line: Str, parts: Parts, part: Count) -> Bool {
  parts.message(part) is some(message) and line.bytes == message.chars()
}

// Whether the line is the message for one of the parts in the spans.
spec fn is_among(line: Str, parts: Parts, spans: [Span]) -> Bool {
  any part: Count { covers(spans, part) and is_text_of(line, parts, part) }
}

spec fn can_send(parts: Parts, spans: [Span], limit: Limit) -> Bool {
  every part: Count {
    if covers(spans, part) {
      parts.message(part) is some(message) and message.size() <= limit
    }
  }
}

spec fn has_all(lines: [Text], parts: Parts, spans: [Span]) -> Bool {
  every part: Count {
    if covers(spans, part) {
      any line in lines { is_text_of(line, parts, part) }
    }
  }
}

// Whether the line is a logged message that the reply asks for.
spec fn is_asked_for(line: Str, reply: Reply?, archive: Archive) -> Bool {
  opaque

  reply is some(Reply { code, request: :need(spans) })
    and archive.sets.get(code) is some(parts)
    and is_among(line, parts, spans)
}

// Whether the lines have every message that the reply asks for, if those can all be sent.
spec fn is_met(reply: Reply?, lines: [Text], archive: Archive, limit: Limit) -> Bool {
  opaque

  some(Reply { code, request: :need(spans) }) = reply else return true
  parts = archive.sets.get(code) else return true
  not can_send(parts, spans, limit) or has_all(lines, parts, spans)
}

// ## Asking for attention

// Whether the reply leaves the crew nothing to do but send what's printed.
spec fn is_all_well(reply: Reply, archive: Archive, limit: Limit) -> Bool {
  parts = archive.sets.get(reply.code) else return false
  match reply.request {
    :ack => true
    :need(spans) => can_send(parts, spans, limit)
    :full => false
  }
}

spec fn begins_well(line: Str, log: Logbook, layout: Layout) -> Bool {
  reply = reply_in(line, log) else return not begins_with_reply(line, layout)
  is_all_well(reply, log.archive, layout.limit)
    and not has_more(unicode.words(line), reply, log.archive)
}

// ## Acknowledgements

// Whether the log's verdict is at least as recent as this reply, if that's an ACK or a FULL.
spec fn is_heeded(reply: Reply?, log: Logbook) -> Bool {
  some(Reply { code, request: :ack | :full }) = reply else return true
  not log.archive.sets.has(code)
    or (log.verdict is some(latest)
      and log.archive.sets.has(latest.code)
      and not log.archive.is_before(latest.code, code))
}

// Whether the reply is an ACK of logged messages that carried the record.
spec fn is_receipt(reply: Reply?, place: Place, log: Logbook) -> Bool {
  reply is some(Reply { code, request: :ack })
    and log.archive.sets.has(code)
    and log.queue.carries(code, place)
}

// Whether the report is logged with this date, and base could mean no other by it.
spec fn is_only_one_of(date: time.Date, code: Code, log: Logbook) -> Bool {
  opaque

  log.archive.is_dated(code, date)
    and not DeletedSets.of(log).may_be_of(date)
    and every other: Code {
      if log.could_mean(date, other) { other == code }
    }
}

spec fn surely_acknowledges(line: Str, code: Code, log: Logbook) -> Bool {
  opaque

  unicode.words(line) is ["ACK", name, ..]
    and (name.bytes == code.chars()
      or (time.parsed_date(name) is some(date) and is_only_one_of(date, code, log)))
}
