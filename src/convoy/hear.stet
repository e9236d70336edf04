// The `reply` command.
part hear_proofs, hear_rules

import time
import unicode
import ../archive { Archive }
import ../code { Code }
import ../layout { Layout, Limit }
import ../logbook { Logbook, Verdict }
import ../message { Count }
import ../output { Output }
import ../parts { Parts, Span, covers }
import ../problem { refuse }
import ../queue { Place }
import ../recovery/deleted_sets { DeletedSets }
import ../reply { Reply, acknowledged_date, looks_like_reply }
import ../report { is_record }
import ./unfollowed { has_more, holds_stray, warn_of_later_words, warn_of_strays }
import ./wording

// Acts on each reply that's pasted, and prints any messages that base asks for.
pub fn hear(edit log: Logbook, layout: Layout, pasted: Str) -> Output {
  // No message that's sent again is over the limit.
  claim if succeeds {
    every line in result.lines { line.size <= layout.limit }
  }

  // It sends just the messages that were asked for, once each.
  claim if succeeds {
    every sent in result.lines {
      any line in pasted.lines() { is_asked_for(sent, reply_in(line, old log), log.archive) }
    }
  }

  claim if succeeds {
    every line in pasted.lines() {
      is_met(reply_in(line, old log), result.lines, log.archive, layout.limit)
    }
  }

  claim if succeeds { result.lines.all_distinct(line => line) }

  // Only a pasted ACK makes a report the acknowledged one.
  claim if log.acknowledged() is some(code) and log.acknowledged() != (old log).acknowledged() {
    any line in pasted.lines() { reply_in(line, old log) == Reply { code, request: :ack } }
  }

  // The acknowledged report is never older than one that a pasted ACK or FULL names.
  claim every line in pasted.lines() {
    if reply_in(line, old log) is some(Reply { code, request: :ack | :full })
        and log.acknowledged() is some(baseline) {
      not log.archive.is_before(baseline, code)
    }
  }

  // It's refused just when no line begins with a reply.
  claim succeeds == any line in pasted.lines() { begins_with_reply(line, layout) }

  // It asks for attention just when some line needs it, as one with a stray reply does.
  claim if succeeds {
    result.needs_attention == any line in pasted.lines() {
      holds_stray(line, log.archive, layout) or not begins_well(line, old log, layout)
    }
  }

  // Only an ACK or a FULL that begins its line changes the baseline.
  claim log.verdict == old log.verdict or any line in pasted.lines() {
    reply_in(line, old log) is some(Reply { request: :ack | :full, .. })
  }

  // A record stops waiting just when a line begins with an ACK of messages that carried it.
  claim every place: Place {
    log.queue.waiting.get(place)
      == if any line in pasted.lines() { is_receipt(reply_in(line, old log), place, old log) } {
        none
      } else {
        (old log.queue.waiting).get(place)
      }
  }

  // An ACK by date asks for attention, unless it stands for the ACK of that date's only report.
  claim every line in pasted.lines() {
    if date_in(line) is some(date) {
      succeeds
        and (result.needs_attention
          or (reply_in(line, old log) is some(Reply { code, request: :ack })
            and is_only_one_of(date, code, old log)))
    }
  }

  // No record stops waiting on a guess about which messages base has.
  claim every place, _ in old log.queue.waiting {
    log.queue.waiting.has(place) or any line in pasted.lines() {
      reply_in(line, old log) is some(reply)
        and surely_acknowledges(line, reply.code, old log)
        and (old log).queue.carries(reply.code, place)
    }
  }

  // Nor does a guess make a report the baseline.
  claim if log.acknowledged() is some(code) and log.acknowledged() != (old log).acknowledged() {
    any line in pasted.lines() { surely_acknowledges(line, code, old log) }
  }

  claim identical(log.archive, old log.archive)

  proof no_line_is_a_guess(pasted.lines(), log)
  var (output, has_reply) = hear_lines(edit log, layout, pasted.lines())
  warn_of_strays(pasted, log.archive, layout, edit output)
  if not has_reply { refuse(wording.no_reply(output.notes)) }
  Output { ..output, lines: once_each(output.lines) }
}

// Acts on the reply that each line begins with. The Bool says whether any line has one.
fn hear_lines(edit log: Logbook, layout: Layout, lines: [Str]) -> (Output, Bool) {
  claim result.1 == any line in lines { begins_with_reply(line, layout) }
  claim result.0.needs_attention == any line in lines { not begins_well(line, old log, layout) }
  claim are_heard(lines, lines.size, old log, log, result.0.lines, layout.limit)

  // This comes first, since an ACK may end the wait that's the only sign of a deleted set's date.
  deleted = DeletedSets.of(log)
  var output = Output {}, has_reply = false
  for index, line in lines {
    invariant has_reply == any at in 0..index { begins_with_reply(lines[at], layout) }
    invariant output.needs_attention
      == any at in 0..index { not begins_well(lines[at], old log, layout) }
    invariant are_heard(lines, index, old log, log, output.lines, layout.limit)

    if hear_line(edit log, deleted, layout, index + 1, line, edit output) { has_reply = true }
  }

  (output, has_reply)
}

// Returns whether the line begins with a reply.
fn hear_line(
  edit log: Logbook,
  deleted: DeletedSets,
  layout: Layout,
  number: Int,
  line: Str,
  edit output: Output,
) -> Bool {
  claim result == begins_with_reply(line, layout)
  claim every first: Logbook {
    if reads_alike(first, old log, deleted) {
      output.needs_attention == (old output.needs_attention or not begins_well(line, first, layout))
        and is_acted_on(
          reply_in(line, first),
          old log,
          log,
          old output.lines,
          output.lines,
          layout.limit,
        )
    }
  }

  words = unicode.words(line)
  if not looks_like_reply(words) { return false }
  date = acknowledged_date(words)
  meant = if date is some(day) { ack_by_date(day, log, deleted) } else { Reply.parse(words) }

  // A record may be called NEED.
  if meant is none and date is none and is_record(line, layout) { return false }
  if meant is some(reply) and log.archive.sets.has(reply.code) {
    follow(edit log, reply, layout.limit, edit output)
  } else {
    output.warn(wording.ignored(number, words, log))
  }

  warn_of_later_words(number, words, meant, log.archive, edit output)
  true
}

// A request may have been pasted twice.
fn once_each(lines: [Text]) -> List<Text> {
  claim result.all_distinct(line => line) and every line in result { lines.has(line) }
  claim meets_as_much(result, lines)

  distinct = Set.of(lines).keys()
  proof more_lines_meet_as_much(distinct, lines)
  distinct
}

// If a date has several codes, base may have any one of them, and a guess could lose records.
fn ack_by_date(date: time.Date, log: Logbook, deleted: DeletedSets) -> Reply? {
  if deleted.may_be_of(date) { return none }
  if log.codes_meant_by(date) is [code] { Reply { code, request: :ack } } else { none }
}

fn follow(edit log: Logbook, reply: Reply, limit: Limit, edit output: Output) {
  claim is_acted_on(reply, old log, log, old output.lines, output.lines, limit)
  claim every line in old output.lines { output.lines.has(line) }
  claim output.needs_attention
    == (old output.needs_attention or not is_all_well(reply, log.archive, limit))

  parts = log.archive.sets[reply.code]

  // Replies can be late or repeated, so one about an older report leaves the baseline alone.
  is_stale = log.verdict is some(latest) and log.archive.is_before(reply.code, latest.code)
  match reply.request {
    :ack => {
      if not is_stale { log.verdict = Verdict { code: reply.code, is_ack: true } }
      log.queue.acknowledge(reply.code)
      output.notes.push(wording.acknowledged(parts))
    }
    :full => {
      if not is_stale { log.verdict = Verdict { code: reply.code, is_ack: false } }
      output.warn(wording.unreadable(parts))
    }
    :need(spans) => if messages_again(parts, spans, limit) is some(lines) {
      output.lines.append(lines)
      proof more_lines_meet_as_much(output.lines, old output.lines)
    } else {
      output.warn(wording.not_sent_again(parts))
    }
  }
}

// Returns none unless all the parts can be sent. The limit may have been lowered since they were.
fn messages_again(parts: Parts, spans: [Span], limit: Limit) -> List<Text>? {
  claim if result is some(all) {
    every line in all { line.size <= limit }
  }

  claim (result is not none) == can_send(parts, spans, limit)
  claim if result is some(all) {
    has_all(all, parts, spans) and every line in all { is_among(line, parts, spans) }
  }

  var lines = List<Text>()
  for index, span in spans {
    invariant every line in lines { line.size <= limit and is_among(line, parts, spans) }
    invariant has_all(lines, parts, spans[..index]) and can_send(parts, spans[..index], limit)

    for part in span.first..=span.last {
      invariant every line in lines { line.size <= limit and is_among(line, parts, spans) }
      invariant has_all(lines, parts, spans[..index])
      invariant every done in span.first..part {
        any line in lines { is_text_of(line, parts, done) }
      }

      invariant every done in span.first..part {
        parts.message(done) is some(message) and message.size() <= limit
      }

      prove covers(spans, part)
      line = (try parts.message(part)).text()
      if line.size > limit { return none }
      lines.push(line)
    }
  }

  lines
}
