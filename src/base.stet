// Base's end of the link.
part proofs/base

import unicode
import ./archive { Archive }
import ./code { Code }
import ./late { LateReport }
import ./layout { Layout, Priority }
import ./logbook { Logbook }
import ./message { Count, Heading, Message, looks_like_message }
import ./output { Output }
import ./parts { Parts }
import ./problem { refuse }
import ./reply { Reply, Request, asks_for, could_be_reply, is_ack, is_full, is_need }
import ./report { Record, Report }
import ./unpack { Outcome }

// Whether the line is base's reply to a report that came out like this, or a part of that reply.
spec fn is_due(line: [u8], parts: Parts, outcome: Outcome) -> Bool {
  opaque

  match outcome {
    :whole(_, _, _) => is_ack(line, parts.code)
    :partial(_, _) => is_need(line, parts.code) and every part: Count {
      if asks_for(line, parts.code, part) { parts.lacks(part) }
    }
    :no_baseline | :inconsistent => is_full(line, parts.code)
    :other_layout => false
  }
}

// Whether the lines have all that base has to ask or tell the convoy about a report.
spec fn has_reply(lines: [Text], parts: Parts, outcome: Outcome) -> Bool {
  opaque

  match outcome {
    :whole(_, _, _) => any line in lines { is_ack(line, parts.code) }
    :partial(_, _) => every part: Count {
      if parts.lacks(part) {
        any line in lines { asks_for(line, parts.code, part) }
      }
    }
    :no_baseline | :inconsistent => any line in lines { is_full(line, parts.code) }
    :other_layout => true
  }
}

// Whether the report is printed in these lines, from `start` on.
spec fn has_report_at(lines: [Text], start: Int, report: Report, layout: Layout) -> Bool {
  lines.slice(start, start + report.records.size + 1) is some(own)
    and report.is_printed_as(own.map(line => line.bytes), layout)
}

spec fn has_report(lines: [Text], report: Report, layout: Layout) -> Bool {
  opaque

  any start in 0..lines.size { has_report_at(lines, start, report, layout) }
}

spec fn has_records(lines: [Text], parts: Parts, outcome: Outcome, layout: Layout) -> Bool {
  :whole(records, late, _) | :partial(records, late) = outcome else return true
  has_report(lines, Report { date: parts.heading.date, records }, layout)
    and every other in late { has_report(lines, other.report(), layout) }
}

spec fn is_shown(lines: [Text], parts: Parts, outcome: Outcome, layout: Layout) -> Bool {
  opaque

  has_records(lines, parts, outcome, layout) and has_reply(lines, parts, outcome)
}

spec fn is_report_line(line: [u8]) -> Bool {
  line.first() is some(first) and first != '#' and not could_be_reply(line)
}

spec fn is_from(line: [u8], parts: Parts, outcome: Outcome, layout: Layout) -> Bool {
  opaque

  :whole(records, late, _) | :partial(records, late) = outcome else return false
  Report { date: parts.heading.date, records }.has_line(line, layout)
    or any other in late { other.report().has_line(line, layout) }
}

spec fn is_all_well(heading: Heading, outcome: Outcome) -> Bool {
  outcome is :whole(_, _, _) and heading.highest_left_out != :urgent
}

spec fn is_among_words(message: Message, words: [Str]) -> Bool {
  any word in words { Message.parse(word) == message }
}

spec fn is_pasted(message: Message, pasted: Str) -> Bool {
  any line in pasted.lines() { is_among_words(message, unicode.words(line)) }
}

spec fn only_gains(before: Archive, after: Archive, pasted: Str) -> Bool {
  every message: Message {
    after.holds(message) == before.holds(message)
      or (after.holds(message) and is_pasted(message, pasted))
  }
}

// Keeps the pasted messages, and prints each report that they belong to or have made readable.
pub fn receive(edit log: Logbook, layout: Layout, pasted: Str) -> Output {
  // Each reply is within the limit, and is the right one. It asks for no part that has arrived.
  claim if succeeds {
    every line in result.lines {
      if could_be_reply(line) {
        line.size <= layout.limit and any code, outcome in log.archive.rebuild(layout) {
          is_due(line, log.archive.sets[code], outcome)
        }
      }
    }
  }

  // Each pasted message is kept, unless it contradicts one that was. Its report is printed, with a
  // reply that asks for every part that's missing.
  claim every message: Message {
    if is_pasted(message, pasted) {
      succeeds
        and (log.archive.contradicts(message)
          or (log.archive.holds(message)
            and is_shown(
              result.lines,
              log.archive.sets[message.code],
              log.archive.rebuild(layout)[message.code],
              layout,
            )))
    }
  }

  // No record is printed but those of a report that was rebuilt.
  claim if succeeds {
    every line in result.lines {
      if is_report_line(line) {
        any code, outcome in log.archive.rebuild(layout) {
          is_from(line, log.archive.sets[code], outcome, layout)
        }
      }
    }
  }

  // All is only well if each pasted message's report is whole, and has all of its urgent records.
  claim every message: Message {
    if is_pasted(message, pasted) and succeeds and not result.needs_attention {
      log.archive.holds(message)
        and is_all_well(message.heading, log.archive.rebuild(layout)[message.code])
    }
  }

  // No message is lost from the log, or made up.
  claim only_gains(old log.archive, log.archive, pasted)

  var output = Output {}
  before = log.archive.rebuild(layout)
  named = keep_messages(edit log, pasted, edit output)
  if named.is_empty() and not output.needs_attention { refuse("there's no message in the input") }

  spec had_warning = output.needs_attention
  outcomes = log.archive.rebuild(layout)
  by_date = outcomes.keys().sorted_by(code => log.archive.sets[code].heading.date)
  for index, code in by_date {
    invariant every line in output.lines {
      if could_be_reply(line) {
        line.size <= layout.limit
          and any shown, outcome in outcomes { is_due(line, log.archive.sets[shown], outcome) }
      }
    }

    invariant every line in output.lines {
      if is_report_line(line) {
        any shown, outcome in outcomes { is_from(line, log.archive.sets[shown], outcome, layout) }
      }
    }

    invariant every done in by_date[..index] {
      if named.has(done) {
        is_shown(output.lines, log.archive.sets[done], outcomes[done], layout)
      }
    }

    invariant output.needs_attention
      or (not had_warning and every done in by_date[..index] {
        if named.has(done) { is_all_well(log.archive.sets[done].heading, outcomes[done]) }
      })

    has_gained_baseline =
      before.get(code) is some(:no_baseline) and outcomes[code] is not :no_baseline
    if named.has(code) or has_gained_baseline {
      spec earlier = output.lines
      show(log.archive.sets[code], outcomes[code], layout, edit output)
      prove every done in by_date[..index] {
        if named.has(done) {
          is_shown(output.lines, log.archive.sets[done], outcomes[done], layout)
        }
      } by {
        what_is_shown_stays(earlier, output.lines, log.archive.sets[done], outcomes[done], layout)
      }
    }
  }

  output
}

// Whether it's kept and its report is to be shown, or it contradicts the log and there's a warning.
spec fn is_dealt_with(message: Message, log: Logbook, named: Set<Code>, output: Output) -> Bool {
  opaque

  (log.archive.holds(message) and named.has(message.code))
    or (log.archive.contradicts(message) and output.needs_attention)
}

// Returns the codes of the sets that the good messages belong to.
fn keep_messages(edit log: Logbook, pasted: Str, edit output: Output) -> Set<Code> {
  claim output.lines == old output.lines
  claim every message: Message {
    if is_pasted(message, pasted) { is_dealt_with(message, log, result, output) }
  }

  claim only_gains(old log.archive, log.archive, pasted)

  var named = Set<Code>(), skipped_lines = List<Text>()
  for index, line in pasted.lines() {
    invariant output.lines == old output.lines and only_gains(old log.archive, log.archive, pasted)

    words = unicode.words(line).filter(word => looks_like_message(word))
    if words.is_empty() and not line.is_blank() { skipped_lines.push("{index + 1}") }
    keep_line(edit log, words, index + 1, edit named, edit output)
  }

  if not skipped_lines.is_empty() {
    output.notes.push("lines with no message: {skipped_lines.join(", ")}")
  }

  named
}

fn keep_line(
  edit log: Logbook,
  words: [Str],
  number: Int,
  edit named: Set<Code>,
  edit output: Output,
) {
  claim output.lines == old output.lines
  claim every other: Message {
    if is_among_words(other, words) or is_dealt_with(other, old log, old named, old output) {
      is_dealt_with(other, log, named, output)
    }
  }

  claim every other: Message {
    log.archive.holds(other) == (old log.archive).holds(other)
      or (log.archive.holds(other) and is_among_words(other, words))
  }

  for index, word in words {
    invariant every other: Message {
      if is_among_words(other, words[..index])
          or is_dealt_with(other, old log, old named, old output) {
        is_dealt_with(other, log, named, output)
      }
    }

    message = Message.parse(word) else {
      output.warn("line {number}: ignored a damaged message")
      continue
    }

    if log.archive.add(message) is :conflict {
      output.warn("line {number}: ignored a message that contradicts report {message.code}")
    } else {
      named.add(message.code)
    }
  }
}

fn show(parts: Parts, outcome: Outcome, layout: Layout, edit output: Output) {
  claim output.lines.starts_with(old output.lines)
  claim is_shown(output.lines, parts, outcome, layout)
  claim output.needs_attention
    == (old output.needs_attention or not is_all_well(parts.heading, outcome))
  claim every line in output.lines {
    (old output.lines).has(line)
      or not could_be_reply(line)
      or (line.size <= layout.limit and is_due(line, parts, outcome))
  }

  claim every line in output.lines {
    (old output.lines).has(line)
      or not is_report_line(line)
      or is_from(line, parts, outcome, layout)
  }

  if not output.lines.is_empty() { output.lines.push("") }
  spec earlier = output.lines
  printed = record_lines(parts, outcome, layout)
  output.lines.extend(printed)

  name = "report {parts.code} of {parts.heading.date}"
  if trouble(outcome) is some(reason) { output.warn("{name} {reason}") }
  if parts.heading.highest_left_out == :urgent {
    output.warn("{name} had an urgent record left out")
  }

  if request_for(parts, outcome) is some(request) {
    output.lines.push("# Send this to the convoy:")
    replies = Reply { code: parts.code, request }.lines(layout.limit)
    prove every line in replies { could_be_reply(line) } by {
      reply.replies_stand_out(line, parts.code)
    }

    output.lines.append(replies)
  }

  prove has_reply(output.lines, parts, outcome)
  proof records_stay(earlier, printed, output.lines, parts, outcome, layout)
}

fn record_lines(parts: Parts, outcome: Outcome, layout: Layout) -> List<Text> {
  claim has_records(result, parts, outcome, layout)
  claim every line in result { not could_be_reply(line) }
  claim every line in result {
    if is_report_line(line) { is_from(line, parts, outcome, layout) }
  }

  :whole(records, late, _) | :partial(records, late) = outcome else return []
  var lines = report_lines(parts, records, layout)
  spec own = lines
  others = late_lines(late, parts.is_complete(), layout)
  lines.extend(others)
  proof reports_stay([], own, lines, layout)
  proof reports_stay(own, others, lines, layout)
  lines
}

fn report_lines(parts: Parts, records: [Record], layout: Layout) -> List<Text> {
  claim has_report_at(result, 0, Report { date: parts.heading.date, records }, layout)
  claim every line in result { not could_be_reply(line) }
  claim every line in result {
    if is_report_line(line) {
      Report { date: parts.heading.date, records }.has_line(line, layout)
    }
  }

  var lines = Report { date: parts.heading.date, records }.lines(layout)
  if not parts.is_complete() {
    lines.push("# Incomplete: {parts.count()} of {parts.heading.total} messages arrived.")
  }

  if parts.heading.highest_left_out is some(priority) {
    lines.push("# Rationed: {rationing(priority)}.")
  }

  lines
}

fn late_lines(late: [LateReport], is_complete: Bool, layout: Layout) -> List<Text> {
  claim every other in late { has_report(result, other.report(), layout) }
  claim every line in result { not could_be_reply(line) }
  claim every line in result {
    if is_report_line(line) {
      any other in late { other.report().has_line(line, layout) }
    }
  }

  var lines = List<Text>()
  for other in late {
    spec earlier = lines
    printed = other.report().lines(layout)
    prove has_report_at(printed, 0, other.report(), layout)
      and has_report(printed, other.report(), layout)
    lines.extend(printed)
    is_all = is_complete and other.is_all
    lines.push(if is_all { "# Late: that is all." } else { "# Late: more to come." })
    proof reports_stay([], earlier, lines, layout)
    proof reports_stay(earlier, printed, lines, layout)
  }

  lines
}

fn request_for(parts: Parts, outcome: Outcome) -> Request? {
  // Base acknowledges a report when it has rebuilt the whole of it, and at no other time.
  claim (result is some(:ack)) == (outcome is :whole(_, _, _))

  match outcome {
    :whole(_, _, _) => :ack
    :partial(_, _) => :need(parts.missing())
    :no_baseline | :inconsistent => :full
    :other_layout => none  // Sending it again wouldn't help.
  }
}

table trouble(outcome: Outcome) -> Str? {
  :whole(_, _, _) => none
  :partial(_, _)  => "is incomplete"
  :no_baseline    => "can't be read without an earlier report that this log lacks"
  :other_layout   => "was packed with a different layout"
  :inconsistent   => "doesn't match its code, so delete its lines from the log"
}

table rationing(most_urgent_left_out: Priority) -> Str {
  :urgent    => "at least one URGENT record was left out, and any less urgent ones"
  :important => "at least one important record was left out, and any routine ones"
  :routine   => "at least one routine record was left out"
}
