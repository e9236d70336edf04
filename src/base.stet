// Base's end of the link.
import unicode
import ./code { Code }
import ./layout { Layout, Priority }
import ./logbook { Logbook }
import ./message { Count, Message, looks_like_message }
import ./output { Output }
import ./parts { Parts }
import ./problem { refuse }
import ./reply { Reply, Request, asks_for, could_be_reply, is_ack, is_full, is_need }
import ./report { Record, Report }
import ./unpack { Outcome }

// Whether the line is base's reply to a report that came out like this, or a part of that reply.
spec fn is_due(line: [u8], parts: Parts, outcome: Outcome) -> Bool {
  opaque

  match outcome {
    :whole(_, _) => is_ack(line, parts.code)
    :partial(_) => is_need(line, parts.code) and every part: Count {
      if asks_for(line, parts.code, part) { parts.lacks(part) }
    }
    :no_baseline | :inconsistent => is_full(line, parts.code)
    :other_layout => false
  }
}

// Whether the lines have all that base has to ask or tell the convoy about a report.
spec fn has_reply(lines: [Text], parts: Parts, outcome: Outcome) -> Bool {
  opaque

  match outcome {
    :whole(_, _) => any line in lines { is_ack(line, parts.code) }
    :partial(_) => every part: Count {
      if parts.lacks(part) {
        any line in lines { asks_for(line, parts.code, part) }
      }
    }
    :no_baseline | :inconsistent => any line in lines { is_full(line, parts.code) }
    :other_layout => true
  }
}

// Keeps the pasted messages, and prints each report that they belong to or have made readable.
pub fn receive(edit log: Logbook, layout: Layout, pasted: Str) -> Output {
  // Each reply is within the limit, and is the right one. It asks for no part that has arrived.
  claim if succeeds {
    every line in result.lines {
      if could_be_reply(line) {
        line.size <= layout.limit and any code, outcome in log.archive.rebuild(layout) {
          is_due(line, log.archive.reports[code], outcome)
        }
      }
    }
  }

  // The report of each pasted message gets its reply, which asks for every part that's missing.
  claim if succeeds {
    last keep_messages returned named and every code in named {
      has_reply(result.lines, log.archive.reports[code], log.archive.rebuild(layout)[code])
    }
  }

  var output = Output {}
  before = log.archive.rebuild(layout)
  named = keep_messages(edit log, pasted, edit output)
  if named.is_empty() and not output.needs_attention { refuse("there's no message in the input") }

  outcomes = log.archive.rebuild(layout)
  by_date = outcomes.keys().sorted_by(code => log.archive.reports[code].heading.date)
  for index, code in by_date {
    invariant every line in output.lines {
      if could_be_reply(line) {
        line.size <= layout.limit
          and any shown, outcome in outcomes { is_due(line, log.archive.reports[shown], outcome) }
      }
    }

    invariant every done in by_date[..index] {
      if named.has(done) {
        has_reply(output.lines, log.archive.reports[done], outcomes[done])
      }
    }

    has_gained_baseline =
      before.get(code) is some(:no_baseline) and outcomes[code] is not :no_baseline
    if named.has(code) or has_gained_baseline {
      spec earlier = output.lines
      show(log.archive.reports[code], outcomes[code], layout, edit output)
      prove every done in by_date[..index] {
        if named.has(done) {
          has_reply(output.lines, log.archive.reports[done], outcomes[done])
        }
      } by {
        reply_stays(earlier, output.lines, log.archive.reports[done], outcomes[done])
      }
    }
  }

  output
}

// Returns the codes of the reports that the good messages belong to.
fn keep_messages(edit log: Logbook, pasted: Str, edit output: Output) -> Set<Code> {
  claim output.lines == old output.lines
  claim every code in result { log.archive.reports.has(code) }

  var named = Set<Code>(), skipped_lines = List<Text>()
  for index, line in pasted.lines() {
    words = unicode.words(line).filter(word => looks_like_message(word))
    if words.is_empty() and not line.is_blank() { skipped_lines.push("{index + 1}") }
    for word in words {
      message = Message.parse(word) else {
        output.warn("line {index + 1}: ignored a damaged message")
        continue
      }

      if log.archive.add(message) is :conflict {
        output.warn("line {index + 1}: ignored a message that contradicts report {message.code}")
      } else {
        named.add(message.code)
      }
    }
  }

  if not skipped_lines.is_empty() {
    output.notes.push("lines with no message: {skipped_lines.join(", ")}")
  }

  named
}

fn show(parts: Parts, outcome: Outcome, layout: Layout, edit output: Output) {
  claim output.lines.starts_with(old output.lines)
  claim has_reply(output.lines, parts, outcome)
  claim every line in output.lines {
    (old output.lines).has(line)
      or not could_be_reply(line)
      or (line.size <= layout.limit and is_due(line, parts, outcome))
  }

  if not output.lines.is_empty() { output.lines.push("") }
  if outcome is :whole(records, _) | :partial(records) {
    output.lines.append(report_lines(parts, records, layout))
  }

  if trouble(outcome) is some(reason) {
    output.warn("report {parts.code} of {parts.heading.date} {reason}")
  }

  if request_for(parts, outcome) is some(request) {
    output.lines.push("# Send this to the convoy:")
    output.lines.append(Reply { code: parts.code, request }.lines(layout.limit))
  }
}

fn report_lines(parts: Parts, records: [Record], layout: Layout) -> List<Text> {
  claim every line in result { not could_be_reply(line) }

  var lines = Report { date: parts.heading.date, records }.lines(layout)
  if not parts.is_complete() {
    lines.push("# Incomplete: {parts.count()} of {parts.heading.total} messages arrived.")
  }

  if parts.heading.left_out is some(priority) { lines.push("# Rationed: {rationing(priority)}.") }
  lines
}

fn request_for(parts: Parts, outcome: Outcome) -> Request? {
  // Base acknowledges a report when it has rebuilt the whole of it, and at no other time.
  claim (result is some(:ack)) == (outcome is :whole(_, _))

  match outcome {
    :whole(_, _) => :ack
    :partial(_) => :need(parts.missing())
    :no_baseline | :inconsistent => :full
    :other_layout => none  // Sending it again wouldn't help.
  }
}

table trouble(outcome: Outcome) -> Str? {
  :whole(_, _)  => none
  :partial(_)   => "is incomplete"
  :no_baseline  => "can't be read without an earlier report that this log lacks"
  :other_layout => "was packed with a different layout"
  :inconsistent => "doesn't match its code, so delete its lines from the log"
}

table rationing(most_urgent_left_out: Priority) -> Str {
  :urgent    => "at least one URGENT record was left out, and any less urgent ones"
  :important => "at least one important record was left out, and any routine ones"
  :routine   => "at least one routine record was left out"
}

proof fn reply_stays(lines: [Text], more: [Text], parts: Parts, outcome: Outcome) {
  require has_reply(lines, parts, outcome) and more.starts_with(lines)
  claim has_reply(more, parts, outcome)

  prove every line in lines { more.has(line) }
}
