// The convoy's end of the link.
import unicode
import ./baseline { Baseline }
import ./layout { Layout, Limit }
import ./logbook { Logbook }
import ./message { Count }
import ./output { Output }
import ./pack { Packed, pack }
import ./parts { Parts, Span }
import ./problem { refuse }
import ./reply { Reply, looks_like_reply }
import ./report { Report }

// Packs a report, and keeps its messages in case base asks for them again.
pub fn send(
  edit log: Logbook,
  layout: Layout,
  report: Report,
  max_messages: Count,
  in_full: Bool,
) -> Output {
  // No line that's to be sent is over the limit, and there are no more than the ration.
  claim if succeeds {
    result.lines.size <= max_messages and every line in result.lines { line.size <= layout.limit }
  }

  // Differences are only taken from the acknowledged report.
  claim before pack(_, _, used, _) {
    if used.basis is :report(code) { old log.acknowledged == code }
  }

  // The lines are the messages that `pack` made of this report, so its claims are about them.
  claim before pack(given, given_layout, _, ration) {
    given == report and given_layout == layout and ration == max_messages
  }

  claim if succeeds {
    last pack returned packed
      and result.lines.size == packed.messages.size
      and (every index, line in result.lines { line.bytes == packed.messages[index].chars() })
      and result.needs_attention == (packed.messages[0].heading.left_out == :urgent)
  }

  // Sending a report doesn't acknowledge it.
  claim log.acknowledged == old log.acknowledged

  earlier = if in_full { none } else { acknowledged_baseline(log, layout) }
  baseline = earlier else Baseline.of_layout(layout)
  packed = pack(report, layout, baseline, max_messages)
  for message in packed.messages {
    if log.archive.add(message) is :conflict {
      refuse("by chance an earlier report has the same code, so change or reorder any record")
    }
  }

  var notes = report.warnings(layout)
  for record in packed.left_out { notes.push("left out: {record.line(layout)}") }
  notes.push(summary(packed, baseline))
  Output {
    lines: packed.messages.map(message => message.text()),
    notes,
    needs_attention: packed.left_out.any(record => record.priority is :urgent),
  }
}

// Returns none if there isn't one, or it can't be rebuilt, as after a change of layout.
fn acknowledged_baseline(log: Logbook, layout: Layout) -> Baseline? {
  code = try log.acknowledged
  outcomes = log.archive.rebuild(layout)
  if outcomes.get(code) is some(:whole(_, baseline)) { baseline } else { none }
}

fn summary(packed: Packed, baseline: Baseline) -> Text {
  records = packed.sent.size.with_noun("record", "records")
  messages = packed.messages.size.with_noun("message", "messages")
  manner = if baseline.basis is :report(code) { "as differences from {code}" } else { "in full" }
  "report {packed.code} has {records} in {messages}, {manner}"
}

// Acts on each reply that's pasted, and prints any messages that base asks for.
pub fn hear(edit log: Logbook, layout: Layout, pasted: Str) -> Output {
  // No message that's sent again is over the limit.
  claim if succeeds {
    every line in result.lines { line.size <= layout.limit }
  }

  var output = Output {}, has_reply = false
  for index, line in pasted.lines() {
    invariant every kept in output.lines { kept.size <= layout.limit }

    words = unicode.words(line)
    if not looks_like_reply(words) { continue }
    has_reply = true
    if Reply.parse(words) is some(reply) and log.archive.reports.has(reply.code) {
      follow(edit log, reply, layout.limit, edit output)
    } else {
      output.warn("line {index + 1}: ignored a reply that's damaged, or for another convoy")
    }
  }

  if not has_reply { refuse("no line of the input begins with ACK, NEED or FULL") }
  output.lines = Set.of(output.lines).keys()  // A request may have been pasted twice.
  output
}

fn follow(edit log: Logbook, reply: Reply, limit: Limit, edit output: Output) {
  // Only an ACK that names a report can make it the acknowledged one.
  claim if log.acknowledged is some(code) and log.acknowledged != old log.acknowledged {
    reply.request is :ack and reply.code == code
  }

  claim every line in output.lines { line.size <= limit or (old output.lines).has(line) }

  parts = log.archive.reports[reply.code]
  name = "report {reply.code} of {parts.heading.date}"

  // Replies can be late or repeated, so one about an older report leaves the baseline alone.
  is_stale = log.acknowledged is some(latest) and log.archive.is_before(reply.code, latest)
  match reply.request {
    :ack => {
      if not is_stale { log.acknowledged = reply.code }
      output.notes.push("base has {name}")
    }
    :full => {
      if not is_stale { log.acknowledged = none }
      output.warn("base can't read {name}, so pack it again with --full")
    }
    :need(spans) => if messages_again(parts, spans, limit) is some(lines) {
      output.lines.append(lines)
    } else {
      output.warn("those parts of {name} aren't in the log or are over the limit, so pack it again")
    }
  }
}

// Returns none unless all the parts can be sent. The limit may have been lowered since they were.
fn messages_again(parts: Parts, spans: [Span], limit: Limit) -> List<Text>? {
  claim if result is some(all) {
    every line in all { line.size <= limit }
  }

  var lines = List<Text>()
  for span in spans {
    for part in span.first..=span.last {
      line = (try parts.message(part)).text()
      if line.size > limit { return none }
      lines.push(line)
    }
  }

  lines
}
