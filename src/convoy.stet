// The convoy's end of the link.
import ./baseline { Baseline }
import ./layout { Layout }
import ./logbook { Logbook }
import ./message { Count }
import ./output { Output }
import ./pack { Packed, pack }
import ./problem { refuse }
import ./report { Report }

// Packs a report, and keeps its messages in case base asks for them again.
pub fn send(edit log: Logbook, layout: Layout, report: Report, max_messages: Count) -> Output {
  // No line that's to be sent is over the limit, and there are no more than the ration.
  claim if succeeds {
    result.lines.size <= max_messages and every line in result.lines { line.size <= layout.limit }
  }

  baseline = Baseline.of_layout(layout)
  packed = pack(report, layout, baseline, max_messages)
  for message in packed.messages {
    if log.archive.add(message) is :conflict {
      refuse("by chance an earlier report has the same code, so change or reorder any record")
    }
  }

  var notes = report.warnings(layout)
  for record in packed.left_out { notes.push("left out: {record.line(layout)}") }
  notes.push(summary(packed))
  Output {
    lines: packed.messages.map(message => message.text()),
    notes,
    needs_attention: packed.left_out.any(record => record.priority is :urgent),
  }
}

fn summary(packed: Packed) -> Text {
  records = packed.sent.size.with_noun("record", "records")
  messages = packed.messages.size.with_noun("message", "messages")
  "report {packed.code} has {records} in {messages}, in full"
}
