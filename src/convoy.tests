import ./base
import ./message { max_count }
import ./problem { Problem }
import ./samples { Line, generated_report, layout_text }

test "the records in base's output are never taken for replies" (lines: List<Line>) {
  names = each(("ACK", "NEED", "FULL"), ("NEED", "FULL", "ACK"), ("FULL", "ACK", "NEED"))
  layout = Layout.parse(
    layout_text().replace("position", names.0).replace("fuel", names.1).replace("remark", names.2)
  )

  var log = Logbook(:convoy), station = Logbook(:base)
  sent = send(edit log, layout, generated_report(lines), max_count, false)
  printed = base.receive(edit station, layout, sent.lines[0]).lines.join("\n")
  (records, some(replies)) = printed.cut_text("\n# Send this") else panic("base replies")
  expect hear(edit log, layout, records) fails Problem { .. }
  expected = hear(edit log, layout, replies)
  expect hear(edit log, layout, printed) == expected
}
