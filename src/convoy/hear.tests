import ../base
import ../problem { Problem }
import ../report { Draft }
import ../samples { Line, as_draft, generated_report, layout_text, sample_layout }
import ./send { SendOptions, send }

test "the records in base's output are never taken for replies" (lines: List<Line>) {
  names = each(("ACK", "NEED", "FULL"), ("NEED", "FULL", "ACK"), ("FULL", "ACK", "NEED"))
  layout = Layout.parse(
    layout_text().replace("position", names.0).replace("fuel", names.1).replace("remark", names.2)
  )

  var log = Logbook(:convoy), station = Logbook(:base)
  sent = send(edit log, layout, as_draft(generated_report(lines), layout), SendOptions {})
  printed = base.receive(edit station, layout, sent.lines[0]).lines.join("\n")
  (records, some(replies)) = printed.cut_text("\n# Send this") else panic("base replies")
  expect hear(edit log, layout, records) fails Problem { .. }
  expected = hear(edit log, layout, replies)
  expect hear(edit log, layout, printed) == expected
}

// Picks a keyword or a report.
type OneOfThree = Int where 0 <= it < 3

test "in any paste, an ACK by date does just what the ACK by code would" (
  lines: List<(OneOfThree, OneOfThree, Bool)>,
) {
  layout = sample_layout(60)
  var log = Logbook(:convoy)
  for day in [8, 6, 7] {
    text = "report 2027-01-0{day}\nposition lat=-75.000{day}\nremark note={"x".repeat(day * 5)}"
    options = SendOptions { max_messages: if day == 7 { 9 } else { 1 }, catch_up: true }
    _ = send(edit log, layout, Draft.parse(text, layout), options)
  }

  expect log.queue.waiting.size == 2
  var with_dates = "ACK 00000", with_codes = "ACK 00000"
  for (keyword, which, by_date) in lines {
    parts = log.archive.sets.values()[which]
    word = ["ACK", "NEED", "FULL"][keyword]
    is_dated = by_date and word == "ACK"
    name = if is_dated { "{parts.heading.date}" } else { "{parts.code}" }
    with_dates.add("\n {word} {name} 1")
    with_codes.add("\n {word} {parts.code} 1")
  }

  var other = copy log
  expect hear(edit log, layout, with_dates) == hear(edit other, layout, with_codes)
  expect log.contents() == other.contents()
}
