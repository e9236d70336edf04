// Why what base has printed about one report is still there after it prints the next.
part of base

proof fn records_stay(lines: [Text], more: [Text], parts: Parts, outcome: Outcome, layout: Layout) {
  require has_records(lines, parts, outcome, layout) and more.starts_with(lines)
  claim has_records(more, parts, outcome, layout)

  if outcome is :whole(records, _) | :partial(records) {
    report = Report { date: parts.heading.date, records }
    prove every start in 0..lines.size {
      if has_report_at(lines, start, report, layout) { has_report_at(more, start, report, layout) }
    } by {
      prove more[start..start + records.size + 1] == lines[start..start + records.size + 1]
    }
  }
}

proof fn what_is_shown_stays(
  lines: [Text],
  more: [Text],
  parts: Parts,
  outcome: Outcome,
  layout: Layout,
) {
  require is_shown(lines, parts, outcome, layout) and more.starts_with(lines)
  claim is_shown(more, parts, outcome, layout)

  records_stay(lines, more, parts, outcome, layout)
  prove every line in lines { more.has(line) }
  prove has_reply(more, parts, outcome)
}
