// Why what base has printed about one report is still there after it prints the next.
part of base

proof fn what_is_shown_stays(
  lines: [Text],
  more: [Text],
  parts: Parts,
  outcome: Outcome,
  layout: Layout,
) {
  require is_shown(lines, parts, outcome, layout) and more.starts_with(lines)
  claim is_shown(more, parts, outcome, layout)

  records_stay([], lines, more, parts, outcome, layout)
}

proof fn records_stay(
  earlier: [Text],
  lines: [Text],
  more: [Text],
  parts: Parts,
  outcome: Outcome,
  layout: Layout,
) {
  require has_records(lines, parts, outcome, layout) and more.starts_with(earlier + lines)
  claim has_records(more, parts, outcome, layout)

  reports_stay(earlier, lines, more, layout)
}

proof fn reports_stay(earlier: [Text], lines: [Text], more: [Text], layout: Layout) {
  require more.starts_with(earlier + lines)
  claim every report: Report {
    if has_report(lines, report, layout) { has_report(more, report, layout) }
  }

  prove every report: Report {
    every start in 0..lines.size {
      if has_report_at(lines, start, report, layout) {
        has_report_at(more, earlier.size + start, report, layout)
      }
    }
  }
}
