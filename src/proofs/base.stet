// Why what base has printed about one report is still there after it prints the next.
part of base

proof fn what_is_shown_stays(
  lines: [Text],
  more: [Text],
  parts: Parts,
  outcome: Outcome,
  layout: Layout,
) {
  require is_shown(lines, parts, outcome, layout) and more.starts_with(lines)
  claim is_shown(more, parts, outcome, layout)
}
