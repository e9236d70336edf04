import ./report { Draft }
import ./samples { Line, generated_report, layout_text, sample_layout }

fn identity_of(lines: Str, layout_text: Str) -> Identity {
  layout = Layout.parse(layout_text)
  Identity.of(Draft.parse("report 2027-01-08\n{lines}", layout).report.records, layout)
}

const written = "fuel vehicle=T2 litres=80\nurgent fuel\nroutine remark note=tea"

test "a report is the same one under any layout that reads it" {
  (from, to) = each(
    ("fuel important", "fuel urgent"),
    ("remark routine", "remark important"),
    ("T1 T2", "T2 T3"),
    ("litres number", "litres number 1\n  drum text"),
    ("vehicle choice T1 T2\n  litres number", "litres text\n  vehicle text"),
    ("record position", "record camp routine\nrecord position"),
  )

  changed = layout_text().replace(from, to)
  expect changed != layout_text()
  expect identity_of(written, layout_text()).matches(identity_of(written, changed))
}

test "any edit to its records makes another report" {
  (from, to) = each(
    ("80", "080"),
    ("urgent fuel", "fuel"),
    ("urgent fuel", "routine fuel"),
    ("urgent fuel", "urgent fuel litres=\"\""),
    ("urgent fuel", "urgent remark"),
    ("urgent fuel", "urgent fuel\nurgent fuel"),
    ("vehicle=T2 litres=80", "litres=\"80 vehicle=2:T2\""),
  )

  edited = identity_of(written.replace(from, to), layout_text())
  expect not identity_of(written, layout_text()).matches(edited)
}

test "under one layout, reports match just if they're equal" (one: List<Line>, other: List<Line>) {
  (first, second) = (generated_report(one), generated_report(each(one, other, one.reversed())))
  layout = sample_layout()
  expect Identity.of(first.records, layout).matches(Identity.of(second.records, layout))
    == (first == second)
}
