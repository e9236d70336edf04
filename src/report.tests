import ./samples { Line, draft_of, generated_report, report_of, sample_layout }

test "fields may come in any order, or be left out" {
  expect report_of("fuel  litres=80\tvehicle=T2\nurgent remark").records == [
    Record { kind: 1, priority: :important, values: [:number(1), :number(80)] },
    Record { kind: 2, priority: :urgent, values: [:blank] },
  ]
}

test "a draft knows which records had a priority written, even if it's the layout's" {
  lines = "fuel\n# urgent fuel\n\n  important\tfuel\nremark note=urgent\nurgent remark"
  expect draft_of(lines).written_priorities == Set.of([1, 3])
}

test "a record is printed as it was written" {
  line = each(
    "position time=06:30 lat=-75.1000",
    "routine position lat=-75.1",
    "fuel vehicle=T9 litres=007",
    `remark note=""`,
    `remark note="a \"b\" \\ #c=d\n−40 °C "`,
    `remark note=a\b=c`,
    `remark note="ends with \\"`,
    `remark note="\u001b\u009b\u202e"`,
  )
  expect report_of(line).lines(sample_layout()) == ["report 2027-01-08", line]
}

test "a printed report reads back the same" (lines: List<Line>) {
  report = generated_report(lines)
  expect Draft.parse(report.lines(sample_layout()).join("\n"), sample_layout()).report == report
}

test "every character that's unsafe to print is escaped, and reads back" {
  var note = ""
  for number in u32(0)..=0x10_ffff {
    if Char.of(number) is some(char) and char.is_unsafe_to_print() { note.push_char(char) }
  }

  quoted = quote_if_needed(note)
  expect quoted.bytes.all(byte => byte is ' '..='~')
  expect report_of("remark note={quoted}").records[0].values == [:text(note)]
}

test "a value that isn't in its format gets a warning" {
  expect report_of("position lat=-75.1 time=06:30\nremark note=1").warnings(sample_layout())
    == ["position lat=-75.1 isn't a number with 4 decimal places, so it's kept as text"]
}

fn refusal(text: Str) -> Text {
  _ = Draft.parse(text, sample_layout()) catch problem { return problem.message }
  "accepted"
}

test "half a character is refused, and not sent as some other" {
  escapes = each(`\ud83d`, `\ude00`, `\ud83dx`, `\ude00\ud83d`)
  expect refusal("report 2027-01-08\nremark note=\"{escapes}\"")
    == `line 2: a \u escape gives only half a character`
  expect report_of(`remark note="\ud83d\ude00 \\ud83d"`).records[0].values == [:text(`😀 \ud83d`)]
}

test "a mistake in a report is named, with its line" {
  expect refusal("# nothing") == "it's empty"
  expect refusal("# ours\n\nreport 2027-01-08\n\nfool").starts_with("line 5: ")
  expect refusal("report 2027-02-30") == "line 1: expected a first line such as 'report 2027-01-08'"

  (line, message) = each(
    ("fool litres=1", "the layout has no record called 'fool'"),
    ("fuel gallons=1", "'fuel' has no field called 'gallons'"),
    ("fuel litres=1 litres=2", "'litres' is given twice"),
    ("remark note=all well", "expected = after 'well' (a value with spaces needs double quotes)"),
    (`remark note="all well\"`, "a quote isn't closed"),
    (`remark note="all well\`, "a quote isn't closed"),
    (`remark note="a\é"`, `in quotes, write a backslash as \\ and a tab as \t`),
    (`remark note="a\z"`, `in quotes, write a backslash as \\ and a tab as \t`),
    (`remark note="a"b`, "expected a space after the closing quote"),
  )
  expect refusal("report 2027-01-08\n{line}") == "line 2: {message}"
}
