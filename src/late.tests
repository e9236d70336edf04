import ./difference { encode_all, models_of }
import ./samples { Line, generated_report, report_of, sample_layout }

fn blanks() -> List<Record> { models_of(sample_layout(), []) }

test "a label, worked by hand" {
  today = report_of("").date
  yesterday = time.Date.from_day_number(today.day_number() - 1)
  expect labeled("082tea;", Origin { date: yesterday, number: 1 }, today) == "(21082tea;"
}

test "a late record reads back, whether its date is earlier or later" (
  line: Line,
  origin: Origin,
  today: time.Date,
) {
  records = generated_report([line]).records
  chars = labeled(encode_all(records, blanks())[0], origin, today)
  expect decode(chars, today, blanks()) == Item { origin, position: 0, record: records[0], chars }
}

test "a label that's cut short, doubled or off the calendar is refused" {
  chars = each("(", ")2", "(20", "(20(2008", "(-----7008", "(+-----------7008")
  expect decode(chars, report_of("").date, blanks()) fails Malformed {}
}
