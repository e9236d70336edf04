import random
import ./message { max_count }
import ./problem { Problem }
import ./samples { Line, backlog_of, generated_report, report_of, sample_layout }

type TightLimit = Int where 32 <= it <= 170

fn parts_of(messages: [Message]) -> Parts {
  var parts = Parts(messages[0].code, messages[0].heading)
  for message in messages { expect parts.add(message) == :added }
  parts
}

fn baseline_of(report: report.Report) -> Baseline {
  (layout, blank) = (sample_layout(), Baseline.of_layout(sample_layout()))
  parts = parts_of(pack(report, layout, blank, max_count).messages)
  :whole(_, _, baseline) = unpack(parts, layout, blank) else panic("every part is there")
  baseline
}

// Numbered messages within a limit can only carry so much, such as 19,998 characters within 32.
// A longer report has to be refused, which returns none here, and any other has to be packed.
fn messages_if_possible(
  report: report.Report,
  layout: Layout,
  baseline: Baseline,
) -> List<Message>? {
  size = difference.encode_all(report.records, baseline.models).sum(chars => chars.size + 1)
  for digits in 1..=9 {
    if size <= (10.pow(digits) - 1) * (layout.limit - 22 - 2 * digits) {
      return pack(report, layout, baseline, max_count).messages
    }
  }

  expect pack(report, layout, baseline, max_count) fails Problem { .. }
  none
}

test "a complete set, in any order, restores every field" (
  earlier: List<Line>,
  today: List<Line>,
  limit: TightLimit,
  seed: u64,
) {
  (layout, baseline) = (sample_layout(limit), baseline_of(generated_report(earlier)))
  report = generated_report(today)
  var messages = messages_if_possible(report, layout, baseline) else return
  var rng = random.new(seed)
  rng.shuffle(edit messages)
  expect unpack(parts_of(messages), layout, baseline) is :whole(records, _, _)
    and records == report.records
}

test "an incomplete set gives only true records, and lacks just what was lost" (
  today: List<Line>,
  limit: TightLimit,
  losses: u16,
) {
  (layout, report) = (sample_layout(limit), generated_report(today))
  baseline = Baseline.of_layout(layout)
  var arrived = List<Message>(), lost = List<Int>()
  messages = messages_if_possible(report, layout, baseline) else return
  for message in messages {
    is_lost = (losses >> (message.part % 16)) % 2 == 1
    if is_lost { lost.push(message.part) } else { arrived.push(message) }
  }

  if arrived.is_empty() or lost.is_empty() { return }
  :partial(records, _) = unpack(parts_of(arrived), layout, baseline) else panic("parts were lost")
  var next = 0
  for record in records {
    next += (report.records[next..].find(record) else panic("a record is wrong or out of order"))
      + 1
  }

  var missing = List<Int>()
  for span in parts_of(arrived).missing() {
    for part in span.first..=span.last { missing.push(part) }
  }

  expect missing == lost
}

test "the records on either side of a lost message are recovered" {
  (layout, blank) = (sample_layout(32), Baseline.of_layout(sample_layout()))
  report = report_of("remark note=a\nremark note=0123456789\nremark note=b")
  var messages = pack(report, layout, blank, max_count).messages
  _ = messages.remove(1)
  expect unpack(parts_of(messages), layout, blank) is :partial(records, _)
    and records == report_of("remark note=a\nremark note=b").records
}

test "a difference isn't applied to another report of the same day" {
  (layout, right) = (sample_layout(), baseline_of(report_of("fuel litres=800")))
  parts = parts_of(pack(report_of("fuel litres=799"), layout, right, max_count).messages)
  expect unpack(parts, layout, right) is :whole(_, _, _)
  expect unpack(parts, layout, baseline_of(report_of("fuel litres=801"))) is :no_baseline
  expect unpack(parts, layout, Baseline.of_layout(layout)) is :no_baseline
}

test "damage that gets past a checksum never makes a whole report" (at: u8, char: u8) {
  (layout, blank) = (sample_layout(), Baseline.of_layout(sample_layout()))
  report = report_of("position time=06:30 lat=-75.1002\nfuel vehicle=T2\nremark note=\"-40 °C\"")
  original = pack(report, layout, blank, max_count).messages[0]
  var damaged = copy original
  damaged.piece.chars[at % original.piece.chars.size] = char
  if damaged == original { return }
  expect unpack(parts_of([damaged]), layout, blank) is :inconsistent

  var parts = parts_of([original])
  expect parts.add(damaged) == :conflict
  expect parts.add(original) == :repeat
}

test "late records come back exactly, under their own reports" (
  earlier: List<Line>,
  today: List<Line>,
  waiting: List<List<Line>>,
) {
  (layout, baseline) = (sample_layout(), baseline_of(generated_report(earlier)))
  reports = waiting.filter(lines => not lines.is_empty()).map(lines => generated_report(lines))
  (report, backlog) = (generated_report(today), backlog_of(reports))
  messages = pack(report, layout, baseline, max_count, backlog).messages
  :whole(records, late, _) = unpack(parts_of(messages), layout, baseline) else panic("it's whole")
  expect records == report.records
  expect late.map(other => other.records) == reports.map(other => other.records)
  expect late.flat_map(other => other.records.map(_ => other.origin))
    == backlog.readable.map(record => record.place.origin)
}
