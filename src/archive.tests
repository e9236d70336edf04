import ./message { Heading, max_count }
import ./pack { Packed, pack }
import ./samples { layout_text, report_of, sample_layout }

const days: List<Text> = [
  "fuel litres=800\nremark note=0123456789",
  "fuel litres=750",
  "fuel litres=700",
]

// Each day is a difference from the day before.
fn chain() -> List<Packed> {
  layout = sample_layout(32)
  var archive = Archive(), baseline = Baseline.of_layout(layout), all = List<Packed>()
  for day in days {
    packed = pack(report_of(day), layout, baseline, max_count)
    for message in packed.messages { _ = archive.add(message) }
    outcomes = archive.rebuild(layout)
    :whole(_, _, next) = outcomes[packed.code] else panic("every part is there")
    baseline = next
    all.push(packed)
  }

  all
}

fn rebuilt(messages: [Message], layout: Layout) -> Map<Code, Outcome> {
  var archive = Archive()
  for message in messages { _ = archive.add(message) }
  archive.rebuild(layout)
}

test "a chain of differences is rebuilt though it arrives backward" {
  outcomes = rebuilt(chain().flat_map(day => day.messages).reversed(), sample_layout())
  for index, day in chain() {
    expect outcomes[day.code] is :whole(records, _, _) and records == report_of(days[index]).records
  }
}

test "nothing is built on a report that's incomplete or absent" {
  all = chain()
  lost = each(1..=all[0].messages.size)
  outcomes = rebuilt(all.flat_map(day => day.messages)[lost..], sample_layout())
  expect outcomes[all[each(1, 2)].code] is :no_baseline
}

test "nothing in a chain is read with another layout" {
  other = Layout.parse(layout_text().replace("litres number", "litres number 1"))
  outcomes = rebuilt(chain().flat_map(day => day.messages), other)
  expect outcomes.size == 3 and outcomes.values().all(outcome => outcome is :other_layout)
}

test "a report that names itself as its baseline has none" {
  var message = copy chain()[1].messages[0]
  message.heading.basis = :report(message.code)
  expect rebuilt([message], sample_layout())[message.code] is :no_baseline
}

test "a message with a report's code but another heading is a conflict" {
  [first, second, ..] = chain()[0].messages else panic("it takes several messages")
  heading = each(
    Heading { ..first.heading, total: first.heading.total + 1 },
    Heading { ..first.heading, highest_left_out: :routine },
    Heading { ..first.heading, basis: :report(first.heading.basis.code()) },
  )

  var archive = Archive()
  expect archive.add(first) == :added
  expect archive.add(Message { ..second, heading }) == :conflict
  expect archive.add(second) == :added
}
