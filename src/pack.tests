import ./problem { Problem }
import ./samples { Line, backlog_of, generated_report, layout_text, report_of, sample_layout }

fn pack_in_full(lines: Str, limit: Int = 160, max_messages: Count = max_count) -> Packed {
  layout = sample_layout(limit)
  pack(report_of(lines), layout, Baseline.of_layout(layout), max_messages)
}

fn pieces_of(packed: Packed) -> List<Text> {
  packed.messages.map(message => message.piece.chars.utf8_lossy())
}

const two_remarks = "remark note=tea\nurgent remark note=ice"

test "the most urgent records are in the first messages" {
  packed = pack_in_full(two_remarks, limit: 32)
  expect pieces_of(packed) == ["!162ice;", "!082tea;"]
  expect packed.messages.all(message => message.chars().size == 32)
  expect packed.messages[0].heading.highest_left_out is none
}

test "a rationed report's heading says what was left out" {
  packed = pack_in_full(two_remarks, limit: 32, max_messages: 1)
  expect pieces_of(packed) == ["!162ice;"]
  expect packed.own_unsent == report_of("remark note=tea").records
  expect packed.messages[0].heading.highest_left_out == :routine
}

test "a ration isn't spent on a report with every record left out" {
  expect pack_in_full(
    "urgent remark note=crevasse\nremark",
    limit: 32,
    max_messages: 1,
  ) fails Problem { message: "no urgent record fits in the ration, so nothing was packed" }
}

test "with no ration, a report that's too long for a tight limit is refused and not cut down" {
  lines = "position\nremark note={"x".repeat(20_000)}"
  expect pack_in_full(lines, limit: 32) fails Problem { .. }
  expect pack_in_full(lines, limit: 33).own_sent.size == 2
}

test "a report's code changes with its records, and with how it's cut" {
  code = pack_in_full(two_remarks).code
  expect pack_in_full(two_remarks.replace("tea", "tee")).code != code
  expect pack_in_full(two_remarks, limit: 32).code != code
}

test "a layout's code changes with its meaning, and not with its limit or its priorities" {
  basis = Baseline.of_layout(sample_layout()).basis
  (from, to) =
    each(("number 4", "number 3"), ("T1 T2", "T2 T1"), ("litres", "gallons"), ("fuel", "oil"))
  expect Baseline.of_layout(Layout.parse(layout_text().replace(from, to))).basis != basis
  expect Baseline.of_layout(Layout.parse(layout_text(70).replace("routine", "urgent"))).basis
    == basis
}

test "a message is one word of the basic SMS alphabet" (lines: List<Line>) {
  layout = sample_layout()
  packed = pack(generated_report(lines), layout, Baseline.of_layout(layout), max_count)
  for message in packed.messages {
    expect message.chars().all(char => {
      char.is_letter() or char.is_digit() or "!#$%&'()+,-./:;_".has(char)
    })
  }
}

fn catch_up(own: Str, waiting: [Str], max_messages: Count) -> Packed {
  (layout, backlog) = (sample_layout(35), backlog_of(waiting.map(lines => report_of(lines))))
  pack(report_of(own), layout, Baseline.of_layout(layout), max_messages, backlog)
}

test "late records are rationed in one list, after the report's own of their priority" {
  waiting = ["remark note=tea\nimportant remark note=oil", "important remark note=ice"]
  expect pieces_of(catch_up("remark note=supper", waiting, 4))
    == ["!)40172oil;", "!)20072ice;", "!082supper;", "!)40082tea;"]

  // The heading only tells of the report's own records.
  three = catch_up("remark note=supper", waiting, 3)
  expect pieces_of(three) == ["!(40172oil;", "!)20072ice;", "!082supper;"]
  expect three.messages[0].heading.highest_left_out is none
  one = catch_up("remark note=supper", waiting, 1)
  expect pieces_of(one) == ["!(40172oil;"] and one.messages[0].heading.highest_left_out == :routine
}

test "catching up is only refused if no record can be sent, late or not" {
  (long, short) = ("urgent remark note=crevasse", "urgent remark note=ice")
  expect pieces_of(catch_up(long, [short], 1)) == ["!)20062ice;"]
  expect pieces_of(catch_up(short, [long], 1)) == ["!062ice;"]
  expect catch_up(each("remark", ""), [long], 1) fails Problem { .. }
}
