// Plays traverses with tight rations, and compares both ends with a plain model of the queue.
import ./base
import ./convoy/hear { hear }
import ./convoy/queue_command { drop_waiting, list_waiting }
import ./convoy/send { SendOptions, send }
import ./logbook { Logbook }
import ./message { Count, max_count }
import ./output { Output }
import ./problem { Problem }
import ./samples {
  Line, as_draft, draft_of, generated_report, layout_text, sample_layout, saved_and_loaded,
}

// There are two reports for each of three dates.
type Which = Int where 0 <= it < 6
type Ration = Int where 1 <= it <= 3

data Packing { which: Which, ration: Ration?, in_full: Bool, catch_up: Bool }

// A reply's number picks any of the packings so far.
type Step = pack(Packing) | ack(u8) | ack_date(Which) | full(u8) | drop(Which) | change_layout

// A record as it was written. No two have the same text.
data Written { which: Which, priority: Priority, text: Text }

fn date_of(which: Which) -> time.Date { time.Date.from_day_number(20_000 + which / 2) }

fn written(which: Which) -> List<Written> {
  List.filled_by(5, at => {
    field = if (which + at) % 4 == 0 { "fuel litres" } else { "remark note" }
    text = "{field}=r{which}{at}{"x".repeat((which * 7 + at * 11) % 26)}"
    Written { which, priority: Priority.all[(which + at * at + at / 3) % 3], text }
  })
}

type Traverse {
  has_fuel: Bool = true,
  has_new_field: Bool = false,
  convoy: Logbook = Logbook(:convoy),
  base: Logbook = Logbook(:base),

  // The model. `packings` has the code of each, with the records that base printed for it.
  first_packed: List<Which> = [],
  packings: List<(Text, List<Written>)> = [],
  dated: Set<(time.Date, Text)> = Set(),
  of_empty_reports: Set<Text> = Set(),
  waiting: List<Written> = [],
  delivered: List<Written> = [],
}

fn Traverse.layout(self) -> Layout {
  text = layout_text(64).replace("fuel", if @has_fuel { "fuel" } else { "oil" })
  Layout.parse(if @has_new_field { "{text}\n  author text" } else { text })
}

fn Traverse.can_read(self, record: Written) -> Bool {
  @has_fuel or not record.text.starts_with("fuel")
}

// Each report's waiting records, in the queue's order.
fn Traverse.groups(self) -> List<List<Written>> {
  @first_packed
    .sorted_by(which => date_of(which))
    .map(which => written(which).filter(record => @waiting.has(record)))
    .filter(group => not group.is_empty())
}

fn listed(group: [Written]) -> List<Text> {
  ["report {date_of(group[0].which)}"] + group.map(record => "{record.priority.name} {record.text}")
}

fn printed(which: Which, records: [Written]) -> List<Text> {
  ["report {date_of(which)}"] + records.map(record => {
    usual: Priority = if record.text.starts_with("fuel") { :important } else { :routine }
    if record.priority == usual { record.text } else { "{record.priority.name} {record.text}" }
  })
}

// Has the convoy pack a report of these records, and tells the model nothing.
fn Traverse.send(edit self, own: [Written], how: Packing) -> Output {
  layout = @layout()
  draft = Draft.parse(printed(how.which, own).join("\n"), layout)
  options = SendOptions {
    max_messages: how.ration else max_count,
    in_full: how.in_full,
    catch_up: how.catch_up,
  }

  send(edit @convoy, layout, draft, options)
}

// While the layout can't read the report, an empty one of its date is packed in its place.
fn Traverse.pack(edit self, how: Packing) {
  layout = @layout()
  own = written(how.which).filter(_ => @has_fuel)
  late = @groups().filter(group => how.catch_up and not own.has(group[0]))
  output = @send(own, how)
  received = base.receive(edit @base, layout, output.lines.reversed().join("\n")).lines

  offered = own + late.flat_map(group => group)
  sent = offered.filter(record => received.any(line => line.ends_with(record.text)))
  left_out = offered.filter(record => @can_read(record) and not sent.has(record))
  expect left_out.all(left => sent.all(record => record.priority.rank <= left.priority.rank))
  expect how.ration is not none or left_out.is_empty()
  expect output.needs_attention
    == (left_out.any(record => record.priority is :urgent)
      or not offered.all(record => @can_read(record)))

  code = received[received.size - 1].strip_prefix("ACK ") else panic("base has every message")
  expect received[..received.size - 2].filter(line => not line.starts_with("# Rationed"))
    == due(how.which, own, late, sent)
  expect received.any(line => line.starts_with("# Rationed")) == own.any(left => left_out.has(left))

  if @has_fuel { @first_packed.push_unique(how.which) } else { @of_empty_reports.add(code) }
  @packings.push((code, sent))
  @dated.add((date_of(how.which), code))
  for record in left_out {
    if not @delivered.has(record) { @waiting.push_unique(record) }
  }

  expect output.notes
      .filter(note => note.ends_with(" waiting"))
      .map(note => note.cut(' ').0.to_int())
    == if @waiting.is_empty() { [] } else { [some(@waiting.size)] }
}

// What base has to print before its reply, but for any line about rationing.
fn due(which: Which, own: [Written], late: [List<Written>], sent: [Written]) -> List<Text> {
  var lines = printed(which, own.filter(record => sent.has(record)))
  for group in late {
    arrived = group.filter(record => sent.has(record))
    if arrived.is_empty() { continue }
    lines.append(printed(group[0].which, arrived))
    lines.push(if arrived == group { "# Late: that is all." } else { "# Late: more to come." })
  }

  lines
}

fn Traverse.reply(edit self, keyword: Str, pick: u8) {
  if @packings.is_empty() { return }
  (layout, (code, carried)) = (@layout(), @packings[pick % @packings.size])
  _ = hear(edit @convoy, layout, "{keyword} {code}")
  if keyword == "ACK" { @deliver(carried) }
}

// It does just what the ACK by code would, if the date has one code, and otherwise nothing.
fn Traverse.ack_date(edit self, date: time.Date) {
  layout = @layout()
  var by_code = copy @convoy
  output = hear(edit @convoy, layout, "ACK {date}")
  if @dated.keys().filter(((day, _)) => day == date) is [(_, code)] {
    expect output == hear(edit by_code, layout, "ACK {code}")
    for (other, carried) in copy @packings {
      if other == code { @deliver(carried) }
    }
  } else {
    expect output.needs_attention and output.lines.is_empty()
    expect output.notes is [warning] and warning.contains("{date}")
  }

  expect @convoy.contents() == by_code.contents()
}

fn Traverse.deliver(edit self, carried: [Written]) {
  @delivered.extend(carried)
  @waiting.retain(record => not carried.has(record))
}

fn Traverse.give_up(edit self, date: time.Date) {
  layout = @layout()
  lines =
    @groups().filter(group => date_of(group[0].which) == date).flat_map(group => listed(group))
  if lines.is_empty() {
    expect drop_waiting(edit @convoy.queue, layout, date) fails Problem { .. }
  } else {
    expect drop_waiting(edit @convoy.queue, layout, date) == Output { lines }
  }

  @waiting.retain(record => date_of(record.which) != date)
}

fn Traverse.play(edit self, step: Step) {
  match step {
    :pack(how) => @pack(how)
    :ack(pick) => @reply("ACK", pick)
    :ack_date(which) => @ack_date(date_of(which))
    :full(pick) => @reply("FULL", pick)
    :drop(which) => @give_up(date_of(which))
    :change_layout => @has_fuel = not @has_fuel
  }

  @convoy = saved_and_loaded(@convoy)
  expect list_waiting(@convoy.queue, @layout()) == Output {
    lines: @groups().flat_map(group => listed(group)),
    needs_attention: @waiting.any(record => record.priority is :urgent),
  }
}

// Ends with a layout that can read every record.
fn played(days: [(Packing, Step)]) -> Traverse {
  var traverse = Traverse {}
  for (how, step) in days {
    traverse.play(:pack(how))
    traverse.play(step)
  }

  traverse.has_fuel = true
  traverse
}

test "the queue and base's output follow the model, and catching up empties the queue" (
  days: List<(Packing, Step)>,
) {
  var traverse = played(days)
  traverse.play(:pack(Packing { which: 0, ration: none, in_full: false, catch_up: true }))
  traverse.packings.reverse()
  traverse.play(:ack(0))
  expect traverse.waiting.is_empty()
}

test "any waiting record comes back from the log exactly" (lines: List<Line>) {
  (layout, report) = (sample_layout(), generated_report(lines))
  var log = Logbook(:convoy)
  origin = log.queue.register(as_draft(report), layout, log.archive)
  for position, record in report.records {
    log.queue.hold(Place { origin, position }, Waiting.of(record, layout))
  }

  loaded = saved_and_loaded(log).queue
  expect loaded == log.queue
  expect loaded.backlog(Origin { ..origin, number: 1 }, layout).readable.map(late => late.record)
    == report.records
}

// Logs hold these letters, so they can't change.
test "a report's line has a letter for each priority, which is a capital for an override" {
  records = "position\nurgent fuel\nfuel\nimportant remark\nroutine remark\nroutine position"
  var log = Logbook(:convoy)
  _ = log.queue.register(draft_of(records), sample_layout(), log.archive)
  expect log.queue.log_lines()[0].words().list()[5] == "uUiIrR"
  expect saved_and_loaded(log).queue == log.queue
}

// ## A damaged log

fn rationed(which: Which, catch_up: Bool = false) -> Packing {
  Packing { which, ration: 1, in_full: false, catch_up }
}

// Each has its line end.
fn Traverse.log_lines(self) -> List<Text> {
  @convoy.contents().utf8_lossy().lines().map(line => "{line}\n")
}

// Packs a report without consulting the model, and returns the records that it sends.
fn Traverse.repack(edit self, how: Packing) -> List<Written> {
  own = written(how.which)
  output = @send(own, how)
  own.filter(record => not output.notes.any(note => note.ends_with(record.text)))
}

// Does just what each refusal of the log says, and returns the dates that are to be packed again.
fn Traverse.mend(edit self, damaged: Str) -> Set<time.Date> {
  var lines = damaged.lines().map(line => "{line}\n"), dates = Set<time.Date>()
  loop {
    @convoy = Logbook.parse(lines.join(""), :convoy) catch problem {
      if problem.message.cut('#').1 is some(title) {
        lines.insert(0, "#{title}\n")
        continue
      }

      number = problem.message.cut(':').0.trim_prefix("line ").to_int() else panic("it has a line")
      line = lines.remove(number - 1)
      if problem.message.contains("again") {
        words = "{line} {problem.message}".replace(",", "").words().map(word => "{word}")
        dates.extend(words.filter_map(word => time.Date.parse(word)))
      }

      continue
    }

    return dates
  }
}

// Damages the log and mends it. Each record that was waiting then has to be waiting, or just sent.
fn expect_none_lost(take traverse: Traverse, at: Size, size: Size, scrap: Str) {
  log = traverse.convoy.contents()
  dates = traverse.mend(concat([log[..at], scrap, log[at + size..]]).utf8_lossy())
  var sent = List<Written>()
  for which in copy traverse.first_packed {
    if dates.has(date_of(which)) { sent.append(traverse.repack(rationed(which))) }
  }

  still_waiting = traverse.convoy.queue.waiting.map((_, record) => record.text)
  expect traverse.waiting.all(record => still_waiting.has(record.text) or sent.has(record))
}

test "whichever character of the log is damaged, following the advice loses no waiting record" {
  traverse = played([(rationed(0), :ack(0)), (rationed(2, true), :full(1))])
  scrap = each("", "#", "3", " ", "\n")
  for at in 0..traverse.convoy.contents().size { expect_none_lost(traverse, at, 1, scrap) }
}

// Nothing can be said of a line that's wholly gone, so the damage takes at most 16 characters.
type Span = Int where 0 <= it <= 16

test "however a line of the log is damaged, following the advice loses no waiting record" (
  packings: (Packing, Packing),
  step: Step,
  column: u8,
  size: Span,
  scrap: Text,
) {
  traverse = played([(packings.0, step), (packings.1, step)])
  var start = 0
  for line in traverse.convoy.contents().utf8_lossy().lines() {
    skipped = column % line.size
    expect_none_lost(traverse, start + skipped, min(size, line.size - skipped), scrap)
    start += line.size + 1
  }
}

// Packing an empty report a second time may add nothing to the log but its message.
fn Traverse.may_leave_no_sign(self, code: Text, logged: Text) -> Bool {
  @of_empty_reports.has(code)
    and @of_empty_reports.has(logged)
    and @packings.any(((other, sent)) => other == code and sent.is_empty())
}

// Deletes some sets' messages. An ACK of a date may then only be followed if it had just one set.
fn expect_no_guess(traverse: Traverse, deleted: [Text]) {
  lines = traverse.log_lines()
  mended = lines.filter(line => not deleted.any(code => line.contains(":{code}"))).join("")
  for (date, logged) in traverse.dated {
    var log = Logbook.parse(mended, :convoy)
    output = hear(edit log, traverse.layout(), "ACK {date}")
    if output.needs_attention {
      expect log.contents().utf8_lossy() == mended and output.notes[0].contains("{date}")
    } else if not deleted.has(logged) {
      expect traverse.dated.all(((day, code)) => {
        day != date or code == logged or traverse.may_leave_no_sign(code, logged)
      })
    }
  }
}

test "whichever messages are deleted, an ACK by date is only followed for a date's only set" (
  which: Which,
  packings: (Packing, Packing, Packing),
  steps: (Step, Step, Step, Step),
) {
  traverse = played([
    (rationed(which), steps.0),
    (packings.0, steps.1),
    (packings.1, steps.2),
    (packings.2, steps.3),
  ])

  codes = traverse.packings.map(((code, _)) => code)
  for first in codes {
    for second in codes { expect_no_guess(traverse, [first, second]) }
  }
}

test "if a ration's other records still wait, one whose line is lost waits again once it's packed" (
  which: Which,
  steps: (Step, Step),
  again: Packing,
) {
  before = played([(rationed(which), steps.0), (rationed((which + 1) % 6, true), steps.1)])
  own = before.waiting.filter(record => record.which == which)

  // After another packing of the report, a drop between the two could have left the same log.
  if own.size < 2 or steps is (:pack(_), _) | (_, :pack(_)) { return }
  lines = before.log_lines()
  for record in own {
    var traverse = copy before
    kept = lines.filter(line => not line.contains(" {record.text} "))
    traverse.convoy = Logbook.parse(kept.join(""), :convoy)
    _ = traverse.repack(Packing { ..again, which })
    expect traverse.convoy.queue.waiting.any((_, waiting) => waiting.text == record.text)
  }
}

// ## Packing a report again

// One of some reports that differ only in the priorities written in front of two of their records,
// and the priorities that the layout gives to those records' kinds when it's packed.
data Version { written: (Priority?, Priority?), usual: (Priority, Priority) }

fn pack_version(edit log: Logbook, version: Version, ration: Count = 1) {
  layout = Layout.parse(
    layout_text(40)
      .replace("fuel important", "fuel {version.usual.0.name}")
      .replace("remark routine", "remark {version.usual.1.name}")
  )

  (first, second) = (version.written.0?.name else "", version.written.1?.name else "")
  long = "x".repeat(40)
  text = "report 2027-01-08\nposition\n{first} fuel litres={long}\n{second} remark note={long}"
  draft = Draft.parse(text, layout)
  _ = send(edit log, layout, draft, SendOptions { max_messages: ration })
  log = saved_and_loaded(log)
}

test "whatever the layout's priorities have become, packing a report again queues nothing" (
  versions: List<Version>,
  usual: (Priority, Priority),
) {
  var log = Logbook(:convoy)
  for version in versions { pack_version(edit log, version) }
  waiting = copy log.queue.waiting
  for version in versions {
    pack_version(edit log, Version { ..version, usual })
    expect log.queue.waiting == waiting
  }
}

test "under any later layout, an ACK of a whole report ends the wait of just its own records" (
  first: Version,
  correction: (Priority?, Priority?),
  usual: (Priority, Priority),
) {
  var log = Logbook(:convoy)
  versions = [first, Version { ..first, written: correction }]
  for version in versions { pack_version(edit log, version) }
  which = each(0, 1)
  own = log.queue.places()[which * (log.queue.waiting.size - 1)].origin
  others = log.queue.waiting.filter((place, _) => place.origin != own)

  pack_version(edit log, Version { ..versions[which], usual }, max_count)
  _ = hear(
    edit log,
    sample_layout(),
    "ACK {log.archive.sets.keys().last() else panic("it was packed")}",
  )
  expect log.queue.waiting == others
}

test "whichever line of the log is lost, packing again leaves each record waiting just once" (
  packings: (Packing, Packing, Packing),
  steps: (Step, Step, Step),
  again: Packing,
  has_new_field: Bool,
) {
  before = played([(packings.0, steps.0), (packings.1, steps.1), (packings.2, steps.2)])
  lines = before.log_lines()

  // Two lines go together if the damage took the end of the first.
  count = each(1, 2)
  for at in 1..=lines.size - count {
    var traverse = copy before, sent = List<Written>()
    traverse.has_new_field = has_new_field
    traverse.convoy = Logbook.parse((lines[..at] + lines[at + count..]).join(""), :convoy)

    // The first of these may be another report of the same date, which hasn't been packed before.
    reports = [again.which] + before.first_packed
    for which in reports { sent.append(traverse.repack(Packing { ..again, which })) }
    texts = traverse.convoy.queue.waiting.map((_, record) => record.text)
    for record in reports.flat_map(which => written(which)) {
      copies = texts.count(text => text == record.text)
      expect copies == 1 or (copies == 0 and (sent + before.delivered).has(record))
    }
  }
}
