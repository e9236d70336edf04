// Two convoys and one base, over a link that loses, repeats, reorders and damages what it carries.
import time
import ./base
import ./code { Code }
import ./convoy/hear { hear }
import ./convoy/send { SendOptions, send }
import ./layout { Layout }
import ./logbook { Logbook }
import ./message { Message, max_count }
import ./problem { Problem }
import ./report { Record, Report }
import ./samples {
  Line, as_draft, draft_of, generated_report, report_of, sample_layout, saved_and_loaded,
}

type Convoy = Int where 0 <= it <= 1
type Ration = Int where 1 <= it <= 3

// A number picks a message or a reply, counting back from the latest. On a bad day, its bits say
// which messages are lost.
type Step =
  | pack(Convoy, Line, Ration?)
  | deliver(u8)
  | damage(u8, u8)
  | answer(Convoy, u8)
  | radio_call(Convoy, u8)
  | good_day(Convoy, Line)
  | bad_day(Convoy, Line, u8)
  | convoy_loses_log(Convoy)
  | base_loses_log

// A report as it was sent. `kept` lacks the records that the convoy was told were left out.
data Sent { kept: Report, left_out: List<Record>, earlier: Code?, messages: List<Text> }

// The reports that a convoy has packed, in order, and whether base last said ACK or FULL of each.
data Memory { packed: List<Code> = [], is_acknowledged: Map<Code, Bool> = Map() }

type Season {
  layout: Layout = sample_layout(60),
  convoys: List<Logbook> = [Logbook(:convoy), Logbook(:convoy)],
  base: Logbook = Logbook(:base),
  messages: List<Text> = [],
  replies: List<Text> = [],
  days: Int = 0,

  // The rest is a plain model, which says what each end has to print.
  sent: Map<Code, Sent> = Map(),
  arrived: Set<Text> = Set(),
  memories: List<Memory> = [Memory {}, Memory {}],
}

fn message_of(line: Str) -> Message { Message.parse(line) else panic("it's a message") }

fn code_of(line: Str) -> Code { message_of(line).code }

// ## The model

fn Memory.baseline(self) -> Code? {
  latest = try @packed.last_where(code => @is_acknowledged.has(code))
  if @is_acknowledged[latest] { latest } else { none }
}

fn Season.lacking(self, code: Code) -> List<Int> {
  @sent[code].messages
    .filter(line => not @arrived.has(line))
    .map(line => Int(message_of(line).part))
}

fn Season.has_baseline(self, code: Code) -> Bool {
  earlier = @sent[code].earlier else return true
  @lacking(earlier).is_empty() and @has_baseline(earlier)
}

// Records travel most urgent first, and each begins with a !. One is lost if any character is.
fn Season.arrived_records(self, code: Code) -> List<Record> {
  var is_whole = List<Bool>()
  for line in @sent[code].messages {
    for char in message_of(line).piece.chars {
      if char == '!' { is_whole.push(true) }
      if not @arrived.has(line) { is_whole[is_whole.size - 1] = false }
    }
  }

  records = @sent[code].kept.records
  expect is_whole.size == records.size
  order = List.filled_by(records.size, at => at).sorted_by(at => records[at].priority.rank)
  var whole = List<Int>()
  for index, position in order {
    if is_whole[index] { whole.push(position) }
  }

  whole.sorted().map(position => records[position])
}

// All that base has to print about a report, in the form that `spelled_out` gives.
fn Season.due(self, code: Code) -> List<Text> {
  if not @has_baseline(code) { return ["# Send this to the convoy:", "FULL {code}"] }
  (sent, lacking) = (@sent[code], @lacking(code))
  var lines = Report { date: sent.kept.date, records: @arrived_records(code) }.lines(@layout)
  total = sent.messages.size
  if not lacking.is_empty() {
    lines.push("# Incomplete: {total - lacking.size} of {total} messages arrived.")
  }

  if sent.left_out.min_by(record => record.priority.rank) is some(most_urgent) {
    lines.push("# Rationed: at least one {most_urgent.priority.name}")
  }

  lines.push("# Send this to the convoy:")
  if lacking.is_empty() { lines.push("ACK {code}") }
  for part in lacking { lines.push("NEED {code} {part}") }
  lines
}

fn parts_asked_for(request: Str) -> List<Int> {
  var parts = List<Int>()
  for span in request.words().list()[2].split(',') {
    ends = span.split('-').map(number => number.to_int() else panic("it's a number"))
    for part in ends[0]..=ends[ends.size - 1] { parts.push(part) }
  }

  parts
}

// Gives each part of a request its own line, and cuts the word on rationing after its priority.
fn spelled_out(line: Str) -> List<Text> {
  words = line.words().list()
  match words {
    ["NEED", code, _] => parts_asked_for(line).map(part => "NEED {code} {part}")
    ["#", "Rationed:", _, _, _, priority, ..] => ["{words[..5].join(" ")} {priority.lower_ascii()}"]
    else => [line]
  }
}

// ## The two ends, checked against the model

// The numbers change every day, so a difference that's applied to the wrong day will show.
fn Season.next_report(edit self, extra: Line) -> Report {
  @days += 1
  var report = report_of("fuel litres={9000 - @days * @days}\nposition lat=-75.{1000 + @days}")
  report.records.extend(report_of("remark note=nothing-more-to-report-today").records)
  report.records.extend(generated_report([extra]).records)
  report.date = time.Date.from_day_number(20_000 + @days / 2)
  report
}

fn Season.pack(
  edit self,
  from: Convoy,
  report: Report,
  ration: Ration?,
  in_full: Bool,
) -> List<Text> {
  @convoys[from] = saved_and_loaded(@convoys[from])
  options = SendOptions { max_messages: ration else max_count, in_full }
  output = send(edit @convoys[from], @layout, as_draft(report), options)
  expect output.lines.all(line => line.size <= @layout.limit)

  var kept = copy report, left_out = List<Record>()
  for line in output.notes.filter_map(note => note.strip_prefix("left out: ")) {
    at = kept.records.find_last_where(record => record.line(@layout) == line)
    left_out.push(kept.records.remove(at else panic("it was written")))
  }

  if ration is none { expect kept == report }
  expect left_out.all(left => kept.records.all(other => other.priority.rank <= left.priority.rank))
  expect output.needs_attention == left_out.any(record => record.priority is :urgent)

  Message { code, heading, .. } = message_of(output.lines[0])
  earlier: Code? = if heading.basis is :report(named) { named } else { none }
  expect earlier == if in_full { none } else { @memories[from].baseline() }
  @memories[from].packed.push_unique(code)
  @sent[code] = Sent { kept, left_out, earlier, messages: output.lines }
  @messages.extend(output.lines)
  output.lines
}

// Checks that base prints just what's due, and returns its replies.
fn Season.deliver(edit self, pasted: [Text]) -> List<Text> {
  @base = saved_and_loaded(@base)
  output = base.receive(edit @base, @layout, pasted.join("\n"))

  waiting = @arrived.map(line => code_of(line)).filter(code => not @has_baseline(code))
  intact = pasted.filter(line => @messages.has(line))
  @arrived.extend(intact)
  codes = Set.of(intact.map(line => code_of(line)) + waiting.filter(code => @has_baseline(code)))
  shown = output.lines.flat_map(line => spelled_out(line)).split_where(line => line.is_empty())
  expect shown.map(lines => lines.join("\n")).filter(text => text != "").sorted()
    == codes.map(code => @due(code).join("\n")).sorted()

  replies = output.lines.filter(line => line.words().list() is ["ACK" | "NEED" | "FULL", ..])
  expect replies.all(line => line.size <= @layout.limit)
  lacks_urgent = codes.any(code => @sent[code].left_out.any(record => record.priority is :urgent))
  expect output.needs_attention
    == (intact.size < pasted.size
      or lacks_urgent
      or replies.any(line => not line.starts_with("ACK")))
  @replies.extend(replies)
  replies
}

// Checks that the convoy sends just the parts that a reply asks for, and returns them.
fn Season.answer(edit self, to: Convoy, reply: Str) -> List<Text> {
  @convoys[to] = saved_and_loaded(@convoys[to])
  output = hear(edit @convoys[to], @layout, reply)
  words = reply.words().list()
  var asked = List<Text>()
  edit memory = @memories[to]
  if memory.packed.find_where(code => "{code}" == words[1]) is some(at) {
    code = memory.packed[at]
    match words[0] {
      "NEED" => asked = parts_asked_for(reply).map(part => @sent[code].messages[part - 1])
      else => memory.is_acknowledged[code] = words[0] == "ACK"
    }
  }

  expect output.lines == asked
  @messages.extend(output.lines)
  output.lines
}

// Base gives the date of a report in place of its ACK's code. That's enough if the convoy has
// packed just one set of messages for that date.
fn Season.radio_call(edit self, to: Convoy, date: time.Date) {
  @convoys[to] = saved_and_loaded(@convoys[to])
  output = hear(edit @convoys[to], @layout, "ACK {date}")
  codes = @memories[to].packed.filter(code => @sent[code].kept.date == date)
  expect output.lines.is_empty() and output.needs_attention == (codes.size != 1)
  if codes is [code] { @memories[to].is_acknowledged[code] = true }
}

// Whatever went before, a working link gets a report through by the second try.
fn Season.good_day(edit self, from: Convoy, extra: Line) {
  report = @next_report(extra)
  for in_full in [false, true] {
    sent = @pack(from, report, none, in_full)
    replies = @deliver(sent.reversed())
    for reply in replies { _ = @answer(from, reply) }
    if replies.has("ACK {code_of(sent[0])}") { return }
    expect not in_full and replies.has("FULL {code_of(sent[0])}")
  }
}

// Loses some of a report's messages, and then sends again whatever base asks for.
fn Season.bad_day(edit self, from: Convoy, report: Report, losses: Int) {
  sent = @pack(from, report, none, false)
  arrived = sent.filter(line => (losses >> ((message_of(line).part - 1) % 16)) % 2 == 0)
  if arrived.is_empty() { return }
  var again = List<Text>()
  for reply in @deliver(arrived) { again.append(@answer(from, reply)) }
  if not again.is_empty() { expect @deliver(again).has("ACK {code_of(sent[0])}") }
}

fn recent(lines: [Text], back: u8) -> Text? {
  if lines.is_empty() { none } else { lines[lines.size - 1 - back % lines.size] }
}

fn Season.play(edit self, step: Step) {
  match step {
    :pack(from, extra, ration) => {
      report = @next_report(extra)
      _ = @pack(from, report, ration, false)
    }
    :deliver(back) => _ = @deliver([recent(@messages, back) else return])
    :damage(back, place) => {
      line = recent(@messages, back) else return
      at = 10 + place % (line.size - 10)
      expect @deliver(["{line[..at]}{line[at + 1..]}"]).is_empty()
    }
    :answer(to, back) => _ = @answer(to, recent(@replies, back) else return)
    :radio_call(to, back) => {
      ack = recent(@replies.filter(reply => reply.starts_with("ACK")), back) else return
      date = @sent[Code.parse(ack[4..]) else panic("it's a code")].kept.date
      @radio_call(to, date)
    }
    :good_day(from, extra) => @good_day(from, extra)
    :bad_day(from, extra, losses) => {
      report = @next_report(extra)
      @bad_day(from, report, losses)
    }
    :convoy_loses_log(which) => {
      @convoys[which] = Logbook(:convoy)
      @memories[which] = Memory {}
    }
    :base_loses_log => {
      @base = Logbook(:base)
      @arrived.clear()
    }
  }
}

test "each end prints just what the model says, and the link always recovers" (
  steps: List<Step>,
  extra: Line,
) {
  var season = Season {}
  season.good_day(0, extra)
  for step in steps { season.play(step) }
  season.good_day(0, extra)
  season.good_day(1, extra)
}

test "in whatever order replies arrive, the one about the latest report decides the baseline" {
  var season = Season {}, codes = List<Code>()
  for day in 1..=3 {
    codes.push(code_of(season.pack(0, report_of("fuel litres={day}"), none, false)[0]))
  }

  for _ in 0..3 {
    _ = season.answer(0, "{each("ACK", "FULL")} {codes[each(0..3)]}")
  }

  _ = season.pack(0, report_of("fuel litres=4"), none, false)
}

test "whichever messages are lost, base shows each record that arrived and asks for the rest" {
  // Two records are alike, one spans three messages, and some end just where a message does.
  report = report_of(
    "remark note=0123456789abcd\nfuel litres=1\nposition\nfuel litres=1\n"
      + "urgent remark note=ice\nremark note=tea\nposition time=06:30"
  )
  for losses in 0..1 << 7 {
    var season = Season { layout: sample_layout(32) }
    season.bad_day(0, report, losses)
    expect season.sent.values()[0].messages.size == 7
  }
}

test "a request that takes several lines brings every missing part" {
  var season = Season { layout: sample_layout(32) }
  season.bad_day(0, report_of("remark note=tea\n".repeat(40)), 0b0110_1010_1010_1101)
  expect season.replies.count(line => line.starts_with("NEED")) > 2
}

fn send_litres(edit log: Logbook, litres: Int) -> Text {
  send(edit log, sample_layout(), draft_of("fuel litres={litres}"), SendOptions {}).lines[0]
}

test "two reports that share a code by chance are never confused" {
  // These two amounts were found by a search.
  var one = Logbook(:convoy), other = Logbook(:convoy), station = Logbook(:base)
  (first, twin) = (send_litres(edit one, 10190), send_litres(edit other, 15154))
  expect code_of(first) == code_of(twin)
  expect send_litres(edit one, 15154) fails Problem { .. }

  _ = base.receive(edit station, sample_layout(), first)
  ignored = base.receive(edit station, sample_layout(), twin)
  expect ignored.lines.is_empty() and ignored.needs_attention

  // Even if the first one's ACK goes to the wrong convoy, base won't accept the result.
  _ = hear(edit other, sample_layout(), "ACK {code_of(first)}")
  next = send_litres(edit other, 15150)
  expect base.receive(edit station, sample_layout(), next).lines
    == ["# Send this to the convoy:", "FULL {code_of(next)}"]
}
