// Two convoys and one base, over a link that loses, repeats, reorders and damages what it carries.
import time
import ./base
import ./code { Code }
import ./convoy
import ./logbook { End, Logbook }
import ./message { Message, max_count }
import ./problem { Problem }
import ./reply { Reply }
import ./report { Report }
import ./samples { Line, generated_report, report_of, sample_layout }

const limit = 60

type Convoy = Int where 0 <= it <= 1
type Ration = Int where 1 <= it <= 3

// A number picks a message or a reply, counting back from the latest.
type Step =
  | pack(Convoy, Line, Ration?)
  | deliver(u8)
  | damage(u8, u8)
  | answer(Convoy, u8)
  | good_day(Convoy, Line)
  | convoy_loses_log(Convoy)
  | base_loses_log

type Season {
  convoys: List<Logbook> = [Logbook(:convoy), Logbook(:convoy)],
  base: Logbook = Logbook(:base),
  messages: List<Text> = [],
  replies: List<Text> = [],
  days: Int = 0,

  // The lines that each report was written with, less those that the convoy was told were left out.
  written: Map<Code, List<Text>> = Map(),
}

fn saved_and_loaded(log: Logbook) -> Logbook { Logbook.parse(log.contents().utf8_lossy(), log.end) }

fn code_of(line: Str) -> Code { (Message.parse(line) else panic("it's a message")).code }

// The numbers change every day, so a difference that's applied to the wrong day will show.
fn Season.next_report(edit self, extra: Line) -> Report {
  @days += 1
  var report = report_of("fuel litres={9000 - @days * @days}\nposition lat=-75.{1000 + @days}")
  report.records.extend(report_of("remark note=nothing-more-to-report-today").records)
  report.records.extend(generated_report([extra]).records)
  report.date = time.Date.from_day_number(20_000 + @days / 2)
  report
}

fn Season.pack(
  edit self,
  from: Convoy,
  report: Report,
  ration: Ration?,
  in_full: Bool,
) -> List<Text> {
  layout = sample_layout(limit)
  @convoys[from] = saved_and_loaded(@convoys[from])
  output = convoy.send(edit @convoys[from], layout, report, ration else max_count, in_full)
  expect output.lines.all(line => line.size <= limit)
  kept = report.lines(layout).filter(line => not output.notes.has("left out: {line}"))
  if ration is none { expect kept == report.lines(layout) }
  @written[code_of(output.lines[0])] = kept
  @messages.extend(output.lines)
  output.lines
}

// Checks all that base prints against what was written, and returns its replies.
fn Season.deliver(edit self, pasted: Str) -> List<Text> {
  @base = saved_and_loaded(@base)
  output = base.receive(edit @base, sample_layout(limit), pasted)
  var shown = List<Text>(), replies = List<Text>()
  for line in output.lines {
    reply = Reply.parse(line.words().list()) else {
      if not line.is_empty() and not line.starts_with("#") { shown.push(line) }
      continue
    }

    match reply.request {
      :ack => expect shown == @written[reply.code]
      :need(_) => expect shown.all(record => @written[reply.code].has(record))
      :full => expect shown.is_empty()
    }

    shown.clear()
    replies.push(line)
  }

  expect shown.is_empty()
  @replies.extend(replies)
  replies
}

fn Season.answer(edit self, to: Convoy, reply: Str) {
  output = convoy.hear(edit @convoys[to], sample_layout(limit), reply)
  expect output.lines.all(line => @messages.has(line))
  @messages.extend(output.lines)
}

// Whatever went before, a working link gets a report through by the second try.
fn Season.good_day(edit self, from: Convoy, extra: Line) {
  report = @next_report(extra)
  for in_full in [false, true] {
    sent = @pack(from, report, none, in_full)
    replies = @deliver(sent.reversed().join("\n"))
    for reply in replies { @answer(from, reply) }
    if replies.has("ACK {code_of(sent[0])}") { return }
    expect not in_full and replies.has("FULL {code_of(sent[0])}")
  }
}

fn recent(lines: [Text], back: u8) -> Text? {
  if lines.is_empty() { none } else { lines[lines.size - 1 - back % lines.size] }
}

fn Season.play(edit self, step: Step) {
  match step {
    :pack(from, extra, ration) => {
      report = @next_report(extra)
      _ = @pack(from, report, ration, false)
    }
    :deliver(back) => _ = @deliver(recent(@messages, back) else return)
    :damage(back, place) => {
      line = recent(@messages, back) else return
      at = 10 + place % (line.size - 10)
      expect @deliver("{line[..at]}{line[at + 1..]}").is_empty()
    }
    :answer(to, back) => @answer(to, recent(@replies, back) else return)
    :good_day(from, extra) => @good_day(from, extra)
    :convoy_loses_log(which) => @convoys[which] = Logbook(:convoy)
    :base_loses_log => @base = Logbook(:base)
  }
}

test "base only prints what a convoy wrote, and the link always recovers" (
  steps: List<Step>,
  extra: Line,
) {
  var season = Season {}
  season.good_day(0, extra)
  for step in steps { season.play(step) }
  season.good_day(0, extra)
  season.good_day(1, extra)
}

fn send_litres(edit log: Logbook, litres: Int) -> Text {
  convoy.send(
    edit log,
    sample_layout(),
    report_of("fuel litres={litres}"),
    max_count,
    false,
  ).lines[0]
}

test "two reports that share a code by chance are never confused" {
  // These two amounts were found by a search.
  var one = Logbook(:convoy), other = Logbook(:convoy), station = Logbook(:base)
  (first, twin) = (send_litres(edit one, 10190), send_litres(edit other, 15154))
  expect code_of(first) == code_of(twin)
  expect send_litres(edit one, 15154) fails Problem { .. }

  _ = base.receive(edit station, sample_layout(), first)
  ignored = base.receive(edit station, sample_layout(), twin)
  expect ignored.lines.is_empty() and ignored.needs_attention

  // Even if the first one's ACK goes to the wrong convoy, base won't accept the result.
  _ = convoy.hear(edit other, sample_layout(), "ACK {code_of(first)}")
  next = send_litres(edit other, 15150)
  expect base.receive(edit station, sample_layout(), next).lines
    == ["# Send this to the convoy:", "FULL {code_of(next)}"]
}
