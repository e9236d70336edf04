// What the other tests share: a small layout, generated reports for it, and a few helpers.
import json
import time
import ./layout { Layout, Priority }
import ./logbook { Logbook }
import ./queue { Backlog, Late, Origin, Place }
import ./report { Draft, Report }

pub fn layout_text(limit: Int = 160) -> Text {
  """
    limit {limit}
    record position urgent
      time time
      lat number 4
    record fuel important
      vehicle choice T1 T2
      litres number
    record remark routine
      note text
    """
}

pub fn sample_layout(limit: Int = 160) -> Layout { Layout.parse(layout_text(limit)) }

pub fn draft_of(lines: Str) -> Draft { Draft.parse("report 2027-01-08\n{lines}", sample_layout()) }

pub fn report_of(lines: Str) -> Report { draft_of(lines).report }

// The report as it would be read if it were written just as base prints it.
pub fn as_draft(report: Report, layout: Layout = sample_layout()) -> Draft {
  Draft.parse(report.lines(layout).join("\n"), layout)
}

// Has every record of some reports wait. They're from the days up to 2027-01-07.
pub fn backlog_of(reports: [Report]) -> Backlog {
  var backlog = Backlog {}
  for index, report in reports {
    date = time.Date.from_day_number(report.date.day_number() - reports.size + index)
    for position, record in report.records {
      place = Place { origin: Origin { date, number: 0 }, position }
      backlog.readable.push(Late { place, record })
    }
  }

  backlog
}

pub type Content = position(u8, u16) | fuel(Bool, Int) | odd_fuel(Text) | remark(Text) | empty
pub data Line { priority: Priority, content: Content }

pub fn generated_report(lines: [Line]) -> Report {
  report_of(lines.map(line => "{line.priority.name} {spelled(line.content)}").join("\n"))
}

fn spelled(content: Content) -> Text {
  match content {
    :position(hour, fraction) =>
      "position time={hour.zero_pad(2)}:30 lat=-75.{fraction.zero_pad(4)}"
    :fuel(is_first, litres) => "fuel vehicle={if is_first { "T1" } else { "T2" }} litres={litres}"
    :odd_fuel(litres) => "fuel litres={json.quote(litres)}"
    :remark(note) => "remark note={json.quote(note)}"
    :empty => "position"
  }
}

pub fn saved_and_loaded(log: Logbook) -> Logbook {
  Logbook.parse(log.contents().utf8_lossy(), log.end)
}

// The warning for a word after a reply.
pub fn passed_over(line_number: Int, word: Str) -> Text {
  "line {line_number}: didn't follow '{word}' after the reply. "
    + "If base meant it, paste it in a reply of its own"
}
