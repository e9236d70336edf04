// Base's end of the link.
import unicode
import ./code { Code }
import ./layout { Layout, Priority }
import ./logbook { Logbook }
import ./message { Message, looks_like_message }
import ./output { Output }
import ./parts { Parts }
import ./problem { refuse }
import ./reply { Reply, Request }
import ./report { Record, Report }
import ./unpack { Outcome }

// Keeps the pasted messages, and prints each report that they belong to or have made readable.
pub fn receive(edit log: Logbook, layout: Layout, pasted: Str) -> Output {
  var output = Output {}
  before = log.archive.rebuild(layout)
  named = keep_messages(edit log, pasted, edit output)
  if named.is_empty() and not output.needs_attention { refuse("there's no message in the input") }

  outcomes = log.archive.rebuild(layout)
  for code in outcomes.keys().sorted_by(code => log.archive.reports[code].heading.date) {
    has_gained_baseline =
      before.get(code) is some(:no_baseline) and outcomes[code] is not :no_baseline
    if named.has(code) or has_gained_baseline {
      show(log.archive.reports[code], outcomes[code], layout, edit output)
    }
  }

  output
}

// Returns the codes of the reports that the good messages belong to.
fn keep_messages(edit log: Logbook, pasted: Str, edit output: Output) -> Set<Code> {
  var named = Set<Code>(), skipped_lines = List<Text>()
  for index, line in pasted.lines() {
    words = unicode.words(line).filter(word => looks_like_message(word))
    if words.is_empty() and not line.is_blank() { skipped_lines.push("{index + 1}") }
    for word in words {
      message = Message.parse(word) else {
        output.warn("line {index + 1}: ignored a damaged message")
        continue
      }

      if log.archive.add(message) is :conflict {
        output.warn("line {index + 1}: ignored a message that contradicts report {message.code}")
      } else {
        named.add(message.code)
      }
    }
  }

  if not skipped_lines.is_empty() {
    output.notes.push("lines with no message: {skipped_lines.join(", ")}")
  }

  named
}

fn show(parts: Parts, outcome: Outcome, layout: Layout, edit output: Output) {
  if not output.lines.is_empty() { output.lines.push("") }
  if outcome is :whole(records, _) | :partial(records) {
    output.lines.append(report_lines(parts, records, layout))
  }

  if trouble(outcome) is some(reason) {
    output.warn("report {parts.code} of {parts.heading.date} {reason}")
  }

  if request_for(parts, outcome) is some(request) {
    output.lines.push("# Send this to the convoy:")
    output.lines.append(Reply { code: parts.code, request }.lines(layout.limit))
  }
}

fn report_lines(parts: Parts, records: [Record], layout: Layout) -> List<Text> {
  var lines = Report { date: parts.heading.date, records }.lines(layout)
  if not parts.is_complete() {
    lines.push("# Incomplete: {parts.count()} of {parts.heading.total} messages arrived.")
  }

  if parts.heading.left_out is some(priority) { lines.push("# Rationed: {rationing(priority)}.") }
  lines
}

fn request_for(parts: Parts, outcome: Outcome) -> Request? {
  // Base acknowledges a report when it has rebuilt the whole of it, and at no other time.
  claim (result is some(:ack)) == (outcome is :whole(_, _))

  match outcome {
    :whole(_, _) => :ack
    :partial(_) => :need(parts.missing())
    :no_baseline | :inconsistent => :full
    :other_layout => none  // Sending it again wouldn't help.
  }
}

table trouble(outcome: Outcome) -> Str? {
  :whole(_, _)  => none
  :partial(_)   => "is incomplete"
  :no_baseline  => "can't be read without an earlier report that this log lacks"
  :other_layout => "was packed with a different layout"
  :inconsistent => "doesn't match its code, so delete its lines from the log"
}

table rationing(most_urgent_left_out: Priority) -> Str {
  :urgent    => "at least one URGENT record was left out, and any less urgent ones"
  :important => "at least one important record was left out, and any routine ones"
  :routine   => "at least one routine record was left out"
}
