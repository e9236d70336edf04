import ../base
import ../baseline { Baseline }
import ../logbook { Logbook }
import ../message { Message, max_count }
import ../pack { pack }
import ../report { Draft }
import ../samples {
  Line, as_draft, draft_of, generated_report, passed_over, report_of, sample_layout,
}
import ./hear { hear }
import ./send { SendOptions, send }

// ## Stray replies

// A log of two reports, with the code of each and then that of another convoy's.
data Trip { log: Logbook, codes: List<Text>, messages: List<Text> }

// The date of both reports, and then one that has none.
const dates: List<Text> = ["2027-01-08", "2027-01-09"]

fn Trip.new() -> Trip {
  var log = Logbook(:convoy), messages = List<Text>()
  for day in 1..=2 {
    draft = draft_of("fuel litres={day}")
    messages.append(send(edit log, sample_layout(), draft, SendOptions {}).lines)
  }

  Trip { log, codes: log.archive.sets.map((code, _) => "{code}") + ["0a+Z-"], messages }
}

const keywords: List<Text> = ["ACK", "NEED", "FULL"]
const gaps: List<Text> = [" ", "  ", "\t", "\u{a0}", "\r", "\u{b} \u{3000}", "", "_"]

type OneOfThree = Int where 0 <= it < 3
type OneOfTwo = Int where 0 <= it < 2
type Gap = Int where 0 <= it < 8

// Something like a reply. The bits of `small` say which of the keyword's letters are small.
data Mention { keyword: OneOfThree, small: u8?, gap: Gap, name: Name }
type Name = code(OneOfThree) | date(OneOfTwo)
type Scrap = mention(Mention) | numbers | gap(Gap) | line_end | chat(Text) | message

fn Trip.spell(self, scraps: [Scrap]) -> Text {
  var text = ""
  for scrap in scraps {
    match scrap {
      :mention(Mention { keyword, small, gap, name }) => {
        for at, letter in keywords[keyword].bytes {
          is_small = small is some(bits) and (bits >> at) % 2 == 1
          text.push(if is_small { letter.lower_ascii() } else { letter })
        }

        text.add(gaps[gap])
        text.add(match name {
          :code(which) => @codes[which]
          :date(which) => dates[which]
        })
      }
      :numbers => text.add(" 1 ")
      :gap(gap) => text.add(gaps[gap])
      :line_end => text.add("\n")
      :chat(chat) => text.add(chat)
      :message => text.add(@messages[0])
    }
  }

  text
}

// The codes of a line's stray replies, and then their dates. This goes by characters, where the
// program goes by words.
fn Trip.strays(self, line: Str) -> List<Text> {
  var found = List<Text>(), dated = List<Text>()
  for at in 0..line.size {
    keyword =
      keywords.first_where(word => line.bytes[at..].upper_ascii().starts_with(word)) else continue
    if line[at..].starts_with(keyword) and unicode.trim(line[..at]).is_empty() { continue }
    (gap, rest) = unicode.split_prefix_where(line[at + keyword.size..], char => char.is_space())
    if not gap.is_empty() {
      found.extend(@codes[..2].filter(code => rest.starts_with(code)))
      if keyword == "ACK" and rest.starts_with(dates[0]) { dated.push(dates[0]) }
    }
  }

  found + dated
}

// Leaves out all but the reply that a line begins with. A damaged one stays damaged.
fn first_reply(line: Str) -> Text {
  words = unicode.words(line)
  if Reply.parse(words) is some(reply) { return reply.lines(160)[0] }
  if words is ["ACK", day, ..] { return "ACK {day}" }
  if looks_like_reply(words) { "ACK" } else { "" }
}

// The words after a line's reply that have to get a warning.
fn due_a_warning(line: Str, log: Logbook) -> List<Text> {
  words = unicode.words(line).map(word => "{word}")
  if Reply.parse(unicode.words(line)) is some(Reply { request: :need(_), .. }) {
    return words[3..].filter(word => {
      word.chars.any(unicode.is_digit)
        and not word.chars.any(unicode.is_letter)
        and not word.has(':')
    })
  }

  if words.size < 2 or words[0] != "ACK" { return [] }
  sets = log.archive.sets.map((code, parts) => ["{code}", "{parts.heading.date}"].list())
  meant = sets.filter(names => names.has(words[1]))
  others = sets.flat_map(names => names).filter(name => not (meant is [own] and own.has(name)))
  words[2..].filter(word => others.any(name => word.starts_with(name)))
}

test "each stray reply gets a warning and does nothing else, and other chat gets none" (
  scraps: List<Scrap>,
) {
  trip = Trip()
  pasted = "ACK {trip.codes[0]}{each(" ", "\n")}{trip.spell(scraps)}"
  var log = copy trip.log, tidy_log = copy trip.log, warnings = List<Text>()
  output = hear(edit log, sample_layout(), pasted)
  tidy = hear(edit tidy_log, sample_layout(), pasted.lines().map(first_reply).join("\n"))
  var later = List<Text>()
  for index, line in pasted.lines() {
    for word in due_a_warning(line, trip.log) { later.push(passed_over(index + 1, word)) }
    for code in trip.strays(line) {
      warnings.push("line {index + 1}: didn't follow a reply about report {code}")
    }
  }

  expect output.lines == tidy.lines and log.contents() == tidy_log.contents()
  expect output.notes.filter(note => tidy.notes.has(note)) == tidy.notes
  added = output.notes.filter(note => not tidy.notes.has(note))
  expect added.first_items(later.size) == later
  expect added[later.size..].map(note => "{note.cut('.').0}") == warnings
  expect output.needs_attention == (tidy.needs_attention or not added.is_empty())
}

test "base's output holds no stray reply, whatever its records say" (scraps: List<Scrap>) {
  var trip = Trip(), station = Logbook(:base)
  report = generated_report([
    Line { priority: :urgent, content: :remark(trip.spell(scraps)) },
    Line { priority: :routine, content: :remark("ack\u{a0}{trip.codes[0]}") },
    Line { priority: :routine, content: :remark("ack\u{a0}{dates[0]}") },
  ])

  sent = send(edit trip.log, sample_layout(), as_draft(report), SendOptions {}).lines
  arrived = sent[..each(sent.size, max(sent.size - 1, 1))]
  printed = base.receive(edit station, sample_layout(), arrived.join("\n"))
  output = hear(edit trip.log, sample_layout(), (printed.lines + printed.notes).join("\n"))
  expect not output.needs_attention
}

test "a request isn't stray if its code ends in a keyword and its numbers spell a code" {
  var log = Logbook(:convoy), station = Logbook(:base)
  report = report_of("remark note={"x".repeat(90)}")
  layout = sample_layout(32)
  packed = pack(report, layout, Baseline.of_layout(layout), max_count).messages
  for name in ["10-12", "stack"] {
    code = Code.parse(name) else panic("it's a code")
    for message in packed { _ = log.archive.add(Message { ..message, code }) }
  }

  arrived = log.archive.sets.values()[1].messages().filter(sent => sent.part is not 10..=12)
  printed = base.receive(edit station, layout, arrived.map(sent => sent.text()).join("\n")).lines
  expect printed.has("NEED stack 10-12")
  output = hear(edit log, layout, printed.join("\n"))
  expect output.lines.size == 3 and not output.needs_attention
  expect hear(edit log, layout, "ACK stack 10-12").needs_attention
}

// ## Words after a reply

type Later = code(OneOfThree) | date(OneOfThree) | number(u8) | time | chat(Text)

test "the words after a reply change nothing, and each that base may have meant gets a warning" (
  later: List<(Later, Gap)>,
) {
  layout = sample_layout()
  var log = Logbook(:convoy), rest = ""
  for text in ["2027-01-07", "2027-01-08\nfuel", "2027-01-08"] {
    _ = send(edit log, layout, Draft.parse("report {text}", layout), SendOptions {})
  }

  codes = log.archive.sets.keys()
  for (word, gap) in later {
    rest.add(match word {
      :code(which) => "{codes[which]}"
      :date(which) => "2027-01-0{7 + which}"
      :number(number) => "{number}"
      :time => "18:00"
      :chat(chat) => chat.replace("\n", " ")
    })

    rest.add(gaps[gap])
  }

  reply = each("NEED {codes[0]} 1", "ACK {codes[0]}", "ACK {codes[1]}", "ACK 2027-01-07")
  var other = copy log
  (output, alone) = (hear(edit log, layout, "{reply} {rest}"), hear(edit other, layout, reply))
  warnings = due_a_warning("{reply} {rest}", log).map(word => passed_over(1, word))
  expect output.lines == alone.lines and log.contents() == other.contents()
  expect output.notes.filter(note => not note.contains("a reply about")) == alone.notes + warnings
  expect output.needs_attention == (output.notes != alone.notes)
}
