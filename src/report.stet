// A day's report, and the text that people write and read it as.
part proofs/report

import json
import scan
import time
import ./field { Value }
import ./layout { Field, Kind, Layout, Priority, is_name }
import ./lines { content_lines, is_kept_whole }
import ./problem { refuse }
import ./proofs/words { first_word, is_word }
import ./reply { could_be_reply }

// `kind` is a position in the layout, and there's a value for each of that kind's fields.
pub data Record { kind: Size, priority: Priority, values: List<Value> }

pub data Report { date: time.Date, records: List<Record> }

// A report as it was read from its text. `written_priorities` has the positions of the records that
// had a priority in front, even if it was the layout's.
pub type Draft { pub readonly report: Report, pub readonly written_priorities: Set<Size> }

pub data RecordLine { record: Record, has_written_priority: Bool }

// Whether each value is what reading its own spelling gives. So a number is never kept as text.
spec fn are_as_read(values: [Value], kind: Kind) -> Bool {
  values.size == kind.fields.size and every index, field in kind.fields {
    values[index] is :blank
      or (field.format.spell(values[index]) is some(text)
        and field.format.read(text) == values[index])
  }
}

pub spec fn Record.is_as_read(self, layout: Layout) -> Bool {
  @kind < layout.kinds.size and are_as_read(@values, layout.kinds[@kind])
}

pub spec fn Report.is_as_read(self, layout: Layout) -> Bool {
  every record in @records { record.is_as_read(layout) }
}

spec fn title(date: time.Date) -> List<u8> { "report " + time.date_text(date) }

pub spec fn Report.is_printed_as(self, lines: [[u8]], layout: Layout) -> Bool {
  lines.size == @records.size + 1
    and lines[0] == title(@date)
    and every index, record in @records { is_line_of(lines[index + 1], record, layout) }
}

pub spec fn Report.has_line(self, line: [u8], layout: Layout) -> Bool {
  opaque

  line == title(@date) or any record in @records { is_line_of(line, record, layout) }
}

const spaces = ascii_set(" \t")
const name_ends = ascii_set("= \t")

pub fn Draft.parse(text: Str, layout: Layout) -> Draft {
  // Whatever is accepted can be packed, restored and printed.
  claim if succeeds {
    every record in result.report.records { record.is_as_read(layout) and record.suits(layout) }
  }

  claim every report: Report {
    if report.is_printed_as(text.lines().map(line => line.bytes), layout)
        and report.is_as_read(layout) {
      succeeds and result.report == report
    }
  }

  spec all = text.lines().map(line => line.bytes)
  lines = content_lines(text)
  prove every report: Report {
    if report.is_printed_as(all, layout) {
      lines.size == all.size and every index, line in lines { line.text.bytes == all[index] }
    }
  } by {
    printed_lines_are_kept_whole(report, all, layout)
  }

  first = lines.first() else refuse("it's empty")
  date = parse_title(first.text) catch problem { first.blame(problem) }
  var records = List<Record>(), written_priorities = Set<Size>()
  for index, line in lines[1..] {
    invariant every report: Report {
      if report.is_printed_as(all, layout) and report.is_as_read(layout) {
        records == report.records[..index]
      }
    }

    parsed = parse_record(line.text, layout) catch problem { line.blame(problem) }
    if parsed.has_written_priority { written_priorities.add(index) }
    records.push(parsed.record)
  }

  Draft { report: Report { date, records }, written_priorities }
}

fn parse_title(line: Str) -> time.Date {
  claim every date: time.Date {
    if line.bytes == title(date) { succeeds and result == date }
  }

  prove every date: time.Date {
    if line.bytes == title(date) {
      line.word_list() == ["report", time.date_text(date)]
        and time.parsed_date(time.date_text(date)) == date
    }
  } by {
    title_reads_back(date)
  }

  if line.words().list() is ["report", day] and time.Date.parse(day) is some(date) { return date }
  refuse("expected a first line such as 'report 2027-01-08'")
}

pub fn parse_record(line: Str, layout: Layout) -> RecordLine {
  claim if succeeds { result.record.is_as_read(layout) }
  claim every record: Record {
    if is_line_of(line, record, layout) and record.is_as_read(layout) {
      succeeds and result.record == record
    }
  }

  prove every record: Record {
    if is_line_of(line, record, layout) and record.is_as_read(layout) {
      begins_with_names(line, record, layout)
    }
  } by {
    line_begins_with_names(line, record, layout)
  }

  var input = scan.new(line)
  var name = next_word(edit input)
  priority = Priority.from_name(name)
  if priority is not none { name = next_word(edit input) }

  index = layout.kinds.find_where(kind => kind.name == name)
    else refuse("the layout has no record called '{name}'")
  kind = layout.kinds[index]
  values = parse_values(edit input, kind)
  record = Record { kind: index, priority: priority else kind.priority, values }
  RecordLine { record, has_written_priority: priority is not none }
}

pub fn is_record(line: Str, layout: Layout) -> Bool {
  _ = parse_record(line.trim(), layout) catch _ { return false }
  true
}

fn parse_values(edit input: scan.Scanner, kind: Kind) -> List<Value> {
  claim if succeeds { are_as_read(result, kind) }

  claim every written: List<Value> {
    if is_rest_of(old input.rest, written, kind, 0) { succeeds and result == written }
  }

  var values = List.filled(kind.fields.size, Value.blank)
  spec var first = 0
  while not input.is_at_end() {
    invariant are_as_read(values, kind) and 0 <= first <= values.size
    invariant every written: List<Value> {
      if is_rest_of(old input.rest, written, kind, 0) {
        is_rest_of(input.rest, written, kind, first) and are_read_up_to(values, written, first)
      }
    }

    spec rest = input.rest
    prove every written: List<Value> {
      if is_rest_of(old input.rest, written, kind, 0) {
        kind.is_well_named() and is_at_field(rest, written, kind, next_given(written, first))
      }
    } by {
      next_field_comes_next(rest, written, kind, first)
    }

    name = input.eat_until_one_of(name_ends)
    prove every written: List<Value> {
      if is_rest_of(old input.rest, written, kind, 0) {
        name == kind.fields[next_given(written, first)].name
          and input.rest.bytes == rest.bytes[name.size..]
      }
    }

    if not input.eat("=") {
      refuse("expected = after '{name}' (a value with spaces needs double quotes)")
    }

    index = kind.fields.find_where(field => field.name == name)
      else refuse("'{kind.name}' has no field called '{name}'")
    if values[index] is not :blank { refuse("'{name}' is given twice") }
    values[index] = kind.fields[index].format.read(next_value(edit input))
    spec first = index + 1
  }

  prove every written: List<Value> {
    if is_rest_of(old input.rest, written, kind, 0) { values == written }
  } by {
    next_field_comes_next(input.rest, written, kind, first)
  }

  values
}

fn next_word(edit input: scan.Scanner) -> Text {
  claim every token: List<u8> {
    if (token.is_empty() or is_word(token)) and starts_with_token(old input.rest, token) {
      result.bytes == token and input.rest.bytes == unindented((old input.rest.bytes)[token.size..])
    }
  }

  word = "{input.eat_until_one_of(spaces)}"
  input.skip_while(spaces)
  word
}

// A value is one word, or a string as in JSON.
fn next_value(edit input: scan.Scanner) -> Text {
  claim every token: List<u8> {
    every value: Text {
      if stands_for(token, value) and starts_with_token(old input.rest, token) {
        succeeds
          and result == value
          and input.rest.bytes == unindented((old input.rest.bytes)[token.size..])
      }
    }
  }

  if not input.rest.starts_with("\"") { return next_word(edit input) }
  prove every token: List<u8> {
    if quote_end(token, 1) == token.size and input.rest.bytes.starts_with(token) {
      quote_end(input.rest, 1) == token.size
    }
  } by {
    quote_ends_alike(token, input.rest, 1)
  }

  quoted = input.rest[..quoted_size(input.rest) else refuse("a quote isn't closed")]
  _ = input.eat(quoted)
  value =
    json.try_decode<Text>(quoted) else refuse(`in quotes, write a backslash as \\ and a tab as \t`)
  if json.has_lone_surrogate(quoted) { refuse(`a \u escape gives only half a character`) }
  if next_word(edit input) != "" { refuse("expected a space after the closing quote") }
  value
}

// Finds the end of the quotes that the text begins with.
fn quoted_size(text: [u8]) -> Size? {
  claim result == quote_end(text, 1)

  var at = 1
  while text.get(at) is some(char) {
    if char == '"' { return at + 1 }
    at += if char == '\\' { 2 } else { 1 }
  }

  none
}

// Whether the layout has a spelling for everything in the record.
pub fn Record.suits(self, layout: Layout) -> Bool {
  kind = layout.kinds.get(@kind) else return false
  @values.size == kind.fields.size and every index, value in @values {
    value is :blank or kind.fields[index].format.spell(value) is not none
  }
}

// Each record has to suit the layout.
pub fn Report.lines(self, layout: Layout) -> List<Text> {
  claim @is_printed_as(result.map(line => line.bytes), layout)
  claim every line in result { not could_be_reply(line) }
  claim every line in result { @has_line(line, layout) }

  var lines: List<Text> = ["report {@date}"]
  for record in @records { lines.push(record.line(layout)) }

  lines
}

pub fn Record.line(self, layout: Layout) -> Text {
  claim is_line_of(result, self, layout) and not could_be_reply(result)

  kind = layout.kinds[@kind]
  var line = if @priority == kind.priority { "{kind.name}" } else { "{@priority.name} {kind.name}" }
  spec whole = line.bytes + fields_chars(@values, kind, 0)
  for index, field in kind.fields {
    invariant index <= @values.size and line.bytes + fields_chars(@values, kind, index) == whole

    if @values[index] is :blank { continue }
    spelling = field.format.spell(@values[index]) else panic("the record suits the layout")
    line.add(" {field.name}={quote_if_needed(spelling)}")
  }

  line
}

fn quote_if_needed(value: Str) -> Text {
  claim stands_for(result, value)

  needs_quotes =
    value.is_empty() or value.chars.any(char => char is ' ' | '"' or char.is_unsafe_to_print())
  if not needs_quotes { return value }

  // JSON leaves some characters alone that could control the terminal at base.
  var quoted = ""
  for char in json.quote(value).chars {
    if char.is_unsafe_to_print() { quoted.add(json_escape(char)) } else { quoted.push_char(char) }
  }

  // No proof reaches into JSON's escapes, so this is checked as it runs.
  reads_back = quoted.starts_with("\"")
    and quoted_size(quoted) == quoted.size
    and not quoted.has('\n')
    and json.try_decode<Text>(quoted) == value
    and not json.has_lone_surrogate(quoted)
  if not reads_back { panic("a quoted value reads back") }
  quoted
}

fn json_escape(char: Char) -> Text {
  if Int(char) <= 0xffff { return "\\u{Int(char).hex(4)}" }
  offset = Int(char) - 0x1_0000
  "\\u{(0xd800 + offset / 1024).hex(4)}\\u{(0xdc00 + offset % 1024).hex(4)}"
}

// Points out the values that aren't in their field's format, since they may be slips.
pub fn Report.warnings(self, layout: Layout) -> List<Text> {
  var warnings = List<Text>()
  for record in @records {
    kind = layout.kinds[record.kind]
    for index, field in kind.fields {
      if record.values[index] is :text(text) and field.format is not :text {
        written = "{kind.name} {field.name}={quote_if_needed(text)}"
        warnings.push("{written} isn't {field.format.description()}, so it's kept as text")
      }
    }
  }

  warnings
}

// A report that was read from a file is the same report when it's printed and read again.
pub proof fn printed_report_reads_back(report: Report, layout: Layout, printed: Str) {
  require report.is_as_read(layout)
  claim if report.lines(layout) returns lines {
    if printed.bytes == with_line_ends(lines.map(line => line.bytes)) {
      Draft.parse(printed, layout).report == report
    }
  }

  if report.lines(layout) returns lines {
    all = lines.map(line => line.bytes)
    if printed.bytes == with_line_ends(all) {
      printed_lines_are_kept_whole(report, all, layout)
      lines_are_found_again(all)
    }
  }
}

spec fn with_line_ends(lines: [[u8]]) -> List<u8> { lines.flat_map(line => line + "\n") }
