// Why a printed report reads back.
part of report

// ## A value

// Where the quotes end, if they're open at `at`.
spec fn quote_end(text: [u8], at: Int) -> Int? {
  decreases text.size - at
  claim if result is some(end) { at < end <= text.size and text[end - 1] == '"' }

  char = try text.get(at)
  if char == '"' {
    at + 1
  } else {
    quote_end(text, at + if char == '\\' { 2 } else { 1 })
  }
}

proof fn quote_ends_alike(token: [u8], text: [u8], at: Int) {
  require text.starts_with(token) and quote_end(token, at) is not none
  decreases token.size - at
  claim quote_end(text, at) == quote_end(token, at)

  if token[at] != '"' {
    quote_ends_alike(token, text, at + if token[at] == '\\' { 2 } else { 1 })
  }
}

// A token is a value as it's written, with any quotes.
spec fn stands_for(token: [u8], value: Text) -> Bool {
  if token.starts_with("\"") {
    quote_end(token, 1) == token.size
      and not token.has('\n')
      and json.means(token, value)
      and token.size <= 1 << 48
      and not json.has_lone_surrogate(token)
  } else {
    is_word(token) and token == value.bytes
  }
}

// Whether the text is the token alone, or goes on with one space and then something else.
spec fn starts_with_token(text: [u8], token: [u8]) -> Bool {
  text.starts_with(token) and is_spaced(text[token.size..])
}

spec fn is_spaced(rest: [u8]) -> Bool {
  rest.is_empty() or (rest.size >= 2 and rest[0] == ' ' and rest[1] is not ' ' | '\t')
}

spec fn unindented(rest: [u8]) -> [u8] {
  if rest.is_empty() { rest } else { rest[1..] }
}

// ## A record

spec fn text_of(field: Field, value: Value) -> Text { field.format.spell(value) else "" }

spec fn token_of(field: Field, value: Value) -> List<u8> {
  quote_if_needed(text_of(field, value)).bytes
}

spec fn has_token(field: Field, value: Value) -> Bool {
  value is :blank or stands_for(token_of(field, value), text_of(field, value))
}

spec fn have_tokens(values: [Value], kind: Kind) -> Bool {
  values.size >= kind.fields.size
    and every index, field in kind.fields { has_token(field, values[index]) }
}

// The fields from `first` on, each after a space.
spec fn fields_chars(values: [Value], kind: Kind, first: Int) -> List<u8> {
  decreases kind.fields.size - first

  field = kind.fields.get(first) else return []
  value = values.get(first) else return []
  rest = fields_chars(values, kind, first + 1)
  if value is :blank { rest } else { " " + field.name + "=" + token_of(field, value) + rest }
}

// The first field from `first` on that isn't blank.
spec fn next_given(values: [Value], first: Int) -> Int {
  require 0 <= first <= values.size
  decreases values.size - first
  claim first <= result <= values.size and (result == values.size or values[result] is not :blank)
  claim every index in first..result { values[index] is :blank }

  if first < values.size and values[first] is :blank {
    next_given(values, first + 1)
  } else {
    first
  }
}

proof fn blanks_are_skipped(values: [Value], kind: Kind, first: Int) {
  require kind.is_well_named() and 0 <= first <= values.size and values.size == kind.fields.size
  decreases values.size - first

  spec (chars, next) = (fields_chars(values, kind, first), next_given(values, first))
  claim is_spaced(chars) and chars.is_empty() == (next == values.size)
  claim if next < values.size {
    chars
      == " "
        + kind.fields[next].name
        + "="
        + token_of(kind.fields[next], values[next])
        + fields_chars(values, kind, next + 1)
  }

  if next > first { blanks_are_skipped(values, kind, first + 1) }
}

// Whether the text is what's left of a record's line, once the fields before `first` are read.
spec fn is_rest_of(text: [u8], values: [Value], kind: Kind, first: Int) -> Bool {
  opaque

  kind.is_well_named()
    and are_as_read(values, kind)
    and have_tokens(values, kind)
    and 0 <= first <= values.size
    and text == unindented(fields_chars(values, kind, first))
}

// Whether the text begins with the field at `index`, and the record's other fields follow.
spec fn is_at_field(text: [u8], values: [Value], kind: Kind, index: Int) -> Bool {
  field = kind.fields.get(index) else return false
  value = values.get(index) else return false
  (token, start) = (token_of(field, value), field.name + "=")
  is_name(field.name)
    and text.starts_with(start)
    and starts_with_token(text[start.size..], token)
    and stands_for(token, text_of(field, value))
    and field.format.read(text_of(field, value)) == value
    and is_rest_of(unindented(text[start.size..][token.size..]), values, kind, index + 1)
}

proof fn next_field_comes_next(text: [u8], values: [Value], kind: Kind, first: Int) {
  require is_rest_of(text, values, kind, first)
  claim kind.is_well_named() and 0 <= first <= values.size and values.size == kind.fields.size
  claim text.is_empty() == (next_given(values, first) == values.size)
  claim text.is_empty() or is_at_field(text, values, kind, next_given(values, first))

  next = next_given(values, first)
  if next < values.size { blanks_are_skipped(values, kind, next + 1) }
}

// Whether the line is the record, as it's printed.
pub spec fn is_line_of(line: [u8], record: Record, layout: Layout) -> Bool {
  opaque

  kind = layout.kinds.get(record.kind) else return false
  bare = kind.name + fields_chars(record.values, kind, 0)
  have_tokens(record.values, kind)
    and line
      == if record.priority == kind.priority { bare } else { record.priority.name + " " + bare }
}

spec fn begins_with_names(line: [u8], record: Record, layout: Layout) -> Bool {
  kind = layout.kinds.get(record.kind) else return false
  prefix = record.priority.name.bytes
  has_prefix = record.priority != kind.priority
  if has_prefix and not (is_word(prefix) and starts_with_token(line, prefix)) { return false }
  bare = if has_prefix { unindented(line[prefix.size..]) } else { line }
  kind.is_well_named()
    and starts_with_token(bare, kind.name)
    and is_rest_of(unindented(bare[kind.name.size..]), record.values, kind, 0)
}

proof fn line_begins_with_names(line: [u8], record: Record, layout: Layout) {
  require is_line_of(line, record, layout) and record.is_as_read(layout)
  claim begins_with_names(line, record, layout)

  (kind, prefix) = (layout.kinds[record.kind], record.priority.name.bytes)
  blanks_are_skipped(record.values, kind, 0)
}

spec fn are_read_up_to(values: [Value], written: [Value], first: Int) -> Bool {
  values.size == written.size and every index, value in values {
    value == if index < first { written[index] } else { :blank }
  }
}

// ## A report

proof fn title_reads_back(date: time.Date) {
  claim title(date).word_list() == ["report", time.date_text(date)]
  claim time.parsed_date(time.date_text(date)) == date
  claim is_kept_whole(title(date))

  time.date_text_round_trip(date, [])
  prove is_word(time.date_text(date))

  first_word("report", time.date_text(date))
  first_word(time.date_text(date), [])
}

proof fn fields_end_well(values: [Value], kind: Kind, first: Int) {
  require kind.is_well_named() and have_tokens(values, kind) and first >= 0
  decreases kind.fields.size - first

  spec chars = fields_chars(values, kind, first)
  claim not chars.has('\n') and (chars.is_empty() or is_word(chars[chars.size - 1..]))

  if first < kind.fields.size { fields_end_well(values, kind, first + 1) }
}

proof fn printed_lines_are_kept_whole(report: Report, lines: [[u8]], layout: Layout) {
  require report.is_printed_as(lines, layout)
  claim every line in lines { is_kept_whole(line) }

  prove every index in 1..lines.size { is_kept_whole(lines[index]) } by {
    record = report.records[index - 1]
    fields_end_well(record.values, layout.kinds[record.kind], 0)
  }
}

proof fn lines_are_found_again(lines: [[u8]]) {
  require every line in lines { is_kept_whole(line) }
  claim with_line_ends(lines).line_list() == lines

  if lines.first() is some(first) {
    lines_are_found_again(lines[1..])
    prove lines == [first] + lines[1..]
  }
}
