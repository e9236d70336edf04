// Shortens a record by spelling only how it differs from a model, which both ends already have.
//
// The spelling is the record's position in its report, then its model and priority as one number,
// and then each value up to the last that differs from the model's.
import ./field { Number, Value }
import ./layout { Layout, Priority }
import ./report { Record }
import ./wire { Malformed, Reader, number_chars, put_number, put_text, record_mark, text_chars }

// Records are sent by priority, so each carries the position that it had in the report.
pub data Entry { position: Int, record: Record }

// A blank record of each kind, in the layout's order, followed by an earlier report's records.
// A blank doesn't take its kind's priority, since the two ends needn't agree on that.
pub fn models_of(layout: Layout, earlier: [Record]) -> List<Record> {
  claim result.size == layout.kinds.size + earlier.size and result[layout.kinds.size..] == earlier

  var models = List<Record>()
  for index, kind in layout.kinds {
    values = List.filled(kind.fields.size, Value.blank)
    models.push(Record { kind: index, priority: :routine, values })
  }

  models.extend(earlier)
  models
}

// ## A value

// A value begins with one of these, or with `first_change` plus the zigzag of a number's change.
const unchanged = 0
const now_blank = 1
const now_text = 2
const first_change = 3

// What a number's change is counted from.
fn starting_number(model: Value) -> Number {
  if model is :number(number) { number } else { 0 }
}

spec fn value_chars(value: Value, model: Value) -> List<u8> {
  claim result.size >= 1 and not result.has(record_mark)

  if value == model { return number_chars(unchanged) }
  match value {
    :blank => number_chars(now_blank)
    :text(text) => number_chars(now_text) + text_chars(text)
    :number(number) => number_chars(first_change + wire.zigzag(number - starting_number(model)))
  }
}

fn put_value(edit out: List<u8>, value: Value, model: Value) {
  claim out == old out + value_chars(value, model)

  if value == model { return put_number(edit out, unchanged) }
  match value {
    :blank => put_number(edit out, now_blank)
    :text(text) => {
      put_number(edit out, now_text)
      put_text(edit out, text)
    }
    :number(number) =>
      put_number(edit out, first_change + wire.zigzag(number - starting_number(model)))
  }
}

fn read_value(edit input: Reader, model: Value) -> Value {
  claim every value: Value {
    if (old input.rest).starts_with(value_chars(value, model)) {
      succeeds and result == value and old input.rest == value_chars(value, model) + input.rest
    }
  }

  start = input.number()
  if start == unchanged { return model }
  if start == now_blank { return :blank }
  if start == now_text { return :text(input.text()) }
  :number(
    Number.of(starting_number(model) + wire.unzigzag(start - first_change)) else fail Malformed {}
  )
}

// ## A record's values

// The spelling of the first `count` values.
spec fn values_chars(values: [Value], model: [Value], count: Int) -> List<u8> {
  require count <= values.size and count <= model.size
  claim not result.has(record_mark)

  if count <= 0 { return [] }
  values_chars(values, model, count - 1) + value_chars(values[count - 1], model[count - 1])
}

proof fn fewer_values_come_first(values: [Value], model: [Value], fewer: Int, count: Int) {
  require 0 <= fewer <= count and count <= values.size and count <= model.size
  claim values_chars(values, model, count).starts_with(values_chars(values, model, fewer))

  if fewer < count { fewer_values_come_first(values, model, fewer, count - 1) }
}

// How many values have to be spelled, since those after them are the model's.
fn count_to_spell(values: [Value], model: [Value]) -> Size {
  require values.size == model.size
  claim result <= values.size and values[result..] == model[result..]

  for index in reverse 0..values.size {
    if values[index] != model[index] { return index + 1 }
  }

  0
}

spec fn changes_chars(values: [Value], model: [Value]) -> List<u8> {
  require values.size == model.size and values.size <= 1 << 48

  values_chars(values, model, count_to_spell(values, model))
}

fn put_values(edit out: List<u8>, values: [Value], model: [Value]) {
  require values.size == model.size
  claim out == old out + changes_chars(values, model)

  for index in 0..count_to_spell(values, model) {
    invariant out == old out + values_chars(values, model, index)

    put_value(edit out, values[index], model[index])
  }
}

fn read_values(chars: [u8], model: [Value]) -> List<Value> {
  claim every values: List<Value> {
    if values.size == model.size and chars == changes_chars(values, model) {
      succeeds and result == values
    }
  }

  var input = Reader { rest: chars }, found = List<Value>()
  while not input.rest.is_empty() {
    invariant every values: List<Value> {
      if values.size == model.size and chars == changes_chars(values, model) {
        found.size <= count_to_spell(values, model)
          and found == values[..found.size]
          and chars == values_chars(values, model, found.size) + input.rest
      }
    }

    prove every values: List<Value> {
      if values.size == model.size and chars == changes_chars(values, model) {
        found.size < count_to_spell(values, model)
          and input.rest.starts_with(value_chars(values[found.size], model[found.size]))
      }
    } by {
      fewer_values_come_first(values, model, found.size + 1, count_to_spell(values, model))
    }

    if found.size == model.size { fail Malformed {} }
    found.push(read_value(edit input, model[found.size]))
  }

  prove every values: List<Value> {
    if values.size == model.size and chars == changes_chars(values, model) {
      found.size == count_to_spell(values, model)
    }
  } by {
    if found.size < count_to_spell(values, model) {
      fewer_values_come_first(values, model, found.size + 1, count_to_spell(values, model))
    }
  }

  found.extend(model[found.size..])
  found
}

// ## A record

fn is_model_for(model: Record, record: Record) -> Bool {
  model.kind == record.kind and model.values.size == record.values.size
}

spec fn spells_from(chars: [u8], entry: Entry, models: [Record], model: Int) -> Bool {
  0 <= model < models.size
    and is_model_for(models[model], entry.record)
    and entry.position >= 0
    and chars
      == number_chars(entry.position)
        + number_chars(model * Priority.all.size + entry.record.priority.rank)
        + changes_chars(entry.record.values, models[model].values)
}

// Whether the characters spell the entry, from any of the models.
pub spec fn spells(chars: [u8], entry: Entry, models: [Record]) -> Bool {
  opaque

  claim if result { not chars.has(record_mark) }
  claim if result {
    chars.first() != wire.all_tag and chars.first() != wire.more_tag
  }

  any model in 0..models.size { spells_from(chars, entry, models, model) }
}

fn encode(position: Size, record: Record, models: [Record], model: Size) -> List<u8> {
  require model < models.size and is_model_for(models[model], record)
  claim decode(result, models) == Entry { position, record }
  claim spells(result, Entry { position, record }, models)
  claim not result.has(record_mark)

  var out = List<u8>()
  put_number(edit out, position)
  put_number(edit out, model * Priority.all.size + record.priority.rank)
  put_values(edit out, record.values, models[model].values)
  out
}

pub fn decode(chars: [u8], models: [Record]) -> Entry {
  claim every entry: Entry {
    if spells(chars, entry, models) { succeeds and result == entry }
  }

  var input = Reader { rest: chars }
  position = input.number()
  model_and_priority = input.number()
  model = models.get(model_and_priority / Priority.all.size) else fail Malformed {}
  priority = Priority.all[model_and_priority % Priority.all.size]
  values = read_values(input.rest, model.values)
  Entry { position, record: Record { kind: model.kind, priority, values } }
}

// Reads just the position, which needs no models.
pub fn position_of(spelling: [u8]) -> Size? {
  var input = Reader { rest: spelling }
  Size.of(input.number() catch _ { return none })
}

// Spells a record with no model, for a fingerprint.
pub fn encode_in_full(record: Record) -> List<u8> {
  var out = List<u8>()
  put_number(edit out, record.kind)
  put_number(edit out, record.priority.rank)
  for value in record.values { put_value(edit out, value, :blank) }
  out
}

// ## A report's records

// The nth record of a kind tries the earlier ones that are this near to the nth. That's all of
// them on an ordinary day, and it keeps the time for a huge report in proportion to its size.
const search_reach = 16

// Spells each record from whichever model makes it shortest. The models come from `models_of`.
pub fn encode_all(records: [Record], models: [Record]) -> List<List<u8>> {
  // Given the same models, every record reads back exactly, and knows its place in the report.
  claim result.size == records.size
  claim every position, record in records {
    decode(result[position], models) == Entry { position, record }
  }

  claim every position, record in records {
    spells(result[position], Entry { position, record }, models)
  }

  claim every chars in result { not chars.has(record_mark) }

  encode_at(List.filled_by(records.size, position => position), records, models)
}

// The same, for records that may be from several reports, and so come with their positions.
pub fn encode_at(positions: [Size], records: [Record], models: [Record]) -> List<List<u8>> {
  require positions.size == records.size
  claim result.size == records.size
  claim every index, record in records {
    spells(result[index], Entry { position: positions[index], record }, models)
  }

  chosen = choose_models(records, models)
  var spellings = List<List<u8>>()
  for index, record in records {
    spellings.push(encode(positions[index], record, models, chosen[index]))
  }

  spellings
}

// Each record with its position.
pub spec fn entries_of(records: [Record]) -> List<Entry> {
  require records.size <= 1 << 48

  range_list(0, records.size).map(position => Entry { position, record: records[position] })
}

pub fn in_report_order(take entries: List<Entry>) -> List<Record> {
  claim is_permutation(result, (old entries).map(entry => entry.record))

  // However a report's entries were shuffled, its records come back as they were.
  claim every records: List<Record> {
    if is_permutation(old entries, entries_of(records)) { result == records }
  }

  entries.sort_by(entry => entry.position)
  proof permutation_map(entries, old entries, entry => entry.record)
  prove every records: List<Record> {
    if is_permutation(old entries, entries_of(records)) { entries == entries_of(records) }
  } by {
    permutation_sorted(entries, entries_of(records), (a, b) => a.position < b.position)
  }

  entries.map(entry => entry.record)
}

fn choose_models(records: [Record], models: [Record]) -> List<Size> {
  var models_by_kind = Map<Size, List<Size>>()
  for index, model in models { models_by_kind.get_or_insert(model.kind, []).push(index) }

  var seen_by_kind = Map<Size, Int>(), chosen = List<Size>()
  for position, record in records {
    seen_by_kind.increment(record.kind)
    candidates = models_by_kind[record.kind]
    nearby =
      candidates.first_items(seen_by_kind[record.kind] + search_reach).last_items(2 * search_reach)
    blank_and_nearby: List<Size> = [record.kind] + nearby
    best = blank_and_nearby.min_by(model => encode(position, record, models, model).size)
    chosen.push(best else panic("the blank model is always there"))
  }

  chosen
}
