// The layout that the convoy and base share, so that no name ever has to be sent.
import ./field { Format, Places }
import ./lines { each_line }
import ./problem { refuse }
import ./proofs/words { is_word }

// A message's heading and checksum take at least 24 characters, and the longest request takes 30.
const min_limit = 32

// This keeps the size of a whole set of messages inside an Int.
const max_limit = 1_000_000_000

// The most characters that a message may have.
pub type Limit = Int where min_limit <= it <= max_limit

pub table Priority | rank: u8 {
  urgent           | 0
  important        | 1
  routine          | 2
}

pub data Field { name: Text, format: Format }

// A kind of record, such as a position. Its priority is for records that don't give their own.
pub data Kind { name: Text, priority: Priority, fields: List<Field> }

pub type Layout { pub readonly limit: Limit, pub readonly kinds: List<Kind> }
  // No word of a report can be taken in two ways.
  claim are_well_named(@kinds)

pub spec fn is_name(name: [u8]) -> Bool {
  is_word(name) and not name.has('=') and not name.has('#')
}

pub spec fn Kind.is_well_named(self) -> Bool {
  is_name(@name)
    and Priority.from_name(@name) is none
    and (every field in @fields { is_name(field.name) })
    and @fields.all_distinct(field => field.name)
}

spec fn are_well_named(kinds: [Kind]) -> Bool {
  (every kind in kinds { kind.is_well_named() }) and kinds.all_distinct(kind => kind.name)
}

// All that the two ends have to agree on. The layout's code comes from this text, so rewording it
// would make every earlier message unreadable.
pub fn Layout.definition(self) -> Text {
  var text = ""
  for kind in @kinds {
    text.add("record {kind.name}\n")
    for field in kind.fields {
      text.add(match field.format {
        :number(places) => "{field.name} number {places}\n"
        :time => "{field.name} time\n"
        :choice(words) => "{field.name} choice {words.join(" ")}\n"
        :text => "{field.name} text\n"
      })
    }
  }

  text
}

pub fn Layout.parse(text: Str) -> Layout {
  var limit: Limit? = none, kinds = List<Kind>()
  each_line(text, line => {
    invariant are_well_named(kinds)

    words = line.words().list()
    match words[0] {
      "limit" => {
        if limit is not none { refuse("the limit is given twice") }
        limit = parse_limit(words)
      }
      "record" => kinds.push(parse_kind(words, kinds))
      else => {
        edit kind = kinds.last() else refuse("a field has to follow a 'record' line")
        kind.fields.push(parse_field(words, kind.fields))
      }
    }
  })

  if kinds.is_empty() { refuse("there's no line such as 'record fuel routine'") }
  Layout { limit: limit else refuse("there's no line such as 'limit 160'"), kinds }
}

fn parse_limit(words: [Str]) -> Limit {
  if words is [_, digits] and digits.to_int() is some(number) and Limit.of(number) is some(limit) {
    return limit
  }

  refuse("expected 'limit' and a number of characters from {min_limit} to {max_limit}")
}

fn parse_kind(words: [Str], earlier: [Kind]) -> Kind {
  [_, name, priority_name] = words else refuse("expected 'record', a name and a priority")
  check_name(name)
  if name == "report" or Priority.from_name(name) is not none {
    refuse("a record can't be called '{name}'")
  }

  if earlier.any(kind => kind.name == name) { refuse("there are two records called '{name}'") }
  priority = Priority.from_name(priority_name)
    else refuse("the priority has to be urgent, important or routine")
  Kind { name, priority, fields: [] }
}

fn parse_field(words: [Str], earlier: [Field]) -> Field {
  name = words[0]
  check_name(name)
  if earlier.any(field => field.name == name) { refuse("there are two fields called '{name}'") }
  format = parse_format(words[1..])
    else refuse("expected 'text', 'time', 'choice' and its words, or 'number' and 0 to 18 places")
  Field { name, format }
}

fn parse_format(words: [Str]) -> Format? {
  match words {
    ["text"] => :text
    ["time"] => :time
    ["number"] => :number(0)
    ["number", places] => :number(try Places.of(try places.to_int()))
    ["choice", _, ..] => :choice(words[1..].map(word => "{word}"))
    else => none
  }
}

fn check_name(name: Str) {
  if name.has('=') or name.has('#') { refuse("a name can't have = or # in it") }
}
