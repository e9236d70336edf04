// A late record travels in another report's messages. It's spelled like that report's own records,
// after a label that says whose it is:
//
//     tag days number    (without the spaces)
//
// The tag says whether these are all of that report's waiting records. `days` counts back from the
// messages' date, and `number` tells apart the reports of one date.
//
// Each record has the whole label, so it can be read whichever other messages are lost.
import time
import ./difference { Entry, encode_at, in_report_order, spells }
import ./queue { Late, Origin, Place }
import ./ration { Item }
import ./report { Record, Report }
import ./wire { Malformed, Reader, all_tag, more_tag, number_chars, put_number }

fn days_back(origin: Origin, today: time.Date) -> Int {
  wire.zigzag(today.day_number() - origin.date.day_number())
}

spec fn origin_chars(origin: Origin, today: time.Date) -> List<u8> {
  claim not result.has(wire.record_mark)

  number_chars(days_back(origin, today)) + number_chars(origin.number)
}

// Whether the item's characters spell it, in messages that are dated `today`.
pub spec fn is_spelled(item: Item, today: time.Date, models: [Record]) -> Bool {
  opaque

  claim if result { not item.chars.has(wire.record_mark) }

  origin = item.origin else return spells(item.chars, item.entry(), models)
  label = origin_chars(origin, today)
  (item.chars.first() == all_tag or item.chars.first() == more_tag)
    and item.chars[1..].starts_with(label)
    and spells(item.chars[1..][label.size..], item.entry(), models)
}

pub spec fn is_item_of(item: Item, late: Late) -> Bool {
  item.origin == late.place.origin
    and item.position == late.place.position
    and item.record == late.record
}

// Spells late records. Each says that there's more to come, until `retag_finished` says otherwise.
pub fn late_items(records: [Late], today: time.Date, models: [Record]) -> List<Item> {
  claim result.size == records.size
  claim every index, item in result {
    is_item_of(item, records[index]) and is_spelled(item, today, models) and not says_all(item)
  }

  positions = records.map(late => late.place.position)
  spellings = encode_at(positions, records.map(late => late.record), models)
  var items = List<Item>()
  for index, Late { place: Place { origin, position }, record } in records {
    items.push(Item { origin, position, record, chars: labeled(spellings[index], origin, today) })
  }

  items
}

fn labeled(spelling: [u8], origin: Origin, today: time.Date) -> List<u8> {
  claim result == [more_tag] + origin_chars(origin, today) + spelling

  var chars: List<u8> = [more_tag]
  put_number(edit chars, days_back(origin, today))
  put_number(edit chars, origin.number)
  chars.extend(spelling)
  chars
}

// Whether a late record's tag says that the messages carry all of its report's waiting records.
pub fn says_all(item: Item) -> Bool { item.chars.first() == all_tag }

pub spec fn is_retagged(item: Item, original: Item, unfinished: Set<Origin>) -> Bool {
  if original.origin is some(origin) and not unfinished.has(origin) {
    original.chars.size >= 1
      and item == Item { ..original, chars: original.chars.with_item_at(0, all_tag) }
  } else {
    item == original
  }
}

// Changes the tags of all but the unfinished reports. That takes no room, so it can wait until the
// ration has been shared out.
pub fn retag_finished(take items: List<Item>, unfinished: Set<Origin>) -> List<Item> {
  claim result.size == (old items).size
  claim every index, item in result { is_retagged(item, (old items)[index], unfinished) }

  for edit item in items {
    if item.origin is some(origin) and not unfinished.has(origin) { item.chars[0] = all_tag }
  }

  items
}

// Whether a spelled record begins with a label.
pub fn is_late(chars: [u8]) -> Bool { chars.first() == all_tag or chars.first() == more_tag }

// Reads a record, whether it's late or not.
pub fn decode(chars: [u8], today: time.Date, models: [Record]) -> Item {
  claim every item: Item {
    if is_spelled(item, today, models) and item.chars == chars { succeeds and result == item }
  }

  var input = Reader { rest: chars }, origin: Origin? = none
  if is_late(chars) {
    input.rest = chars[1..]
    origin = read_origin(edit input, today)
  }

  entry = difference.decode(input.rest, models)
  position = Size.of(entry.position) else fail Malformed {}
  Item { origin, position, record: entry.record, chars }
}

fn read_origin(edit input: Reader, today: time.Date) -> Origin {
  claim every origin: Origin {
    if (old input.rest).starts_with(origin_chars(origin, today)) {
      succeeds and result == origin and old input.rest == origin_chars(origin, today) + input.rest
    }
  }

  days = wire.unzigzag(input.number())
  day = time.DayNumber.of(today.day_number() - days) else fail Malformed {}
  number = Size.of(input.number()) else fail Malformed {}
  Origin { date: time.Date.from_day_number(day), number }
}

pub spec fn own_items(items: [Item]) -> List<Item> { items.filter(item => item.origin is none) }

// The records among the items that aren't late, in their report's order.
pub fn own_records(take items: List<Item>) -> List<Record> {
  claim every record: Record { result.has(record) == has_item(old items, none, record) }
  claim result == in_report_order(own_items(old items).map(item => item.entry()))

  var entries = List<Entry>()
  for index, item in take items {
    invariant entries == own_items((old items)[..index]).map(done => done.entry())

    if item.origin is none {
      entries.push(Entry { position: item.position, record: item.record })
    }
  }

  in_report_order(entries)
}

// The late records of one report.
pub data LateReport { origin: Origin, records: List<Record>, is_all: Bool }

pub fn LateReport.report(self) -> Report { Report { date: @origin.date, records: @records } }

pub spec fn has_late(reports: [LateReport], origin: Origin, record: Record) -> Bool {
  any other in reports { other.origin == origin and other.records.has(record) }
}

pub spec fn has_item(items: [Item], origin: Origin?, record: Record) -> Bool {
  any item in items { item.origin == origin and item.record == record }
}

// Gathers the late records among the items, in the queue's order.
pub fn late_reports(items: [Item]) -> List<LateReport> {
  // Each is under its own report, and no other record is.
  claim every origin: Origin {
    every record: Record {
      has_late(result, origin, record) == has_item(items, origin, record)
    }
  }

  claim every other in result {
    any item in items {
      item.origin == other.origin and says_all(item) == other.is_all
    }
  }

  in_order = items.filter(item => item.origin is not none).sorted_by(queue_rank)
  var reports = List<LateReport>()
  for index, item in in_order {
    invariant every other: Origin {
      every record: Record {
        has_late(reports, other, record) == has_item(in_order[..index], other, record)
      }
    }

    invariant every other in reports {
      any done in items {
        done.origin == other.origin and says_all(done) == other.is_all
      }
    }

    origin = item.origin else panic("it's late")
    if edit reports.last() is some(last) and last.origin == origin {
      last.records.push(item.record)
    } else {
      reports.push(LateReport { origin, records: [item.record], is_all: says_all(item) })
    }
  }

  reports
}

fn queue_rank(item: Item) -> (time.Date, Size, Size) {
  Place { origin: item.origin else panic("it's late"), position: item.position }.rank()
}
