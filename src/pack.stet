// Turns a report into its messages.
part proofs/pack

import time
import ./baseline { Baseline }
import ./capacity { cut_to_fit, fits, most_carried, smaller_is_no_longer }
import ./code { Code }
import ./difference { encode_all, entries_of, in_report_order, spells }
import ./late {
  LateReport, is_item_of, is_retagged, is_spelled, late_items, late_reports, retag_finished,
  own_items, own_records, says_all,
}
import ./layout { Layout, Priority }
import ./message { Count, Heading, Message, max_count }
import ./parts { Parts }
import ./pieces { Piece, are_cut_from }
import ./problem { refuse }
import ./queue { Backlog, Origin }
import ./ration { Choice, Item, is_by_priority, is_more_urgent, total_size }
import ./report { Record, Report }

// `sent` are all the records that are sent, late or not, as they're spelled and in the order in
// which they travel, and `unsent` are all the others. The last three fields sort those by report.
pub data Packed {
  code: Code,
  messages: List<Message>,
  sent: List<Item>,
  unsent: List<Item>,
  own_sent: List<Record>,
  own_unsent: List<Record>,
  late: List<LateReport>,
}

pub spec fn Packed.pieces(self) -> List<Piece> { @messages.map(message => message.piece) }

// Whether the messages are numbered from 1 to their total, with one code and one heading.
pub spec fn Packed.is_one_set(self) -> Bool {
  @messages.size >= 1 and every index, message in @messages {
    message.code == @code
      and message.heading == @messages[0].heading
      and message.heading.total == @messages.size
      and message.part == index + 1
  }
}

// Whether the messages hold just the records in `own_sent` and `late`, as differences from the
// baseline.
pub spec fn Packed.is_packed_from(self, layout: Layout, baseline: Baseline) -> Bool {
  opaque

  @is_one_set()
    and @messages[0].heading.basis == baseline.basis
    and are_cut_from(@pieces(), @sent.map(item => item.chars))
    and (every item in @sent { is_spelled(item, @messages[0].heading.date, baseline.models) })
    and @sent.size <= 1 << 48
    and @own_sent == own_records(@sent)
    and @late == late_reports(@sent)
    and Baseline.of_report(layout, @own_sent, @late, @messages[0].heading, @pieces()).basis
      == :report(@code)
}

// Whether the parts are some or all of these messages, and no others.
pub spec fn Packed.is_source_of(self, parts: Parts) -> Bool {
  parts.code == @code and @messages.first()?.heading == parts.heading and every message: Message {
    if parts.holds(message) { @messages.has(message) }
  }
}

// Whether it's the priority of the most urgent record, or none if there's no record.
pub spec fn is_highest_of(priority: Priority?, records: [Record]) -> Bool {
  highest = priority else return records.is_empty()
  records.any(record => record.priority == highest)
    and not records.any(record => is_more_urgent(record.priority, highest))
}

// Whether the items are the records of the report and the backlog, and no others.
pub spec fn are_all_of(items: [Item], report: Report, backlog: Backlog) -> Bool {
  opaque

  (every item in items {
    if item.origin is none {
      report.records.get(item.position) == item.record
    } else {
      any late in backlog.readable { is_item_of(item, late) }
    }
  })
    and (every position in 0..report.records.size {
      any item in items { item.origin is none and item.position == position }
    })
    and every late in backlog.readable {
      any item in items { is_item_of(item, late) }
    }
}

// A `max_messages` of `max_count` means that there's no ration.
pub fn pack(
  report: Report,
  layout: Layout,
  baseline: Baseline,
  max_messages: Count,
  backlog: Backlog = Backlog {},
) -> Packed {
  // No message is over the limit, and there are no more than the ration.
  claim if succeeds {
    every message in result.messages { message.size() <= layout.limit }
  }

  claim if succeeds { 1 <= result.messages.size <= max_messages }

  // Each record is either sent or left out, and keeps its place in its own report.
  claim if succeeds {
    is_permutation(result.own_sent + result.own_unsent, report.records)
  }

  claim if succeeds { are_all_of(result.sent + result.unsent, report, backlog) }
  claim if succeeds {
    result.own_unsent == own_items(result.unsent).map(item => item.record)
  }

  claim if succeeds and result.own_unsent.is_empty() { result.own_sent == report.records }

  // No record is sent while a more urgent one is left out, whether either is late or not.
  claim if succeeds {
    every left in result.unsent {
      every sent in result.sent {
        not is_more_urgent(left.record.priority, sent.record.priority)
      }
    }
  }

  // The messages hold just the records that are said to be sent, with the most urgent first.
  claim if succeeds {
    result.is_packed_from(layout, baseline) and is_by_priority(result.sent)
  }

  // Each message has the report's date, and names the highest priority that lost one of its
  // records.
  claim if succeeds {
    every message in result.messages {
      message.heading.date == report.date
        and is_highest_of(message.heading.highest_left_out, result.own_unsent)
    }
  }

  // A late record says "that is all" just when none of its report's is left out or unreadable.
  claim if succeeds {
    every item in result.sent {
      if item.origin is some(origin) {
        says_all(item)
          != (result.unsent.any(left => left.origin == origin)
            or backlog.unreadable.any(place => place.origin == origin))
      }
    }
  }

  // Nothing is left out unless there's a ration.
  claim if succeeds and max_messages == max_count { result.unsent.is_empty() }

  // If the records fit, they're all sent.
  spec offered = all_items(report, backlog, baseline)
  claim fits(total_size(offered), layout.limit, max_messages)
    == (succeeds and result.unsent.is_empty())

  // With a ration, it's only refused if none of the most urgent records would fit, even alone.
  claim if fails and max_messages != max_count {
    every item in offered {
      not fits(item.chars.size + 1, layout.limit, max_messages)
        or offered.any(other => is_more_urgent(other.record.priority, item.record.priority))
    }
  }

  // What's chosen can always be cut to fit.
  claim before cut_to_fit(chosen, limit, ration) {
    fits(chosen.sum(chars => chars.size + 1), limit, ration)
  }

  items = all_items(report, backlog, baseline)
  choice = ration.choose(items, most_carried(layout.limit, max_messages))
  if max_messages == max_count and not choice.unsent.is_empty() {
    refuse("the report needs so many messages that their numbers would fill the limit")
  }

  if choice.sent.is_empty() and choice.unsent.first() is some(first) {
    refuse("no {first.record.priority.name} record fits in the ration, so nothing was packed")
  }

  prove every item in choice.sent { items.has(item) }
  proof no_record_is_lost(choice, items, report.records, own_records(choice.sent))
  unfinished = unfinished_reports(choice.unsent, backlog)
  spec (original, unsent) = (choice.sent, choice.unsent)
  chosen = retag_finished(choice.sent, unfinished)
  proof tags_change_nothing_else(chosen, original, unfinished, report.date, baseline.models)
  proof retagged_are_all_there(chosen, original, unfinished, unsent, items, report, backlog)
  prove every index, item in chosen {
    if item.origin is some(origin) {
      not says_all(original[index]) and says_all(item) != unfinished.has(origin)
    }
  }

  own_unsent = choice.unsent.filter(item => item.origin is none).map(item => item.record)
  pieces = cut_to_fit(chosen.map(item => item.chars), layout.limit, max_messages)
    else panic("the records were chosen to fit")
  heading = Heading {
    date: report.date,
    basis: baseline.basis,
    highest_left_out: own_unsent.min_by(record => record.priority.rank)?.priority,
    total: pieces.size,
  }

  (own_sent, late) = (own_records(chosen), late_reports(chosen))
  code = Baseline.of_report(layout, own_sent, late, heading, pieces).basis.code()
  messages = numbered(code, heading, pieces)
  Packed { code, messages, sent: chosen, unsent: choice.unsent, own_sent, own_unsent, late }
}

// The reports that have waiting records which aren't being sent.
fn unfinished_reports(unsent: [Item], backlog: Backlog) -> Set<Origin> {
  claim every origin: Origin {
    result.has(origin)
      == (unsent.any(left => left.origin == origin)
        or backlog.unreadable.any(place => place.origin == origin))
  }

  Set.of(unsent.filter_map(item => item.origin) + backlog.unreadable.map(place => place.origin))
}

fn numbered(code: Code, heading: Heading, pieces: [Piece]) -> List<Message> {
  require pieces.size == heading.total
  claim result.map(message => message.piece) == pieces
  claim every index, message in result {
    message.code == code and message.heading == heading and message.part == index + 1
  }

  claim every message in result { decimal(message.part).size <= decimal(heading.total).size }

  var messages = List<Message>()
  for index, piece in pieces {
    proof smaller_is_no_longer(index + 1, pieces.size)
    messages.push(Message { code, heading, part: index + 1, piece })
  }

  messages
}

// Within a priority, the room goes to the records in this order.
fn all_items(report: Report, backlog: Backlog, baseline: Baseline) -> List<Item> {
  claim are_all_of(result, report, backlog)
  claim own_items(result).map(item => item.entry()) == entries_of(report.records)
  claim own_items(result).map(item => item.chars) == encode_all(report.records, baseline.models)
  claim result.size == report.records.size + backlog.readable.size
  claim every item in result {
    is_spelled(item, report.date, baseline.models) and not says_all(item)
  }

  own = items_of(report.records, baseline)
  late = late_items(backlog.readable, report.date, baseline.models)
  prove own_items(own) == own and own_items(late).is_empty()
  prove own_items(own + late) == own

  own + late
}

fn items_of(records: [Record], baseline: Baseline) -> List<Item> {
  claim result.map(item => item.record) == records
  claim result.map(item => item.entry()) == entries_of(records)
  claim every item in result {
    item.origin is none and spells(item.chars, item.entry(), baseline.models)
  }

  claim result.map(item => item.chars) == encode_all(records, baseline.models)

  spellings = encode_all(records, baseline.models)
  List.filled_by(records.size, position => {
    Item { position, record: records[position], chars: spellings[position] }
  })
}
