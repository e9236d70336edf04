// Turns a report into its messages.
import ./baseline { Baseline }
import ./capacity { cut_to_fit, fits, most_carried, smaller_is_no_longer }
import ./code { Code }
import ./difference { encode_all, entries_of, in_report_order, spells }
import ./late {
  LateReport, is_spelled, late_items, late_reports, mark_finished, own_records, says_all,
}
import ./layout { Layout, Priority }
import ./message { Count, Heading, Message, max_count }
import ./parts { Parts }
import ./pieces { Piece, are_cut_from }
import ./problem { refuse }
import ./queue { Backlog }
import ./ration { Choice, Item, is_by_priority, is_more_urgent }
import ./report { Record, Report }

// `sent` and `left_out` are the report's own records. `items` are all that are sent, late or not,
// as they're spelled and in the order in which they travel, and `unsent` are all the others.
pub data Packed {
  code: Code,
  messages: List<Message>,
  sent: List<Record>,
  left_out: List<Record>,
  late: List<LateReport>,
  items: List<Item>,
  unsent: List<Item>,
}

pub spec fn Packed.pieces(self) -> List<Piece> { @messages.map(message => message.piece) }

// Whether the messages are numbered from 1 to their total, with one code and one heading.
pub spec fn Packed.is_one_set(self) -> Bool {
  @messages.size >= 1 and every index, message in @messages {
    message.code == @code
      and message.heading == @messages[0].heading
      and message.heading.total == @messages.size
      and message.part == index + 1
  }
}

// Whether the messages hold just the records in `sent` and `late`, as differences from the
// baseline.
pub spec fn Packed.is_packed_from(self, layout: Layout, baseline: Baseline) -> Bool {
  opaque

  @is_one_set()
    and @messages[0].heading.basis == baseline.basis
    and are_cut_from(@pieces(), @items.map(item => item.chars))
    and (every item in @items { is_spelled(item, @messages[0].heading.date, baseline.models) })
    and @items.size <= 1 << 48
    and @sent == own_records(@items)
    and @late == late_reports(@items)
    and Baseline.of_report(layout, @sent, @late, @messages[0].heading, @pieces()).basis
      == :report(@code)
}

// Whether the parts are some or all of these messages, and no others.
pub spec fn Packed.is_source_of(self, parts: Parts) -> Bool {
  parts.code == @code and @messages.first()?.heading == parts.heading and every message: Message {
    if parts.holds(message) { @messages.has(message) }
  }
}

// Whether it's the priority of the most urgent record, or none if there's no record.
pub spec fn is_highest_of(priority: Priority?, records: [Record]) -> Bool {
  highest = priority else return records.is_empty()
  records.any(record => record.priority == highest)
    and not records.any(record => is_more_urgent(record.priority, highest))
}

// A `max_messages` of `max_count` means that there's no ration.
pub fn pack(
  report: Report,
  layout: Layout,
  baseline: Baseline,
  max_messages: Count,
  backlog: Backlog = Backlog {},
) -> Packed {
  // No message is over the limit, and there are no more than the ration.
  claim if succeeds {
    every message in result.messages { message.size() <= layout.limit }
  }

  claim if succeeds { 1 <= result.messages.size <= max_messages }

  // Each record is either sent or left out, and none is sent while a more urgent one is left out.
  claim if succeeds {
    is_permutation(result.sent + result.left_out, report.records)
  }

  claim if succeeds {
    every left in result.left_out {
      every sent in result.sent { not is_more_urgent(left.priority, sent.priority) }
    }
  }

  // The messages hold just the records that are said to be sent, with the most urgent first.
  claim if succeeds {
    result.is_packed_from(layout, baseline) and is_by_priority(result.items)
  }

  // Each record keeps its place in the report.
  claim if succeeds {
    every item in result.items { report.records.get(item.position) == item.record }
  }

  claim if succeeds and result.left_out.is_empty() { result.sent == report.records }

  // Each message has the report's date, and names the highest priority that lost a record.
  claim if succeeds {
    every message in result.messages {
      message.heading.date == report.date
        and is_highest_of(message.heading.left_out, result.left_out)
    }
  }

  // Nothing is left out unless there's a ration.
  claim if succeeds and max_messages == max_count { result.left_out.is_empty() }

  // A report that fits is sent whole.
  spec spellings = encode_all(report.records, baseline.models)
  spec all_fit = fits(spellings.sum(chars => chars.size + 1), layout.limit, max_messages)
  claim all_fit == (succeeds and result.left_out.is_empty())

  // With a ration, it's only refused if none of its most urgent records would fit, even alone.
  claim if fails and max_messages != max_count {
    every position, record in report.records {
      not fits(spellings[position].size + 1, layout.limit, max_messages)
        or report.records.any(other => is_more_urgent(other.priority, record.priority))
    }
  }

  // What's chosen can always be cut to fit.
  claim before cut_to_fit(chosen, limit, ration) {
    fits(chosen.sum(chars => chars.size + 1), limit, ration)
  }

  // Within a priority, the room goes to the records in this order.
  items =
    items_of(report.records, baseline) + late_items(backlog.readable, report.date, baseline.models)
  choice = ration.choose(items, most_carried(layout.limit, max_messages))
  if max_messages == max_count and not choice.left_out.is_empty() {
    refuse("the report needs so many messages that their numbers would fill the limit")
  }

  if choice.sent.is_empty() and choice.left_out.first() is some(first) {
    refuse("no {first.record.priority.name} record fits in the ration, so nothing was packed")
  }

  prove every item in choice.sent { items.has(item) }
  proof no_record_is_lost(choice, items, report.records, own_records(choice.sent))
  unfinished =
    choice.left_out.filter_map(item => item.origin) + backlog.unreadable.map(place => place.origin)
  chosen = mark_finished(choice.sent, Set.of(unfinished))
  left_out = choice.left_out.filter(item => item.origin is none).map(item => item.record)
  pieces = cut_to_fit(chosen.map(item => item.chars), layout.limit, max_messages)
    else panic("the records were chosen to fit")
  heading = Heading {
    date: report.date,
    basis: baseline.basis,
    left_out: left_out.min_by(record => record.priority.rank)?.priority,
    total: pieces.size,
  }

  (sent, late) = (own_records(chosen), late_reports(chosen))
  code = Baseline.of_report(layout, sent, late, heading, pieces).basis.code()
  messages = numbered(code, heading, pieces)
  Packed { code, messages, sent, left_out, late, items: chosen, unsent: choice.left_out }
}

proof fn no_record_is_lost(choice: Choice, items: [Item], records: [Record], sent: [Record]) {
  require items.map(item => item.entry()) == entries_of(records)
  require is_permutation(choice.sent + choice.left_out, items)
  require sent == in_report_order(choice.sent.map(item => item.entry()))
  claim is_permutation(sent + choice.left_out.map(item => item.record), records)
  claim if choice.left_out.is_empty() { sent == records }

  permutation_map(choice.sent + choice.left_out, items, item => item.entry())
  permutation_map(choice.sent + choice.left_out, items, item => item.record)
  prove items.map(item => item.record) == records
  prove choice.sent.map(item => item.entry()).map(entry => entry.record)
    == choice.sent.map(item => item.record)
}

fn numbered(code: Code, heading: Heading, pieces: [Piece]) -> List<Message> {
  require pieces.size == heading.total
  claim result.map(message => message.piece) == pieces
  claim every index, message in result {
    message.code == code and message.heading == heading and message.part == index + 1
  }

  claim every message in result { decimal(message.part).size <= decimal(heading.total).size }

  var messages = List<Message>()
  for index, piece in pieces {
    proof smaller_is_no_longer(index + 1, pieces.size)
    messages.push(Message { code, heading, part: index + 1, piece })
  }

  messages
}

fn items_of(records: [Record], baseline: Baseline) -> List<Item> {
  claim result.map(item => item.record) == records
  claim result.map(item => item.entry()) == entries_of(records)
  claim every item in result { spells(item.chars, item.entry(), baseline.models) }
  claim result.map(item => item.chars) == encode_all(records, baseline.models)

  spellings = encode_all(records, baseline.models)
  List.filled_by(records.size, position => {
    Item { position, record: records[position], chars: spellings[position] }
  })
}
