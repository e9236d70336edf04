// Turns a report into its messages.
import ./baseline { Baseline }
import ./capacity { cut_to_fit, fits, most_carried, smaller_is_no_longer }
import ./code { Code }
import ./difference { encode_all }
import ./layout { Layout }
import ./message { Count, Heading, Message, max_count }
import ./problem { refuse }
import ./ration { Item, is_more_urgent }
import ./report { Record, Report }

pub data Packed { code: Code, messages: List<Message>, sent: List<Record>, left_out: List<Record> }

// A `max_messages` of `max_count` means that there's no ration.
pub fn pack(report: Report, layout: Layout, baseline: Baseline, max_messages: Count) -> Packed {
  // No message is over the limit, and there are no more than the ration.
  claim if succeeds {
    every message in result.messages { message.size() <= layout.limit }
  }

  claim if succeeds { 1 <= result.messages.size <= max_messages }

  // Each record is either sent or left out, and none is sent while a more urgent one is left out.
  claim if succeeds {
    is_permutation(result.sent + result.left_out, report.records)
  }

  claim if succeeds {
    every left in result.left_out {
      every sent in result.sent { not is_more_urgent(left.priority, sent.priority) }
    }
  }

  // Nothing is left out unless there's a ration.
  claim if succeeds and max_messages == max_count { result.left_out.is_empty() }

  // A report that fits is sent whole.
  spec spellings = encode_all(report.records, baseline.models)
  spec all_fit = fits(spellings.sum(chars => chars.size + 1), layout.limit, max_messages)
  claim all_fit == (succeeds and result.left_out.is_empty())

  // With a ration, it's only refused if none of its most urgent records would fit, even alone.
  claim if fails and max_messages != max_count {
    every position, record in report.records {
      not fits(spellings[position].size + 1, layout.limit, max_messages)
        or report.records.any(other => is_more_urgent(other.priority, record.priority))
    }
  }

  // What's chosen can always be cut to fit.
  claim before cut_to_fit(chosen, limit, ration) {
    fits(chosen.sum(chars => chars.size + 1), limit, ration)
  }

  items = items_of(report.records, baseline)
  choice = ration.choose(items, most_carried(layout.limit, max_messages))
  if max_messages == max_count and not choice.left_out.is_empty() {
    refuse("the report needs so many messages that their numbers would fill the limit")
  }

  if choice.sent.is_empty() and choice.left_out.first() is some(first) {
    refuse("no {first.record.priority.name} record fits in the ration, so nothing was packed")
  }

  pieces = cut_to_fit(choice.sent.map(item => item.chars), layout.limit, max_messages)
    else panic("the records were chosen to fit")
  heading = Heading {
    date: report.date,
    basis: baseline.basis,
    left_out: choice.left_out.first().map(item => item.record.priority),
    total: pieces.size,
  }

  spec chosen = choice
  in_order = choice.sent.sorted_by(item => item.position)
  prove is_permutation(in_order + chosen.left_out, items)
  proof permutation_map(in_order + chosen.left_out, items, item => item.record)
  sent = in_order.map(item => item.record)
  left_out = choice.left_out.map(item => item.record)
  prove is_permutation(sent + left_out, report.records)
  code = Baseline.of_report(layout, sent, heading, pieces).basis.code()
  var messages = List<Message>()
  for index, piece in pieces {
    proof smaller_is_no_longer(index + 1, pieces.size)
    messages.push(Message { code, heading, part: index + 1, piece })
  }

  Packed { code, messages, sent, left_out }
}

fn items_of(records: [Record], baseline: Baseline) -> List<Item> {
  claim result.map(item => item.record) == records
  claim result.map(item => item.chars) == encode_all(records, baseline.models)

  spellings = encode_all(records, baseline.models)
  List.filled_by(records.size, position => {
    Item { position, record: records[position], chars: spellings[position] }
  })
}
