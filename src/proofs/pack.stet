// Why sharing out the ration, and then marking the late records, loses and changes no record.
part of pack

proof fn no_record_is_lost(choice: Choice, items: [Item], records: [Record], sent: [Record]) {
  spec (kept, left, all) = (own_items(choice.sent), own_items(choice.left_out), own_items(items))

  require own_items(items).map(item => item.entry()) == entries_of(records)
  require is_permutation(choice.sent + choice.left_out, items)
  require sent == own_records(choice.sent)

  claim is_permutation(sent + left.map(item => item.record), records)
  claim if left.is_empty() { sent == records }

  permutation_filter(choice.sent + choice.left_out, items, item => item.origin is none)
  prove is_permutation(kept + left, all)
  prove sent == in_report_order(kept.map(item => item.entry()))
  permutation_map(kept + left, all, item => item.entry())
  permutation_map(kept + left, all, item => item.record)
  prove all.map(item => item.record) == records
  prove kept.map(item => item.entry()).map(entry => entry.record) == kept.map(item => item.record)
}

spec fn are_marked(items: [Item], unmarked: [Item], unfinished: Set<Origin>) -> Bool {
  items.size == unmarked.size
    and every index, item in items { is_marked(item, unmarked[index], unfinished) }
}

proof fn marks_change_nothing_else(
  items: [Item],
  unmarked: [Item],
  unfinished: Set<Origin>,
  today: time.Date,
  models: [Record],
) {
  require are_marked(items, unmarked, unfinished)
  require every item in unmarked { is_spelled(item, today, models) }
  claim total_size(items) == total_size(unmarked) and own_items(items) == own_items(unmarked)
  claim every item in items { is_spelled(item, today, models) }

  if items.size > 0 {
    last = items.size - 1
    marks_change_nothing_else(items[..last], unmarked[..last], unfinished, today, models)
  }
}

proof fn marked_are_all_there(
  sent: [Item],
  unmarked: [Item],
  unfinished: Set<Origin>,
  left_out: [Item],
  items: [Item],
  report: Report,
  backlog: Backlog,
) {
  require are_marked(sent, unmarked, unfinished)
  require is_permutation(unmarked + left_out, items) and are_all_of(items, report, backlog)
  claim are_all_of(sent + left_out, report, backlog)
}
