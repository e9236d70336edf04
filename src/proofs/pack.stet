// Why sharing out the ration, and then retagging the late records, loses and changes no record.
part of pack

proof fn no_record_is_lost(choice: Choice, items: [Item], records: [Record], sent: [Record]) {
  spec (kept, left, all) = (own_items(choice.sent), own_items(choice.unsent), own_items(items))

  require own_items(items).map(item => item.entry()) == entries_of(records)
  require is_permutation(choice.sent + choice.unsent, items)
  require sent == own_records(choice.sent)

  claim is_permutation(sent + left.map(item => item.record), records)
  claim if left.is_empty() { sent == records }

  permutation_filter(choice.sent + choice.unsent, items, item => item.origin is none)
  prove is_permutation(kept + left, all)
  prove sent == in_report_order(kept.map(item => item.entry()))
  permutation_map(kept + left, all, item => item.entry())
  permutation_map(kept + left, all, item => item.record)
  prove all.map(item => item.record) == records
  prove kept.map(item => item.entry()).map(entry => entry.record) == kept.map(item => item.record)
}

spec fn are_retagged(items: [Item], original: [Item], unfinished: Set<Origin>) -> Bool {
  items.size == original.size
    and every index, item in items { is_retagged(item, original[index], unfinished) }
}

proof fn tags_change_nothing_else(
  items: [Item],
  original: [Item],
  unfinished: Set<Origin>,
  today: time.Date,
  models: [Record],
) {
  require are_retagged(items, original, unfinished)
  require every item in original { is_spelled(item, today, models) }
  claim total_size(items) == total_size(original) and own_items(items) == own_items(original)
  claim every item in items { is_spelled(item, today, models) }

  if items.size > 0 {
    last = items.size - 1
    tags_change_nothing_else(items[..last], original[..last], unfinished, today, models)
  }
}

proof fn retagged_are_all_there(
  sent: [Item],
  original: [Item],
  unfinished: Set<Origin>,
  unsent: [Item],
  items: [Item],
  report: Report,
  backlog: Backlog,
) {
  require are_retagged(sent, original, unfinished)
  require is_permutation(original + unsent, items) and are_all_of(items, report, backlog)
  claim are_all_of(sent + unsent, report, backlog)
}
