// Why the records that are found in pieces are the ones that were cut.
part of pieces

proof fn unmarking_undoes_marking(records: [List<u8>]) {
  require every record in records { not record.has(record_mark) }
  claim unmarked(marked(records)) == records

  if records.last() is some(last) {
    earlier = records[..records.size - 1]
    unmarking_undoes_marking(earlier)
    one_more_record(marked(earlier), last)
  }
}

proof fn one_more_record(stream: [u8], record: [u8]) {
  require not record.has(record_mark)
  claim unmarked(stream + [record_mark] + record) == unmarked(stream) + [record]

  if record.size > 0 { one_more_record(stream, record[..record.size - 1]) }
}

// Any run of the pieces gives only records that were cut, and the whole run gives them all.
pub proof fn runs_give_true_records(pieces: [Piece], records: [List<u8>], start: Int, end: Int) {
  require are_cut_from(pieces, records) and 0 <= start <= end <= pieces.size
  require every record in records { not record.has(record_mark) }
  claim every found in records_in(pieces[start..end]) { records.has(found) }
  claim records_in(pieces) == records

  unmarking_undoes_marking(records)
  if start < end {
    (before, run, after) =
      (stream_of(pieces[..start]), stream_of(pieces[start..end]), stream_of(pieces[end..]))
    prove stream_of(pieces[..end]) == before + run
    earlier_records_come_first(before, run)
    later_records_come_last(before + run, after)
  }
}

proof fn earlier_records_come_first(before: [u8], stream: [u8]) {
  spec (all, own) = (unmarked(before + stream), unmarked(stream))
  claim own.size <= all.size and all[all.size - own.size..] == own

  if stream.size > 0 {
    earlier_records_come_first(before, stream[..stream.size - 1])
  }
}

// What follows can only add to the last record, and doesn't if it begins with a mark.
proof fn later_records_come_last(stream: [u8], after: [u8]) {
  spec (all, own) = (unmarked(stream + after), unmarked(stream))
  claim own.size <= all.size and every index in 0..own.size - 1 { all[index] == own[index] }
  claim if after.size > 0 and after[0] == record_mark {
    own.size < all.size and all[..own.size] == own
  }

  if after.size > 0 { later_records_come_last(stream, after[..after.size - 1]) }
}
