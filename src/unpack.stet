// Rebuilds a report from whichever of its messages have arrived.
part proofs/unpack

import ./baseline { Baseline, fingerprint }
import ./difference { Entry, in_report_order, spells }
import ./layout { Layout }
import ./message { Count, Message }
import ./pack { Packed, pack }
import ./parts { Parts }
import ./pieces { Piece, records_in, runs_give_true_records, whole_records }
import ./ration { Item }
import ./report { Record, Report }
import ./wire { Malformed }

pub type Outcome =
  | whole(List<Record>, Baseline)  // Later reports may be differences from this one.
  | partial(List<Record>)
  | other_layout
  | no_baseline
  | inconsistent  // The checksums are right, but the messages don't make up the report they name.

pub spec fn is_readable(packed: Packed, layout: Layout, baseline: Baseline) -> Bool {
  packed.is_packed_from(layout, baseline) and every record in packed.sent { record.suits(layout) }
}

pub fn unpack(parts: Parts, layout: Layout, baseline: Baseline) -> Outcome {
  // A difference is only ever applied to records whose fingerprint is the one that it names.
  claim before difference.decode(_, models) {
    fingerprint(models, baseline.context) == parts.heading.basis.code()
  }

  // A report only becomes a baseline once every part is here, and it matches its own code.
  claim if result is :whole(_, next) { parts.is_complete() and next.basis == :report(parts.code) }

  // The records that are printed are the ones that the code was checked against.
  claim if result is :whole(records, next) {
    next.models.size >= layout.kinds.size and next.models[layout.kinds.size..] == records
  }

  claim if result is :partial(_) { not parts.is_complete() }

  // All of a report's messages give back just the records that were sent, and any fewer give only
  // some of those.
  claim every packed: Packed {
    if is_readable(packed, layout, baseline) and packed.is_source_of(parts) {
      if parts.is_complete() {
        result is :whole(records, _) and records == packed.sent
      } else {
        result is :partial(records) and every record in records { packed.sent.has(record) }
      }
    }
  }

  if parts.heading.basis != baseline.basis {
    return if parts.heading.basis is :layout(_) { :other_layout } else { :no_baseline }
  }

  runs = parts.runs()
  spellings = runs.flat_map(run => whole_records(run))
  prove every packed: Packed {
    if is_readable(packed, layout, baseline) and packed.is_source_of(parts) {
      are_among(spellings, packed.items)
        and (not parts.is_complete()
          or (runs[0] == packed.pieces() and spellings == packed.items.map(item => item.chars)))
    }
  } by {
    runs_hold_what_was_packed(packed, layout, baseline, parts, runs)
  }

  prove every packed: Packed {
    if is_readable(packed, layout, baseline) {
      packed.is_one_set()
        and are_readable(packed.items, layout, baseline.models)
        and packed.sent == in_report_order(packed.items.map(item => item.entry()))
        and every item in packed.items { packed.sent.has(item.record) }
    }
  }

  records = decode_all(spellings, layout, baseline.models) catch _ { return :inconsistent }
  if not parts.is_complete() { return :partial(records) }
  next = Baseline.of_report(layout, records, parts.heading, runs[0])
  if next.basis == :report(parts.code) { :whole(records, next) } else { :inconsistent }
}

// If a report fits and all its messages arrive, every field of every record comes back.
pub proof fn unpacking_undoes_packing(
  report: Report,
  layout: Layout,
  baseline: Baseline,
  max_messages: Count,
  parts: Parts,
) {
  require every record in report.records { record.suits(layout) }
  claim if pack(report, layout, baseline, max_messages) returns packed {
    if every message: Message { parts.holds(message) == packed.messages.has(message) } {
      parts.heading.date == report.date
        and unpack(parts, layout, baseline) is :whole(records, _)
        and records == packed.sent
        and (records == report.records or parts.heading.left_out is not none)
    }
  }

  if pack(report, layout, baseline, max_messages) returns packed {
    if every message: Message { parts.holds(message) == packed.messages.has(message) } {
      prove packed.is_one_set() and parts.holds(packed.messages[0])
      prove every part in 1..=parts.heading.total { parts.has_part(part) } by {
        prove parts.holds(packed.messages[part - 1])
      }

      prove is_readable(packed, layout, baseline) and packed.is_source_of(parts)
    }
  }
}

// Returns the records in the order that they had in the report.
fn decode_all(spellings: [List<u8>], layout: Layout, models: [Record]) -> List<Record> {
  claim every items: List<Item> {
    if are_readable(items, layout, models) and are_among(spellings, items) {
      succeeds and every record in result { items.any(item => item.record == record) }
    }
  }

  claim every items: List<Item> {
    if are_readable(items, layout, models) and spellings == items.map(item => item.chars) {
      succeeds and result == in_report_order(items.map(item => item.entry()))
    }
  }

  var entries = List<Entry>()
  for index, chars in spellings {
    invariant entries.size == index
    invariant every done, entry in entries {
      every spelled: Entry {
        if spells(spellings[done], spelled, models) { entry == spelled }
      }
    }

    entry = difference.decode(chars, models)
    if not entry.record.suits(layout) { fail Malformed {} }
    entries.push(entry)
  }

  prove every items: List<Item> {
    if are_readable(items, layout, models) and spellings == items.map(item => item.chars) {
      entries == items.map(item => item.entry())
    }
  }

  in_report_order(entries)
}
