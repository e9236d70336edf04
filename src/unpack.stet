// Rebuilds a report from whichever of its messages have arrived.
part proofs/unpack

import time
import ./baseline { Baseline, fingerprint }
import ./difference
import ./late { LateReport, decode, has_late, is_spelled, late_reports, own_records }
import ./layout { Layout }
import ./message { Count, Message }
import ./pack { Packed, pack }
import ./parts { Parts }
import ./pieces { Piece, records_in, runs_give_true_records, whole_records }
import ./queue { Backlog, Origin }
import ./ration { Item }
import ./report { Record, Report }
import ./wire { Malformed }

pub type Outcome =
  | whole(List<Record>, List<LateReport>, Baseline)  // Later reports may be differences from this.
  | partial(List<Record>, List<LateReport>)
  | other_layout
  | no_baseline
  | inconsistent  // The checksums are right, but the messages don't make up the report they name.

pub spec fn is_readable(packed: Packed, layout: Layout, baseline: Baseline) -> Bool {
  packed.is_packed_from(layout, baseline)
    and every item in packed.sent { item.record.suits(layout) }
}

pub fn unpack(parts: Parts, layout: Layout, baseline: Baseline) -> Outcome {
  // A difference is only ever applied to records whose fingerprint is the one that it names.
  claim before difference.decode(_, models) {
    fingerprint(models, baseline.context) == parts.heading.basis.code()
  }

  // A report only becomes a baseline once every part is here, and it matches its own code.
  claim if result is :whole(_, _, next) {
    parts.is_complete() and next.basis == :report(parts.code)
  }

  // The records that are printed are the ones that the code was checked against.
  claim if result is :whole(records, _, next) {
    next.models.size >= layout.kinds.size and next.models[layout.kinds.size..] == records
  }

  claim if result is :partial(_, _) { not parts.is_complete() }

  // All of a report's messages give back just the records that were sent, and any fewer give only
  // some of those.
  claim every packed: Packed {
    if is_readable(packed, layout, baseline) and packed.is_source_of(parts) {
      if parts.is_complete() {
        result is :whole(records, late, _) and records == packed.own_sent and late == packed.late
      } else {
        result is :partial(records, late)
          and (every record in records { packed.own_sent.has(record) })
          and every origin: Origin {
            every record: Record {
              if has_late(late, origin, record) { has_late(packed.late, origin, record) }
            }
          }
      }
    }
  }

  if parts.heading.basis != baseline.basis {
    return if parts.heading.basis is :layout(_) { :other_layout } else { :no_baseline }
  }

  runs = parts.runs()
  spellings = runs.flat_map(run => whole_records(run))
  prove every packed: Packed {
    if is_readable(packed, layout, baseline) and packed.is_source_of(parts) {
      are_among(spellings, packed.sent)
        and (not parts.is_complete()
          or (runs[0] == packed.pieces() and spellings == packed.sent.map(item => item.chars)))
    }
  } by {
    runs_hold_what_was_packed(packed, layout, baseline, parts, runs)
  }

  prove every packed: Packed {
    if is_readable(packed, layout, baseline) {
      packed.is_one_set()
        and are_readable(packed.sent, packed.messages[0].heading.date, layout, baseline.models)
        and packed.own_sent == own_records(packed.sent)
        and packed.late == late_reports(packed.sent)
    }
  }

  items = decode_all(spellings, parts.heading.date, layout, baseline.models) catch _ {
    return :inconsistent
  }

  late = late_reports(items)
  records = own_records(items)
  if not parts.is_complete() { return :partial(records, late) }
  next = Baseline.of_report(layout, records, late, parts.heading, runs[0])
  if next.basis == :report(parts.code) { :whole(records, late, next) } else { :inconsistent }
}

// If a report fits and all its messages arrive, every field of every record comes back.
pub proof fn unpacking_undoes_packing(
  report: Report,
  layout: Layout,
  baseline: Baseline,
  max_messages: Count,
  backlog: Backlog,
  parts: Parts,
) {
  require every record in report.records { record.suits(layout) }
  require every late in backlog.readable { late.record.suits(layout) }
  claim if pack(report, layout, baseline, max_messages, backlog) returns packed {
    if every message: Message { parts.holds(message) == packed.messages.has(message) } {
      parts.heading.date == report.date
        and unpack(parts, layout, baseline) is :whole(records, late, _)
        and records == packed.own_sent
        and late == packed.late
        and (records == report.records or parts.heading.highest_left_out is not none)
    }
  }

  if pack(report, layout, baseline, max_messages, backlog) returns packed {
    if every message: Message { parts.holds(message) == packed.messages.has(message) } {
      prove packed.is_one_set() and parts.holds(packed.messages[0])
      prove every part in 1..=parts.heading.total { parts.has_part(part) } by {
        prove parts.holds(packed.messages[part - 1])
      }

      prove is_readable(packed, layout, baseline) and packed.is_source_of(parts)
    }
  }
}

fn decode_all(
  spellings: [List<u8>],
  date: time.Date,
  layout: Layout,
  models: [Record],
) -> List<Item> {
  claim every items: List<Item> {
    if are_readable(items, date, layout, models) and are_among(spellings, items) {
      succeeds and every item in result { items.has(item) }
    }
  }

  claim every items: List<Item> {
    if are_readable(items, date, layout, models) and spellings == items.map(item => item.chars) {
      succeeds and result == items
    }
  }

  var found = List<Item>()
  for index, chars in spellings {
    invariant found.size == index
    invariant every done, item in found {
      every spelled: Item {
        if is_spelled(spelled, date, models) and spelled.chars == spellings[done] {
          item == spelled
        }
      }
    }

    item = decode(chars, date, models)
    if not item.record.suits(layout) { fail Malformed {} }
    found.push(item)
  }

  found
}
