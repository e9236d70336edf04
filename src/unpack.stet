// Rebuilds a report from whichever of its messages have arrived.
import ./baseline { Baseline, fingerprint }
import ./difference { Entry }
import ./layout { Layout }
import ./parts { Parts }
import ./pieces { whole_records }
import ./report { Record }
import ./wire { Malformed }

pub type Outcome =
  | whole(List<Record>, Baseline)  // Later reports may be differences from this one.
  | partial(List<Record>)
  | other_layout
  | no_baseline
  | inconsistent  // The checksums are right, but the messages don't make up the report they name.

pub fn unpack(parts: Parts, layout: Layout, baseline: Baseline) -> Outcome {
  // A difference is only ever applied to records whose fingerprint is the one that it names.
  claim before difference.decode(_, models) {
    fingerprint(models, baseline.context) == parts.heading.basis.code()
  }

  // A report only becomes a baseline once every part is here, and it matches its own code.
  claim if result is :whole(_, next) { parts.is_complete() and next.basis == :report(parts.code) }

  if parts.heading.basis != baseline.basis {
    return if parts.heading.basis is :layout(_) { :other_layout } else { :no_baseline }
  }

  runs = parts.runs()
  records = decode_all(runs.flat_map(run => whole_records(run)), layout, baseline.models) catch _ {
    return :inconsistent
  }

  if not parts.is_complete() { return :partial(records) }
  next = Baseline.of_report(layout, records, parts.heading, runs[0])
  if next.basis == :report(parts.code) { :whole(records, next) } else { :inconsistent }
}

// Returns the records in the order that they had in the report.
fn decode_all(spellings: [List<u8>], layout: Layout, models: [Record]) -> List<Record> {
  var entries = List<Entry>()
  for chars in spellings {
    entry = difference.decode(chars, models)
    if not entry.record.suits(layout) { fail Malformed {} }
    entries.push(entry)
  }

  difference.in_report_order(entries)
}
