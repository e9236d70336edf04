// Why the parts of a packed report decode as its records.
part of unpack

spec fn are_readable(items: [Item], date: time.Date, layout: Layout, models: [Record]) -> Bool {
  every item in items { is_spelled(item, date, models) and item.record.suits(layout) }
}

spec fn are_among(spellings: [List<u8>], items: [Item]) -> Bool {
  every chars in spellings { items.any(item => item.chars == chars) }
}

proof fn runs_hold_what_was_packed(
  packed: Packed,
  layout: Layout,
  baseline: Baseline,
  parts: Parts,
  runs: [List<Piece>],
) {
  require is_readable(packed, layout, baseline) and packed.is_source_of(parts)
  require every run in runs {
    any first in 1..=parts.heading.total { parts.has_run(run, first) }
  }

  spec spellings = runs.flat_map(run => records_in(run))
  claim are_among(spellings, packed.sent)
  claim if runs.size == 1 and runs[0].size == parts.heading.total {
    runs[0] == packed.pieces() and spellings == packed.sent.map(item => item.chars)
  }

  records = packed.sent.map(item => item.chars)
  runs_give_true_records(packed.pieces(), records, 0, 0)
  prove every run in runs {
    every first in 1..=parts.heading.total {
      if parts.has_run(run, first) {
        run == packed.pieces()[first - 1..first - 1 + run.size]
          and are_among(records_in(run), packed.sent)
      }
    }
  } by {
    prove every index, piece in run { packed.pieces()[first - 1 + index] == piece } by {
      message = Message { code: parts.code, heading: parts.heading, part: first + index, piece }
      prove parts.holds(message)
    }

    runs_give_true_records(packed.pieces(), records, first - 1, first - 1 + run.size)
  }
}
