// What differences are taken from, tied to the code that messages name it by.
import ./code { Code }
import ./difference { encode_in_full, models_of }
import ./late { LateReport }
import ./layout { Layout }
import ./message { Basis, Heading, Message }
import ./pieces { Piece }
import ./report { Record }
import ./wire { record_mark }

// `context` is the rest of what the code covers: the layout's definition, or a report's messages
// and the late records in them.
pub type Baseline {
  pub readonly basis: Basis,
  pub readonly models: List<Record>,
  pub readonly context: List<u8>,
}
  // A baseline's code always comes from its own records, and is never just a label.
  claim @basis.code() == fingerprint(@models, @context)

pub fn fingerprint(models: [Record], context: [u8]) -> Code {
  var contents = concat([context, "\n"])
  for model in models {
    contents.push(record_mark)
    contents.extend(encode_in_full(model))
  }

  Code.of_contents(contents)
}

// The baseline of a report that's sent in full.
pub fn Baseline.of_layout(layout: Layout) -> Baseline {
  (models, context) = (models_of(layout, []), layout.definition().into_bytes())
  Baseline { basis: :layout(fingerprint(models, context)), models, context }
}

// The code covers how the report was cut too, so that parts of two packings can't be mixed. It
// covers the heading's basis, and through that every report before it, back to the layout.
pub fn Baseline.of_report(
  layout: Layout,
  records: [Record],
  late: [LateReport],
  heading: Heading,
  pieces: [Piece],
) -> Baseline {
  require pieces.size == heading.total
  claim result.basis is :report(_)
  claim result.models.size >= layout.kinds.size and result.models[layout.kinds.size..] == records

  var context = List<u8>()
  for index, piece in pieces {
    unnamed = Message { code: Code { bits: 0 }, heading, part: index + 1, piece }
    context.extend(unnamed.chars())
    context.push(' ')
  }

  for other in late {
    for record in other.records {
      context.push(record_mark)
      context.extend(encode_in_full(record))
    }
  }

  models = models_of(layout, records)
  Baseline { basis: :report(fingerprint(models, context)), models, context }
}
