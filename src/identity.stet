// Tells whether a report has been packed before, even under another layout.
import codec
import sha256
import ./layout { Layout }
import ./report { Record }

// `digest` covers the records' names and values. `priorities` has the first letter of each record's
// priority, as a capital if it overrides the layout's.
pub data Identity { digest: Text, priorities: Text }

pub fn Identity.of(records: [Record], layout: Layout) -> Identity {
  var hash = sha256.Sha256(), priorities = ""
  for record in records {
    kind = layout.kinds[record.kind]
    var values = List<Text>()
    for index, field in kind.fields {
      spelling = field.format.spell(record.values[index]) else continue
      values.push(" {field.name}={spelling.size}:{spelling}")
    }

    values.sort()
    hash.add("{kind.name}{values.join("")}\n")
    letter = record.priority.name[..1]
    priorities.add(if record.priority == kind.priority { letter } else { letter.upper_ascii() })
  }

  Identity { digest: codec.hex(hash.digest()), priorities }
}

// Priorities may differ where both reports left them to the layout, since that may have changed.
pub fn Identity.matches(self, other: Identity) -> Bool {
  @digest == other.digest and every index, own in @priorities.bytes {
    other.priorities.get(index) is some(theirs)
      and (own.lower_ascii() == theirs.lower_ascii() or (own is 'a'..='z' and theirs is 'a'..='z'))
  }
}

// Whether `later` could be the very same text under another layout. A priority that was written
// stays as it is, and one that overrode the layout's must have been written. `marked` has the
// positions of the records that `later` writes a priority for.
pub fn Identity.could_be_written_as(self, later: Identity, marked: Set<Size>) -> Bool {
  @matches(later) and every index, own in @priorities.bytes {
    theirs = later.priorities[index]
    if marked.has(index) or theirs is 'A'..='Z' {
      own.lower_ascii() == theirs.lower_ascii()
    } else {
      own is 'a'..='z'
    }
  }
}
