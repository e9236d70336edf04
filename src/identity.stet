// Tells whether a report has been packed before, even under another layout.
import codec
import sha256
import ./layout { Layout, Priority }
import ./report { Record }

// `digest` covers the records' names and values, and there's a priority for each record.
pub data Identity { digest: Text, priorities: List<RecordPriority> }

// The priority that a record was packed with, and whether its layout gave another at the time.
pub data RecordPriority { priority: Priority, overrides_layout: Bool }

pub fn Identity.of(records: [Record], layout: Layout) -> Identity {
  var hash = sha256.Sha256(), priorities = List<RecordPriority>()
  for record in records {
    kind = layout.kinds[record.kind]
    var values = List<Text>()
    for index, field in kind.fields {
      spelling = field.format.spell(record.values[index]) else continue
      values.push(" {field.name}={spelling.size}:{spelling}")
    }

    values.sort()
    hash.add("{kind.name}{values.join("")}\n")
    overrides_layout = record.priority != kind.priority
    priorities.push(RecordPriority { priority: record.priority, overrides_layout })
  }

  Identity { digest: codec.hex(hash.digest()), priorities }
}

pub fn Identity.record_count(self) -> Size { @priorities.size }

// Priorities may differ where both reports left them to the layout, since that may have changed.
pub fn Identity.matches(self, other: Identity) -> Bool {
  @digest == other.digest and every index, own in @priorities {
    other.priorities.get(index) is some(theirs)
      and (own.priority == theirs.priority or not (own.overrides_layout or theirs.overrides_layout))
  }
}

// Whether `later` could be the very same text under another layout. A priority that was written
// stays as it is, and one that overrode the layout's must have been written. `written` has the
// positions of the records that `later` writes a priority for.
pub fn Identity.could_be_written_as(self, later: Identity, written: Set<Size>) -> Bool {
  @matches(later) and every index, own in @priorities {
    if written.has(index) {
      own.priority == later.priorities[index].priority
    } else {
      not own.overrides_layout
    }
  }
}
