import ./field { Value }
import ./layout { Priority }

// The claims only say that fingerprints match, which would be true of one that ignored its records.
test "any change to a record, to their order or to the context changes the fingerprint" {
  values: List<Value> = [:blank, :number(0), :number(1), :number(-1), :text(""), :text("0")]
  var records = List<Record>()
  for kind in 0..2 {
    for priority in Priority.all {
      for first in values {
        for last in values {
          records.push(Record { kind, priority, values: [first, last] })
        }
      }
    }
  }

  other = Record { kind: 0, priority: :routine, values: [:text("other")] }
  var codes: List<Code> = [fingerprint([], ""), fingerprint([], "x")]
  for record in records {
    codes.push(fingerprint([record], ""))
    codes.push(fingerprint([record], "x"))
    codes.push(fingerprint([record, record], ""))
    codes.push(fingerprint([record, other], ""))
    codes.push(fingerprint([other, record], ""))
  }

  expect Set.of(codes).size == codes.size
}
