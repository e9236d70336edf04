// Every message that one end has sent or received. Reports are never stored: both ends rebuild them
// from the messages by the same code, and check each against its code, whenever they need one.
import ./baseline { Baseline }
import ./code { Code }
import ./layout { Layout }
import ./message { Message }
import ./parts { Arrival, Parts }
import ./unpack { Outcome, unpack }

// The reports are in the order in which they were first seen.
pub type Archive { pub readonly reports: Map<Code, Parts> }
  claim every code, parts in @reports { parts.code == code }

pub fn Archive.new() -> Archive { Archive { reports: Map() } }

pub fn Archive.add(edit self, message: Message) -> Arrival {
  @reports.get_or_insert(message.code, Parts(message.code, message.heading)).add(message)
}

// Whether both reports are here, and the first was seen before the second.
pub fn Archive.is_before(self, first: Code, second: Code) -> Bool {
  codes = @reports.keys()
  codes.find(second) is some(end) and codes[..end].has(first)
}

// Has an outcome for every report, and each comes after its baseline's.
pub fn Archive.rebuild(self, layout: Layout) -> Map<Code, Outcome> {
  claim every code, outcome in result { is_of_report(outcome, code) }

  var ready = Deque<Code>(), dependents = Map<Code, List<Code>>()
  for code, parts in @reports {
    match parts.heading.basis {
      :layout(_) => ready.push_back(code)
      :report(earlier) => dependents.get_or_insert(earlier, []).push(code)
    }
  }

  blank = Baseline.of_layout(layout)
  var outcomes = Map<Code, Outcome>()
  while ready.pop_front() is some(code) {
    parts = @reports[code]
    outcomes[code] = match parts.heading.basis {
      :layout(_) => unpack(parts, layout, blank)
      :report(earlier) => unpack_after(outcomes[earlier], parts, layout)
    }

    for later in dependents.swap_remove(code) else [] { ready.push_back(later) }
  }

  for code, _ in @reports {
    if not outcomes.has(code) { outcomes[code] = :no_baseline }
  }

  outcomes
}

spec fn is_of_report(outcome: Outcome, code: Code) -> Bool {
  if outcome is :whole(_, baseline) { baseline.basis == :report(code) } else { true }
}

fn unpack_after(earlier: Outcome, parts: Parts, layout: Layout) -> Outcome {
  match earlier {
    :whole(_, baseline) => unpack(parts, layout, baseline)
    :other_layout => :other_layout
    :partial(_) | :no_baseline | :inconsistent => :no_baseline
  }
}
