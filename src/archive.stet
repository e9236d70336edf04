// Every message that one end has sent or received. Reports are never stored: both ends rebuild them
// from the messages by the same code, and check each against its code, whenever they need one.
import time
import ./baseline { Baseline }
import ./code { Code }
import ./layout { Layout }
import ./message { Message }
import ./parts { Arrival, Parts }
import ./unpack { Outcome, unpack }

// A set is the messages that one packing of a report made, so a report may have several. They're in
// the order in which they were first seen.
pub type Archive { pub readonly sets: Map<Code, Parts> }
  claim every code, parts in @sets { parts.code == code }

pub fn Archive.new() -> Archive { Archive { sets: Map() } }

pub spec fn Archive.holds(self, message: Message) -> Bool {
  @sets.get(message.code) is some(parts) and parts.holds(message)
}

pub spec fn Archive.contradicts(self, message: Message) -> Bool {
  @sets.get(message.code) is some(parts) and parts.contradicts(message)
}

pub fn Archive.add(edit self, message: Message) -> Arrival {
  // A message is kept unless it contradicts one that's here, and no other is lost or made up.
  claim (result is :conflict) == (old self).contradicts(message)
  claim every other: Message {
    @holds(other) == ((old self).holds(other) or (other == message and result is not :conflict))
  }

  claim every other: Message {
    if (old self).contradicts(other) { @contradicts(other) }
  }

  @sets.get_or_insert(message.code, Parts(message.code, message.heading)).add(message)
}

// Whether both sets are here, and the first was seen before the second.
pub fn Archive.is_before(self, first: Code, second: Code) -> Bool {
  codes = @sets.keys()
  codes.find(second) is some(end) and codes[..end].has(first)
}

pub spec fn Archive.is_dated(self, code: Code, date: time.Date) -> Bool {
  @sets.get(code) is some(parts) and parts.heading.date == date
}

// The codes of a date's sets.
pub fn Archive.codes_dated(self, date: time.Date) -> List<Code> {
  claim every code: Code { result.has(code) == @is_dated(code, date) }
  claim result.all_distinct(code => code)

  @sets.keys().filter(code => @sets[code].heading.date == date)
}

// The same for every date at once, with just the sets that are wanted.
pub fn Archive.codes_by_date(self, is_wanted: fn(Parts) -> Bool) -> Map<time.Date, List<Code>> {
  var codes = Map<time.Date, List<Code>>()
  for code, parts in @sets {
    if is_wanted(parts) { codes.get_or_insert(parts.heading.date, []).push(code) }
  }

  codes
}

// The code that each set of differences names as its baseline, whether that's here or not.
pub fn Archive.baseline_codes(self) -> List<Code> {
  var codes = List<Code>()
  for _, parts in @sets {
    if parts.heading.basis is :report(code) { codes.push(code) }
  }

  codes
}

// Whether the outcome is that of unpacking the parts with the baseline that their heading names.
pub spec fn is_rebuilt(
  outcome: Outcome,
  parts: Parts,
  layout: Layout,
  outcomes: Map<Code, Outcome>,
) -> Bool {
  match parts.heading.basis {
    :layout(_) => outcome == unpack(parts, layout, Baseline.of_layout(layout))
    :report(earlier) => match outcomes.get(earlier) {
      some(:whole(_, _, baseline)) => outcome == unpack(parts, layout, baseline)
      some(:other_layout) => outcome is :other_layout
      else => outcome is :no_baseline
    }
  }
}

// Each outcome comes after its baseline's.
pub fn Archive.rebuild(self, layout: Layout) -> Map<Code, Outcome> {
  claim every code, outcome in result { is_of_report(outcome, code) }

  // Every set is read, from the very report that it names, in whatever order they arrived.
  claim every code: Code { result.has(code) == @sets.has(code) }
  claim every code, outcome in result { is_rebuilt(outcome, @sets[code], layout, result) }

  var ready = Deque<Code>(), dependents = Map<Code, List<Code>>()
  for code, parts in @sets {
    invariant every other: Code {
      ready.items().has(other) == (not _rest.has(other) and @is_in_full(other))
    }

    invariant every earlier: Code {
      every other: Code {
        is_listed(dependents, earlier, other) == (not _rest.has(other) and @follows(other, earlier))
      }
    }

    match parts.heading.basis {
      :layout(_) => ready.push_back(code)
      :report(earlier) => dependents.get_or_insert(earlier, []).push(code)
    }
  }

  blank = Baseline.of_layout(layout)
  var outcomes = Map<Code, Outcome>()
  while ready.pop_front() is some(code) {
    invariant every done, outcome in outcomes {
      @is_ready(done, outcomes) and is_rebuilt(outcome, @sets[done], layout, outcomes)
    }

    invariant every waiting in ready.items() { @is_ready(waiting, outcomes) }
    invariant every other: Code {
      if @is_ready(other, outcomes) { outcomes.has(other) or ready.items().has(other) }
    }

    invariant every earlier: Code {
      every other: Code {
        is_listed(dependents, earlier, other)
          == (not outcomes.has(earlier) and @follows(other, earlier))
      }
    }

    spec before = outcomes
    parts = @sets[code]
    outcomes[code] = match parts.heading.basis {
      :layout(_) => unpack(parts, layout, blank)
      :report(earlier) => unpack_after(outcomes[earlier], parts, layout)
    }

    prove every done, outcome in before { outcomes[done] == outcome }
    spec (queue, listed) = (ready.items(), dependents.get(code) else [])
    prove every other: Code { listed.has(other) == is_listed(dependents, code, other) }
    for index, later in dependents.swap_remove(code) else [] {
      invariant ready.items() == queue + listed[..index]

      ready.push_back(later)
    }
  }

  spec reached = outcomes
  for code, _ in @sets {
    invariant every other: Code {
      outcomes.get(other)
        == if reached.has(other) {
          reached.get(other)
        } else if @sets.has(other) and not _rest.has(other) {
          some(:no_baseline)
        } else {
          none
        }
    }

    if not outcomes.has(code) { outcomes[code] = :no_baseline }
  }

  outcomes
}

spec fn Archive.is_in_full(self, code: Code) -> Bool {
  @sets.get(code) is some(parts) and parts.heading.basis is :layout(_)
}

spec fn Archive.follows(self, code: Code, earlier: Code) -> Bool {
  @sets.get(code) is some(parts) and parts.heading.basis == :report(earlier)
}

spec fn Archive.is_ready(self, code: Code, outcomes: Map<Code, Outcome>) -> Bool {
  @sets.get(code) is some(parts)
    and (parts.heading.basis is :layout(_) or outcomes.has(parts.heading.basis.code()))
}

spec fn is_listed(dependents: Map<Code, List<Code>>, earlier: Code, code: Code) -> Bool {
  dependents.get(earlier) is some(codes) and codes.has(code)
}

spec fn is_of_report(outcome: Outcome, code: Code) -> Bool {
  if outcome is :whole(_, _, baseline) { baseline.basis == :report(code) } else { true }
}

fn unpack_after(earlier: Outcome, parts: Parts, layout: Layout) -> Outcome {
  match earlier {
    :whole(_, _, baseline) => unpack(parts, layout, baseline)
    :other_layout => :other_layout
    :partial(_, _) | :no_baseline | :inconsistent => :no_baseline
  }
}
