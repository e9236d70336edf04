// Chooses which records to send when there isn't room for them all.
import ./difference { Entry }
import ./layout { Priority }
import ./pieces
import ./queue { Origin, Place }
import ./report { Record }

// A spelled record that's ready to be sent. Only a late one has an origin.
pub data Item { origin: Origin? = none, position: Size, record: Record, chars: List<u8> }

pub fn Item.entry(self) -> Entry { Entry { position: @position, record: @record } }

// `own` is the report that's being packed.
pub fn Item.place(self, own: Origin) -> Place {
  Place { origin: @origin else own, position: @position }
}

// Both lists have the most urgent first.
pub data Choice { sent: List<Item>, unsent: List<Item> }

pub spec fn total_size(items: [Item]) -> Int { items.sum(item => item.chars.size + 1) }

pub spec fn is_more_urgent(a: Priority, b: Priority) -> Bool {
  (a is :urgent and b is not :urgent) or (a is :important and b is :routine)
}

pub spec fn is_by_priority(items: [Item]) -> Bool {
  every later in 0..items.size {
    every earlier in 0..later {
      not is_more_urgent(items[later].record.priority, items[earlier].record.priority)
    }
  }
}

pub fn choose(items: [Item], capacity: Int) -> Choice {
  require capacity >= 0
  claim is_permutation(result.sent + result.unsent, items)
  claim total_size(result.sent) <= capacity
  claim result.unsent.is_empty() == (total_size(items) <= capacity)

  // No record is sent while a more urgent one is left out.
  claim every left in result.unsent {
    every sent in result.sent {
      not is_more_urgent(left.record.priority, sent.record.priority)
    }
  }

  claim is_by_priority(result.sent) and is_by_priority(result.unsent)

  // A record is only left out for that reason, or because it doesn't fit in the room that's left.
  claim every left in result.unsent {
    is_more_urgent(result.unsent[0].record.priority, left.record.priority)
      or total_size(result.sent) + left.chars.size + 1 > capacity
  }

  by_priority = items.sorted_by(item => item.record.priority.rank)
  var sent = List<Item>(), unsent = List<Item>(), room = capacity
  for index, item in by_priority {
    invariant is_permutation(sent + unsent, by_priority[..index])
    invariant room == capacity - total_size(sent) and room >= 0

    // No record that's still to come is more urgent than one that's been decided.
    invariant every earlier in sent + unsent {
      every later in by_priority[index..] {
        earlier.record.priority.rank <= later.record.priority.rank
      }
    }

    must_yield = unsent.first() is some(first) and first.record.priority != item.record.priority
    cost = pieces.cost(item.chars)

    if must_yield or cost > room {
      unsent.push(item)
    } else {
      sent.push(item)
      room -= cost
    }
  }

  proof permutation_sum(sent + unsent, items, item => item.chars.size + 1)
  Choice { sent, unsent }
}
