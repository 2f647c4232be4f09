// What a grouping doesn't depend on: the order of a rule's conditions, and the order of arrival.
part of timeline

// The order of a rule's conditions never changes what's made of an event.
pub proof fn order_of_conditions_is_ignored(a: Timeline, b: Timeline, count: Size) {
  require are_reordered(a.rules, b.rules), count <= a.entries.size, a.entries.size == b.entries.size
  require every i in 0..a.entries.size { identical(a.entries[i].event, b.entries[i].event) }
  claim identical(a.entries[..count], b.entries[..count])
  decreases count

  if count > 0 {
    order_of_conditions_is_ignored(a, b, count - 1)
    spec past = a.entries[..count - 1]
    spec (x, y) = (a.entries[count - 1], b.entries[count - 1])
    prove is_placed(a.rules, past, x) and is_placed(b.rules, past, y)
    prove every index: Int {
      every head: Size? {
        fits(a.rules, past, index, head, x.event) == fits(b.rules, past, index, head, x.event)
      }
    }

    prove x.choice == y.choice
  }
}

// The two tables differ at most in the order of each rule's conditions.
pub spec fn are_reordered(a: Rules, b: Rules) -> Bool {
  a.default_window == b.default_window
    and a.list.value.size == b.list.value.size
    and every index, rule in a.list.value {
      other = b.list.value[index]
      identical(rule, Rule { ..other, when: rule.when })
        and (every condition in rule.when { other.when.has(condition) })
        and every condition in other.when { rule.when.has(condition) }
    }
}

// Only one timeline has a given set of events.
pub proof fn events_decide_all(a: Timeline, b: Timeline) {
  require identical(a.rules, b.rules)
  require every x in a.entries {
    any y in b.entries { identical(x.event, y.event) }
  }

  require every y in b.entries {
    any x in a.entries { identical(x.event, y.event) }
  }

  claim identical(a, b)

  spec a_events = a.entries.map(entry => entry.event)
  spec b_events = b.entries.map(entry => entry.event)
  same_members_sorted(a_events, b_events, (x, y) => x.is_before(y))
  entries_agree(a.rules, a.entries, b.entries, a.entries.size)
  prove identical(a.entries, b.entries)
  same_members_sorted(a.heads, b.heads, (x, y) => x < y)
  prove every i in 0..a.entries.size { a.successors[i] == b.successors[i] }
  spec shared = min(a.checkpoints.size, b.checkpoints.size)
  checkpoints_agree(a, b, shared)
}

proof fn checkpoints_agree(a: Timeline, b: Timeline, count: Int) {
  require identical(a.rules, b.rules), identical(a.entries, b.entries)
  require 0 <= count <= min(a.checkpoints.size, b.checkpoints.size)
  claim identical(a.checkpoints[..count], b.checkpoints[..count])
  decreases count

  if count > 0 {
    checkpoints_agree(a, b, count - 1)
    spec (x, y) = (a.checkpoints[count - 1], b.checkpoints[count - 1])
    prove x.position == y.position
    same_members_sorted(x.heads, y.heads, (p, q) => p < q)
  }
}

proof fn entries_agree(rules: Rules, a: [Entry], b: [Entry], count: Int) {
  require are_placed(rules, a), are_placed(rules, b), 0 <= count <= a.size, a.size == b.size
  require every i in 0..a.size { identical(a[i].event, b[i].event) }
  claim identical(a[..count], b[..count])
  decreases count

  // After the same past, neither choice can outrank the other, so the next entries agree too.
  if count > 0 { entries_agree(rules, a, b, count - 1) }
}
