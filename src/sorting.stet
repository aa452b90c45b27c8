// Puts a step's events in tick order. Those that share a tick stay in the order given.

import ./event { Event, are_ascending, are_distinct }

pub fn sort_by_tick(edit events: List<Event>) {
  claim if are_distinct(old events) { events == in_tick_order(old events) }

  if events.size > 1 { events.sort_by(event => event.tick) }
  proof if are_distinct(old events) { has_one_order(events, in_tick_order(old events), old events) }
}

// An insertion sort, since a claim can't give std's sorts a list of any size.
pub spec fn in_tick_order(given: [Event]) -> [Event] {
  claim are_ascending(result) and is_permutation(result, given)
  claim are_in_order_of(result, given)

  last = given.last() else return []
  earlier = given[..given.size - 1]
  rest = in_tick_order(earlier)
  (before, after) =
    (rest.filter(each => each.tick <= last.tick), rest.filter(each => each.tick > last.tick))
  proof stays_in_order(rest, earlier, last)
  prove given == earlier + [last]
  prove are_in_order_of(before, given) and are_in_order_of(after, given)
  prove every each in rest { appears_before(given, each, last) }
  proof joins_in_order(before, [last], given)
  proof joins_in_order(before + [last], after, given)
  before + [last] + after
}

pub spec fn are_in_order_of(events: [Event], given: [Event]) -> Bool {
  every i in 0..events.size {
    every j in 0..i { goes_before(given, events[j], events[i]) }
  }
}

spec fn goes_before(given: [Event], one: Event, other: Event) -> Bool {
  one.tick < other.tick or (one.tick == other.tick and appears_before(given, one, other))
}

proof fn stays_in_order(events: [Event], given: [Event], next: Event) {
  require are_in_order_of(events, given)
  claim are_in_order_of(events, given + [next])
}

proof fn joins_in_order(first: [Event], second: [Event], given: [Event]) {
  require are_in_order_of(first, given), are_in_order_of(second, given)
  require every one in first {
    every other in second { goes_before(given, one, other) }
  }

  claim are_in_order_of(first + second, given)
}

proof fn has_one_order(one: [Event], other: [Event], given: [Event]) {
  require are_distinct(given)
  require is_permutation(one, given), are_in_order_of(one, given)
  require is_permutation(other, given), are_in_order_of(other, given)
  claim one == other

  same_members_sorted(one, other, (a, b) => goes_before(given, a, b))
}
