// Gives each of some ids a priority, such as a time, and keeps them in that order.

import sorted { SortedMap }

pub type PriorityMap<Priority: Key + Ordered + Plain> {
  priorities: Map<Int, Priority> = Map(),

  // A sorted set. It's a map because proofs can't see into a SortedSet.
  order: SortedMap<(Priority, Int), ()> = SortedMap.new(),
}
  // The two have the same entries.
  claim @order.is_valid()
  claim every id, priority in @priorities { @order.has((priority, id)) }
  claim every entry in @order.entries() { @priorities.get(entry.key.1) == entry.key.0 }

pub fn PriorityMap.new() -> PriorityMap<Priority> {
  claim every id: Int { result.get(id) is none }

  PriorityMap {}
}

pub fn PriorityMap.get(self, id: Int) -> Priority? { @priorities.get(id) }

// Replaces any priority that the id already has.
pub fn PriorityMap.set(edit self, id: Int, priority: Priority) {
  claim every other: Int {
    @get(other) == if other == id { some(priority) } else { (old self).get(other) }
  }

  if @priorities.put(id, priority) is some(was) { _ = @order.remove((was, id)) }
  _ = @order.put((priority, id), ())
}

pub fn PriorityMap.remove(edit self, id: Int) {
  claim every other: Int {
    @get(other) == if other == id { none } else { (old self).get(other) }
  }

  if @priorities.swap_remove(id) is some(was) { _ = @order.remove((was, id)) }
}

// Returns the least priority, and the lowest id that has it.
pub fn PriorityMap.first(self) -> (Priority, Int)? {
  claim if result is some((least, first)) { @get(first) == least }
  claim every id: Int {
    if @get(id) is some(priority) {
      result is some((least, first)) and (least < priority or least == priority and first <= id)
    }
  }

  @order.first()?.key
}

// Returns the highest id that has the least priority.
pub fn PriorityMap.last_of_least(self) -> Int? {
  claim if result is some(last) { @get(last) is not none }
  claim every id: Int {
    if @get(id) is not none { result is some(last) and (last == id or @is_ahead(last, id)) }
  }

  (least, _) = try @first()
  var tied = @order.iter().at_most((least, Int.max_value())).descending()
  tied.next()?.key.1
}

// Whether an id has a lesser priority than another, or the same priority and is higher.
pub spec fn PriorityMap.is_ahead(self, id: Int, other: Int) -> Bool {
  @get(id) is some(priority)
    and @get(other) is some(other_priority)
    and (priority < other_priority or priority == other_priority and id > other)
}
