// Keeps the children that a one-for-one supervisor has to stop in the order of their turns.

import sorted { SortedMap }

// How many times the caller has asked what to do. Its requests in between are made together.
pub type Round = Size

pub type Turns {
  rounds: Map<Int, Round> = Map(),

  // Each child's round, negated, and then its number. So the last key has the first turn.
  order: SortedMap<(Int, Int), ()> = SortedMap.new(),
}
  // The two have the same turns.
  claim @order.is_valid()
  claim every child, round in @rounds { @order.has((-round, child)) }
  claim every entry in @order.entries() {
    @rounds.get(entry.key.1) is some(round) and -round == entry.key.0
  }

pub fn Turns.new() -> Turns {
  claim every child: Int { result.round(child) is none }

  Turns {}
}

// Replaces any turn that the child already has.
pub fn Turns.add(edit self, child: Int, round: Round) {
  claim every other: Int {
    @round(other) == if other == child { some(round) } else { (old self).round(other) }
  }

  @remove(child)
  @rounds[child] = round
  _ = @order.put((-round, child), ())
}

pub fn Turns.remove(edit self, child: Int) {
  claim every other: Int {
    @round(other) == if other == child { none } else { (old self).round(other) }
  }

  if @rounds.swap_remove(child) is some(round) { _ = @order.remove((-round, child)) }
}

// Returns the last child of the earliest round.
pub fn Turns.first(self) -> Int? {
  claim if result is some(first) { @round(first) is not none }
  claim every child: Int {
    if @round(child) is not none {
      result is some(first) and (first == child or @is_ahead(first, child))
    }
  }

  @order.last()?.key.1
}

// The round in which the caller asked about a child.
pub spec fn Turns.round(self, child: Int) -> Round? { @rounds.get(child) }

// Whether a child was asked about before another, or together with one that's earlier in the start
// order.
pub spec fn Turns.is_ahead(self, child: Int, other: Int) -> Bool {
  @round(child) is some(round)
    and @round(other) is some(other_round)
    and (round < other_round or round == other_round and child > other)
}
