// Keeps the ends of a whole tree's pauses in order, so that the earliest is quick to find.

import sorted { SortedMap }

// When a child's supervisor has to be told that its pause is over.
pub data Alarm { time: MonotonicTime, parent: Int, child: Int }

pub type Alarms {
  by_child: Map<Int, Alarm> = Map(),

  // It's a map because proofs can't see into a SortedSet.
  by_time: SortedMap<(MonotonicTime, Int), ()> = SortedMap.new(),
}
  // The two have the same alarms.
  claim @by_time.is_valid()
  claim every child, alarm in @by_child {
    alarm.child == child and @by_time.has((alarm.time, child))
  }
  claim every entry in @by_time.entries() { @by_child.get(entry.key.1)?.time == entry.key.0 }

pub fn Alarms.new() -> Alarms { Alarms {} }

// Replaces any alarm that the child already has.
pub fn Alarms.set(edit self, alarm: Alarm) {
  claim every child: Int {
    @get(child) == if child == alarm.child { some(alarm) } else { (old self).get(child) }
  }

  @cancel(alarm.child)
  @by_child[alarm.child] = alarm
  _ = @by_time.put((alarm.time, alarm.child), ())
}

pub fn Alarms.cancel(edit self, child: Int) {
  claim every other: Int {
    @get(other) == if other == child { none } else { (old self).get(other) }
  }

  if @by_child.swap_remove(child) is some(alarm) { _ = @by_time.remove((alarm.time, child)) }
}

pub fn Alarms.earliest(self) -> Alarm? {
  claim if result is some(first) { @get(first.child) == first }
  claim every child: Int {
    if @get(child) is some(alarm) { result is some(first) and first.time <= alarm.time }
  }

  (_, child) = try @by_time.first()?.key
  @by_child.get(child)
}

pub spec fn Alarms.get(self, child: Int) -> Alarm? { @by_child.get(child) }
