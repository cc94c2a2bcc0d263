// Keeps track of each worker's current run, and of the runs' deadlines.

import ./priority_map { PriorityMap }

pub type WorkerId = distinct Int

// One life of a worker, from its start until it exits or is killed. No two have the same number.
pub data Run { worker: WorkerId, number: Int }

pub data Deadline { time: MonotonicTime, run: Run }

pub type Runs {
  last_number: Int = 0,

  // The number of each worker's current run.
  live: Map<WorkerId, Int> = Map(),
  deadlines: PriorityMap<MonotonicTime> = PriorityMap.new(),
}
  claim every _, number in @live { number <= @last_number }

  // A deadline ends with its run.
  claim every worker: WorkerId { @live.has(worker) or @deadlines.get(Int(worker)) is none }

pub fn Runs.new() -> Runs { Runs {} }

pub fn Runs.current(self, worker: WorkerId) -> Run? {
  Run { worker, number: try @live.get(worker) }
}

pub fn Runs.is_current(self, run: Run) -> Bool { @live.get(run.worker) == run.number }

internal fn Runs.begin(edit self, worker: WorkerId) -> Run {
  proved require @current(worker) is none
  claim @current(worker) == result and @deadline(worker) is none
  claim @differs_only_in(worker, old self)

  if @live.has(worker) { panic("a worker is only started when it isn't running") }
  @last_number += 1
  @live[worker] = @last_number
  Run { worker, number: @last_number }
}

pub fn Runs.end(edit self, worker: WorkerId) {
  claim @current(worker) is none and @differs_only_in(worker, old self)

  @deadlines.remove(Int(worker))
  _ = @live.swap_remove(worker)
}

// Replaces the deadline of a worker's current run.
internal fn Runs.set_deadline(edit self, worker: WorkerId, deadline: MonotonicTime?) {
  proved require @current(worker) is not none
  claim @deadline(worker) == deadline and @current(worker) == (old self).current(worker)
  claim @differs_only_in(worker, old self)

  id = Int(worker)
  if deadline is some(time) { @deadlines.set(id, time) } else { @deadlines.remove(id) }
}

pub fn Runs.earliest_deadline(self) -> Deadline? {
  claim if result is some(due) {
    @is_current(due.run) and @deadline(due.run.worker) == due.time
  }

  claim every worker: WorkerId {
    if @deadline(worker) is some(time) { result is some(due) and due.time <= time }
  }

  (time, worker) = try @deadlines.first()
  run = @current(WorkerId(worker)) else panic("a deadline ends with its run")
  Deadline { time, run }
}

// Whether a run's number has been given out, and the run isn't current.
pub spec fn Runs.is_over(self, run: Run) -> Bool {
  run.number <= @last_number and not @is_current(run)
}

// The deadline of a worker's current run.
pub spec fn Runs.deadline(self, worker: WorkerId) -> MonotonicTime? { @deadlines.get(Int(worker)) }

// Whether every other worker has the run and the deadline that it had earlier.
pub spec fn Runs.differs_only_in(self, worker: WorkerId, earlier: Runs) -> Bool {
  every other: WorkerId {
    other == worker
      or @live.get(other) == earlier.live.get(other) and @deadline(other) == earlier.deadline(other)
  }
}
