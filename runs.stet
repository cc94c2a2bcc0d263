// Keeps track of each worker's current run, and of the runs' deadlines.

import sorted { SortedMap }

pub type WorkerId = distinct Int

// One life of a worker, from its start until it exits or is killed. No two have the same number.
pub data Run { worker: WorkerId, number: Int }

pub data Deadline { time: MonotonicTime, run: Run }

type LiveRun { number: Int, deadline: MonotonicTime? = none }

pub type Runs {
  last_number: Int = 0,
  live: Map<WorkerId, LiveRun> = Map(),

  // The deadlines, by time and then by worker. It's a map because proofs can't see into a
  // SortedSet.
  deadlines: SortedMap<(MonotonicTime, Int), ()> = SortedMap.new(),
}
  claim every _, run in @live { run.number <= @last_number }

  // deadlines has just those that are in live.
  claim @deadlines.is_valid()
  claim every worker, run in @live {
    if run.deadline is some(time) { @deadlines.has((time, Int(worker))) }
  }
  claim every entry in @deadlines.entries() {
    @live.get(WorkerId(entry.key.1)) is some(run) and run.deadline == entry.key.0
  }

pub fn Runs.new() -> Runs { Runs {} }

pub fn Runs.current(self, worker: WorkerId) -> Run? {
  Run { worker, number: try @live.get(worker)?.number }
}

pub fn Runs.is_current(self, run: Run) -> Bool { @live.get(run.worker)?.number == run.number }

internal fn Runs.begin(edit self, worker: WorkerId) -> Run {
  proved require @current(worker) is none
  claim @current(worker) == result and @deadline(worker) is none
  claim @differs_only_in(worker, old self)

  if @live.has(worker) { panic("a worker is only started when it isn't running") }
  @last_number += 1
  @live[worker] = LiveRun { number: @last_number }
  Run { worker, number: @last_number }
}

pub fn Runs.end(edit self, worker: WorkerId) {
  claim @current(worker) is none and @differs_only_in(worker, old self)

  @set_deadline(worker, none)
  _ = @live.swap_remove(worker)
}

// Replaces the deadline of a worker's current run.
pub fn Runs.set_deadline(edit self, worker: WorkerId, deadline: MonotonicTime?) {
  claim @deadline(worker) == deadline and @current(worker) == (old self).current(worker)
  claim @differs_only_in(worker, old self)

  edit run = @live.get(worker) else panic("only a worker that's running has a deadline")
  if run.deadline is some(time) { _ = @deadlines.remove((time, Int(worker))) }
  if deadline is some(time) { _ = @deadlines.put((time, Int(worker)), ()) }
  run.deadline = deadline
}

pub fn Runs.earliest_deadline(self) -> Deadline? {
  claim if result is some(due) {
    @is_current(due.run) and @deadline(due.run.worker) == due.time
  }

  claim every worker: WorkerId {
    if @deadline(worker) is some(time) { result is some(due) and due.time <= time }
  }

  (time, worker) = try @deadlines.first()?.key
  run = @current(WorkerId(worker)) else panic("a deadline ends with its run")
  Deadline { time, run }
}

// Whether a run's number has been given out, and the run isn't current.
pub spec fn Runs.is_over(self, run: Run) -> Bool {
  run.number <= @last_number and not @is_current(run)
}

// The deadline of a worker's current run.
pub spec fn Runs.deadline(self, worker: WorkerId) -> MonotonicTime? { @live.get(worker)?.deadline }

// Whether every other worker has the run and the deadline that it had earlier.
pub spec fn Runs.differs_only_in(self, worker: WorkerId, earlier: Runs) -> Bool {
  every other: WorkerId {
    other == worker or @live.get(other) == earlier.live.get(other)
  }
}
