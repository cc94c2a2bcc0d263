// Keeps track of each worker's current run, and of the runs' deadlines.

import sorted { SortedSet }

pub type WorkerId = distinct Int

// One life of a worker, from its start until it exits or is killed. No two have the same number.
pub data Run { worker: WorkerId, number: Int }

pub data Deadline { time: MonotonicTime, run: Run }

type LiveRun { number: Int, deadline: MonotonicTime? = none }

pub type Runs {
  last_number: Int = 0,
  live: Map<WorkerId, LiveRun> = Map(),

  // The deadlines that are in live, by time and then by worker.
  deadlines: SortedSet<(MonotonicTime, Int)> = SortedSet.new(),
}
  claim every _, run in @live { run.number <= @last_number }

pub fn Runs.new() -> Runs { Runs {} }

pub fn Runs.current(self, worker: WorkerId) -> Run? {
  Run { worker, number: try @live.get(worker)?.number }
}

pub fn Runs.is_current(self, run: Run) -> Bool { @live.get(run.worker)?.number == run.number }

pub fn Runs.begin(edit self, worker: WorkerId) -> Run {
  if @live.has(worker) { panic("a worker is only started when it isn't running") }
  @last_number += 1
  @live[worker] = LiveRun { number: @last_number }
  Run { worker, number: @last_number }
}

pub fn Runs.end(edit self, worker: WorkerId) {
  @set_deadline(worker, none)
  _ = @live.swap_remove(worker)
}

// Replaces the deadline of a worker's current run.
pub fn Runs.set_deadline(edit self, worker: WorkerId, deadline: MonotonicTime?) {
  edit run = @live.get(worker) else panic("only a worker that's running has a deadline")
  if run.deadline is some(time) { _ = @deadlines.remove((time, Int(worker))) }
  if deadline is some(time) { _ = @deadlines.add((time, Int(worker))) }
  run.deadline = deadline
}

pub fn Runs.earliest_deadline(self) -> Deadline? {
  (time, worker) = try @deadlines.first()
  run = @current(WorkerId(worker)) else panic("a deadline ends with its run")
  Deadline { time, run }
}

// Whether a run's number has been given out, and the run isn't current.
pub spec fn Runs.is_over(self, run: Run) -> Bool {
  run.number <= @last_number and not @is_current(run)
}
