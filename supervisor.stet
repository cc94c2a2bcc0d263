// One supervisor's decisions about its own children.
//
// A child is just a number here, whether it's a worker or another supervisor. A child that was
// added later has a higher number, so the numbers are the start order.

import sorted { SortedMap }

pub type Status = idle | starting | running | stopping

// What the supervisor wants done next. The last two are news for its parent.
pub type Action = start(Int) | stop(Int) | report_running | report_stopped

// A sorted set. It's a map because proofs can't see into a SortedSet.
type Children = SortedMap<Int, ()>

// Each child is in just one of waiting, kept, doomed and stopping.
pub type Supervisor {
  pub readonly status: Status = :idle,

  // The children that aren't alive.
  waiting: Children = SortedMap.new(),

  // The children that are alive, and may stay so.
  kept: Children = SortedMap.new(),

  // The children that are alive, and will be asked to stop when their turn comes.
  doomed: Children = SortedMap.new(),

  // The child that has been asked to stop, and hasn't ended yet.
  stopping: Int? = none,

  // The kept or doomed child that has been told to start, and hasn't reported yet.
  starting: Int? = none,
}

pub fn Supervisor.new() -> Supervisor { Supervisor {} }

pub fn Supervisor.add(edit self, child: Int) { _ = @waiting.put(child, ()) }

pub fn Supervisor.start(edit self) { @status = :starting }

pub fn Supervisor.stop(edit self) {
  @status = :stopping
  @doom_from(Int.min_value())
}

pub fn Supervisor.child_started(edit self, child: Int) {
  if @starting == child { @starting = none }
}

// Notes that a child is no longer alive. It waits to be started again.
pub fn Supervisor.child_ended(edit self, child: Int) {
  @forget(child)
  @add(child)
}

pub fn Supervisor.forget(edit self, child: Int) {
  _ = @waiting.remove(child)
  _ = @kept.remove(child)
  _ = @doomed.remove(child)
  if @starting == child { @starting = none }
  if @stopping == child { @stopping = none }
}

// Returns the next thing to do, which counts as done from now on, or none if it has to wait.
pub fn Supervisor.next(edit self) -> Action? {
  if @stopping is none and @doomed.pop_last() is some(last) {
    @stopping = last.key
    if @starting == last.key { @starting = none }
    return :stop(last.key)
  }

  match @status {
    :idle => none
    :starting | :running => @start_next()
    :stopping => {
      if @stopping is not none { return none }
      @status = :idle
      :report_stopped
    }
  }
}

fn Supervisor.start_next(edit self) -> Action? {
  if @starting is not none { return none }

  if @waiting.pop_first() is some(first) {
    _ = @kept.put(first.key, ())
    @starting = first.key
    return :start(first.key)
  }

  if @status == :running { return none }
  @status = :running
  :report_running
}

// Dooms every child that's alive, from this one on.
fn Supervisor.doom_from(edit self, first: Int) {
  while @kept.last()?.key is some(last) and last >= first {
    _ = @kept.remove(last)
    _ = @doomed.put(last, ())
  }
}
