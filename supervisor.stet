// One supervisor's decisions about its own children.
//
// A child is just a number here, whether it's a worker or another supervisor. A child that was
// added later has a higher number, so the numbers are the start order.

import sorted { SortedMap }
import ./budget { Budget, Window }

// Which children are restarted when one fails: just that one, all of them, or that one and those
// that start after it.
pub type Strategy = one_for_one | one_for_all | rest_for_one

// A supervisor gives up rather than make more than max_restarts restarts within any one window.
pub data Policy { strategy: Strategy = :one_for_one, max_restarts: Size = 3, window: Window = 5s }

pub type Status = idle | starting | running | stopping

// What the supervisor wants done next. The last two are news for its parent.
pub type Action = start(Int) | stop(Int) | report_running | report_stopped

pub type Response = restart | give_up

// A sorted set. It's a map because proofs can't see into a SortedSet.
type Children = SortedMap<Int, ()>

// Each child is in just one of waiting, kept, doomed and stopping.
pub type Supervisor {
  strategy: Strategy,
  budget: Budget,
  pub readonly status: Status = :idle,

  // The children that aren't alive.
  waiting: Children = SortedMap.new(),

  // The children that are alive, and may stay so.
  kept: Children = SortedMap.new(),

  // The children that are alive, and will be asked to stop when their turn comes.
  doomed: Children = SortedMap.new(),

  // The child that has been asked to stop, and hasn't ended yet.
  pub readonly stopping: Int? = none,

  // The kept or doomed children that have been told to start, and aren't ready yet.
  starting: Children = SortedMap.new(),
}
  claim @waiting.is_valid() and @kept.is_valid() and @doomed.is_valid() and @starting.is_valid()
  claim if @status is :stopping | :idle {
    every child: Int { not @kept.has(child) }
  }

  // Only a new life clears the count, and nothing changes the limit.
  claim every pub method except [start] {
    (old @budget.history).is_prefix_of(@budget.history)
      and @budget.max_restarts == old @budget.max_restarts
      and @budget.window == old @budget.window
  }

  // A child that has been asked to stop is waited for until it ends.
  claim every pub method except [child_ended, child_failed, forget] {
    old @stopping is none or @stopping == old @stopping
  }

pub fn Supervisor.new(policy: Policy) -> Supervisor {
  claim result.strategy == policy.strategy
  claim result.budget.max_restarts == policy.max_restarts and result.budget.window == policy.window

  Supervisor { strategy: policy.strategy, budget: Budget.new(policy.max_restarts, policy.window) }
}

// Says whether a child is alive, with no plan to stop it.
pub fn Supervisor.keeps(self, child: Int) -> Bool { @kept.has(child) }

// Says whether a child is waiting for its turn to be stopped.
pub fn Supervisor.has_doomed(self, child: Int) -> Bool { @doomed.has(child) }

pub fn Supervisor.is_starting(self, child: Int) -> Bool { @starting.has(child) }

// Returns the children that aren't alive, which is all of them if the supervisor is idle.
pub fn Supervisor.waiting_children(self) -> List<Int> { @waiting.keys() }

pub fn Supervisor.add(edit self, child: Int) { _ = @waiting.put(child, ()) }

// Begins a new life, with a fresh count of restarts.
pub fn Supervisor.start(edit self) {
  claim @budget.history.size == 0 and @budget.owed.size == 0
  claim @budget.max_restarts == old @budget.max_restarts and @budget.window == old @budget.window

  @status = :starting
  @budget = Budget.new(@budget.max_restarts, @budget.window)
}

pub fn Supervisor.stop(edit self) {
  claim @status == :stopping and @stopping == old @stopping
  claim every child: Int { @is_alive(child) == (old self).is_alive(child) }

  @doom_from(Int.min_value())
  @status = :stopping
}

// Has one child stopped in its turn, unless that's already in hand.
pub fn Supervisor.doom(edit self, child: Int) {
  if @kept.remove(child) is not none { _ = @doomed.put(child, ()) }
}

pub fn Supervisor.child_started(edit self, child: Int) { _ = @starting.remove(child) }

// Notes that a child is no longer alive. It waits to be started again.
pub fn Supervisor.child_ended(edit self, child: Int) {
  claim old @stopping == child or @stopping == old @stopping

  @forget(child)
  @add(child)
}

// Notes that a kept child has ended and should be restarted. If the limit doesn't allow that, the
// supervisor begins to stop.
pub fn Supervisor.child_failed(edit self, child: Int, now: MonotonicTime) -> Response {
  claim old @stopping == child or @stopping == old @stopping

  // It gives up exactly when it's at its limit. A child that was alive isn't owed a restart.
  claim if not (old @budget).owed.has(child) { (result == :restart) == (old @budget).has_room(now) }
  claim if result == :restart { @budget.owed.has(child) } else { @status == :stopping }

  // A restart dooms just the siblings that the strategy names, and loses track of none.
  claim if result == :restart {
    every sibling: Int {
      is_named = @strategy == :one_for_all or @strategy == :rest_for_one and sibling > child
      sibling == child or @keeps(sibling) == ((old self).keeps(sibling) and not is_named)
    }
  }

  claim every sibling: Int {
    sibling == child or @is_alive(sibling) == (old self).is_alive(sibling)
  }

  @child_ended(child)
  if not @budget.grant(child, now) {
    @stop()
    return :give_up
  }

  match @strategy {
    :one_for_one => {}
    :one_for_all => @doom_from(Int.min_value())
    :rest_for_one => @doom_from(child)
  }

  :restart
}

pub fn Supervisor.forget(edit self, child: Int) {
  claim old @stopping == child or @stopping == old @stopping

  @budget.cancel(child)
  _ = @waiting.remove(child)
  _ = @kept.remove(child)
  _ = @doomed.remove(child)
  _ = @starting.remove(child)
  if @stopping == child { @stopping = none }
}

// Returns the next thing to do, which counts as done from now on, or none if it has to wait.
pub fn Supervisor.next(edit self, now: MonotonicTime) -> Action? {
  // Children are asked to stop one at a time, last to first, whenever there's one to ask.
  claim if old @stopping is not none { @stopping == old @stopping and result is not some(:stop(_)) }
  claim if old @stopping is none and not old @doomed.is_empty() { result is some(:stop(_)) }
  claim if result is some(:stop(child)) {
    @stopping == child and (old self).has_doomed(child) and every other: Int {
      if @has_doomed(other) { other < child }
    }
  }

  // When the supervisor itself is stopping, no later child is alive, and it ends only after them
  // all.
  claim if @status == :stopping and result is some(:stop(child)) {
    every other: Int {
      if @is_alive(other) { other <= child }
    }
  }

  claim if result is some(:report_stopped) {
    every child: Int { not @is_alive(child) }
  }

  // One that's stopping starts nothing, and a restart that was granted is counted when it happens.
  claim if result is some(:start(child)) {
    old @status is :starting | :running
      and @budget.history.size == old @budget.history.size + Int((old @budget).owed.has(child))
  }

  if @stopping is none and @doomed.pop_last() is some(last) {
    @stopping = last.key
    _ = @starting.remove(last.key)
    return :stop(last.key)
  }

  match @status {
    :idle => none
    :starting | :running => @start_next(now)
    :stopping => {
      if @stopping is not none { return none }
      @status = :idle
      :report_stopped
    }
  }
}

fn Supervisor.start_next(edit self, now: MonotonicTime) -> Action? {
  require @status is :starting | :running

  if @waiting.first()?.key is some(child) {
    if @must_wait(child) { return none }
    _ = @waiting.remove(child)
    _ = @kept.put(child, ())
    _ = @starting.put(child, ())
    @budget.spend(child, now)
    return :start(child)
  }

  if @status == :running or not @starting.is_empty() { return none }
  @status = :running
  :report_running
}

// Says whether a child's start has to wait for a sibling to start or stop.
fn Supervisor.must_wait(self, child: Int) -> Bool {
  follows_unready_sibling = @starting.first()?.key is some(sibling) and sibling < child
  match @strategy {
    // Once these children have all started they're independent, and a slow one holds up no other.
    :one_for_one => follows_unready_sibling and @status == :starting
    :one_for_all | :rest_for_one => follows_unready_sibling or @stopping is not none
  }
}

// Dooms every child that's alive, from this one on.
fn Supervisor.doom_from(edit self, first: Int) {
  claim every child: Int { @keeps(child) == ((old self).keeps(child) and child < first) }
  claim every child: Int { @is_alive(child) == (old self).is_alive(child) }
  claim identical(self, Supervisor { ..old self, kept: @kept, doomed: @doomed })

  while @kept.last()?.key is some(last) and last >= first { @doom(last) }
}

pub spec fn Supervisor.is_alive(self, child: Int) -> Bool {
  @kept.has(child) or @doomed.has(child) or @stopping == child
}
