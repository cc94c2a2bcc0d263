// The spec functions that describe one state of an Engine. Those that compare it with an earlier
// state are in changes.stet. Only proofs use these.

part of supervision

// What holds between calls.

// Whether the nodes make a tree, in which each supervisor knows just which children are alive.
spec fn Engine.is_valid(self) -> Bool { @is_valid_except(root_id) }

// The same, but for one child that has changed before its supervisor has been told, or after.
spec fn Engine.is_valid_except(self, changed: Int) -> Bool {
  @is_linked()
    and @root_follows_outcome()
    and @has_alarms()
    and every id: Int { id == changed or @parent_knows(id) }
}

spec fn Engine.is_linked(self) -> Bool {
  @supervisors.has(root_id)
    and every id, leaf in @workers {
      root_id <= leaf.parent < id <= @last_id and not @supervisors.has(id)
    }
    and every id, branch in @supervisors {
      id <= @last_id
        and if branch.parent is some(parent) { root_id <= parent < id } else { id == root_id }
    }
    and every worker: WorkerId { @runs.current(worker) is none or @workers.has(Int(worker)) }
    and every parent: Int {
      every child: Int { @place(parent, child) == :absent or @parent(child) == parent }
    }
    and every _, branch in @supervisors {
      every child: Int {
        not branch.supervisor.dismissed.has(child) or @is_removed(child)
      }
    }
}

spec fn Engine.root_follows_outcome(self) -> Bool {
  @is_shutting_down() == (@status(root_id) is :stopping | :idle)
}

// Whether each pause that's under way has an alarm for its end.
spec fn Engine.has_alarms(self) -> Bool {
  every parent: Int {
    every child: Int {
      if @pause_end(parent, child) is some(end) {
        @alarms.get(child) is some(alarm) and alarm.time == end and alarm.parent == parent
      }
    }
  }
}

// Whether a node's supervisor is right about whether it's alive, and whether it's stopping.
// A worker only has a deadline while it's starting or stopping.
spec fn Engine.parent_knows(self, id: Int) -> Bool {
  parent = @parent(id) else return true
  place = @place(parent, id)
  @is_alive(id) == (place is :kept | :doomed | :stopping)
    and (place != :stopping or @workers.has(id) or @status(id) == :stopping)
    and (@runs.deadline(WorkerId(id)) is none or place == :stopping or @is_starting(parent, id))
}

// Where a node is, and how it stands.

spec fn Engine.parent(self, id: Int) -> Int? {
  if @workers.get(id) is some(leaf) { leaf.parent } else { @supervisors.get(id)?.parent }
}

// Whether a node is top, or is anywhere below it.
spec fn Engine.is_within(self, id: Int, top: Int) -> Bool {
  decreases id

  id == top or @parent(id) is some(parent) and root_id <= parent < id and @is_within(parent, top)
}

spec fn Engine.place(self, parent: Int, child: Int) -> Place {
  if @supervisors.get(parent) is some(branch) { branch.supervisor.place(child) } else { :absent }
}

// A supervisor's status. Any other id counts as idle.
spec fn Engine.status(self, id: Int) -> Status {
  if @supervisors.get(id) is some(branch) { branch.supervisor.status } else { :idle }
}

spec fn Engine.has_policy(self, id: Int, policy: Policy) -> Bool {
  @supervisors.get(id) is some(branch) and branch.supervisor.has_policy(policy)
}

spec fn Engine.is_alive(self, id: Int) -> Bool {
  @runs.current(WorkerId(id)) is not none or @status(id) != :idle
}

spec fn Engine.has_live_worker(self, id: Int) -> Bool {
  any worker: WorkerId {
    @runs.current(worker) is not none and @is_within(Int(worker), id)
  }
}

spec fn Engine.is_starting(self, parent: Int, child: Int) -> Bool {
  @supervisors.get(parent) is some(branch) and branch.supervisor.is_starting(child)
}

// Whether a node has been removed by the caller, or has left the tree.
spec fn Engine.is_removed(self, id: Int) -> Bool {
  if @workers.get(id) is some(leaf) { return leaf.is_removed }
  if @supervisors.get(id) is some(branch) { branch.is_removed } else { id <= @last_id }
}

// Whether a node can be forgotten, since it isn't alive and no supervisor counts it as a child.
spec fn Engine.is_loose(self, id: Int) -> Bool {
  id != root_id and not @is_alive(id) and every parent: Int { @place(parent, id) == :absent }
}

// Which nodes have to stop, and in what order.

// Whether a node is doomed, or is below one that is. The code asks `is_doomed_or_below`.
spec fn Engine.is_within_doomed(self, id: Int) -> Bool {
  decreases id

  @parent(id) is some(parent)
    and root_id <= parent < id
    and (@place(parent, id) == :doomed or @is_within_doomed(parent))
}

// Whether a child is alive, and neither it nor a supervisor above it is waiting to be stopped.
spec fn Engine.is_meant_to_run(self, id: Int) -> Bool {
  @parent(id) is some(parent)
    and @place(parent, id) == :kept
    and not @is_within_doomed(id)
    and not @is_shutting_down()
}

// Whether a child is to be stopped, by a shutdown, by its supervisor or along with one above it.
spec fn Engine.must_stop(self, id: Int) -> Bool {
  decreases id

  @parent(id) is some(parent)
    and root_id <= parent < id
    and (@is_shutting_down()
      or @status(parent) == :stopping
      or @place(parent, id) is :doomed | :stopping
      or @must_stop(parent))
}

// Whether a worker has been asked to stop, and hasn't exited or been killed.
spec fn Engine.is_asked(self, worker: WorkerId) -> Bool {
  @workers.get(Int(worker)) is some(leaf) and @place(leaf.parent, Int(worker)) == :stopping
}

// Whether a worker's turn to stop has come. Take the worker itself, or any supervisor above it that
// has to stop: nothing after that one is alive, unless it was removed, or is a worker that the
// caller restarts under one-for-one.
spec fn Engine.is_in_turn(self, worker: Int) -> Bool {
  every id: Int {
    if @is_within(worker, id) and @must_stop(id) and not @stops_alone(id) { @is_last_alive(id) }
  }
}

spec fn Engine.stops_alone(self, id: Int) -> Bool {
  @is_removed(id)
    or @parent(id) is some(parent)
      and @supervisors.get(parent) is some(branch)
      and branch.supervisor.restarts_alone(id)
}

// Whether no later sibling of a node is a live worker, or has one anywhere below it.
spec fn Engine.is_last_alive(self, id: Int) -> Bool {
  every later: Int {
    if later > id and @parent(later) == @parent(id) { not @has_live_worker(later) }
  }
}

// Failures and requests.

// Whether the end of a worker's run is a failure: it was meant to run, and is to be restarted.
spec fn Engine.has_failed(self, id: Int, cause: Cause<Reason>) -> Bool {
  leaf = @workers.get(id) else return false
  @is_meant_to_run(id) and not leaf.is_removed and match (leaf.restart, cause) {
    (:no, _) => false
    (:on_failure, :exited(reason)) => @is_failure(reason)
    else => true
  }
}

// Whether a request to restart this worker is taken up.
spec fn Engine.may_request(self, id: Int) -> Bool {
  @workers.get(id) is some(leaf) and leaf.restart != :no and @is_meant_to_run(id)
}

// Whether the caller has asked to restart a worker's present run, even if it has removed the worker
// since.
spec fn Engine.has_request(self, worker: WorkerId) -> Bool {
  @workers.get(Int(worker)) is some(leaf)
    and @supervisors.get(leaf.parent) is some(branch)
    and branch.supervisor.has_request(Int(worker))
}

// Deadlines and pauses.

// The deadline that applies to a worker. One that's waiting for its turn to stop has none.
spec fn Engine.time_limit(self, worker: WorkerId) -> MonotonicTime? {
  if @is_asked(worker) or @is_meant_to_run(Int(worker)) { @runs.deadline(worker) } else { none }
}

// Whether a deadline is right for a timeout that begins now.
spec fn is_deadline(deadline: MonotonicTime?, now: MonotonicTime, timeout: Timeout) -> Bool {
  if timeout < forever { deadline == now + timeout } else { deadline is none }
}

spec fn Engine.pause_end(self, parent: Int, child: Int) -> MonotonicTime? {
  if @supervisors.get(parent) is some(branch) { branch.supervisor.pause_end(child) } else { none }
}

// Whether it's safe to wait this long, since no worker's time is up and no pause ends any sooner.
spec fn Engine.has_no_deadline_before(self, until: MonotonicTime?) -> Bool {
  every worker: WorkerId {
    if @runs.deadline(worker) is some(deadline) { until is some(time) and time <= deadline }
  }
    and every child: Int {
      if @alarms.get(child) is some(alarm) { until is some(time) and time <= alarm.time }
    }
}
