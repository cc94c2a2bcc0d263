// What holds of a tree's nodes between calls. Only proofs use this.

part of supervision

// Whether the nodes make a tree, in which each supervisor knows just which children are alive.
spec fn Engine.is_valid(self) -> Bool { @is_valid_except(root_id) }

// The same, but for one child that has changed before its supervisor has been told, or after.
spec fn Engine.is_valid_except(self, changed: Int) -> Bool {
  @is_linked()
    and @root_follows_outcome()
    and @has_alarms()
    and every id: Int { id == changed or @parent_knows(id) }
}

spec fn Engine.is_linked(self) -> Bool {
  @supervisors.has(root_id)
    and every id, leaf in @workers {
      root_id <= leaf.parent < id <= @last_id and not @supervisors.has(id)
    }
    and every id, branch in @supervisors {
      id <= @last_id
        and if branch.parent is some(parent) { root_id <= parent < id } else { id == root_id }
    }
    and every worker: WorkerId { @runs.current(worker) is none or @workers.has(Int(worker)) }
    and every parent: Int {
      every child: Int { @place(parent, child) == :absent or @parent(child) == parent }
    }
    and every _, branch in @supervisors {
      every child: Int {
        not branch.supervisor.dismissed.has(child) or @is_removed(child)
      }
    }
}

spec fn Engine.root_follows_outcome(self) -> Bool {
  @is_shutting_down() == (@status(root_id) is :stopping | :idle)
}

// Whether each pause that's under way has an alarm for its end.
spec fn Engine.has_alarms(self) -> Bool {
  every parent: Int {
    every child: Int {
      if @pause_end(parent, child) is some(end) { @alarms.get(child) == end }
    }
  }
}

// Whether it's safe to wait this long, since no worker's time is up and no pause ends any sooner.
spec fn Engine.has_no_deadline_before(self, until: MonotonicTime?) -> Bool {
  every worker: WorkerId {
    if @runs.deadline(worker) is some(deadline) { until is some(time) and time <= deadline }
  }
    and every child: Int {
      if @alarms.get(child) is some(alarm) { until is some(time) and time <= alarm }
    }
}

// Whether a node's supervisor is right about whether it's alive, and whether it's stopping.
// A worker only has a deadline while it's starting or stopping.
spec fn Engine.parent_knows(self, id: Int) -> Bool {
  parent = @parent(id) else return true
  place = @place(parent, id)
  @is_alive(id) == (place is :kept | :doomed | :stopping)
    and (place != :stopping or @workers.has(id) or @status(id) == :stopping)
    and (@runs.deadline(WorkerId(id)) is none or place == :stopping or @is_starting(parent, id))
}

spec fn Engine.parent(self, id: Int) -> Int? {
  if @workers.get(id) is some(leaf) { leaf.parent } else { @supervisors.get(id)?.parent }
}

spec fn Engine.place(self, parent: Int, child: Int) -> Place {
  if @supervisors.get(parent) is some(branch) { branch.supervisor.place(child) } else { :absent }
}

spec fn Engine.is_starting(self, parent: Int, child: Int) -> Bool {
  @supervisors.get(parent) is some(branch) and branch.supervisor.is_starting(child)
}

spec fn Engine.pause_end(self, parent: Int, child: Int) -> MonotonicTime? {
  if @supervisors.get(parent) is some(branch) { branch.supervisor.pause_end(child) } else { none }
}

// A supervisor's status. Any other id counts as idle.
spec fn Engine.status(self, id: Int) -> Status {
  if @supervisors.get(id) is some(branch) { branch.supervisor.status } else { :idle }
}

spec fn Engine.is_alive(self, id: Int) -> Bool {
  @runs.current(WorkerId(id)) is not none or @status(id) != :idle
}

// Whether a node can be forgotten, since it isn't alive and no supervisor counts it as a child.
spec fn Engine.is_loose(self, id: Int) -> Bool {
  id != root_id and not @is_alive(id) and every parent: Int { @place(parent, id) == :absent }
}

// Whether the only changes since an earlier state are to supervisors, or are nodes that have left,
// and no worker has been asked to stop or is no longer waited for.
spec fn Engine.leaves_workers_alone(self, earlier: Engine<Worker, Reason>) -> Bool {
  identical(@runs, earlier.runs)
    and @last_id == earlier.last_id
    and every id, leaf in @workers {
      earlier.workers.get(id) is some(was) and identical(leaf, was)
    }
    and every worker: WorkerId {
      @runs.current(worker) is none or @is_asked(worker) == earlier.is_asked(worker)
    }
}

// Whether each supervisor that's left is just as it was.
spec fn Engine.only_loses_supervisors(self, earlier: Engine<Worker, Reason>) -> Bool {
  every id, branch in @supervisors {
    earlier.supervisors.get(id) is some(was) and identical(branch, was)
  }
}

// Whether the only change is that deadlines which no longer apply have been dropped.
spec fn Engine.has_only_lifted_deadlines(self, earlier: Engine<Worker, Reason>) -> Bool {
  identical(self, Engine { ..earlier, runs: @runs }) and every worker: WorkerId {
    @runs.current(worker) == earlier.runs.current(worker)
      and (@runs.deadline(worker) == earlier.runs.deadline(worker)
        or @runs.deadline(worker) is none and earlier.time_limit(worker) is none)
  }
}

// Whether each pause is as it was, unless its supervisor had to stop.
spec fn Engine.only_drops_held_pauses(self, earlier: Engine<Worker, Reason>) -> Bool {
  every parent: Int {
    every child: Int {
      @pause_end(parent, child) == earlier.pause_end(parent, child)
        or earlier.is_held(parent)
        or earlier.is_shutting_down()
    }
  }
}

// Whether one child of a supervisor is now in this place, and all other nodes are as they were.
spec fn Engine.has_moved(
  self,
  parent: Int,
  child: Int,
  place: Place,
  earlier: Engine<Worker, Reason>,
) -> Bool {
  identical(self, Engine { ..earlier, supervisors: @supervisors, agenda: @agenda, runs: @runs })
    and every id: Int {
      @parent(id) == earlier.parent(id) and @status(id) == earlier.status(id)
    }
    and every above: Int {
      every id: Int {
        @place(above, id)
          == if above == parent and id == child { place } else { earlier.place(above, id) }
      }
    }
}

// Whether all that has happened is that a supervisor has started this run.
spec fn Engine.has_started(
  self,
  parent: Int,
  run: Run,
  now: MonotonicTime,
  earlier: Engine<Worker, Reason>,
) -> Bool {
  id = Int(run.worker)
  earlier.place(parent, id) == :waiting
    and @has_moved(parent, id, :kept, earlier)
    and earlier.status(parent) is :starting | :running
    and earlier.runs.current(run.worker) is none
    and @is_current(run)
    and @runs.differs_only_in(run.worker, earlier.runs)
    and @workers.get(id) is some(leaf)
    and leaf.parent == parent
    and is_deadline(@runs.deadline(run.worker), now, leaf.start_timeout)
}

// Whether all that has happened is that a supervisor has asked this run to stop.
spec fn Engine.has_asked(
  self,
  parent: Int,
  run: Run,
  now: MonotonicTime,
  earlier: Engine<Worker, Reason>,
) -> Bool {
  id = Int(run.worker)
  earlier.place(parent, id) == :doomed
    and @has_moved(parent, id, :stopping, earlier)
    and earlier.is_current(run)
    and @is_current(run)
    and @runs.differs_only_in(run.worker, earlier.runs)
    and @workers.get(id) is some(leaf)
    and leaf.parent == parent
    and is_deadline(@runs.deadline(run.worker), now, leaf.stop_timeout)
}

// Whether a node, or a supervisor above it, is waiting for its turn to be stopped.
spec fn Engine.is_held(self, id: Int) -> Bool {
  decreases id

  @parent(id) is some(parent)
    and root_id <= parent < id
    and (@place(parent, id) == :doomed or @is_held(parent))
}
