// The spec functions that compare an Engine with an earlier state, to say what a call or a step has
// changed. Those that describe one state are in states.stet. Only proofs use these.

part of supervision

// What stays as it was.

// Whether nothing that's final in an earlier state of the tree has been undone.
spec fn Engine.follows(self, earlier: Engine<Worker, Reason>) -> Bool {
  (not earlier.is_shutting_down() or identical(@outcome, earlier.outcome)) and every run: Run {
    if earlier.runs.is_over(run) { @runs.is_over(run) }
  }
}

// Whether each worker has the timeouts that it had earlier, and each run that had been asked to
// stop is still waited for, with the same deadline, unless it's over.
spec fn Engine.keeps_deadlines(self, earlier: Engine<Worker, Reason>) -> Bool {
  @last_id >= earlier.last_id
    and every id, leaf in @workers {
      id > earlier.last_id
        or earlier.workers.get(id) is some(was)
          and leaf.parent == was.parent
          and leaf.stop_timeout == was.stop_timeout
          and leaf.start_timeout == was.start_timeout
    }
    and every worker: WorkerId {
      if earlier.is_asked(worker) and @runs.current(worker) == earlier.runs.current(worker) {
        @is_asked(worker) and @runs.deadline(worker) == earlier.runs.deadline(worker)
      }
    }
}

// Whether each run that's still meant to go on has the deadline that it had.
spec fn Engine.keeps_start_deadlines(self, earlier: Engine<Worker, Reason>) -> Bool {
  every worker: WorkerId {
    if earlier.is_meant_to_run(Int(worker)) and @is_meant_to_run(Int(worker)) {
      @runs.current(worker) is none or @runs.deadline(worker) == earlier.runs.deadline(worker)
    }
  }
}

// Whether the only changes since an earlier state are to supervisors, or are nodes that have left,
// and no worker has been asked to stop or is no longer waited for.
spec fn Engine.leaves_workers_alone(self, earlier: Engine<Worker, Reason>) -> Bool {
  identical(@runs, earlier.runs)
    and @last_id == earlier.last_id
    and every id, leaf in @workers {
      earlier.workers.get(id) is some(was) and identical(leaf, was)
    }
    and every worker: WorkerId {
      @runs.current(worker) is none or @is_asked(worker) == earlier.is_asked(worker)
    }
}

// Whether each node has the parent and the place that it had.
spec fn Engine.has_same_places(self, earlier: Engine<Worker, Reason>) -> Bool {
  every id: Int { @parent(id) == earlier.parent(id) } and every parent: Int {
    every child: Int { @place(parent, child) == earlier.place(parent, child) }
  }
}

// Whether nothing has been held against any supervisor.
spec fn Engine.spares_supervisors(self, earlier: Engine<Worker, Reason>) -> Bool {
  every id, branch in @supervisors {
    earlier.supervisors.get(id) is some(was) and branch.supervisor.is_spared(was.supervisor)
  }
}

// Whether each supervisor that's left is just as it was.
spec fn Engine.only_loses_supervisors(self, earlier: Engine<Worker, Reason>) -> Bool {
  every id, branch in @supervisors {
    earlier.supervisors.get(id) is some(was) and identical(branch, was)
  }
}

// Whether the only change is that deadlines which no longer apply have been dropped.
spec fn Engine.has_only_lifted_deadlines(self, earlier: Engine<Worker, Reason>) -> Bool {
  identical(self, Engine { ..earlier, runs: @runs }) and every worker: WorkerId {
    @runs.current(worker) == earlier.runs.current(worker)
      and (@runs.deadline(worker) == earlier.runs.deadline(worker)
        or @runs.deadline(worker) is none and earlier.time_limit(worker) is none)
  }
}

// Whether each alarm that's left is as it was.
spec fn Engine.only_cancels_alarms(self, earlier: Engine<Worker, Reason>) -> Bool {
  every child: Int {
    @alarms.get(child) is none or @alarms.get(child) == earlier.alarms.get(child)
  }
}

// Whether each pause is as it was, unless its supervisor had to stop.
spec fn Engine.only_drops_doomed_pauses(self, earlier: Engine<Worker, Reason>) -> Bool {
  every parent: Int {
    every child: Int {
      @pause_end(parent, child) == earlier.pause_end(parent, child)
        or earlier.is_within_doomed(parent)
        or earlier.is_shutting_down()
    }
  }
}

// What has been done.

// Whether one child of a supervisor is now in this place, and all other nodes are as they were.
spec fn Engine.has_moved(
  self,
  parent: Int,
  child: Int,
  place: Place,
  earlier: Engine<Worker, Reason>,
) -> Bool {
  identical(self, Engine { ..earlier, supervisors: @supervisors, agenda: @agenda, runs: @runs })
    and every id: Int {
      @parent(id) == earlier.parent(id) and @status(id) == earlier.status(id)
    }
    and every above: Int {
      every id: Int {
        @place(above, id)
          == if above == parent and id == child { place } else { earlier.place(above, id) }
      }
    }
}

// Whether all that has happened is that a supervisor has started this run.
spec fn Engine.has_started(
  self,
  parent: Int,
  run: Run,
  now: MonotonicTime,
  earlier: Engine<Worker, Reason>,
) -> Bool {
  id = Int(run.worker)
  earlier.place(parent, id) == :waiting
    and @has_moved(parent, id, :kept, earlier)
    and earlier.status(parent) is :starting | :running
    and earlier.runs.current(run.worker) is none
    and @is_current(run)
    and @runs.differs_only_in(run.worker, earlier.runs)
    and @workers.get(id) is some(leaf)
    and leaf.parent == parent
    and is_deadline(@runs.deadline(run.worker), now, leaf.start_timeout)
}

// Whether all that has happened is that a supervisor has asked this run to stop.
spec fn Engine.has_asked(
  self,
  parent: Int,
  run: Run,
  now: MonotonicTime,
  earlier: Engine<Worker, Reason>,
) -> Bool {
  id = Int(run.worker)
  earlier.place(parent, id) == :doomed
    and @has_moved(parent, id, :stopping, earlier)
    and earlier.is_current(run)
    and @is_current(run)
    and @runs.differs_only_in(run.worker, earlier.runs)
    and @workers.get(id) is some(leaf)
    and leaf.parent == parent
    and is_deadline(@runs.deadline(run.worker), now, leaf.stop_timeout)
}

// Whether a child's supervisor has granted it a restart, or has given up if it had to.
spec fn Engine.has_answered(
  self,
  child: Int,
  now: MonotonicTime,
  earlier: Engine<Worker, Reason>,
) -> Bool {
  earlier.parent(child) is some(parent)
    and earlier.supervisors.get(parent) is some(was)
    and @supervisors.get(parent) is some(branch)
    and branch.supervisor.has_answered(child, now, was.supervisor)
}

// Whether a worker's supervisor has taken up a request to restart it, and no other has changed.
spec fn Engine.has_requested(self, id: Int, earlier: Engine<Worker, Reason>) -> Bool {
  every above, was in earlier.supervisors {
    @supervisors.get(above) is some(branch)
      and if earlier.parent(id) == above {
        branch.supervisor.has_requested(id, was.supervisor)
      } else {
        identical(branch, was)
      }
  }
}

// Whether the end of a worker's run was no failure if it was due to stop, and has left it waiting
// in its place if the caller had asked to restart it.
spec fn Engine.excuses_end(self, id: Int, earlier: Engine<Worker, Reason>) -> Bool {
  leaf = earlier.workers.get(id) else return false
  is_returning = not leaf.is_removed
    and leaf.restart != :no
    and earlier.supervisors.get(leaf.parent) is some(was)
    and was.supervisor.has_standing_request(id)
  (earlier.is_meant_to_run(id) or @spares_supervisors(earlier))
    and if is_returning {
      identical(@workers, earlier.workers) and @place(leaf.parent, id) == :waiting
    }
}
