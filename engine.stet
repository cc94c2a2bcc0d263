// Joins supervisors into a tree, by passing stops and starts down and failures up. The methods that
// Tree also has are described there.
//
// A child is doomed while it waits for its turn to be asked to stop. Only its own supervisor notes
// that, but all that's below the child has to wait too, so `is_doomed_or_below` looks up the tree.

part of supervision

type Engine<Worker: Copy + Owned, Reason: Copy + Owned> {
  is_failure: fn(Reason) -> Bool,

  // Workers and supervisors are numbered together, in the order that they were added.
  last_id: Int = root_id,
  workers: Map<Int, Leaf<Worker>> = Map(),
  supervisors: Map<Int, Branch<Worker, Reason>>,
  runs: Runs = Runs.new(),

  // When each paused child's supervisor has to be told that the pause is over.
  alarms: PriorityMap<Alarm> = PriorityMap.new(),

  // The supervisors that may have something to do.
  agenda: SortedSet<Int> = SortedSet.new(),

  // Whether the caller has asked what to do yet. The root is started when it's made, but its life
  // only begins then. Any other supervisor's begins when it's started.
  has_begun: Bool = false,
  round: Round = 0,

  // This is settled as soon as the tree begins to shut down.
  outcome: Outcome<Worker, Reason>? = none,
}

const root_id = 0

// An alarm has its child's parent, since looking that up is slow in a large tree.
data Alarm { time: MonotonicTime, parent: Int }

Alarm is Ordered

type Leaf<Worker: Owned> {
  parent: Int,
  description: Worker,
  restart: Restart,
  stop_timeout: Timeout,
  start_timeout: Timeout,

  // It leaves the tree as soon as its run is over.
  is_removed: Bool = false,
}

type Branch<Worker: Owned, Reason: Owned> {
  parent: Int?,
  supervisor: Supervisor,

  // It leaves the tree as soon as it has stopped.
  is_removed: Bool = false,

  // Why it gave up. Its parent is told once all of its children have stopped.
  failure: Failure<Worker, Reason>? = none,
}

fn Engine.new(policy: Policy, take is_failure: fn(Reason) -> Bool) -> Engine<Worker, Reason> {
  claim result.is_valid()

  var engine = Engine<Worker, Reason> { is_failure, supervisors: Map() }
  engine.supervisors[root_id] = Branch { parent: none, supervisor: Supervisor.new(policy) }
  engine.wake(root_id).start()
  engine
}

fn Engine.add_worker(
  edit self,
  parent: SupervisorId,
  take worker: Worker,
  restart: Restart,
  stop_timeout: Timeout,
  start_timeout: Timeout,
) -> WorkerId fails AddError {
  proved require @is_valid()
  claim @is_valid()

  id = @add_child(Int(parent))
  @workers[id] = Leaf {
    parent: Int(parent),
    description: worker,
    restart,
    stop_timeout,
    start_timeout,
  }

  WorkerId(id)
}

fn Engine.add_supervisor(edit self, parent: SupervisorId, policy: Policy) -> SupervisorId
    fails AddError {
  proved require @is_valid()
  claim @is_valid()

  id = @add_child(Int(parent))
  @supervisors[id] = Branch { parent: Int(parent), supervisor: Supervisor.new(policy) }
  SupervisorId(id)
}

fn Engine.remove_worker(edit self, worker: WorkerId) {
  proved require @is_valid()
  claim @is_valid() and @keeps_deadlines(old self)

  id = Int(worker)
  edit leaf = @workers.get(id) else return
  leaf.is_removed = true
  parent = leaf.parent
  prove @keeps_deadlines(old self)
  if @runs.current(worker) is none { @discard(parent, id) } else { @dismiss(parent, id) }
}

fn Engine.remove_supervisor(edit self, supervisor: SupervisorId) {
  proved require @is_valid()
  claim @is_valid() and @keeps_deadlines(old self)

  id = Int(supervisor)
  edit branch = @supervisors.get(id) else return
  parent = branch.parent else return @shut_down()
  branch.is_removed = true
  is_idle = branch.supervisor.status == :idle
  prove @is_valid() and @leaves_workers_alone(old self)
  if is_idle { @discard(parent, id) } else { @dismiss(parent, id) }
}

fn Engine.restart_worker(edit self, worker: WorkerId) {
  proved require @is_valid()
  claim @is_valid() and @leaves_workers_alone(old self)

  id = Int(worker)
  leaf = @workers.get(id) else return
  parent = leaf.parent
  if leaf.restart != :no and @is_wanted(parent, id) { @wake(parent).request_restart(id, @round) }
}

fn Engine.next(edit self, now: MonotonicTime) -> Instruction<Worker, Reason> {
  proved require @is_valid()
  claim @is_valid() and @keeps_deadlines(old self)
  claim if result is :start(run, _) | :stop(run, _) {
    @is_current(run) and not @is_within_doomed(Int(run.worker))
  }

  claim if result is :kill(run, _) { @runs.is_over(run) }
  claim every run: Run {
    @is_current(run) == (old self).is_current(run)
      or result is :start(named, _) | :kill(named, _) and named == run
  }

  claim if result is :start(run, _) { not @is_asked(run.worker) }
  claim if result is :stop(run, _) { not (old self).is_asked(run.worker) }
  claim if result is :done(_) { @status(root_id) == :idle }
  claim if result is :wait(until) { @has_no_deadline_before(until) }
  claim if result is :wait(some(time)) { now < time }
  claim if result is :kill(run, _) and (old self).has_failed(Int(run.worker), :timed_out) {
    @has_answered(Int(run.worker), now, old self)
  }

  claim if result is :kill(run, _) { @excuses_end(Int(run.worker), old self) }
  claim @keeps_start_deadlines(old self)

  @has_begun = true
  @round += 1
  proof doom_ignores_runs(old self, self)
  if @next_deadline() is some(due) and due.time <= now { return @kill(due.run, now) }

  spec checked = self
  prove checked.keeps_deadlines(old self)
  prove every worker: WorkerId {
    if (old self).is_meant_to_run(Int(worker)) {
      @is_alive(Int(worker)) and @runs.deadline(worker) == (old @runs).deadline(worker)
    }
  }

  while @next_on_agenda(now) is some(id) {
    invariant @is_valid() and @follows(old self)
    invariant @leaves_workers_alone(checked)

    if @is_doomed_or_below(id) { continue }
    spec before = self
    if @step(id, now) is some(instruction) {
      prove before.keeps_deadlines(old self)
      prove @keeps_deadlines(before)
      proof doom_only_shrinks(before, self, id)
      prove if instruction is :stop(run, _) {
        not before.is_asked(run.worker) and not checked.is_asked(run.worker)
      }

      return instruction
    }
  }

  prove @keeps_deadlines(old self)
  if @branch(root_id).supervisor.status != :idle { return :wait(@wake_time()) }
  :done(@outcome else panic("the root only stops once the tree has an outcome"))
}

fn Engine.started(edit self, run: Run) {
  proved require @is_valid()
  claim @is_valid()

  if not @is_current(run) { return }
  id = Int(run.worker)
  if not @parent_of(id).is_starting(id) or @parent_of(id).has_request(id) { return }
  @runs.set_deadline(run.worker, none)
  @child_started(@leaf(id).parent, id)
}

fn Engine.exited(edit self, run: Run, take reason: Reason, now: MonotonicTime) {
  proved require @is_valid()
  claim @is_valid()

  if not @is_current(run) { return }
  @end_run(run, :exited(reason), now)
}

fn Engine.shut_down(edit self) {
  proved require @is_valid()
  claim @is_valid()

  if @is_shutting_down() { return }
  @outcome = :shut_down
  @wake(root_id).stop()
}

fn Engine.is_shutting_down(self) -> Bool { @outcome is not none }

fn Engine.is_current(self, run: Run) -> Bool { @runs.is_current(run) }

fn Engine.worker_status(self, worker: WorkerId) -> Status? {
  id = Int(worker)
  if not @workers.has(id) { return none }
  if @runs.current(worker) is none { return :idle }
  if @was_asked_to_stop(id) { return :stopping }
  if @parent_of(id).is_starting(id) { :starting } else { :running }
}

fn Engine.supervisor_status(self, supervisor: SupervisorId) -> Status? {
  @supervisors.get(Int(supervisor))?.supervisor.status
}

fn Engine.worker_pause(self, worker: WorkerId) -> Pause? {
  proved require @is_linked()

  @pause(try @workers.get(Int(worker))?.parent, Int(worker))
}

fn Engine.supervisor_pause(self, supervisor: SupervisorId) -> Pause? {
  proved require @is_linked()

  @pause(try @supervisors.get(Int(supervisor))?.parent, Int(supervisor))
}

fn Engine.pause(self, parent: Int, child: Int) -> Pause? {
  proved require @is_linked()

  pause = try @branch(parent).supervisor.pause(child)
  if @is_doomed_or_below(parent) { none } else { pause }
}

fn Engine.add_child(edit self, parent: Int) -> Int fails AddError {
  proved require @is_valid()

  if @is_shutting_down() { fail :shutting_down }
  if not @supervisors.has(parent) or @is_leaving(parent) { fail :no_such_supervisor }
  @last_id += 1
  @wake(parent).add(@last_id, @has_begun)
  @last_id
}

// Returns a supervisor that may have something to do, after ending the pauses that are over. That's
// done each time, since a subtree's failure can begin a pause of 0s in the middle of a call.
fn Engine.next_on_agenda(edit self, now: MonotonicTime) -> Int? {
  proved require @is_valid()
  claim @is_valid() and @follows(old self) and @leaves_workers_alone(old self)
  claim every child: Int {
    if @alarms.get(child) is some(alarm) { now < alarm.time }
  }

  while @alarms.first() is some((alarm, child)) and alarm.time <= now {
    invariant @is_valid() and @follows(old self) and @leaves_workers_alone(old self)

    spec before = self
    @wake(alarm.parent).end_pause(child, now)
    @alarms.remove(child)
    proof shape_is_kept(before, self)
  }

  @agenda.pop_first()
}

// Does what a supervisor wants, and returns an instruction if that takes the caller's help.
fn Engine.step(edit self, id: Int, now: MonotonicTime) -> Instruction<Worker, Reason>? {
  proved require @is_valid()
  claim @is_valid() and @follows(old self)
  claim match result {
    none => @leaves_workers_alone(old self)
    some(:start(run, _)) => @has_started(id, run, now, old self)
    some(:stop(run, _)) => @has_asked(id, run, now, old self)
    else => false
  }

  // One that stops while it's meant to run has failed upward.
  claim if (old self).is_meant_to_run(id)
      and not (old self).is_removed(id)
      and (old self).status(id) == :stopping
      and @status(id) == :idle {
    @has_answered(id, now, old self)
  }

  match try @decide(id, now) {
    :start(child) if @workers.has(child) => return @start_worker(WorkerId(child), now)
    :stop(child) if @workers.has(child) => return @stop_worker(WorkerId(child), now)
    :start(child) => @start_supervisor(child)
    :stop(child) => @stop_supervisor(child)
    :skip(_) => {}
    :report_running => if @branch(id).parent is some(parent) { @child_started(parent, id) }
    :report_stopped => @end_supervisor(id, now)
  }

  none
}

// Asks a supervisor what to do. It counts that as done, so the tree isn't valid until it is.
fn Engine.decide(edit self, id: Int, now: MonotonicTime) -> Action? {
  proved require @is_valid()
  claim identical(self, Engine { ..old self, supervisors: @supervisors, agenda: @agenda })
  claim if result is some(:start(child)) {
    @is_valid_except(child)
      and not @is_alive(child)
      and @parent(child) == id
      and (old self).place(id, child) == :waiting
      and @has_moved(id, child, :kept, old self)
      and @status(id) is :starting | :running
      and @is_starting(id, child)
  }

  claim if result is some(:stop(child)) {
    @is_valid_except(child)
      and @is_alive(child)
      and @parent(child) == id
      and (old self).place(id, child) == :doomed
      and @has_moved(id, child, :stopping, old self)
  }

  claim if result is some(:report_stopped) {
    @is_valid_except(id)
      and not @is_alive(id)
      and @leaves_workers_alone(old self)
      and if @parent(id) is some(parent) { @place(parent, id) is :kept | :doomed | :stopping }
  }

  claim if result is some(:skip(_) | :report_running) | none {
    @is_valid() and @leaves_workers_alone(old self)
  }

  claim @supervisors.has(id)

  action = try @branch(id).supervisor.next(now)
  _ = @agenda.add(id)
  proof shape_is_kept(old self, self)
  prove if action is :start(child) {
    (old self).place(id, child) == :waiting
      and (old self).parent_knows(child)
      and @has_moved(id, child, :kept, old self)
  }

  prove if action is :stop(child) {
    (old self).place(id, child) == :doomed
      and (old self).parent_knows(child)
      and @has_moved(id, child, :stopping, old self)
  }

  action
}

fn Engine.start_worker(
  edit self,
  worker: WorkerId,
  now: MonotonicTime,
) -> Instruction<Worker, Reason> {
  proved require @is_valid_except(Int(worker)) and not @is_alive(Int(worker))
  proved require @parent(Int(worker)) is some(parent) and @place(parent, Int(worker)) == :kept
  proved require @parent(Int(worker)) is some(parent) and @is_starting(parent, Int(worker))
  claim @is_valid() and @follows(old self) and identical(self, Engine { ..old self, runs: @runs })
  claim @runs.differs_only_in(worker, old @runs)
  claim result is :start(run, _) and run.worker == worker and @is_current(run)
  claim @workers.get(Int(worker)) is some(leaf)
    and is_deadline(@runs.deadline(worker), now, leaf.start_timeout)

  run = @runs.begin(worker)
  @runs.set_deadline(worker, deadline_after(now, @leaf(Int(worker)).start_timeout))
  :start(run, @leaf(Int(worker)).description)
}

fn Engine.stop_worker(
  edit self,
  worker: WorkerId,
  now: MonotonicTime,
) -> Instruction<Worker, Reason> {
  proved require @is_valid_except(Int(worker)) and @is_asked(worker)
  claim @is_valid() and @follows(old self) and identical(self, Engine { ..old self, runs: @runs })
  claim @runs.differs_only_in(worker, old @runs)
  claim result is :stop(run, _)
    and run.worker == worker
    and @is_current(run)
    and (old self).is_current(run)
  claim @workers.get(Int(worker)) is some(leaf)
    and is_deadline(@runs.deadline(worker), now, leaf.stop_timeout)

  run = @runs.current(worker) else panic("only a worker that's running is stopped")
  @runs.set_deadline(worker, deadline_after(now, @leaf(Int(worker)).stop_timeout))
  :stop(run, @leaf(Int(worker)).description)
}

fn Engine.kill(edit self, run: Run, now: MonotonicTime) -> Instruction<Worker, Reason> {
  proved require @is_valid() and @is_current(run)
  claim @is_valid() and @keeps_deadlines(old self) and @runs.differs_only_in(run.worker, old @runs)
  claim @runs.current(run.worker) is none
  claim result is :kill(killed, _) and killed == run
  claim @excuses_end(Int(run.worker), old self)
  claim if (old self).has_failed(Int(run.worker), :timed_out) {
    @has_answered(Int(run.worker), now, old self)
  }

  description = @leaf(Int(run.worker)).description
  @end_run(run, :timed_out, now)
  :kill(run, description)
}

// Decides what becomes of a worker whose run is over.
fn Engine.end_run(edit self, run: Run, take cause: Cause<Reason>, now: MonotonicTime) {
  proved require @is_valid() and @is_current(run)
  claim @is_valid() and @follows(old self) and @runs.current(run.worker) is none
  claim @keeps_deadlines(old self) and @runs.differs_only_in(run.worker, old @runs)
  claim @excuses_end(Int(run.worker), old self)

  claim if (old self).has_failed(Int(run.worker), cause) {
    @has_answered(Int(run.worker), now, old self)
  }

  id = Int(run.worker)
  parent = @leaf(id).parent
  @runs.end(run.worker)
  proof doom_ignores_runs(old self, self)

  if not @stays(id, cause) {
    @discard(parent, id)
  } else if @is_wanted(parent, id) {
    @fail_child(parent, id, Failure { worker: @leaf(id).description, cause }, now)
  } else {
    @wake(parent).child_ended(id, now)
    proof shape_is_kept(old self, self)
  }
}

// Says whether a worker stays in the tree, to be started again, now that its run is over.
fn Engine.stays(self, id: Int, cause: Cause<Reason>) -> Bool {
  if @leaf(id).is_removed { return false }
  match @leaf(id).restart {
    :always => true
    :no => false
    :on_failure => match cause {
      // A clean exit doesn't mean that its work is finished if it was asked to stop, or if the
      // caller wants it restarted.
      :exited(reason) =>
        @was_asked_to_stop(id) or @parent_of(id).has_standing_request(id) or @is_failure(reason)
      :timed_out => true
    }
  }
}

// Returns when `next` has to be called again, if nothing happens first.
fn Engine.wake_time(edit self) -> MonotonicTime? {
  proved require @is_valid()
  claim @is_valid() and @follows(old self) and @keeps_deadlines(old self)
  claim @has_no_deadline_before(result)
  claim every worker: WorkerId { @runs.current(worker) == (old @runs).current(worker) }
  claim every worker: WorkerId {
    if @is_meant_to_run(Int(worker)) { @runs.deadline(worker) == (old @runs).deadline(worker) }
  }

  claim if result is some(time) {
    (old @runs).earliest_deadline() is some(due) and due.time <= time
      or (old @alarms).first() is some((alarm, _)) and alarm.time <= time
  }

  pause_end = @next_pause_end()
  deadline = @next_deadline()?.time else return pause_end
  min(deadline, pause_end else deadline)
}

// Returns the earliest end of a pause that still applies. A supervisor isn't told when it or one
// above it is doomed, since there may be any number below that one, so its pauses are dropped here.
fn Engine.next_pause_end(edit self) -> MonotonicTime? {
  proved require @is_valid()
  claim @is_valid() and @follows(old self) and @leaves_workers_alone(old self)
  claim result == @alarms.first()?.0.time
  claim @only_cancels_alarms(old self) and @only_drops_doomed_pauses(old self)

  while @alarms.first() is some((alarm, child)) {
    invariant @only_cancels_alarms(old self) and @only_drops_doomed_pauses(old self)
    invariant @has_same_places(old self)
    invariant @is_valid() and @follows(old self) and @leaves_workers_alone(old self)

    proof doom_only_shrinks(old self, self, alarm.parent)
    spec before = self
    if @is_doomed_or_below(alarm.parent) {
      @branch(alarm.parent).supervisor.drop_pauses()
    } else if @branch(alarm.parent).supervisor.pause(child) is not none {
      return alarm.time
    }

    @alarms.remove(child)
    proof shape_is_kept(before, self)
  }

  none
}

// Returns the earliest deadline that still applies. A worker that's waiting for its turn to stop no
// longer has a deadline to start by, since that could kill it out of turn.
fn Engine.next_deadline(edit self) -> Deadline? {
  proved require @is_valid()
  claim @is_valid() and @follows(old self)
  claim @has_only_lifted_deadlines(old self)
  claim every worker: WorkerId {
    if (old self).is_meant_to_run(Int(worker)) {
      @runs.deadline(worker) == (old @runs).deadline(worker)
    }
  }

  claim every id: Int { @is_within_doomed(id) == (old self).is_within_doomed(id) } by {
    doom_ignores_runs(old self, self)
  }

  claim if result is some(due) { @time_limit(due.run.worker) == due.time }
  claim if result is some(due) {
    @is_current(due.run) and @runs.deadline(due.run.worker) == due.time
  }

  claim every worker: WorkerId {
    if @runs.deadline(worker) is some(time) { result is some(due) and due.time <= time }
  }

  while @runs.earliest_deadline() is some(deadline) {
    invariant @is_valid() and @follows(old self)
    invariant @has_only_lifted_deadlines(old self)

    proof doom_ignores_runs(old self, self)
    id = Int(deadline.run.worker)
    if @was_asked_to_stop(id) or @is_wanted(@leaf(id).parent, id) { return deadline }
    @runs.set_deadline(deadline.run.worker, none)
  }

  none
}

fn Engine.was_asked_to_stop(self, worker: Int) -> Bool { @parent_of(worker).stopping == worker }

fn Engine.dismiss(edit self, parent: Int, child: Int) {
  proved require @is_valid() and @is_removed(child)
  claim @is_valid() and @leaves_workers_alone(old self)

  @wake(parent).dismiss(child, @round)
}

fn Engine.child_started(edit self, parent: Int, child: Int) {
  proved require @is_valid() and @runs.deadline(WorkerId(child)) is none
  claim @is_valid() and @leaves_workers_alone(old self)

  @wake(parent).child_started(child)
}

fn Engine.start_supervisor(edit self, id: Int) {
  proved require @is_valid_except(id) and not @is_alive(id)
  proved require @parent(id) is some(parent) and @place(parent, id) == :kept
  claim @is_valid() and @leaves_workers_alone(old self)

  @wake(id).start()
}

fn Engine.stop_supervisor(edit self, id: Int) {
  proved require @is_valid_except(id) and @status(id) != :idle
  proved require @parent(id) is some(parent) and @place(parent, id) == :stopping
  claim @is_valid() and @leaves_workers_alone(old self)

  @wake(id).stop()

  // Those below it that had already been asked to stop could do nothing while it was doomed.
  var above = id
  while @branch(above).supervisor.stopping is some(child) and @supervisors.has(child) {
    _ = @agenda.add(child)
    above = child
  }
}

// Tells a supervisor's parent that it has stopped.
fn Engine.end_supervisor(edit self, id: Int, now: MonotonicTime) {
  proved require @is_valid_except(id) and not @is_alive(id)
  proved require if @parent(id) is some(parent) {
    @place(parent, id) is :kept | :doomed | :stopping
  }

  claim @is_valid() and @follows(old self) and @leaves_workers_alone(old self)

  // One that stops while it's meant to run has failed upward.
  claim if (old self).is_meant_to_run(id) and not (old self).is_removed(id) {
    @has_answered(id, now, old self)
  }

  failure = @branch(id).failure.take()
  proof doom_only_shrinks(old self, self, id)
  parent = @branch(id).parent else return
  if @branch(id).is_removed {
    @discard(parent, id)
  } else if @is_wanted(parent, id) {
    @fail_child(parent, id, failure else panic("it wasn't asked to stop, so it gave up"), now)
  } else {
    @wake(parent).child_ended(id, now)
  }
}

// Has a supervisor restart a child, or else give up.
fn Engine.fail_child(
  edit self,
  parent: Int,
  child: Int,
  take failure: Failure<Worker, Reason>,
  now: MonotonicTime,
) {
  proved require @is_valid_except(child) and not @is_alive(child) and @place(parent, child) == :kept
  claim @is_valid() and @leaves_workers_alone(old self)

  claim @has_answered(child, now, old self)

  if @wake(parent).child_failed(child, now) == :give_up {
    if parent == root_id { @outcome = :gave_up(failure) } else { @branch(parent).failure = failure }
  } else if @branch(parent).supervisor.pause(child) is some(pause) {
    @alarms.set(child, Alarm { time: pause.ends_at, parent })
  }

  proof shape_is_kept(old self, self)
}

// Takes a child that isn't alive out of the tree, along with all that's below it.
fn Engine.discard(edit self, parent: Int, child: Int) {
  proved require @is_valid_except(child) and not @is_alive(child) and @parent(child) == parent
  claim @is_valid() and @leaves_workers_alone(old self)
  claim if (old self).place(parent, child) is :kept | :doomed | :stopping {
    @spares_supervisors(old self)
  }

  @wake(parent).forget(child)
  spec forgotten = self
  var ids: List<Int> = [child]
  while ids.pop() is some(id) {
    invariant @is_valid() and @leaves_workers_alone(old self)
    invariant every left in ids { @is_loose(left) }
    invariant @only_loses_supervisors(forgotten)

    ids.append(@erase(id))
  }
}

// Forgets one node, and returns its children.
fn Engine.erase(edit self, id: Int) -> List<Int> {
  proved require @is_valid() and @is_loose(id)
  claim @is_valid() and @leaves_workers_alone(old self)
  claim @only_loses_supervisors(old self)
  claim every child in result { @is_loose(child) }
  claim every other: Int {
    if (old self).is_loose(other) { @is_loose(other) }
  }

  @alarms.remove(id)
  _ = @workers.swap_remove(id)
  branch = @supervisors.swap_remove(id) else return []
  _ = @agenda.remove(id)
  branch.supervisor.waiting_children()
}

// Says whether a supervisor, or one above it, has been removed.
fn Engine.is_leaving(self, id: Int) -> Bool {
  var above = id
  while not @branch(above).is_removed { above = @branch(above).parent else return false }
  true
}

// Says whether a child is meant to stay alive. If it isn't, its end doesn't count as a failure.
fn Engine.is_wanted(self, parent: Int, child: Int) -> Bool {
  proved require @is_linked()
  claim if result { @place(parent, child) == :kept }
  claim if @parent(child) == parent { result == @is_meant_to_run(child) }

  @branch(parent).supervisor.keeps(child) and not @is_doomed_or_below(parent)
}

// Says whether a supervisor is doomed, or is below one that is. It does nothing meanwhile, since
// whatever it started would only be stopped again, and whatever it stopped would go out of turn.
fn Engine.is_doomed_or_below(self, id: Int) -> Bool {
  proved require @is_linked()
  claim if @is_shutting_down() and @status(id) is :starting | :running { result }
  claim if not @is_shutting_down() {
    result == @is_within_doomed(id)
  } else {
    result or not @is_within_doomed(id)
  }

  // In a shutdown, that's so of every supervisor that hasn't begun to stop, which saves the climb.
  if @is_shutting_down() and @branch(id).supervisor.status is :starting | :running { return true }

  var child = id
  while @branch(child).parent is some(parent) {
    invariant @is_within_doomed(child) == @is_within_doomed(id)

    if @branch(parent).supervisor.has_doomed(child) { return true }
    child = parent
  }

  false
}

fn deadline_after(now: MonotonicTime, timeout: Timeout) -> MonotonicTime? {
  if timeout >= forever { none } else { now + timeout }
}

// Returns a supervisor that's about to be changed, and has `next` look at it again.
fn Engine.wake(edit self, id: Int) -> edit Supervisor {
  _ = @agenda.add(id)
  @branch(id).supervisor
}

fn Engine.parent_of(self, worker: Int) -> read Supervisor {
  @branch(@leaf(worker).parent).supervisor
}

fn Engine.branch(self, id: Int) -> edit Branch<Worker, Reason> {
  @supervisors.get(id) else panic("a supervisor's id is only kept while it's in the tree")
}

fn Engine.leaf(self, id: Int) -> edit Leaf<Worker> {
  @workers.get(id) else panic("a worker's id is only kept while it's in the tree")
}
