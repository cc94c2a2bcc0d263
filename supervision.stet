// Decides when to start, stop and restart a tree of workers.
//
// A Tree runs nothing and reads no clock. Ask `next` what to do and do it, and report what happens
// by `started` and `exited`.

pub module

must only panic explicitly

import sorted { SortedSet }
import ./budget
import ./runs { Deadline, Runs }
import ./supervisor { Action, Supervisor }

pub type Run = runs.Run
pub type WorkerId = runs.WorkerId
pub type SupervisorId = distinct Int
pub type Status = supervisor.Status
pub type Strategy = supervisor.Strategy
pub type Policy = supervisor.Policy
pub type Window = budget.Window

// Which of a worker's exits deserve a restart. After any other exit, it leaves the tree for good.
pub type Restart = always | on_failure | no

// How long to wait for a worker. With `forever` there's no deadline.
pub type Timeout = Duration where it >= 0s

pub type Instruction<Worker: Owned, Reason: Owned> =
  // Start the worker, and report `started` once it's ready for use.
  | start(Run, Worker)
  // Ask the worker to stop, and report `exited` once it has.
  | stop(Run, Worker)
  // End the worker by force. The run is over, and needs no report.
  | kill(Run, Worker)
  // There's nothing to do until your next report, or until this deadline if that comes first.
  | wait(MonotonicTime?)
  // No worker is alive, and none will be started.
  | done(Outcome<Worker, Reason>)

// Why a tree ended: you shut it down, or its root reached its restart limit first.
pub type Outcome<Worker: Owned, Reason: Owned> = shut_down | gave_up(Failure<Worker, Reason>)

// The failure that was one too many, in the worker that the trouble came from.
pub data Failure<Worker: Owned, Reason: Owned> { worker: Worker, cause: Cause<Reason> }

// How a run ended: the worker exited, or it was killed at its deadline.
pub type Cause<Reason: Owned> = exited(Reason) | timed_out

pub type AddError = shutting_down | no_such_supervisor

AddError is Shown {
  fn text(self) -> Text {
    match self {
      :shutting_down => "the tree is shutting down"
      :no_such_supervisor => "the supervisor has been removed, or was never in the tree"
    }
  }
}

// Worker is your description of a worker, and Reason is why one exited. An id or a Run is only for
// the tree that it came from.
pub type Tree<Worker: Copy + Owned, Reason: Copy + Owned> {
  is_failure: fn(Reason) -> Bool,

  // Workers and supervisors are numbered together, in the order that they were added.
  last_id: Int = root_id,
  workers: Map<Int, Leaf<Worker>> = Map(),
  supervisors: Map<Int, Branch<Worker, Reason>>,
  runs: Runs = Runs.new(),

  // The supervisors that may have something to do.
  agenda: SortedSet<Int> = SortedSet.new(),

  // This is settled as soon as the tree begins to shut down.
  outcome: Outcome<Worker, Reason>? = none,
}
  // A shutdown is never undone, and a run that's over never becomes current again.
  claim every pub method { @follows(old self) }

const root_id = 0

type Leaf<Worker: Owned> {
  parent: Int,
  description: Worker,
  restart: Restart,
  stop_timeout: Timeout,
  start_timeout: Timeout,
}

type Branch<Worker: Owned, Reason: Owned> {
  parent: Int?,
  supervisor: Supervisor,

  // It leaves the tree as soon as it has stopped.
  is_removed: Bool = false,

  // Why it gave up. Its parent is told once all of its children have stopped.
  failure: Failure<Worker, Reason>? = none,
}

// Makes a tree that has just its root supervisor. Nothing starts until you call `next`.
// is_failure says which exits deserve a restart, for workers that restart `:on_failure`.
pub fn Tree.new(policy: Policy, take is_failure: fn(Reason) -> Bool) -> Tree<Worker, Reason> {
  var tree = Tree<Worker, Reason> { is_failure, supervisors: Map() }
  tree.supervisors[root_id] = Branch { parent: none, supervisor: Supervisor.new(policy) }
  tree.wake(root_id).start()
  tree
}

pub fn Tree.root(self) -> SupervisorId { SupervisorId(root_id) }

// Adds a worker as a supervisor's last child, which you can also do while the tree is running.
// The worker is killed if it hasn't exited within stop_timeout of being asked to. If it isn't ready
// within start_timeout of being started, it's killed and has failed.
pub fn Tree.add_worker(
  edit self,
  parent: SupervisorId,
  take worker: Worker,
  restart: Restart = :always,
  stop_timeout: Timeout = 5s,
  start_timeout: Timeout = forever,
) -> ignorable WorkerId fails AddError {
  id = @add_child(Int(parent))
  @workers[id] = Leaf {
    parent: Int(parent),
    description: worker,
    restart,
    stop_timeout,
    start_timeout,
  }

  WorkerId(id)
}

// Adds a supervisor as another's last child. It's ready once all of its own children are.
pub fn Tree.add_supervisor(edit self, parent: SupervisorId, policy: Policy) -> SupervisorId
    fails AddError {
  id = @add_child(Int(parent))
  @supervisors[id] = Branch { parent: Int(parent), supervisor: Supervisor.new(policy) }
  SupervisorId(id)
}

// Stops a worker gracefully, and takes it out of the tree. That isn't a failure, so the other
// workers carry on. It does nothing if the worker has already left.
pub fn Tree.remove_worker(edit self, worker: WorkerId) {
  id = Int(worker)
  edit leaf = @workers.get(id) else return
  leaf.restart = :no
  parent = leaf.parent
  if @runs.current(worker) is none { @discard(parent, id) } else { @wake(parent).doom(id) }
}

// Does the same for a supervisor and all that's below it. Removing the root shuts the tree down.
pub fn Tree.remove_supervisor(edit self, supervisor: SupervisorId) {
  id = Int(supervisor)
  edit branch = @supervisors.get(id) else return
  parent = branch.parent else return @shut_down()
  branch.is_removed = true
  if branch.supervisor.status == :idle { @discard(parent, id) } else { @wake(parent).doom(id) }
}

// Returns the next thing to do. Carry it out before you ask again, and keep asking until you get
// `:wait` or `:done`. Ask again after anything that you report or change, and at the deadline.
pub fn Tree.next(edit self, now: MonotonicTime) -> Instruction<Worker, Reason> {
  claim if @is_shutting_down() { result is not :start(_, _) }
  claim if result is :kill(run, _) { @runs.is_over(run) }

  if @next_deadline() is some(due) and due.time <= now { return @kill(due.run, now) }

  while @agenda.pop_first() is some(id) {
    invariant @follows(old self)

    if @is_on_hold(id) { continue }
    action = @branch(id).supervisor.next(now) else continue
    _ = @agenda.add(id)
    if @perform(id, action, now) is some(instruction) { return instruction }
  }

  if @branch(root_id).supervisor.status != :idle { return :wait(@next_deadline()?.time) }
  :done(@outcome else panic("the root only stops once the tree has an outcome"))
}

// Reports that a worker is ready for use, so that the one after it can start.
pub fn Tree.started(edit self, run: Run) {
  claim if not (old self).is_current(run) { identical(self, old self) }

  if not @is_current(run) { return }
  id = Int(run.worker)
  if not @parent_of(id).is_starting(id) { return }
  @runs.set_deadline(run.worker, none)
  @wake(@leaf(id).parent).child_started(id)
}

// Reports that a worker has exited, or that it couldn't be started.
pub fn Tree.exited(edit self, run: Run, take reason: Reason, now: MonotonicTime) {
  claim if (old self).is_current(run) { @runs.is_over(run) } else { identical(self, old self) }

  if not @is_current(run) { return }
  @end_run(run, :exited(reason), now)
}

// Begins to stop every worker, last to first. Go on calling `next` until it's `:done`.
pub fn Tree.shut_down(edit self) {
  claim @is_shutting_down()

  if @is_shutting_down() { return }
  @outcome = :shut_down
  @wake(root_id).stop()
}

// Says whether `shut_down` has been called or the root has given up. Neither can be undone.
pub fn Tree.is_shutting_down(self) -> Bool { @outcome is not none }

// Says whether a run has begun, and hasn't exited or been killed. Reports of others are ignored.
pub fn Tree.is_current(self, run: Run) -> Bool { @runs.is_current(run) }

// Returns none once the worker has left the tree. One that's `:idle` is waiting to be started.
pub fn Tree.worker_status(self, worker: WorkerId) -> Status? {
  id = Int(worker)
  if not @workers.has(id) { return none }
  if @runs.current(worker) is none { return :idle }
  if @was_asked_to_stop(id) { return :stopping }
  if @parent_of(id).is_starting(id) { :starting } else { :running }
}

// Returns none once the supervisor has left the tree. It's `:running` from when all of its children
// have started until it begins to stop, even while it restarts some of them.
pub fn Tree.supervisor_status(self, supervisor: SupervisorId) -> Status? {
  @supervisors.get(Int(supervisor))?.supervisor.status
}

fn Tree.add_child(edit self, parent: Int) -> Int fails AddError {
  if @is_shutting_down() { fail :shutting_down }
  if not @supervisors.has(parent) or @is_leaving(parent) { fail :no_such_supervisor }
  @last_id += 1
  @wake(parent).add(@last_id)
  @last_id
}

// Does what a supervisor wants, and returns an instruction if that takes the caller's help.
fn Tree.perform(
  edit self,
  id: Int,
  action: Action,
  now: MonotonicTime,
) -> Instruction<Worker, Reason>? {
  claim @follows(old self)
  claim if result is some(instruction) {
    (instruction is :start(_, _) and action is :start(_) or instruction is :stop(_, _))
      and identical(@outcome, old @outcome)
  }

  match action {
    :start(child) if @workers.has(child) => return @start_worker(WorkerId(child), now)
    :stop(child) if @workers.has(child) => return @stop_worker(WorkerId(child), now)
    :start(child) => @wake(child).start()
    :stop(child) => @stop_supervisor(child)
    :report_running => if @branch(id).parent is some(parent) { @wake(parent).child_started(id) }
    :report_stopped => @end_supervisor(id, now)
  }

  none
}

fn Tree.start_worker(
  edit self,
  worker: WorkerId,
  now: MonotonicTime,
) -> Instruction<Worker, Reason> {
  run = @runs.begin(worker)
  @runs.set_deadline(worker, deadline_after(now, @leaf(Int(worker)).start_timeout))
  :start(run, @leaf(Int(worker)).description)
}

fn Tree.stop_worker(
  edit self,
  worker: WorkerId,
  now: MonotonicTime,
) -> Instruction<Worker, Reason> {
  run = @runs.current(worker) else panic("only a worker that's running is stopped")
  @runs.set_deadline(worker, deadline_after(now, @leaf(Int(worker)).stop_timeout))
  :stop(run, @leaf(Int(worker)).description)
}

fn Tree.kill(edit self, run: Run, now: MonotonicTime) -> Instruction<Worker, Reason> {
  description = @leaf(Int(run.worker)).description
  @end_run(run, :timed_out, now)
  :kill(run, description)
}

// Decides what becomes of a worker whose run is over.
fn Tree.end_run(edit self, run: Run, take cause: Cause<Reason>, now: MonotonicTime) {
  claim @follows(old self) and @runs.current(run.worker) is none

  id = Int(run.worker)
  parent = @leaf(id).parent
  @runs.end(run.worker)

  if not @stays(id, cause) {
    @discard(parent, id)
  } else if @is_wanted(parent, id) {
    @fail_child(parent, id, Failure { worker: @leaf(id).description, cause }, now)
  } else {
    @wake(parent).child_ended(id)
  }
}

// Says whether a worker stays in the tree, to be started again, now that its run is over.
fn Tree.stays(self, id: Int, cause: Cause<Reason>) -> Bool {
  match @leaf(id).restart {
    :always => true
    :no => false
    :on_failure => match cause {
      // A clean exit doesn't mean that its work is finished if it was asked to stop.
      :exited(reason) => @was_asked_to_stop(id) or @is_failure(reason)
      :timed_out => true
    }
  }
}

// Returns the earliest deadline that still applies. A worker that's waiting for its turn to stop no
// longer has a deadline to start by, since that could kill it out of turn.
fn Tree.next_deadline(edit self) -> Deadline? {
  claim @follows(old self)

  while @runs.earliest_deadline() is some(deadline) {
    invariant @follows(old self)

    id = Int(deadline.run.worker)
    if @was_asked_to_stop(id) or @is_wanted(@leaf(id).parent, id) { return deadline }
    @runs.set_deadline(deadline.run.worker, none)
  }

  none
}

fn Tree.was_asked_to_stop(self, worker: Int) -> Bool { @parent_of(worker).stopping == worker }

fn Tree.stop_supervisor(edit self, id: Int) {
  @wake(id).stop()

  // Those below it that had already been asked to stop were on hold until now.
  var above = id
  while @branch(above).supervisor.stopping is some(child) and @supervisors.has(child) {
    _ = @agenda.add(child)
    above = child
  }
}

// Tells a supervisor's parent that it has stopped.
fn Tree.end_supervisor(edit self, id: Int, now: MonotonicTime) {
  claim @follows(old self)

  failure = @branch(id).failure.take()
  parent = @branch(id).parent else return
  if @branch(id).is_removed {
    @discard(parent, id)
  } else if @is_wanted(parent, id) {
    @fail_child(parent, id, failure else panic("it wasn't asked to stop, so it gave up"), now)
  } else {
    @wake(parent).child_ended(id)
  }
}

// Has a supervisor restart a child, or else give up.
fn Tree.fail_child(
  edit self,
  parent: Int,
  child: Int,
  take failure: Failure<Worker, Reason>,
  now: MonotonicTime,
) {
  if @wake(parent).child_failed(child, now) == :restart { return }
  if parent == root_id { @outcome = :gave_up(failure) } else { @branch(parent).failure = failure }
}

// Takes a child that isn't alive out of the tree, along with all that's below it.
fn Tree.discard(edit self, parent: Int, child: Int) {
  @wake(parent).forget(child)
  var ids: List<Int> = [child]
  while ids.pop() is some(id) {
    _ = @workers.swap_remove(id)
    branch = @supervisors.swap_remove(id) else continue
    _ = @agenda.remove(id)
    ids.append(branch.supervisor.waiting_children())
  }
}

// Says whether a supervisor, or one above it, has been removed.
fn Tree.is_leaving(self, id: Int) -> Bool {
  var above = id
  while not @branch(above).is_removed { above = @branch(above).parent else return false }
  true
}

// Says whether a child is meant to stay alive. If it isn't, its end doesn't count as a failure.
fn Tree.is_wanted(self, parent: Int, child: Int) -> Bool {
  @branch(parent).supervisor.keeps(child) and not @is_on_hold(parent)
}

// A supervisor does nothing while it, or one above it, waits for its turn to be stopped. Whatever
// it started would only be stopped again, and whatever it stopped would go out of turn.
fn Tree.is_on_hold(self, id: Int) -> Bool {
  // In a shutdown, that's so of every supervisor that hasn't begun to stop.
  if @is_shutting_down() and @branch(id).supervisor.status is :starting | :running { return true }

  var child = id
  while @branch(child).parent is some(parent) {
    if @branch(parent).supervisor.has_doomed(child) { return true }
    child = parent
  }

  false
}

fn deadline_after(now: MonotonicTime, timeout: Timeout) -> MonotonicTime? {
  if timeout >= forever { none } else { now + timeout }
}

// Returns a supervisor that's about to be changed, and has `next` look at it again.
fn Tree.wake(edit self, id: Int) -> edit Supervisor {
  _ = @agenda.add(id)
  @branch(id).supervisor
}

fn Tree.parent_of(self, worker: Int) -> read Supervisor { @branch(@leaf(worker).parent).supervisor }

fn Tree.branch(self, id: Int) -> edit Branch<Worker, Reason> {
  @supervisors.get(id) else panic("a supervisor's id is only kept while it's in the tree")
}

fn Tree.leaf(self, id: Int) -> edit Leaf<Worker> {
  @workers.get(id) else panic("a worker's id is only kept while it's in the tree")
}

// Whether nothing that's final in an earlier state of the tree has been undone.
spec fn Tree.follows(self, earlier: Tree<Worker, Reason>) -> Bool {
  (not earlier.is_shutting_down() or identical(@outcome, earlier.outcome)) and every run: Run {
    if earlier.runs.is_over(run) { @runs.is_over(run) }
  }
}
