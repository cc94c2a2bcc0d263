// Decides when to start, stop and restart a tree of workers.
//
// A Tree runs nothing and reads no clock. Ask `next` what to do and do it, and report what happens
// by `started` and `exited`.

pub module

import sorted { SortedSet }
import ./runs { Runs }
import ./supervisor { Action, Supervisor }

pub type Run = runs.Run
pub type WorkerId = runs.WorkerId
pub type SupervisorId = distinct Int
pub type Status = supervisor.Status

// How long to wait for a worker. With `forever` there's no deadline.
pub type Timeout = Duration where it >= 0s

pub type Instruction<Worker: Owned> =
  // Start the worker, and report `started` once it's ready for use.
  | start(Run, Worker)
  // Ask the worker to stop, and report `exited` once it has.
  | stop(Run, Worker)
  // End the worker by force. The run is over, and needs no report.
  | kill(Run, Worker)
  // There's nothing to do until your next report, or until this deadline if that comes first.
  | wait(MonotonicTime?)
  // No worker is alive, and none will be started.
  | done

pub type AddError = shutting_down | no_such_supervisor

AddError is Shown {
  fn text(self) -> Text {
    match self {
      :shutting_down => "the tree is shutting down"
      :no_such_supervisor => "the supervisor isn't in the tree"
    }
  }
}

// Worker is your description of a worker. An id or a Run is only for the tree that it came from.
pub type Tree<Worker: Copy + Owned> {
  // Workers and supervisors are numbered together, in the order that they were added.
  last_id: Int = root_id,
  workers: Map<Int, Leaf<Worker>> = Map(),
  supervisors: Map<Int, Branch>,
  runs: Runs = Runs.new(),

  // The supervisors that may have something to do.
  agenda: SortedSet<Int> = SortedSet.new(),
  is_shutting_down: Bool = false,
}

const root_id = 0

type Leaf<Worker: Owned> { parent: Int, description: Worker, stop_timeout: Timeout }
type Branch { supervisor: Supervisor }

// Makes a tree that has just its root supervisor. Nothing starts until you call `next`.
pub fn Tree.new() -> Tree<Worker> {
  var tree = Tree<Worker> { supervisors: Map() }
  tree.supervisors[root_id] = Branch { supervisor: Supervisor.new(supervisor.Policy {}) }
  tree.wake(root_id).start()
  tree
}

pub fn Tree.root(self) -> SupervisorId { SupervisorId(root_id) }

// Adds a worker as a supervisor's last child, which you can also do while the tree is running.
// The worker is killed if it hasn't exited within stop_timeout of being asked to.
pub fn Tree.add_worker(
  edit self,
  parent: SupervisorId,
  take worker: Worker,
  stop_timeout: Timeout = 5s,
) -> ignorable WorkerId fails AddError {
  id = @add_child(Int(parent))
  @workers[id] = Leaf { parent: Int(parent), description: worker, stop_timeout }
  WorkerId(id)
}

// Returns the next thing to do. Carry it out before you ask again, and keep asking until you get
// `:wait` or `:done`. Ask again after anything that you report or change, and at the deadline.
pub fn Tree.next(edit self, now: MonotonicTime) -> Instruction<Worker> {
  deadline = @runs.earliest_deadline()
  if deadline is some(due) and due.time <= now { return @kill(due.run) }

  while @agenda.pop_first() is some(id) {
    action = @branch(id).supervisor.next(now) else continue
    _ = @agenda.add(id)
    if @perform(action, now) is some(instruction) { return instruction }
  }

  if @branch(root_id).supervisor.status == :idle { :done } else { :wait(deadline?.time) }
}

// Reports that a worker is ready for use, so that the one after it can start.
pub fn Tree.started(edit self, run: Run) {
  if not @is_current(run) { return }
  id = Int(run.worker)
  @wake(@leaf(id).parent).child_started(id)
}

// Reports that a worker has exited, or that it couldn't be started.
pub fn Tree.exited(edit self, run: Run) {
  if not @is_current(run) { return }
  @end_run(run)
}

// Begins to stop every worker, last to first. Go on calling `next` until it's `:done`.
pub fn Tree.shut_down(edit self) {
  if @is_shutting_down { return }
  @is_shutting_down = true
  @wake(root_id).stop()
}

// Says whether a run has begun, and hasn't exited or been killed. Reports of others are ignored.
pub fn Tree.is_current(self, run: Run) -> Bool { @runs.is_current(run) }

fn Tree.add_child(edit self, parent: Int) -> Int fails AddError {
  if @is_shutting_down { fail :shutting_down }
  if not @supervisors.has(parent) { fail :no_such_supervisor }
  @last_id += 1
  @wake(parent).add(@last_id)
  @last_id
}

// Does what a supervisor wants, and returns an instruction if that takes the caller's help.
fn Tree.perform(edit self, action: Action, now: MonotonicTime) -> Instruction<Worker>? {
  match action {
    :start(child) => :start(@runs.begin(WorkerId(child)), @leaf(child).description)
    :stop(child) => @stop_worker(WorkerId(child), now)
    :report_running | :report_stopped => none
  }
}

fn Tree.stop_worker(edit self, worker: WorkerId, now: MonotonicTime) -> Instruction<Worker> {
  run = @runs.current(worker) else panic("only a worker that's running is stopped")
  @runs.set_deadline(worker, deadline_after(now, @leaf(Int(worker)).stop_timeout))
  :stop(run, @leaf(Int(worker)).description)
}

fn Tree.kill(edit self, run: Run) -> Instruction<Worker> {
  description = @leaf(Int(run.worker)).description
  @end_run(run)
  :kill(run, description)
}

fn Tree.end_run(edit self, run: Run) {
  id = Int(run.worker)
  @runs.end(run.worker)
  @wake(@leaf(id).parent).child_ended(id)
}

fn deadline_after(now: MonotonicTime, timeout: Timeout) -> MonotonicTime? {
  if timeout >= forever { none } else { now + timeout }
}

// Returns a supervisor that's about to be changed, and has `next` look at it again.
fn Tree.wake(edit self, id: Int) -> edit Supervisor {
  _ = @agenda.add(id)
  @branch(id).supervisor
}

fn Tree.branch(self, id: Int) -> edit Branch {
  @supervisors.get(id) else panic("a supervisor's id is only kept while it's in the tree")
}

fn Tree.leaf(self, id: Int) -> edit Leaf<Worker> {
  @workers.get(id) else panic("a worker's id is only kept while it's in the tree")
}
