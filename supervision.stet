// Decides when to start, stop and restart a tree of workers.
//
// A Tree runs nothing and reads no clock. Ask `next` what to do and do it, and report what happens
// by `started` and `exited`.
//
// This file has the calls and their claims, and engine.stet does the work. The claims' terms are in
// states.stet if they're about one state of the tree, and in changes.stet if they compare two.

pub module

must only panic explicitly

part engine, states, changes, lemmas

import sorted { SortedSet }
import ./budget
import ./priority_map { PriorityMap }
import ./runs { Deadline, Runs }
import ./streaks
import ./supervisor { Action, Place, Round, Supervisor }

pub type Run = runs.Run
pub type WorkerId = runs.WorkerId
pub type SupervisorId = distinct Int
pub type Status = supervisor.Status
pub type Strategy = supervisor.Strategy
pub type Policy = supervisor.Policy
pub type Window = budget.Window
pub type Backoff = streaks.Backoff
pub type Delay = streaks.Delay
pub type Pause = streaks.Pause

// Which of a worker's exits deserve a restart. After any other exit, it leaves the tree for good.
pub type Restart = always | on_failure | no

// How long to wait for a worker. With `forever` there's no deadline.
pub type Timeout = Duration where it >= 0s

pub type Instruction<Worker: Owned, Reason: Owned> =
  // Start the worker, and report `started` once it's ready for use.
  | start(Run, Worker)
  // Ask the worker to stop, and report `exited` once it has.
  | stop(Run, Worker)
  // End the worker by force. The run is over, and needs no report.
  | kill(Run, Worker)
  // There's nothing to do until your next report, or until this deadline if that comes first.
  | wait(MonotonicTime?)
  // No worker is alive, and none will be started.
  | done(Outcome<Worker, Reason>)

// Why a tree ended: you shut it down, or its root gave up first.
pub type Outcome<Worker: Owned, Reason: Owned> = shut_down | gave_up(Failure<Worker, Reason>)

// The failure that was one too many, in the worker that the trouble came from.
pub data Failure<Worker: Owned, Reason: Owned> { worker: Worker, cause: Cause<Reason> }

// How a run ended: the worker exited, or it was killed at its deadline.
pub type Cause<Reason: Owned> = exited(Reason) | timed_out

pub type AddError = shutting_down | no_such_supervisor

AddError is Shown {
  fn text(self) -> Text {
    match self {
      :shutting_down => "the tree is shutting down"
      :no_such_supervisor => "the supervisor has been removed, or was never in the tree"
    }
  }
}

// Worker is your description of a worker, and Reason is why one exited. An id or a Run is only for
// the tree that it came from.
pub type Tree<Worker: Copy + Owned, Reason: Copy + Owned> { engine: Engine<Worker, Reason> }
  // Each supervisor knows just which of its children are alive. states.stet has the details.
  claim @engine.is_valid()

  // A shutdown is never undone, and a run that's over never becomes current again.
  claim every pub method { @engine.follows(old @engine) }

  // A run only begins with a `:start`, and only ends with a `:kill` or a report that it exited.
  claim every pub method except [next, exited] {
    every run: Run { @is_current(run) == (old self).is_current(run) }
  }

  // No restart is taken to have been asked for unless it was.
  claim every pub method except [restart_worker] { Supervisor.request_restart never called }

  // A supervisor is told truly whether `next` was called before a child was added, and how often
  // before one was removed or restarted.
  claim every pub method except [next] {
    @engine.has_begun == old @engine.has_begun and @engine.round == old @engine.round
  }
  claim every pub method {
    before Supervisor.add(_, _, has_begun) { has_begun == old @engine.has_begun }
  }
  claim every pub method {
    before Supervisor.dismiss(_, _, round) { round == old @engine.round }
  }
  claim every pub method {
    before Supervisor.request_restart(_, _, round) { round == old @engine.round }
  }

  // Nothing changes a worker's timeouts, or moves the deadline of one that has been asked to stop.
  claim every pub method { @engine.keeps_deadlines(old @engine) }
  claim every pub method except [next, started] {
    every worker: WorkerId {
      @engine.runs.current(worker) is none
        or @engine.runs.deadline(worker) == (old @engine).runs.deadline(worker)
    }
  }

// Makes a tree that has just its root supervisor. Nothing starts until you call `next`.
// is_failure says which exits deserve a restart, for workers that restart `:on_failure`.
pub fn Tree.new(policy: Policy, take is_failure: fn(Reason) -> Bool) -> Tree<Worker, Reason> {
  claim result.engine.has_policy(root_id, policy)
  claim not result.engine.has_begun and result.engine.round == 0

  Tree { engine: Engine<Worker, Reason>.new(policy, is_failure) }
}

pub fn Tree.root(self) -> SupervisorId { SupervisorId(root_id) }

// Adds a worker as a supervisor's last child, which you can also do while the tree is running.
// The worker is killed if it hasn't exited within stop_timeout of being asked to. If it isn't ready
// within start_timeout of being started, it's killed and has failed.
pub fn Tree.add_worker(
  edit self,
  parent: SupervisorId,
  take worker: Worker,
  restart: Restart = :always,
  stop_timeout: Timeout = 5s,
  start_timeout: Timeout = forever,
) -> ignorable WorkerId fails AddError {
  claim if succeeds {
    @engine.workers.get(Int(result)) is some(leaf)
      and leaf.parent == Int(parent)
      and leaf.restart == restart
      and leaf.stop_timeout == stop_timeout
      and leaf.start_timeout == start_timeout
  }

  @engine.add_worker(parent, worker, restart, stop_timeout, start_timeout)
}

// Adds a supervisor as another's last child. It's ready once its own children are. Under
// one-for-one that leaves out those added since its life began, which wait until it's ready.
pub fn Tree.add_supervisor(edit self, parent: SupervisorId, policy: Policy) -> SupervisorId
    fails AddError {
  claim if succeeds {
    @engine.has_policy(Int(result), policy) and @engine.parent(Int(result)) == Int(parent)
  }

  @engine.add_supervisor(parent, policy)
}

// Stops a worker gracefully, and takes it out of the tree. That isn't a failure, so the other
// workers carry on. It does nothing if the worker has already left. Under one-for-one, removals and
// restarts take their turns in the order asked, or last to first with no `next` in between.
pub fn Tree.remove_worker(edit self, worker: WorkerId) { @engine.remove_worker(worker) }

// Does the same for a supervisor and all that's below it. Removing the root shuts the tree down.
pub fn Tree.remove_supervisor(edit self, supervisor: SupervisorId) {
  @engine.remove_supervisor(supervisor)
}

// Stops a worker gracefully and starts it afresh, along with the siblings that its supervisor's
// strategy names. That isn't a failure, so it uses none of the limit and begins no pause. It does
// nothing if the worker has left, has no run, is already due to stop, or is set never to restart.
pub fn Tree.restart_worker(edit self, worker: WorkerId) {
  claim if (old @engine).may_request(Int(worker)) {
    @engine.has_requested(Int(worker), old @engine)
  } else {
    identical(self, old self)
  }

  claim @engine.spares_supervisors(old @engine)
    and identical(@engine.workers, (old @engine).workers)

  @engine.restart_worker(worker)
}

// Returns the next thing to do. Carry it out before you ask again, and keep asking until you get
// `:wait` or `:done`. Ask again after anything that you report or change, and at the deadline.
pub fn Tree.next(edit self, now: MonotonicTime) -> Instruction<Worker, Reason> {
  claim if @is_shutting_down() { result is not :start(_, _) }
  claim if result is :kill(run, _) { @engine.runs.is_over(run) }

  claim every run: Run {
    @is_current(run) == (old self).is_current(run)
      or result is :start(named, _) | :kill(named, _) and named == run
  }

  // No worker runs twice at once.
  claim if result is :start(run, _) {
    (old @engine).runs.current(run.worker) is none and @is_current(run)
  }

  // Workers stop in reverse order, however deeply they're nested, and none starts below a
  // supervisor that has to stop.
  claim if result is :stop(run, _) { @engine.is_in_turn(Int(run.worker)) } by {
    if result is :stop(run, _) { later_workers_have_ended(@engine, Int(run.worker)) }
  }

  claim if result is :start(run, _) { not @engine.must_stop(Int(run.worker)) } by {
    if result is :start(run, _) and @engine.must_stop(Int(run.worker)) {
      it_has_been_asked(@engine, Int(run.worker))
    }
  }

  // It's only done after a shutdown, and with no worker alive.
  claim if result is :done(_) { @is_shutting_down() }
  claim every run: Run {
    if result is :done(_) { not @is_current(run) }
  } by {
    if @is_current(run) { life_is_inherited(@engine, Int(run.worker)) }
  }

  // A worker is asked to stop just once, and has all of its timeout from then.
  claim if result is :stop(run, _) {
    (old self).is_current(run)
      and not (old @engine).is_asked(run.worker)
      and @is_current(run)
      and @engine.is_asked(run.worker)
      and @engine.workers.get(Int(run.worker)) is some(leaf)
      and is_deadline(@engine.runs.deadline(run.worker), now, leaf.stop_timeout)
  }

  // One that's started has all of its time to become ready, for as long as it's meant to run.
  claim if result is :start(run, _) {
    @engine.workers.get(Int(run.worker)) is some(leaf)
      and is_deadline(@engine.runs.deadline(run.worker), now, leaf.start_timeout)
  }

  claim @engine.keeps_start_deadlines(old @engine)

  // A worker is never killed early. Once its time is up, the tree does nothing but kill until it's
  // gone.
  claim if result is :kill(run, _) {
    (old self).is_current(run)
      and (old @engine).time_limit(run.worker) is some(time)
      and time <= now
  }

  claim every worker: WorkerId {
    if (old @engine).time_limit(worker) is some(time) and time <= now { result is :kill(_, _) }
  }

  // One that's killed for being slow to start is held against its supervisor's limit.
  claim if result is :kill(run, _) and (old @engine).has_failed(Int(run.worker), :timed_out) {
    @engine.has_answered(Int(run.worker), now, old @engine)
  }

  // Killing one that was due to stop isn't, and one that the caller asked to restart stays.
  claim if result is :kill(run, _) { @engine.excuses_end(Int(run.worker), old @engine) }

  // The caller isn't told to wait past a deadline, or for one that has passed.
  claim if result is :wait(until) {
    every worker: WorkerId {
      if @engine.time_limit(worker) is some(deadline) { until is some(time) and time <= deadline }
    }
  }

  claim if result is :wait(some(time)) { now < time }

  // Nor past the end of a pause.
  claim if result is :wait(until) {
    every parent: Int {
      every child: Int {
        if @engine.pause_end(parent, child) is some(end) { until is some(time) and time <= end }
      }
    }
  }

  // Whether a pause is over is judged by the caller's time.
  claim before Supervisor.end_pause(_, _, time) { time == now }

  // The root's life has begun, and whatever the caller asks for from now on is in a later round.
  claim @engine.has_begun and @engine.round == old @engine.round + 1

  @engine.next(now)
}

// Reports that a worker is ready for use, so that the one after it can start. It does nothing once
// the worker has been asked to stop, or you have asked to restart it.
pub fn Tree.started(edit self, run: Run) {
  claim if not (old self).is_current(run) { identical(self, old self) }

  // It's too late once the caller has asked to restart the worker.
  claim if (old @engine).has_request(run.worker) { identical(self, old self) }

  // A worker that's ready has no deadline, and so isn't killed, until it's asked to stop.
  claim if @is_current(run)
      and not @engine.is_asked(run.worker)
      and not @engine.has_request(run.worker) {
    @engine.runs.deadline(run.worker) is none
  }

  claim @engine.runs.differs_only_in(run.worker, (old @engine).runs)

  @engine.started(run)
}

// Reports that a worker has exited, or that it couldn't be started.
pub fn Tree.exited(edit self, run: Run, take reason: Reason, now: MonotonicTime) {
  claim if (old self).is_current(run) {
    @engine.runs.is_over(run)
  } else {
    identical(self, old self)
  }

  claim @engine.runs.differs_only_in(run.worker, (old @engine).runs)

  // An exit that deserves a restart is held against its supervisor's limit.
  claim if (old self).is_current(run)
      and (old @engine).has_failed(Int(run.worker), :exited(reason)) {
    @engine.has_answered(Int(run.worker), now, old @engine)
  }

  // The exit of one that was due to stop isn't, and one that the caller asked to restart stays.
  claim if (old self).is_current(run) { @engine.excuses_end(Int(run.worker), old @engine) }

  @engine.exited(run, reason, now)
}

// Begins to stop every worker, last to first. Go on calling `next` until it's `:done`.
pub fn Tree.shut_down(edit self) {
  claim @is_shutting_down()

  @engine.shut_down()
}

// Says whether `shut_down` has been called or the root has given up. Neither can be undone.
pub fn Tree.is_shutting_down(self) -> Bool { @engine.is_shutting_down() }

// Says whether a run has begun, and hasn't exited or been killed. Reports of others are ignored.
pub fn Tree.is_current(self, run: Run) -> Bool { @engine.is_current(run) }

// Returns none once the worker has left the tree. One that's `:idle` is waiting to be started.
pub fn Tree.worker_status(self, worker: WorkerId) -> Status? {
  claim (result == :stopping) == @engine.is_asked(worker)

  @engine.worker_status(worker)
}

// Returns none once the supervisor has left the tree. It's `:running` from when it becomes ready
// until it begins to stop, even while it restarts some of its children.
pub fn Tree.supervisor_status(self, supervisor: SupervisorId) -> Status? {
  @engine.supervisor_status(supervisor)
}

// Returns a failed worker's streak and when its pause ends, from its failure until it starts again.
// It's none without a backoff, and once its supervisor or one above that has to stop.
pub fn Tree.worker_pause(self, worker: WorkerId) -> Pause? { @engine.worker_pause(worker) }

// Does the same for a supervisor that has finished giving up, and that its parent will restart.
pub fn Tree.supervisor_pause(self, supervisor: SupervisorId) -> Pause? {
  @engine.supervisor_pause(supervisor)
}
