// Looks for harm in a tree's instructions, knowing only what its caller knows. Unlike the model, it
// doesn't work out what should come next, so it can catch a mistake that the two share.

import supervision {
  Cause, Instruction, Outcome, Policy, Restart, Run, Status, SupervisorId, Tree, WorkerId,
}
import ./rig { Exit }

// What's known of a worker or a supervisor as a child.
type Node {
  parent: Int?,

  // The ids from the root down to this one, which sort in start order.
  path: List<Int>,

  // Whether it was removed or has finished. A removal stops a worker while later ones carry on, and
  // so excuses it from the order.
  is_removed: Bool = false,

  // This is set if it's certain to have failed, and hasn't been started again.
  failure: Failure? = none,

  // How often the caller had asked what to do when it first asked to remove this child, or to
  // restart its present run.
  asked_about_in: Int? = none,
  newcomer: Newcomer = :no,
}

// When a child failed, and the runs that its supervisor's strategy says must end before it starts.
type Failure { time: MonotonicTime, siblings: List<Run> }

// Whether a child was added to a one-for-one supervisor that was starting, and has been seen to be
// ever since. It's only certain if that supervisor can't have begun a new life.
type Newcomer = no | possible | certain

// Whether the caller has asked to restart a worker: never, only for an earlier run, or for its
// latest. That's only certain to have been taken up if the worker can't have been due to stop.
pub type Request = never_made | past | possible | certain

pub data Worker {
  restart: Restart,
  stop_timeout: Duration,
  start_timeout: Duration,
  run: Run? = none,
  is_ready: Bool = false,
  was_asked: Bool = false,
  deadline: MonotonicTime? = none,
  request: Request = :never_made,

  // When its runs ended. These are certain to be from its supervisor's present life, and not to be
  // for a restart that the caller asked for.
  ends: List<MonotonicTime> = [],
}

fn Worker.is_requested(self) -> Bool { @request is :possible | :certain }

type Supervisor {
  policy: Policy,

  // What the tree said after the last call. A whole stop and start can hide inside one call.
  status: Status? = :idle,

  // The crashes before this position are known to be from its earlier lives.
  first_crash: Int = 0,

  // When it has restarted a child that had failed. These are certain to be from its present life.
  restarts: List<MonotonicTime> = [],
}

// A worker's end that nobody asked for, and that deserves a restart.
type Crash { worker: Int, restarted_at: MonotonicTime? = none }

pub type Watcher {
  // Each node is in just one of workers and supervisors too.
  nodes: Map<Int, Node>,
  pub readonly workers: Map<Int, Worker> = Map(),
  supervisors: Map<Int, Supervisor>,
  crashes: List<Crash> = [],
  pub readonly is_shutting_down: Bool = false,

  // How often the caller has asked what to do.
  next_count: Int = 0,

  // Whether the root reached its limit before any shutdown.
  has_given_up: Bool = false,
}

const root = 0

pub fn Watcher.new(policy: Policy) -> Watcher {
  Watcher {
    nodes: Map.of_pairs([(root, Node { parent: none, path: [root] })]),
    supervisors: Map.of_pairs([(root, Supervisor { policy, status: :starting })]),
  }
}

// The events. Each takes notes and makes checks, which are below.

pub fn Watcher.see_new_worker(
  edit self,
  id: Int,
  parent: Int,
  restart: Restart,
  stop_timeout: Duration,
  start_timeout: Duration,
) {
  @note_child(id, parent)
  @workers[id] = Worker { restart, stop_timeout, start_timeout }
}

pub fn Watcher.see_new_supervisor(edit self, id: Int, parent: Int, policy: Policy) {
  @note_child(id, parent)
  @supervisors[id] = Supervisor { policy }
}

pub fn Watcher.see_ready(edit self, run: Run) {
  edit worker = @workers[Int(run.worker)]
  if worker.run != run or worker.was_asked { return }
  if worker.request != :certain { worker.is_ready = true }
  worker.deadline = none
}

pub fn Watcher.see_exit(
  edit self,
  run: Run,
  exit: Exit,
  tree: Tree<Int, Exit>,
  now: MonotonicTime,
) {
  @note_end(run, :exited(exit), tree, now)
  @see_statuses(tree, now)
}

pub fn Watcher.see_removal(edit self, id: Int, tree: Tree<Int, Exit>, now: MonotonicTime) {
  if id == root { return @see_shutdown(tree, now) }
  @nodes[id].is_removed = true
  @note_asked_about(id)
  @see_statuses(tree, now)
}

pub fn Watcher.see_request(edit self, id: Int, tree: Tree<Int, Exit>, now: MonotonicTime) {
  @note_request(id)
  @see_statuses(tree, now)
}

pub fn Watcher.see_shutdown(edit self, tree: Tree<Int, Exit>, now: MonotonicTime) {
  @is_shutting_down = true
  @see_statuses(tree, now)
}

pub fn Watcher.see_instruction(
  edit self,
  instruction: Instruction<Int, Exit>,
  tree: Tree<Int, Exit>,
  now: MonotonicTime,
) {
  @next_count += 1

  // A kill comes before whatever it leads to, and any other instruction after.
  if instruction is :kill(run, _) {
    @expect_may_kill(run, now)
    @note_end(run, :timed_out, tree, now)
  }

  @see_statuses(tree, now)
  match instruction {
    :start(run, _) => {
      id = Int(run.worker)
      @expect_may_start(id, now)
      @note_start(run, now)
      @expect_within_limit(@parent(id), now)
    }
    :stop(run, _) => {
      @expect_may_stop(run)
      @note_stop(run, now)
    }
    :kill(_, _) => {}
    :wait(until) => @expect_may_wait(until, tree, now)
    :done(outcome) => @expect_done(outcome)
  }
}

// Looks at how the workers and supervisors stand after a call.
fn Watcher.see_statuses(edit self, tree: Tree<Int, Exit>, now: MonotonicTime) {
  before = copy self
  @note_statuses(tree, before, now)
  @expect_running_only_if_ready(tree)
  for id, _ in @supervisors { @expect_fair_status(id, before, now) }

  // What was counted may be from an earlier life, so forget it before judging the limit.
  @note_lives(before, now)
  for id, _ in @supervisors { @expect_within_limit(id, now) }
}

// The notes. These change the watcher, and check nothing.

fn Watcher.note_child(edit self, id: Int, parent: Int) {
  supervisor = @supervisors[parent]
  is_newcomer = @next_count > 0
    and supervisor.policy.strategy == :one_for_one
    and supervisor.status == :starting
  newcomer = if is_newcomer { Newcomer.certain } else { :no }
  @nodes[id] = Node { parent, path: @nodes[parent].path + [id], newcomer }
}

fn Watcher.note_asked_about(edit self, id: Int) {
  if @nodes[id].asked_about_in is none { @nodes[id].asked_about_in = @next_count }
}

fn Watcher.note_request(edit self, id: Int) {
  worker = @workers[id]
  if worker.run is none or worker.was_asked or worker.restart == :no { return }
  is_certain = worker.request == :certain or not @has_reason_to_stop(id)
  @workers[id].request = if is_certain { :certain } else { :possible }
  @note_asked_about(id)
}

fn Watcher.note_start(edit self, run: Run, now: MonotonicTime) {
  id = Int(run.worker)
  @note_restart(id, now)
  for edit crash in @crashes {
    if crash.worker == id and crash.restarted_at is none { crash.restarted_at = now }
  }

  edit worker = @workers[id]
  worker.run = run
  worker.deadline = deadline(now, worker.start_timeout)
  if worker.is_requested() { worker.request = :past }
}

// Counts a child's start as a restart if it had failed.
fn Watcher.note_restart(edit self, id: Int, now: MonotonicTime) {
  if @nodes[id].failure.take() is none { return }
  parent = @parent(id)
  @supervisors[parent].restarts.push(now)
}

fn Watcher.note_stop(edit self, run: Run, now: MonotonicTime) {
  edit worker = @workers[Int(run.worker)]
  worker.was_asked = true
  worker.deadline = deadline(now, worker.stop_timeout)
}

fn Watcher.note_end(
  edit self,
  run: Run,
  cause: Cause<Exit>,
  tree: Tree<Int, Exit>,
  now: MonotonicTime,
) {
  id = Int(run.worker)
  worker = @workers[id]
  if worker.run != run { return }
  @nodes[id].asked_about_in = none
  is_expected = worker.was_asked or worker.request == :certain
  is_returning = worker.request == :possible and tree.worker_status(run.worker) is not none
  has_finished = worker.restart == :on_failure
    and cause == :exited(:clean)
    and not is_expected
    and not is_returning
  if worker.restart == :no or has_finished { @nodes[id].is_removed = true }
  if not is_expected and not @is_removed(id) {
    if not @has_reason_to_stop(id) { @note_failure(id, now) }
    @crashes.push(Crash { worker: id })
  }

  @workers[id] = Worker { ..worker, run: none, is_ready: false, was_asked: false, deadline: none }
  if not @is_named_by_request(id) { @workers[id].ends.push(now) }
}

fn Watcher.note_failure(edit self, id: Int, now: MonotonicTime) {
  siblings = @workers.filter_map((other, worker) => {
    if @is_within(other, @parent(id)) and @is_restarted_with(other, id) { worker.run } else { none }
  })

  @nodes[id].failure = Failure { time: now, siblings }
}

// Notes each supervisor's status, and the failures that those show.
fn Watcher.note_statuses(edit self, tree: Tree<Int, Exit>, before: Watcher, now: MonotonicTime) {
  for id, edit supervisor in @supervisors {
    supervisor.status = tree.supervisor_status(SupervisorId(id))
  }

  if @has_begun_to_end(root, before) and not before.is_shutting_down {
    @has_given_up = true
    @is_shutting_down = true
  }

  // One that ends for no other reason has failed upward.
  for id, was in before.supervisors {
    if id == root or before.has_reason_to_stop(id) {
      @nodes[id].failure = none
    } else if was.status == :stopping and @supervisors[id].status != :stopping {
      @note_failure(id, now)
    }
  }
}

// Notes the supervisors' lives that have begun or ended, or that may have.
fn Watcher.note_lives(edit self, before: Watcher, now: MonotonicTime) {
  for id, _ in before.supervisors {
    if @is_active(id) { @note_restart(id, now) }
    if @has_ended_life(id, before) { @supervisors[id].first_crash = @crashes.size }
  }

  for id, _ in before.supervisors {
    if before.may_begin_new_life(id) { @forget_life(id) }
    if @supervisors[id].status != :starting {
      for child in @children(id) { @nodes[child].newcomer = :no }
    }
  }
}

// Gives a supervisor the benefit of the doubt about all that a new life would clear.
fn Watcher.forget_life(edit self, id: Int) {
  @supervisors[id].restarts.clear()
  for child in @children(id) {
    if @nodes[child].newcomer == :certain { @nodes[child].newcomer = :possible }
  }

  for child in @remaining_children(id) {
    @nodes[child].failure = none
    if edit @workers.get(child) is some(worker) { worker.ends.clear() }
  }
}

// The checks. These change nothing.

fn Watcher.expect_may_start(self, id: Int, now: MonotonicTime) {
  expect not @is_shutting_down and @workers[id].run is none
  expect not @is_removed(id)
  expect @above(id).all(above => @is_active(above))
  expect @nodes[id].path.all(node => @nodes[node].newcomer != :certain)
  @expect_start_order(id)
  @expect_has_paused(id, now)
  @expect_siblings_have_ended(id)
  @expect_not_restarted_too_often(id)
}

// At each level above a worker that's starting, the children before its own branch are ready.
fn Watcher.expect_start_order(self, id: Int) {
  for branch in @nodes[id].path[1..] {
    parent = @parent(branch)
    is_independent = @supervisors[parent].policy.strategy == :one_for_one
    if is_independent and @supervisors[parent].status == :running { continue }
    for earlier in @remaining_children(parent).filter(child => child < branch) {
      // Under one-for-one, a subtree that has begun to start carries on if an earlier child
      // crashes or is restarted.
      was_requested = @workers.get(earlier) is some(worker) and worker.request != :never_made
      has_ended = was_requested or not @crashes_in_life(parent, within: earlier).is_empty()
      is_excused = is_independent and branch != id and has_ended
      expect @is_ready(earlier) or is_excused
    }
  }
}

// Whatever its streak, a child that had failed doesn't start before the shortest pause is over.
fn Watcher.expect_has_paused(self, id: Int, now: MonotonicTime) {
  failure = @nodes[id].failure else return
  backoff = @supervisors[@parent(id)].policy.backoff else return
  expect now - failure.time >= min(backoff.first_pause, backoff.longest_pause)
}

// A child that had failed doesn't start until the siblings that are restarted with it have ended.
fn Watcher.expect_siblings_have_ended(self, id: Int) {
  failure = @nodes[id].failure else return
  expect failure.siblings.all(run => @workers[Int(run.worker)].run != run)
}

// Whatever ended a worker's runs, short of the caller's request, it isn't brought back from more of
// them in one window than its supervisor's limit.
fn Watcher.expect_not_restarted_too_often(self, id: Int) {
  ends = @workers[id].ends
  latest = ends.last() else return
  policy = @supervisors[@parent(id)].policy
  expect ends.count(time => latest - time < policy.window) <= policy.max_restarts
}

fn Watcher.expect_within_limit(self, id: Int, now: MonotonicTime) {
  supervisor = @supervisors[id]
  recent = supervisor.restarts.count(time => now - time < supervisor.policy.window)
  expect recent <= supervisor.policy.max_restarts
}

fn Watcher.expect_may_stop(self, run: Run) {
  id = Int(run.worker)
  expect @workers[id].run == run and not @workers[id].was_asked
  expect @has_reason_to_stop(id)
  parent = @parent(id)
  is_excused = @is_removed(id) or @workers[id].is_requested() and @takes_turns(parent)
  for other, worker in @workers {
    if worker.run is none { continue }
    if @parent(other) == parent { expect not worker.was_asked }

    // No later worker of its own supervisor is alive, and in a shutdown, none in the whole tree.
    if not is_excused and (@is_within(other, parent) or @is_shutting_down) {
      expect @nodes[other].path <= @nodes[id].path
    }
  }

  if @takes_turns(parent) { @expect_overtakes_none(id) }
}

// No sibling that the caller asked about before a worker is still up when that worker is asked to
// stop.
fn Watcher.expect_overtakes_none(self, id: Int) {
  for sibling in @children(@parent(id)) {
    count = @nodes[sibling].asked_about_in else continue
    is_up = if @workers.get(sibling) is some(worker) {
      worker.run is not none
    } else {
      @supervisors[sibling].status is not none
    }

    if is_up {
      expect @nodes[id].asked_about_in is some(own) and own <= count
    }
  }
}

fn Watcher.expect_may_kill(self, run: Run, now: MonotonicTime) {
  worker = @workers[Int(run.worker)]
  expect worker.run == run and worker.deadline is some(time) and time <= now
}

fn Watcher.expect_may_wait(self, until: MonotonicTime?, tree: Tree<Int, Exit>, now: MonotonicTime) {
  asked = @workers.values().filter(worker => worker.was_asked)
  deadlines = asked.filter_map(worker => worker.deadline)
  for deadline in deadlines + @pause_ends(tree).filter(end => now < end) {
    expect until is some(time) and now < time <= deadline
  }

  // A supervisor that isn't ready has a child to wait for, other than a newcomer.
  for id, supervisor in @supervisors {
    if supervisor.status == :starting and not @has_reason_to_stop(id) {
      expect @children(id).any(child => {
        @may_be_unready(child, tree) and @nodes[child].newcomer != :certain
      })
    }
  }

  // A shutdown only waits for a worker that it has asked to stop.
  if @is_shutting_down { expect not asked.is_empty() and until == deadlines.min() }
}

fn Watcher.expect_done(self, outcome: Outcome<Int, Exit>) {
  expect @is_shutting_down and not @has_live_worker(root)
  expect (outcome is :gave_up(_)) == @has_given_up
  if outcome is :gave_up(failure) {
    expect @crashes.any(crash => crash.worker == failure.worker and crash.restarted_at is none)
  }
}

// A worker is only running if it was reported ready before the caller asked to restart it.
fn Watcher.expect_running_only_if_ready(self, tree: Tree<Int, Exit>) {
  for id, worker in @workers {
    if tree.worker_status(WorkerId(id)) == :running { expect worker.is_ready }
  }
}

// Checks that a supervisor was free to go from its status before a call to the one that it has now.
fn Watcher.expect_fair_status(self, id: Int, before: Watcher, now: MonotonicTime) {
  if id != root and @is_active(id) {
    if not before.may_begin_new_life(@parent(id)) { @expect_has_paused(id, now) }
    @expect_siblings_have_ended(id)
  }

  // The root's giving up has been noted as a shutdown by now, which mustn't excuse it.
  is_excused = if id == root { before.is_shutting_down } else { @has_reason_to_stop(id) }
  if @has_begun_to_end(id, before) and not is_excused { @expect_may_give_up(id, now) }

  // A life only ends once all of its workers have.
  if @has_ended_life(id, before) { expect not @has_live_worker(id) }

  // A supervisor is only ready once its children are, apart from newcomers. But if one below it was
  // stopping, that may have failed upward later in the same call.
  has_become_ready =
    @supervisors[id].status == :running and before.supervisors[id].status != :running
  if has_become_ready and not before.is_stopping_within(id) {
    expect @remaining_children(id).all(child => @is_ready(child) or @nodes[child].newcomer != :no)
  }
}

// A supervisor only gives up after more crashes, in this life and this window, than it may restart,
// or more in this life than its longest streak.
fn Watcher.expect_may_give_up(self, id: Int, now: MonotonicTime) {
  policy = @supervisors[id].policy
  crashes = @crashes_in_life(id, within: id)
  recent = crashes.count(crash => now - (crash.restarted_at else now) < policy.window)
  expect recent > policy.max_restarts
    or policy.backoff?.longest_streak is some(longest) and crashes.size > longest
}

// The questions that the notes and the checks ask.

// Says whether a supervisor has been started, and hasn't begun to stop.
fn Watcher.is_active(self, id: Int) -> Bool {
  @supervisors[id].status is some(:starting | :running)
}

// Says whether a supervisor began to stop in a call. The root has nobody to restart it, so for it a
// whole stop can be seen too.
fn Watcher.has_begun_to_end(self, id: Int, before: Watcher) -> Bool {
  was = before.supervisors[id].status
  status = @supervisors[id].status
  status != was and was != :stopping and (status == :stopping or id == root and status == :idle)
}

// Says whether a supervisor's life is certain to have ended in a call.
fn Watcher.has_ended_life(self, id: Int, before: Watcher) -> Bool {
  was = before.supervisors[id].status
  status = @supervisors[id].status
  status != was
    and (was == :stopping
      or status is none | some(:idle)
      or was == :running and status == :starting)
}

// Says whether there's anything that could make a child's supervisor stop it. A crash could do that
// at any level above it, until its worker has been started again.
fn Watcher.has_reason_to_stop(self, id: Int) -> Bool {
  @is_shutting_down
    or @is_removed(id)
    or @above(id).any(above => @supervisors[above].status == :stopping)
    or @crashes.any(crash => crash.restarted_at is none and @is_restarted_with(id, crash.worker))
    or @is_named_by_request(id)
}

// Says whether a restart that the caller asked for, and that hasn't happened yet, takes in a child.
// Unlike a crash, it never goes above the worker's own supervisor.
fn Watcher.is_named_by_request(self, id: Int) -> Bool {
  @workers.any((requested, worker) => {
    worker.is_requested()
      and @is_within(id, @parent(requested))
      and (id == requested or @is_restarted_with(id, requested))
  })
}

// Says whether the strategy where two nodes' paths part would stop the first for the second's
// failure.
fn Watcher.is_restarted_with(self, id: Int, failed: Int) -> Bool {
  path = @nodes[id].path
  failed_path = @nodes[failed].path
  for depth in 1..min(path.size, failed_path.size) {
    if path[depth] == failed_path[depth] { continue }
    return match @supervisors[@parent(path[depth])].policy.strategy {
      :one_for_one => false
      :one_for_all => true
      :rest_for_one => path[depth] > failed_path[depth]
    }
  }

  false
}

// Says whether the next call could end a supervisor's life, and so clear its count. It might give
// up in that call, or one above it might, when another below them has stopped.
fn Watcher.may_begin_new_life(self, id: Int) -> Bool {
  id != root
    and not @has_live_worker(id)
    and (@has_reason_to_stop(id) or @is_stopping_within(@nodes[id].path[1]))
}

// Says whether a supervisor, or any below it, is stopping.
fn Watcher.is_stopping_within(self, top: Int) -> Bool {
  @supervisors.any((id, supervisor) => supervisor.status == :stopping and @is_within(id, top))
}

// Says whether a supervisor stops children in the order that the caller asked about them.
fn Watcher.takes_turns(self, id: Int) -> Bool {
  @supervisors[id].policy.strategy == :one_for_one and @supervisors[id].status != :stopping
}

fn Watcher.has_live_worker(self, top: Int) -> Bool {
  @workers.any((id, worker) => worker.run is not none and @is_within(id, top))
}

// A supervisor that has given up may have been ready first.
fn Watcher.is_ready(self, id: Int) -> Bool {
  if @workers.get(id) is some(worker) { return worker.is_ready and not worker.is_requested() }
  @supervisors[id].status is some(:running | :stopping)
}

// Says whether a child is still in the tree, and may not be ready.
fn Watcher.may_be_unready(self, id: Int, tree: Tree<Int, Exit>) -> Bool {
  worker =
    @workers.get(id) else return @supervisors[id].status is some(:idle | :starting | :stopping)
  tree.worker_status(WorkerId(id)) is some(status) and (status != :running or worker.is_requested())
}

// Returns the crashes at or below a node that may be from a supervisor's present life.
fn Watcher.crashes_in_life(self, supervisor: Int, within: Int) -> List<Crash> {
  @crashes[@supervisors[supervisor].first_crash..].filter(crash => @is_within(crash.worker, within))
}

// Returns the children that are certain to have failed, and haven't been started again.
pub fn Watcher.failed_children(self) -> List<Int> {
  @nodes.keys().filter(id => @nodes[id].failure is not none)
}

// Returns the ends of all the pauses that the tree tells of.
pub fn Watcher.pause_ends(self, tree: Tree<Int, Exit>) -> List<MonotonicTime> {
  @workers.filter_map((id, _) => tree.worker_pause(WorkerId(id))?.ends_at)
    + @supervisors.filter_map((id, _) => tree.supervisor_pause(SupervisorId(id))?.ends_at)
}

pub fn Watcher.is_removed(self, id: Int) -> Bool {
  @nodes[id].path.any(node => @nodes[node].is_removed)
}

fn Watcher.parent(self, id: Int) -> Int { @nodes[id].parent else panic("the root isn't a child") }

// Returns the supervisors above a node.
fn Watcher.above(self, id: Int) -> List<Int> { @nodes[id].path.filter(node => node != id) }

// Says whether a node is top, or is anywhere below it.
fn Watcher.is_within(self, id: Int, top: Int) -> Bool { @nodes[id].path.has(top) }

// Returns all the children that a supervisor has ever had.
fn Watcher.children(self, parent: Int) -> List<Int> {
  @nodes.filter_map((id, node) => if node.parent == parent { some(id) } else { none })
}

fn Watcher.remaining_children(self, parent: Int) -> List<Int> {
  @children(parent).filter(child => not @is_removed(child))
}

fn deadline(now: MonotonicTime, timeout: Duration) -> MonotonicTime? {
  if timeout == forever { none } else { now + timeout }
}
