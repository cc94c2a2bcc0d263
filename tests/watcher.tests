// Looks for harm in a tree's instructions, knowing only what its caller knows. Unlike the model, it
// doesn't work out what should come next, so it can catch a mistake that the two share.

import supervision {
  Cause, Instruction, Outcome, Policy, Restart, Run, Status, SupervisorId, Tree, WorkerId,
}
import ./rig { Exit }

pub data Worker {
  // The ids from the root down to the worker, which sort in start order.
  path: List<Int>,
  restart: Restart,
  stop_timeout: Duration,
  start_timeout: Duration,
  run: Run? = none,
  is_ready: Bool = false,
  was_asked: Bool = false,
  deadline: MonotonicTime? = none,

  // Whether the caller has asked to restart it since its latest start, and whether ever.
  is_requested: Bool = false,
  was_ever_requested: Bool = false,

  // Whether it's certain that it wasn't already due to stop, and so that the request was taken up.
  is_sure_to_return: Bool = false,

  // When its runs ended. These are certain to be from its supervisor's present life, and not to be
  // for a restart that the caller asked for.
  ends: List<MonotonicTime> = [],
}

pub data Supervisor {
  path: List<Int>,
  policy: Policy,

  // What the tree said after the last call. A whole stop and start can hide inside one call.
  status: Status? = :idle,

  // The crashes before this position are known to be from its earlier lives.
  first_crash: Int = 0,

  // When it has restarted a child that had failed. These are certain to be from its present life.
  restarts: List<MonotonicTime> = [],

  // Under one-for-one, the children that were added while it was starting, until it's seen not to
  // be. The second set has those that are certain to be from its present life.
  newcomers: Set<Int> = Set(),
  sure_newcomers: Set<Int> = Set(),
}

// A worker's end that nobody asked for, and that deserves a restart.
pub data Crash { path: List<Int>, restarted_at: MonotonicTime? = none }

pub data Watcher {
  workers: Map<Int, Worker> = Map(),
  supervisors: Map<Int, Supervisor>,
  crashes: List<Crash> = [],
  is_shutting_down: Bool = false,

  // The children that were removed or have finished. A removal stops a worker while later ones
  // carry on, and so excuses it from the order.
  removed: Set<Int> = Set(),

  // The children that are certain to have failed, and haven't been started again. Each has the runs
  // that its supervisor's strategy says must end first.
  failed: Map<Int, List<Run>> = Map(),

  // When each of those failed.
  failed_at: Map<Int, MonotonicTime> = Map(),

  // How often the caller has asked what to do, and how often it had when it first asked to remove
  // each child, or to restart its present run.
  next_count: Int = 0,
  asked_about_in: Map<Int, Int> = Map(),

  // Whether the root reached its limit before any shutdown.
  has_given_up: Bool = false,
}

pub fn Watcher.new(policy: Policy) -> Watcher {
  root = Supervisor { path: [0], policy, status: :starting }
  Watcher { supervisors: Map.of_pairs([(0, root)]) }
}

pub fn Watcher.see_added(edit self, id: Int, parent: Int) {
  if @next_count == 0 { return }
  edit supervisor = @supervisor(parent)
  if supervisor.policy.strategy == :one_for_one and supervisor.status == :starting {
    supervisor.newcomers.add(id)
    supervisor.sure_newcomers.add(id)
  }
}

pub fn Watcher.started(edit self, run: Run) {
  edit worker = @worker(run)
  if worker.run == run and not worker.was_asked {
    is_ready = worker.is_ready or not worker.is_sure_to_return
    worker = Worker { ..worker, is_ready, deadline: none }
  }
}

pub fn Watcher.remove(edit self, id: Int) {
  if id == 0 { @is_shutting_down = true } else { @removed.add(id) }
  _ = @asked_about_in.get_or_insert(id, @next_count)
}

pub fn Watcher.restart(edit self, id: Int) {
  worker = @workers[id]
  if worker.run is none or worker.was_asked or worker.restart == :no { return }
  _ = @asked_about_in.get_or_insert(id, @next_count)
  is_sure_to_return = worker.is_sure_to_return or not @has_reason_to_stop(worker.path)
  @workers[id] = Worker {
    ..worker,
    is_requested: true,
    was_ever_requested: true,
    is_sure_to_return,
  }
}

pub fn Watcher.ended(
  edit self,
  run: Run,
  cause: Cause<Exit>,
  tree: Tree<Int, Exit>,
  now: MonotonicTime,
) {
  id = Int(run.worker)
  worker = @worker(run)
  if worker.run != run { return }
  _ = @asked_about_in.swap_remove(id)
  is_returning =
    worker.is_sure_to_return or worker.is_requested and tree.worker_status(run.worker) is not none
  has_finished = worker.restart == :on_failure
    and cause == :exited(:clean)
    and not worker.was_asked
    and not is_returning
  if worker.restart == :no or has_finished { @removed.add(id) }
  if not worker.was_asked and not worker.is_sure_to_return and not @is_removed(worker.path) {
    if not @has_reason_to_stop(worker.path) { @see_failure(worker.path, now) }
    @crashes.push(Crash { path: worker.path })
  }

  @workers[id] = Worker { ..worker, run: none, is_ready: false, was_asked: false, deadline: none }
  if not @is_named_by_request(worker.path) { @worker(run).ends.push(now) }
}

// Looks at how the workers and supervisors stand after a call.
pub fn Watcher.see_statuses(edit self, tree: Tree<Int, Exit>, now: MonotonicTime) {
  // A worker is only running if it was reported ready before the caller asked to restart it.
  for id, worker in @workers {
    if tree.worker_status(WorkerId(id)) == :running { expect worker.is_ready }
  }

  before = copy self
  for id, edit supervisor in @supervisors {
    supervisor.status = tree.supervisor_status(SupervisorId(id))
  }

  for id, _ in before.supervisors { @see_status(id, before, now) }

  // What was counted may be from an earlier life, so forget it before judging the limit.
  for id, _ in before.supervisors {
    if @supervisor(id).status != :starting {
      @supervisor(id).newcomers = Set()
      @supervisor(id).sure_newcomers = Set()
    }

    if before.may_begin_new_life(id) {
      @supervisor(id).restarts.clear()
      @supervisor(id).sure_newcomers = Set()
      for child in @children(id) {
        _ = @failed.swap_remove(child)
        if edit @workers.get(child) is some(worker) { worker.ends.clear() }
      }
    }

    @expect_within_limit(id, now)
  }
}

fn Watcher.see_status(edit self, id: Int, before: Watcher, now: MonotonicTime) {
  path = @supervisor(id).path
  was = before.supervisor(id).status
  status = @supervisor(id).status

  // One that ends for no other reason has failed upward.
  if id == 0 or before.has_reason_to_stop(path) {
    _ = @failed.swap_remove(id)
  } else if was == :stopping and status != :stopping {
    @see_failure(path, now)
  }

  if id != 0 and status is some(:starting | :running) {
    if not before.may_begin_new_life(path[path.size - 2]) { @expect_has_paused(path, now) }
    @see_restart(path, now)
  }

  if status == was { return }

  // The root has nobody to restart it, so its end can't hide.
  is_ending = status == :stopping or id == 0 and status == :idle
  if is_ending and was != :stopping and not @has_reason_to_stop(path) { @see_giving_up(id, now) }

  // A life only ends once all of its workers have.
  if was == :stopping or status is none | some(:idle) or was == :running and status == :starting {
    expect not @has_live_worker(id)
    @supervisor(id).first_crash = @crashes.size
  }

  // A supervisor is only ready once its children are, apart from newcomers. But if one below it was
  // stopping, that may have failed upward later in the same call.
  if status == :running and not before.is_stopping_within(id) {
    expect @children(id).all(child => @is_ready(child) or @supervisor(id).newcomers.has(child))
  }
}

// A supervisor only gives up after more crashes, in this life and this window, than it may restart,
// or more in this life than its longest streak.
fn Watcher.see_giving_up(edit self, id: Int, now: MonotonicTime) {
  supervisor = @supervisor(id)
  recent = @crashes[supervisor.first_crash..].count(crash => {
    crash.path.has(id) and now - (crash.restarted_at else now) < supervisor.policy.window
  })

  in_this_life = @crashes[supervisor.first_crash..].count(crash => crash.path.has(id))
  expect recent > supervisor.policy.max_restarts
    or supervisor.policy.backoff?.longest_streak is some(longest) and in_this_life > longest
  if id == 0 {
    @has_given_up = true
    @is_shutting_down = true
  }
}

fn Watcher.see_failure(edit self, path: [Int], now: MonotonicTime) {
  siblings = @workers.filter_map((_, worker) => {
    if worker.path.has(path[path.size - 2]) and @is_restarted_with(worker.path, path) {
      worker.run
    } else {
      none
    }
  })

  @failed[path[path.size - 1]] = siblings
  @failed_at[path[path.size - 1]] = now
}

fn Watcher.see_done(self, outcome: Outcome<Int, Exit>) {
  expect @is_shutting_down and not @has_live_worker(0)
  expect (outcome is :gave_up(_)) == @has_given_up
  if outcome is :gave_up(failure) {
    expect @crashes.any(crash => crash.path.last() == failure.worker and crash.restarted_at is none)
  }
}

pub fn Watcher.see(
  edit self,
  instruction: Instruction<Int, Exit>,
  tree: Tree<Int, Exit>,
  now: MonotonicTime,
) {
  @next_count += 1

  // A kill comes before whatever it leads to, and any other instruction after.
  if instruction is :kill(run, _) {
    expect @worker(run).run == run and @worker(run).deadline is some(time) and time <= now
    @ended(run, :timed_out, tree, now)
  }

  @see_statuses(tree, now)
  match instruction {
    :start(run, _) => @see_start(run, now)
    :stop(run, _) => @see_stop(run, now)
    :kill(_, _) => {}
    :wait(until) => @see_wait(until, tree, now)
    :done(outcome) => @see_done(outcome)
  }
}

fn Watcher.see_wait(self, until: MonotonicTime?, tree: Tree<Int, Exit>, now: MonotonicTime) {
  asked = @workers.values().filter(worker => worker.was_asked)
  deadlines = asked.filter_map(worker => worker.deadline)
  for deadline in deadlines + @pause_ends(tree).filter(end => now < end) {
    expect until is some(time) and now < time <= deadline
  }

  for id, supervisor in @supervisors {
    if supervisor.status == :starting and not @has_reason_to_stop(supervisor.path) {
      expect @has_reason_to_be_unready(id, tree)
    }
  }

  // A shutdown only waits for a worker that it has asked to stop.
  if @is_shutting_down { expect not asked.is_empty() and until == deadlines.min() }
}

// Says whether a supervisor has a child that may not be ready, other than a newcomer.
fn Watcher.has_reason_to_be_unready(self, parent: Int, tree: Tree<Int, Exit>) -> Bool {
  supervisor = @supervisor(parent)
  unready_workers = @workers.filter_map((id, worker) => {
    status = tree.worker_status(WorkerId(id))
    if status is none or status == :running and not worker.is_requested {
      none
    } else {
      worker.path
    }
  })

  unready_subtrees = @supervisors.filter_map((_, subtree) => {
    if subtree.status is none | some(:running) { none } else { subtree.path }
  })

  (unready_workers + unready_subtrees).any(path => {
    child = path[path.size - 1]
    path == supervisor.path + [child] and not supervisor.sure_newcomers.has(child)
  })
}

// Returns the ends of all the pauses that the tree tells of.
pub fn Watcher.pause_ends(self, tree: Tree<Int, Exit>) -> List<MonotonicTime> {
  @workers.filter_map((id, _) => tree.worker_pause(WorkerId(id))?.ends_at)
    + @supervisors.filter_map((id, _) => tree.supervisor_pause(SupervisorId(id))?.ends_at)
}

fn Watcher.see_start(edit self, run: Run, now: MonotonicTime) {
  expect not @is_shutting_down and @worker(run).run is none
  expect not @is_removed(@worker(run).path)
  @expect_start_order(@worker(run).path)

  path = @worker(run).path
  expect path[..path.size - 1].all(above => @supervisor(above).status is some(:starting | :running))
  expect path[1..].all(id => not @supervisors.any((_, above) => above.sure_newcomers.has(id)))
  @expect_has_paused(path, now)
  @see_restart(path, now)
  @expect_within_limit(path[path.size - 2], now)
  @expect_not_restarted_too_often(@worker(run))
  for edit crash in @crashes {
    if crash.path == path and crash.restarted_at is none { crash.restarted_at = now }
  }

  edit worker = @worker(run)
  worker = Worker { ..worker, run, is_requested: false, is_sure_to_return: false }
  worker.deadline = deadline(now, worker.start_timeout)
}

// Counts a child's start as a restart if it had failed.
fn Watcher.see_restart(edit self, path: [Int], now: MonotonicTime) {
  siblings = @failed.swap_remove(path[path.size - 1]) else return
  expect siblings.all(run => @worker(run).run != run)
  @supervisor(path[path.size - 2]).restarts.push(now)
}

// Whatever its streak, a child that had failed doesn't start before the shortest pause is over.
fn Watcher.expect_has_paused(self, path: [Int], now: MonotonicTime) {
  id = path[path.size - 1]
  if @failed.has(id) and @supervisor(path[path.size - 2]).policy.backoff is some(backoff) {
    expect now - @failed_at[id] >= min(backoff.first_pause, backoff.longest_pause)
  }
}

fn Watcher.expect_within_limit(self, id: Int, now: MonotonicTime) {
  supervisor = @supervisor(id)
  recent = supervisor.restarts.count(time => now - time < supervisor.policy.window)
  expect recent <= supervisor.policy.max_restarts
}

// Whatever ended a worker's runs, short of the caller's request, it isn't brought back from more of
// them in one window than its supervisor's limit.
fn Watcher.expect_not_restarted_too_often(self, worker: Worker) {
  latest = worker.ends.last() else return
  policy = @supervisor(worker.path[worker.path.size - 2]).policy
  expect worker.ends.count(time => latest - time < policy.window) <= policy.max_restarts
}

// At each level above a worker that's starting, the children before its own branch are ready.
fn Watcher.expect_start_order(self, path: [Int]) {
  for depth in 1..path.size {
    parent = path[depth - 1]
    supervisor = @supervisor(parent)
    is_independent = supervisor.policy.strategy == :one_for_one
    if is_independent and supervisor.status == :running { continue }
    for earlier in @children(parent).filter(child => child < path[depth]) {
      // Under one-for-one, a subtree that has begun to start carries on if an earlier child
      // crashes or is restarted.
      has_ended = @has_crashed(parent, earlier) or @workers.get(earlier)?.was_ever_requested == true
      is_excused = is_independent and depth < path.size - 1 and has_ended
      expect @is_ready(earlier) or is_excused
    }
  }
}

fn Watcher.see_stop(edit self, run: Run, now: MonotonicTime) {
  expect @worker(run).run == run and not @worker(run).was_asked
  path = @worker(run).path
  expect @has_reason_to_stop(path)
  parent = path[path.size - 2]
  is_restarted_alone = @worker(run).is_requested
    and @supervisor(parent).policy.strategy == :one_for_one
    and @supervisor(parent).status != :stopping
  is_excused = @is_removed(path) or is_restarted_alone
  for _, other in @workers {
    if other.run is none { continue }
    if other.path[other.path.size - 2] == parent { expect not other.was_asked }

    // No later worker of its own supervisor is alive, and in a shutdown, none in the whole tree.
    if not is_excused and (other.path.has(parent) or @is_shutting_down) {
      expect other.path <= path
    }
  }

  @expect_overtakes_none(Int(run.worker), parent)
  edit worker = @worker(run)
  worker.was_asked = true
  worker.deadline = deadline(now, worker.stop_timeout)
}

// Under a one-for-one supervisor that isn't stopping, no sibling that the caller asked about before
// a worker is still up when that worker is asked to stop.
fn Watcher.expect_overtakes_none(self, id: Int, parent: Int) {
  supervisor = @supervisor(parent)
  if supervisor.policy.strategy != :one_for_one or supervisor.status == :stopping { return }
  for other, count in @asked_about_in {
    (path, is_up) = if @workers.get(other) is some(worker) {
      (worker.path, worker.run is not none)
    } else {
      (@supervisor(other).path, @supervisor(other).status is not none)
    }

    if is_up and path == supervisor.path + [other] { expect count >= @asked_about_in[id] }
  }
}

// Says whether there's anything that could make a child's supervisor stop it. A crash could do that
// at any level above it, until its worker has been started again.
fn Watcher.has_reason_to_stop(self, path: [Int]) -> Bool {
  @is_shutting_down
    or @is_removed(path)
    or path[..path.size - 1].any(above => @supervisor(above).status == :stopping)
    or @crashes.any(crash => crash.restarted_at is none and @is_restarted_with(path, crash.path))
    or @is_named_by_request(path)
}

// Says whether a restart that the caller asked for, and that hasn't happened yet, takes in a child.
// Unlike a crash, it never goes above the worker's own supervisor.
fn Watcher.is_named_by_request(self, path: [Int]) -> Bool {
  @workers.any((id, worker) => {
    worker.is_requested
      and path.has(worker.path[worker.path.size - 2])
      and (path.has(id) or @is_restarted_with(path, worker.path))
  })
}

// Says whether the strategy where two paths part would stop the first for a failure on the second.
fn Watcher.is_restarted_with(self, path: [Int], failed: [Int]) -> Bool {
  for depth in 1..min(path.size, failed.size) {
    if path[depth] == failed[depth] { continue }
    return match @supervisor(path[depth - 1]).policy.strategy {
      :one_for_one => false
      :one_for_all => true
      :rest_for_one => path[depth] > failed[depth]
    }
  }

  false
}

// Says whether the next call could end a supervisor's life, and so clear its count. It might give
// up in that call, or one above it might, when another below them has stopped.
fn Watcher.may_begin_new_life(self, id: Int) -> Bool {
  path = @supervisor(id).path
  id != 0
    and not @has_live_worker(id)
    and (@has_reason_to_stop(path) or @is_stopping_within(path[1]))
}

fn Watcher.has_live_worker(self, id: Int) -> Bool {
  @workers.any((_, worker) => worker.run is not none and worker.path.has(id))
}

// Returns the children that a supervisor still has.
fn Watcher.children(self, parent: Int) -> List<Int> {
  paths =
    @workers.map((_, worker) => worker.path) + @supervisors.map((_, supervisor) => supervisor.path)
  paths
    .filter(path => path.size > 1 and path[path.size - 2] == parent and not @is_removed(path))
    .map(path => path[path.size - 1])
}

pub fn Watcher.is_removed(self, path: [Int]) -> Bool { path.any(id => @removed.has(id)) }

// A supervisor that has given up may have been ready first.
fn Watcher.is_ready(self, id: Int) -> Bool {
  if @workers.get(id) is some(worker) { return worker.is_ready and not worker.is_requested }
  @supervisor(id).status is some(:running | :stopping)
}

// Says whether a child, or a worker below it, may have crashed in this life of its supervisor.
fn Watcher.has_crashed(self, parent: Int, child: Int) -> Bool {
  @crashes[@supervisor(parent).first_crash..].any(crash => crash.path.has(child))
}

fn Watcher.supervisor(self, id: Int) -> edit Supervisor {
  @supervisors.get(id) else panic("the id is of a supervisor that was added")
}

fn Watcher.worker(self, run: Run) -> edit Worker {
  @workers.get(Int(run.worker)) else panic("the run is of a worker that was added")
}

fn deadline(now: MonotonicTime, timeout: Duration) -> MonotonicTime? {
  if timeout == forever { none } else { now + timeout }
}

// Says whether a supervisor, or any below it, is stopping.
fn Watcher.is_stopping_within(self, top: Int) -> Bool {
  @supervisors.any((_, supervisor) => supervisor.path.has(top) and supervisor.status == :stopping)
}
