// Looks for harm in a tree's instructions, knowing only what its caller knows. Unlike the model, it
// doesn't work out what should come next, so it can catch a mistake that the two share.

import supervision { Cause, Instruction, Policy, Restart, Run, Status, SupervisorId, Tree }
import ./rig { Exit }

pub data Worker {
  // The ids from the root down to the worker, which sort in start order.
  path: List<Int>,
  restart: Restart,
  stop_timeout: Duration,
  start_timeout: Duration,
  run: Run? = none,
  is_ready: Bool = false,
  was_asked: Bool = false,
  deadline: MonotonicTime? = none,
  start_count: Int = 0,
}

pub data Supervisor {
  path: List<Int>,
  policy: Policy,

  // What the tree said after the last call. A whole stop and start can hide inside one call.
  status: Status? = :idle,

  // The crashes before this position are known to be from its earlier lives.
  first_crash: Int = 0,
}

// A worker's end that nobody asked for, and that deserves a restart.
pub data Crash { path: List<Int> }

pub data Watcher {
  root_policy: Policy,
  workers: Map<Int, Worker> = Map(),
  supervisors: Map<Int, Supervisor>,
  crashes: List<Crash> = [],
  is_shutting_down: Bool = false,

  // The children that were removed or have finished. A removal stops a worker while later ones
  // carry on, and so excuses it from the order.
  removed: Set<Int> = Set(),
  root_restarts: List<MonotonicTime> = [],
}

pub fn Watcher.new(policy: Policy) -> Watcher {
  root = Supervisor { path: [0], policy, status: :starting }
  Watcher { root_policy: policy, supervisors: Map.of_pairs([(0, root)]) }
}

pub fn Watcher.started(edit self, run: Run) {
  edit worker = @worker(run)
  if worker.run == run and not worker.was_asked {
    worker = Worker { ..worker, is_ready: true, deadline: none }
  }
}

pub fn Watcher.ended(edit self, run: Run, cause: Cause<Exit>) {
  id = Int(run.worker)
  worker = @worker(run)
  if worker.run != run { return }
  has_finished = worker.restart == :on_failure and cause == :exited(:clean) and not worker.was_asked
  if worker.restart == :no or has_finished { @removed.add(id) }
  if not worker.was_asked and not @is_removed(worker.path) {
    @crashes.push(Crash { path: worker.path })
  }

  @workers[id] = Worker { ..worker, run: none, is_ready: false, was_asked: false, deadline: none }
}

// Looks at how the supervisors stand after a call.
pub fn Watcher.see_statuses(edit self, tree: Tree<Int, Exit>) {
  before = copy @supervisors
  for id, was in before {
    status = tree.supervisor_status(SupervisorId(id))
    edit supervisor = @supervisor(id)
    supervisor.status = status
    if status != was.status and status is some(:idle | :starting) {
      supervisor.first_crash = @crashes.size
    }
  }

  // A supervisor is only ready once its children are. But if one below it was stopping, that may
  // have failed upward later in the same call.
  for id, was in before {
    has_become_ready = was.status != :running and @supervisor(id).status == :running
    if has_become_ready and not is_stopping_within(before, id) {
      expect @children(id).all(child => @is_ready(child))
    }
  }
}

pub fn Watcher.see(
  edit self,
  instruction: Instruction<Int, Exit>,
  tree: Tree<Int, Exit>,
  now: MonotonicTime,
) {
  // A kill comes before whatever it leads to, and any other instruction after.
  if instruction is :kill(run, _) {
    expect @worker(run).run == run and @worker(run).deadline is some(time) and time <= now
    @ended(run, :timed_out)
  }

  @see_statuses(tree)
  match instruction {
    :start(run, _) => @see_start(run, now)
    :stop(run, _) => @see_stop(run, now)
    :kill(_, _) => {}
    :wait(until) => for _, worker in @workers {
      if worker.was_asked and worker.deadline is some(deadline) {
        expect until is some(time) and now < time <= deadline
      }
    }
    :done(_) => expect @is_shutting_down and @workers.all((_, worker) => worker.run is none)
  }
}

fn Watcher.see_start(edit self, run: Run, now: MonotonicTime) {
  expect not @is_shutting_down and @worker(run).run is none
  expect not @is_removed(@worker(run).path)
  @expect_start_order(@worker(run).path)

  // The root has just one life, and under one-for-one each later start of its worker is a restart.
  is_root_worker = @worker(run).path.size == 2
  if @root_policy.strategy == :one_for_one and is_root_worker and @worker(run).start_count > 0 {
    @root_restarts.push(now)
    recent = @root_restarts.count(time => now - time < @root_policy.window)
    expect recent <= @root_policy.max_restarts
  }

  edit worker = @worker(run)
  worker.run = run
  worker.start_count += 1
  worker.deadline = deadline(now, worker.start_timeout)
}

// At each level above a worker that's starting, the children before its own branch are ready.
fn Watcher.expect_start_order(self, path: [Int]) {
  for depth in 1..path.size {
    parent = path[depth - 1]
    supervisor = @supervisor(parent)
    is_independent = supervisor.policy.strategy == :one_for_one
    if is_independent and supervisor.status == :running { continue }
    for earlier in @children(parent).filter(child => child < path[depth]) {
      // Under one-for-one, a subtree that has begun to start carries on if an earlier child
      // crashes.
      is_excused = is_independent and depth < path.size - 1 and @has_crashed(parent, earlier)
      expect @is_ready(earlier) or is_excused
    }
  }
}

fn Watcher.see_stop(edit self, run: Run, now: MonotonicTime) {
  expect @worker(run).run == run and not @worker(run).was_asked
  path = @worker(run).path
  parent = path[path.size - 2]
  is_removed = @is_removed(path)
  for _, other in @workers {
    if other.run is none { continue }
    if other.path[other.path.size - 2] == parent { expect not other.was_asked }

    // No later worker of its own supervisor is alive, and in a shutdown, none in the whole tree.
    if not is_removed and (other.path.has(parent) or @is_shutting_down) {
      expect other.path <= path
    }
  }

  edit worker = @worker(run)
  worker.was_asked = true
  worker.deadline = deadline(now, worker.stop_timeout)
}

// Returns the children that a supervisor still has.
fn Watcher.children(self, parent: Int) -> List<Int> {
  paths =
    @workers.map((_, worker) => worker.path) + @supervisors.map((_, supervisor) => supervisor.path)
  paths
    .filter(path => path.size > 1 and path[path.size - 2] == parent and not @is_removed(path))
    .map(path => path[path.size - 1])
}

pub fn Watcher.is_removed(self, path: [Int]) -> Bool { path.any(id => @removed.has(id)) }

// A supervisor that has given up may have been ready first.
fn Watcher.is_ready(self, id: Int) -> Bool {
  @workers.get(id)?.is_ready else (@supervisor(id).status is some(:running | :stopping))
}

// Says whether a child, or a worker below it, may have crashed in this life of its supervisor.
fn Watcher.has_crashed(self, parent: Int, child: Int) -> Bool {
  @crashes[@supervisor(parent).first_crash..].any(crash => crash.path.has(child))
}

fn Watcher.supervisor(self, id: Int) -> edit Supervisor {
  @supervisors.get(id) else panic("the id is of a supervisor that was added")
}

fn Watcher.worker(self, run: Run) -> edit Worker {
  @workers.get(Int(run.worker)) else panic("the run is of a worker that was added")
}

fn deadline(now: MonotonicTime, timeout: Duration) -> MonotonicTime? {
  if timeout == forever { none } else { now + timeout }
}

// Says whether a supervisor, or any below it, is stopping.
fn is_stopping_within(supervisors: Map<Int, Supervisor>, top: Int) -> Bool {
  supervisors.any((_, supervisor) => supervisor.path.has(top) and supervisor.status == :stopping)
}
