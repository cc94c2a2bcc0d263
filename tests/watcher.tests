// Looks for harm in a tree's instructions, knowing only what its caller knows. Unlike the model, it
// doesn't work out what should come next, so it can catch a mistake that the two share.

import supervision { Instruction, Policy, Run }
import ./rig { Exit }

pub data Worker {
  // The ids from the root down to the worker, which sort in start order.
  path: List<Int>,
  stop_timeout: Duration,
  start_timeout: Duration,
  run: Run? = none,
  was_asked: Bool = false,
  deadline: MonotonicTime? = none,
  start_count: Int = 0,
}

pub data Watcher {
  root_policy: Policy,
  workers: Map<Int, Worker> = Map(),
  is_shutting_down: Bool = false,

  // A removal stops a worker while later ones carry on, and so excuses it from the order.
  removed: Set<Int> = Set(),
  root_restarts: List<MonotonicTime> = [],
}

pub fn Watcher.started(edit self, run: Run) {
  edit worker = @worker(run)
  if worker.run == run and not worker.was_asked { worker.deadline = none }
}

pub fn Watcher.ended(edit self, run: Run) {
  edit worker = @worker(run)
  if worker.run == run {
    worker = Worker { ..worker, run: none, was_asked: false, deadline: none }
  }
}

pub fn Watcher.see(edit self, instruction: Instruction<Int, Exit>, now: MonotonicTime) {
  match instruction {
    :start(run, _) => @see_start(run, now)
    :stop(run, _) => @see_stop(run, now)
    :kill(run, _) => {
      expect @worker(run).run == run and @worker(run).deadline is some(time) and time <= now
      @ended(run)
    }
    :wait(until) => for _, worker in @workers {
      if worker.was_asked and worker.deadline is some(deadline) {
        expect until is some(time) and now < time <= deadline
      }
    }
    :done(_) => expect @is_shutting_down and @workers.all((_, worker) => worker.run is none)
  }
}

fn Watcher.see_start(edit self, run: Run, now: MonotonicTime) {
  expect not @is_shutting_down and @worker(run).run is none
  expect not @worker(run).path.any(id => @removed.has(id))

  // The root has just one life, and under one-for-one each later start of its worker is a restart.
  is_root_worker = @worker(run).path.size == 2
  if @root_policy.strategy == :one_for_one and is_root_worker and @worker(run).start_count > 0 {
    @root_restarts.push(now)
    recent = @root_restarts.count(time => now - time < @root_policy.window)
    expect recent <= @root_policy.max_restarts
  }

  edit worker = @worker(run)
  worker.run = run
  worker.start_count += 1
  worker.deadline = deadline(now, worker.start_timeout)
}

fn Watcher.see_stop(edit self, run: Run, now: MonotonicTime) {
  expect @worker(run).run == run and not @worker(run).was_asked
  path = @worker(run).path
  parent = path[path.size - 2]
  is_removed = path.any(id => @removed.has(id))
  for _, other in @workers {
    if other.run is none { continue }
    if other.path[other.path.size - 2] == parent { expect not other.was_asked }

    // No later worker of its own supervisor is alive, and in a shutdown, none in the whole tree.
    if not is_removed and (other.path.has(parent) or @is_shutting_down) {
      expect other.path <= path
    }
  }

  edit worker = @worker(run)
  worker.was_asked = true
  worker.deadline = deadline(now, worker.stop_timeout)
}

fn Watcher.worker(self, run: Run) -> edit Worker {
  @workers.get(Int(run.worker)) else panic("the run is of a worker that was added")
}

fn deadline(now: MonotonicTime, timeout: Duration) -> MonotonicTime? {
  if timeout == forever { none } else { now + timeout }
}
