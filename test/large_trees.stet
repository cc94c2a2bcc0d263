// Runs large trees through the built package, and prints how long each part takes. A step that
// searched all of a supervisor's children would take hours here.

import supervision { Backoff, Policy, Run, Strategy, SupervisorId, Tree }

const handler_count = 200_000

data Tally { starts: Int = 0, stops: Int = 0, kills: Int = 0 }

// A worker's description is its position in runs, and an exit's reason is whether it crashed.
type Server { tree: Tree<Int, Bool>, runs: List<Run?> = [], now: MonotonicTime }

fn has_crashed(reason: Bool) -> Bool { reason }

fn Server.add(edit self, parent: SupervisorId) {
  @tree.add_worker(parent, @runs.size, :on_failure, start_timeout: 1s)
  @runs.push(none)
}

fn Server.add_handlers(edit self) {
  for _ in 0..handler_count { @add(@tree.root()) }
}

// Gives each handler a supervisor of its own.
fn Server.add_subtrees(edit self, policy: Policy) {
  for _ in 0..handler_count { @add(@tree.add_supervisor(@tree.root(), policy)) }
}

fn Server.exit(edit self, worker: Int, is_crash: Bool) {
  @tree.exited(@runs[worker] else panic("worker {worker} never started"), is_crash, @now)
}

fn Server.restart(edit self, worker: Int) {
  run = @runs[worker] else panic("worker {worker} never started")
  @tree.restart_worker(run.worker)
}

// Crashes the workers last to first, so that their pauses end against the start order.
fn Server.crash_all(edit self, gap: Duration) {
  for worker in reverse 0..@runs.size {
    @now += gap
    @exit(worker, is_crash: true)
    if @tree.next(@now) is not :wait(some(_)) { panic("worker {worker} didn't pause") }
  }
}

// Follows instructions until there are none. Every tenth worker has to be killed.
fn Server.settle(edit self) -> Tally {
  var tally = Tally {}
  loop {
    match @tree.next(@now) {
      :start(run, worker) => {
        tally.starts += 1
        @runs[worker] = run
        @tree.started(run)
      }
      :stop(run, worker) => {
        tally.stops += 1
        if worker % 10 != 0 { @tree.exited(run, false, @now) }
      }
      :kill(_, _) => tally.kills += 1
      :wait(deadline) => @now = deadline else return tally
      :done(_) => return tally
    }
  }
}

fn timed<E>(title: Str, expected: Tally, work: fn() -> Tally fails E) fails E {
  began = Clock.monotonic()
  tally = work()
  if tally != expected { panic("{title}: expected {expected}, but got {tally}") }
  Console.print("{title}: {(Clock.monotonic() - began).ms()} ms")
}

fn server(strategy: Strategy, backoff: Backoff? = none) -> Server {
  policy = Policy { strategy, max_restarts: handler_count, backoff }
  Server { tree: Tree<Int, Bool>.new(policy, has_crashed), now: Clock.monotonic() }
}

// Returns a server whose handlers are all running.
fn running_pool(strategy: Strategy) -> Server {
  var pool = server(strategy)
  pool.add_handlers()
  _ = pool.settle()
  pool
}

fn main() {
  time_pool()
  time_subtrees()
  time_pauses(has_subtrees: false)
  time_pauses(has_subtrees: true)
  for strategy in Strategy.all { time_requests(strategy) }
  time_turns()
  time_newcomers()
}

// Takes one pool through its whole life.
fn time_pool() {
  n = handler_count
  var pool = server(:one_for_one)
  timed("accept {n} handlers", Tally { starts: n }, () => {
    pool.add_handlers()
    pool.settle()
  })

  timed("restart each", Tally { starts: n }, () => {
    var starts = 0
    for worker in 0..n {
      pool.exit(worker, is_crash: true)
      starts += pool.settle().starts
    }

    Tally { starts }
  })

  timed("replace each", Tally { starts: n }, () => {
    var starts = 0
    for worker in 0..n {
      pool.exit(worker, is_crash: false)
      pool.add(pool.tree.root())
      starts += pool.settle().starts
    }

    Tally { starts }
  })

  timed("shut down", Tally { stops: n, kills: n / 10 }, () => {
    pool.tree.shut_down()
    pool.settle()
  })
}

// Starts a subtree for each handler, and has one's failure restart them all.
fn time_subtrees() {
  n = handler_count
  var groups = server(:one_for_all)
  timed("start {n} subtrees", Tally { starts: n }, () => {
    groups.add_subtrees(Policy { max_restarts: 0 })
    groups.settle()
  })

  timed("restart them all", Tally { starts: n, stops: n - 1, kills: n / 10 }, () => {
    groups.exit(1, is_crash: true)
    groups.settle()
  })
}

// Has every handler pause at once, either under the root or each under a supervisor of its own.
fn time_pauses(has_subtrees: Bool) {
  n = handler_count
  backoff = Backoff { first_pause: 10s, longest_pause: 1m, steady_time: 1h }
  var pool = server(:one_for_one, backoff)
  if has_subtrees { pool.add_subtrees(Policy { backoff }) } else { pool.add_handlers() }
  _ = pool.settle()
  title = if has_subtrees { "{n} subtrees" } else { "{n} handlers" }
  timed("pause in {title}, and restart each", Tally { starts: n }, () => {
    pool.crash_all(gap: 1us)
    pool.settle()
  })

  timed("pause again, and restart all at once", Tally { starts: n }, () => {
    pool.now += 5s
    pool.crash_all(gap: 0s)
    pool.settle()
  })

  timed("pause again, and shut down", Tally {}, () => {
    pool.now += 5s
    pool.crash_all(gap: 1us)
    pool.tree.shut_down()
    pool.settle()
  })
}

// Asks for every handler's restart at once. Each is stopped and started just once.
fn time_requests(strategy: Strategy) {
  n = handler_count
  var pool = running_pool(strategy)
  timed("ask to restart each, {strategy}", Tally { starts: n, stops: n, kills: n / 10 }, () => {
    for worker in reverse 0..n { pool.restart(worker) }
    pool.settle()
  })
}

// Asks for each handler's restart in a round of its own, while the first is slow to stop.
fn time_turns() {
  n = handler_count
  var pool = running_pool(:one_for_one)
  pool.restart(0)
  if pool.tree.next(pool.now) is not :stop(_, 0) { panic("the first handler wasn't asked") }
  timed("queue a restart of each", Tally { starts: n, stops: n - 1, kills: n / 10 }, () => {
    for worker in 1..n {
      pool.restart(worker)
      if pool.tree.next(pool.now) is not :wait(_) { panic("worker {worker} didn't wait its turn") }
    }

    pool.settle()
  })
}

// Adds handlers while the pool waits for its first worker to be ready.
fn time_newcomers() {
  n = handler_count
  var pool = server(:one_for_one)
  pool.add(pool.tree.root())
  :start(first, _) = pool.tree.next(pool.now) else panic("the first worker didn't start")
  timed("add {n} handlers before the pool is ready", Tally { starts: n }, () => {
    for _ in 0..n {
      pool.add(pool.tree.root())
      if pool.tree.next(pool.now) is not :wait(_) { panic("a newcomer didn't wait") }
    }

    pool.tree.started(first)
    pool.settle()
  })
}
