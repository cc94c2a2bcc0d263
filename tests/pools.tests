// Children that are added while their supervisor isn't ready yet.

import supervision { Policy, Strategy, SupervisorId }
import ../helpers { at }
import ./rig { Rig }

// Returns a tree of db, an empty pool and metrics, in which db will be slow to become ready again.
fn server(strategy: Strategy) -> (Rig, SupervisorId) {
  var rig = Rig(["db"], Policy { strategy: :rest_for_one })
  pool = rig.add_subtree([], Policy { strategy })
  rig.tree.add_worker(rig.tree.root(), "metrics")
  _ = rig.settle()
  rig.slow = ["db"]
  (rig, pool)
}

fn add_slow(edit rig: Rig, parent: SupervisorId, name: Str) -> Text {
  rig.slow.push(name)
  rig.tree.add_worker(parent, name)
  rig.settle()
}

// Returns a server at 1.9s. Its pool began a new life with h1 and h2, and was then given h3 and h4.
fn recovering(strategy: Strategy) -> (Rig, SupervisorId) {
  var (rig, pool) = server(strategy)
  _ = rig.wait_until(1s)
  expect rig.crash("db") == "stop metrics, start db"
  for (name, time) in [("h1", 1100ms), ("h2", 1200ms)] {
    _ = rig.wait_until(time)
    expect add_slow(edit rig, pool, name) == ""
  }

  _ = rig.wait_until(1500ms)
  expect rig.ready("db") == "start h1"
  for (name, time) in [("h3", 1600ms), ("h4", 1650ms)] {
    _ = rig.wait_until(time)
    expect add_slow(edit rig, pool, name) == ""
  }

  _ = rig.wait_until(1700ms)
  expect rig.ready("h1") == "start h2"
  _ = rig.wait_until(1900ms)
  (rig, pool)
}

test "a one-for-one pool is ready once the children that its life began with are" {
  var (rig, pool) = recovering(:one_for_one)
  expect rig.ready("h2") == "start metrics, start h3, start h4"
  expect rig.tree.supervisor_status(pool) == :running
}

test "a one-for-one pool doesn't wait to be ready for a child that has been removed" {
  var (rig, _) = recovering(:one_for_one)
  expect rig.remove(["h2"]) == "stop h2, start metrics, start h3, start h4, until 6.9s"
}

test "a one-for-all or rest-for-one pool isn't ready until its newcomers are" {
  var (rig, _) = recovering(each(Strategy.rest_for_one, :one_for_all))
  expect rig.ready("h2") == "start h3"
  _ = rig.wait_until(2100ms)
  expect rig.ready("h3") == "start h4"
  _ = rig.wait_until(2300ms)
  expect rig.ready("h4") == "start metrics"
}

test "a pool's next life waits for the last one's newcomers, even if they never started" {
  var (rig, _) = recovering(:one_for_one)
  rig.slow = ["h3", "h4"]
  expect rig.crash("db") == "stop h2, stop h1, start db, start h1, start h2, start h3"
  expect rig.ready("h3") == "start h4"
  expect rig.ready("h4") == "start metrics"
}

test "the root's life begins when it's first asked what to do" {
  var rig = Rig(["a", "b"])
  rig.slow = ["a", "b"]
  expect rig.settle() == "start a"
  for name in ["c", "d"] { expect add_slow(edit rig, rig.tree.root(), name) == "" }
  expect rig.ready("a") == "start b"
  expect rig.ready("b") == "start c, start d"
  expect rig.tree.supervisor_status(rig.tree.root()) == :running
}

test "a pool that's given handlers faster than they become ready recovers from a restart" {
  set_time_limit(120s)
  var (rig, pool) = server(:one_for_one)
  rig.slow = []
  rig.ready_after = Map.of_pairs([("db", 500ms), ("handler", 200ms)])
  var handler_starts = 0
  var metrics_starts = List<Duration>()
  for tick in 1..=72_000 {
    now = 50ms * tick
    if tick % 2 == 0 { rig.tree.add_worker(pool, "handler", :no) }
    if now == 1050ms { rig.tree.exited(rig.run("db"), :crash, at(now)) }
    log = rig.wait_until(now)
    handler_starts += log.count("start handler")
    for _ in 0..log.count("start metrics") { metrics_starts.push(now) }
  }

  expect handler_starts == 36_000
  expect metrics_starts == [2550ms]
}

test "a subtree that's added before the root is ready waits for it, and then holds up no sibling" {
  var rig = Rig(["a"])
  rig.slow = ["a", "x"]
  expect rig.settle() == "start a"
  _ = rig.wait_until(100ms)
  group = rig.add_subtree(["x", "y"])
  expect rig.settle() == ""
  rig.tree.add_worker(rig.tree.root(), "b")
  expect rig.settle() == ""
  _ = rig.wait_until(200ms)
  expect rig.ready("a") == "start b, start x"
  expect rig.tree.supervisor_status(rig.tree.root()) == :running
  expect rig.tree.supervisor_status(group) == :starting
  _ = rig.wait_until(300ms)
  expect rig.ready("x") == "start y"
}
