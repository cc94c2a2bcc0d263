// The order in which a supervisor stops the children that the caller removes or restarts.

import supervision { Policy, Strategy }
import ../helpers { at }
import ./rig { Rig, running }

test "a later removal doesn't overtake a restart or a removal" {
  var rig = running(["a", "b", "c"])
  rig.slow = ["b", "c"]
  expect rig.remove(["b"]) == "stop b, until 1.5s"
  _ = rig.wait_until(1100ms)
  is_restart = each(true, false)
  _ = if is_restart { rig.restart("a") } else { rig.remove(["a"]) }
  _ = rig.wait_until(1200ms)
  _ = rig.remove(["c"])
  _ = rig.wait_until(1300ms)
  expect rig.exit("b")
    == if is_restart { "stop a, stop c, start a, until 1.8s" } else { "stop a, stop c, until 1.8s" }
  expect rig.wait_until(1800ms) == "kill c"
}

// Returns a tree in which e is slow to stop, while a and c, and then b and d, have been removed.
fn queued_behind_e(strategy: Strategy) -> Rig {
  var rig = running(["a", "b", "c", "d", "e"], Policy { strategy })
  rig.slow = ["e"]
  _ = rig.remove(["e"])
  _ = rig.wait_until(1100ms)
  _ = rig.remove(["a", "c"])
  _ = rig.wait_until(1200ms)
  _ = rig.remove(["b", "d"])
  _ = rig.wait_until(1250ms)
  rig
}

test "children that are asked about together go last to first" {
  var rig = queued_behind_e(:one_for_one)
  _ = rig.wait_until(1300ms)
  expect rig.exit("e") == "stop c, stop a, stop d, stop b"
}

test "asking about a child again doesn't move its turn" {
  var rig = queued_behind_e(:one_for_one)
  _ = rig.remove(["c"])
  _ = rig.restart("a")
  expect rig.exit("e") == "stop c, stop a, stop d, stop b"
}

test "once the supervisor has to stop, all that it hasn't asked go last to first" {
  var rig = queued_behind_e(:one_for_one)
  _ = rig.shut_down()
  _ = rig.wait_until(1300ms)
  expect rig.exit("e") == "stop d, stop c, stop b, stop a, done"
}

test "one-for-all and rest-for-one always stop removed children last to first" {
  var rig = queued_behind_e(each(Strategy.one_for_all, :rest_for_one))
  expect rig.exit("e") == "stop d, stop c, stop b, stop a"
}

test "asking what to do parts two requests, even if the answer is about another supervisor" {
  var rig = Rig(["other"])
  group = rig.tree.add_supervisor(rig.tree.root(), Policy {})
  x = rig.tree.add_worker(group, "x")
  y = rig.tree.add_worker(group, "y")
  _ = rig.settle()
  rig.tree.remove_worker(rig.run("other").worker)
  rig.tree.remove_worker(x)
  expect rig.tree.next(at(0s)) is :stop(_, "other")
  rig.tree.remove_worker(y)
  expect rig.settle() == "stop x, stop y, until 5s"
}

test "a removed subtree takes its turn like a worker, and a later request waits for all of it" {
  var rig = Rig(["a"])
  group = rig.add_subtree(["x", "y"], stop_timeout: 500ms)
  for name in ["b", "c"] {
    rig.tree.add_worker(rig.tree.root(), name, stop_timeout: 500ms)
  }

  _ = rig.settle()
  rig.slow = ["c", "y"]
  _ = rig.wait_until(1s)
  expect rig.remove(["c"]) == "stop c, until 1.5s"
  _ = rig.wait_until(1100ms)
  rig.tree.remove_supervisor(group)
  expect rig.settle() == "until 1.5s"
  _ = rig.wait_until(1200ms)
  expect rig.restart("b") == "until 1.5s"
  _ = rig.wait_until(1300ms)
  expect rig.exit("c") == "stop y, until 1.8s"
  expect rig.wait_until(1800ms) == "kill y, stop x, stop b, start b"
}

test "workers that are restarted together all stop before any is back" {
  var rig = running(["a", "b", "c"])
  for name in ["a", "b", "c"] { rig.tree.restart_worker(rig.run(name).worker) }
  expect rig.settle() == "stop c, stop b, stop a, start a, start b, start c"
}

test "workers that are restarted one at a time are each back before the next stops" {
  var rig = running(["a", "b", "c"])
  for name in ["a", "b", "c"] { expect rig.restart(name) == "stop {name}, start {name}" }
}

test "a sibling with no stop timeout blocks a restart, and the worker has no deadline meanwhile" {
  var rig = Rig([])
  rig.tree.add_worker(rig.tree.root(), "b", stop_timeout: forever)
  rig.tree.add_worker(rig.tree.root(), "a", stop_timeout: 500ms, start_timeout: 2s)
  rig.slow = ["a", "b"]
  _ = rig.settle()
  expect rig.ready("b") == "start a, until 2s"
  _ = rig.wait_until(100ms)
  expect rig.remove(["b"]) == "stop b, until 2s"
  _ = rig.wait_until(200ms)
  expect rig.restart("a") == ""
  expect rig.wait_until(9s) == ""
  expect rig.exit("b") == "stop a, until 9.5s"
  expect rig.exit("a") == "start a, until 11s"
}
