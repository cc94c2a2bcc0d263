import supervision { Policy, Strategy }
import ../helpers { at }
import ./rig { Rig }

test "a removed worker is stopped, and neither counts as a failure nor comes back" {
  var rig = Rig(["a", "b", "c"], Policy { strategy: each(Strategy.all), max_restarts: 0 })
  _ = rig.settle()
  rig.slow = ["b"]
  expect rig.remove(["b"]) == "stop b, until 5s"
  expect rig.remove(["b"]) == "until 5s"
  expect rig.crash("b") == ""
  expect rig.remove(["b"]) == ""
  expect rig.shut_down() == "stop c, stop a, done"
}

test "under one-for-one, a slow removal doesn't hold up a new worker" {
  var rig = Rig(["a"])
  _ = rig.settle()
  rig.slow = ["a"]
  rig.tree.remove_worker(rig.run("a").worker)
  rig.tree.add_worker(rig.tree.root(), "b")
  expect rig.settle() == "stop a, start b, until 5s"
  expect rig.shut_down() == "until 5s"
  expect rig.exit("a") == "stop b, done"
}

test "a restart that has stopped a sibling still counts if the failed worker is removed" {
  var rig = Rig(["a", "b"], Policy {
    strategy: each(Strategy.one_for_all, :rest_for_one),
    max_restarts: 1,
    window: 1s,
  })

  _ = rig.settle()
  rig.slow = ["b"]
  expect rig.crash("a") == "stop b, until 5s"
  expect rig.remove(["a"]) == "until 5s"
  expect rig.wait(5s) == "kill b, start b"

  // It counts for one window from then, and no longer.
  var later = copy rig
  _ = rig.wait(1s - 1us)
  expect rig.crash("b") == "gave up on b: crash"
  _ = later.wait(1s)
  expect later.crash("b") == "start b"
}

test "a removed worker's restart still counts if its sibling has already started again" {
  var rig = Rig(["a", "b"], Policy { strategy: :one_for_all, max_restarts: 1 })
  _ = rig.settle()
  rig.slow = ["a"]
  _ = rig.crash("b")
  expect rig.exit("a") == "start a"
  expect rig.remove(["b"]) == ""
  expect rig.ready("a") == ""
  expect rig.crash("a") == "gave up on a: crash"
}

test "removing a failed worker frees its place in the count if no sibling was stopped for it" {
  var rig =
    Rig(["a", "b"], Policy { strategy: each(Strategy.one_for_one, :rest_for_one), max_restarts: 1 })

  _ = rig.settle()
  rig.tree.exited(rig.run("b"), :crash, at(0s))
  expect rig.remove(["b"]) == ""
  expect rig.crash("a") == "start a"
}

test "a removed subtree stops in reverse, and takes no new children" {
  var rig = Rig(["a"], Policy { max_restarts: 0 })
  group = rig.tree.add_supervisor(rig.tree.root(), Policy {})
  x = rig.tree.add_worker(group, "x")
  inner = rig.tree.add_supervisor(group, Policy {})
  rig.tree.add_worker(inner, "y")
  _ = rig.settle()
  rig.tree.remove_supervisor(group)
  expect rig.tree.add_worker(inner, "z") fails :no_such_supervisor
  expect rig.settle() == "stop y, stop x"
  expect rig.tree.worker_status(x) is none and rig.tree.supervisor_status(inner) is none
  rig.tree.remove_supervisor(rig.tree.root())
  expect rig.settle() == "stop a, done"
}

test "a worker's status follows its life" {
  var rig = Rig([])
  rig.slow = ["a"]
  a = rig.tree.add_worker(rig.tree.root(), "a")
  expect rig.tree.worker_status(a) == :idle
  _ = rig.settle()
  expect rig.tree.worker_status(a) == :starting
  expect rig.tree.supervisor_status(rig.tree.root()) == :starting
  _ = rig.ready("a")
  expect rig.tree.worker_status(a) == :running
  expect rig.tree.supervisor_status(rig.tree.root()) == :running
  _ = rig.remove(["a"])
  expect rig.tree.worker_status(a) == :stopping
  _ = rig.exit("a")
  expect rig.tree.worker_status(a) is none
}

test "a supervisor isn't ready while a child is being stopped for a restart, whatever is removed" {
  var rig = Rig([])
  rig.add_subtree(["x", "y"], Policy { strategy: each(Strategy.one_for_all, :rest_for_one) })
  rig.tree.add_worker(rig.tree.root(), "b")
  rig.slow = ["y"]
  expect rig.settle() == "start x, start y"
  expect rig.crash("x") == "stop y, until 5s"
  expect rig.remove(["x"]) == "until 5s"
  expect rig.exit("y") == "start y"
  expect rig.ready("y") == "start b"
}
