import supervision { Policy }
import ./rig { Rig }

// Returns a tree whose root has a, then a supervisor of x, y and z, and then b. It has just
// started, at 0s.
fn around_xyz(outer: Policy, inner: Policy) -> Rig {
  var rig = Rig(["a"], outer)
  group = rig.add_subtree([], inner)
  rig.tree.add_worker(rig.tree.root(), "b")
  for name in ["x", "y", "z"] { rig.tree.add_worker(group, name) }
  _ = rig.settle()
  rig
}

test "a subtree starts and stops as one child" {
  var rig = Rig(["a"])
  rig.add_subtree(["x", "y", "z"])
  rig.tree.add_worker(rig.tree.root(), "b")
  rig.slow = ["z"]
  expect rig.settle() == "start a, start x, start y, start z"
  expect rig.ready("z") == "start b"
  expect rig.shut_down() == "stop b, stop z, until 5s"
  expect rig.wait(5s) == "kill z, stop y, stop x, stop a, done"
}

test "a restart within the limit doesn't concern the parent" {
  var rig = around_xyz(Policy { strategy: :one_for_all, max_restarts: 0 }, Policy {})
  expect rig.crash("y") == "start y"
}

test "a supervisor at its limit stops its children, fails upward, and comes back with a fresh count" {
  var rig =
    around_xyz(Policy { strategy: :rest_for_one, max_restarts: 1 }, Policy { max_restarts: 1 })
  expect rig.crash("y") == "start y"
  expect rig.crash("y") == "stop z, stop x, stop b, start x, start y, start z, start b"
  expect rig.crash("x") == "start x"
  expect rig.crash("z") == "stop y, stop x, stop b, stop a, gave up on z: crash"
}

test "a supervisor that's restarted along with a sibling has a fresh count too" {
  var rig = around_xyz(Policy { strategy: :rest_for_one }, Policy { max_restarts: 1 })
  expect rig.crash("y") == "start y"
  _ = rig.crash("a")
  expect rig.crash("y") == "start y"
}

test "a subtree that waits for its turn to stop restarts nothing" {
  var rig = around_xyz(Policy {}, Policy {})
  rig.slow = ["b"]
  expect rig.shut_down() == "stop b, until 5s"
  expect rig.crash("y") == "until 5s"
  expect rig.exit("b") == "stop z, stop x, stop a, done"
}

test "a shutdown holds up a subtree's own stops until its turn, but not its deadline" {
  var rig = around_xyz(Policy {}, Policy { strategy: :one_for_all })
  rig.slow = ["z", "b"]
  expect rig.crash("x") == "stop z, until 5s"
  _ = rig.wait(1s)
  expect rig.shut_down() == "stop b, until 5s"
  expect rig.wait(4s) == "kill z, until 6s"
  expect rig.exit("b") == "stop y, stop a, done"
}

test "a stop that was held up two levels down carries on" {
  var rig = Rig([])
  middle = rig.tree.add_supervisor(rig.tree.root(), Policy { strategy: :one_for_all })
  rig.tree.add_worker(middle, "a")
  inner = rig.tree.add_supervisor(middle, Policy {})
  for name in ["x", "y"] { rig.tree.add_worker(inner, name) }
  rig.tree.add_worker(rig.tree.root(), "b")
  _ = rig.settle()
  rig.slow = ["y", "b"]
  expect rig.crash("a") == "stop y, until 5s"
  expect rig.shut_down() == "stop b, until 5s"
  expect rig.exit("y") == "until 5s"
  expect rig.exit("b") == "stop x, done"
}

test "a supervisor that gives up as its parent stops it isn't counted as failing" {
  var rig =
    around_xyz(Policy { strategy: :one_for_all, max_restarts: 1 }, Policy { max_restarts: 0 })
  rig.slow = ["z"]
  expect rig.crash("x") == "stop z, until 5s"
  expect rig.crash("a") == "stop b, until 5s"
  expect rig.exit("z") == "stop y, start a, start x, start y, start z"
}

test "a slow restart in one subtree doesn't hold up another" {
  var rig = around_xyz(Policy {}, Policy { strategy: :one_for_all })
  rig.slow = ["z"]
  expect rig.crash("x") == "stop z, until 5s"
  expect rig.crash("b") == "start b, until 5s"
}

test "a failure climbs a deep chain of supervisors" {
  var rig = Rig([], Policy { max_restarts: 0 })
  rig.add_subtree(["a"], Policy { max_restarts: 0 }, depth: 200)
  expect rig.settle() == "start a"
  expect rig.crash("a") == "gave up on a: crash"
}
