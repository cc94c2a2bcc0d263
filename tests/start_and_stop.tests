import supervision { SupervisorId }
import ./rig { Rig }

test "workers start in order, each once the one before is ready" {
  var rig = Rig(["a", "b", "c"])
  rig.slow = ["b"]
  expect rig.settle() == "start a, start b"
  expect rig.ready("a") == ""
  expect rig.ready("b") == "start c"
}

test "workers stop in reverse, each exiting or being killed before the next is asked" {
  var rig = Rig(["a", "b", "c"])
  _ = rig.settle()
  rig.slow = ["b", "c"]
  expect rig.shut_down() == "stop c, until 5s"
  expect rig.wait(2s) == "until 5s"
  expect rig.exit("c") == "stop b, until 7s"
  expect rig.wait(5s - 1us) == "until 7s"
  expect rig.wait(1us) == "kill b, stop a, done"
}

test "a caller that's late still gives the next worker all of its time" {
  var rig = Rig(["a", "b"])
  _ = rig.settle()
  rig.slow = ["a", "b"]
  _ = rig.shut_down()
  expect rig.wait(60s) == "kill b, stop a, until 65s"
}

test "a worker can be given no time to stop, or forever" {
  var rig = Rig([])
  rig.tree.add_worker(rig.tree.root(), "patient", stop_timeout: forever)
  rig.tree.add_worker(rig.tree.root(), "rushed", stop_timeout: 0s)
  _ = rig.settle()
  rig.slow = ["patient", "rushed"]
  expect rig.shut_down() == "stop rushed, kill rushed, stop patient"
  expect rig.wait(forever * 2) == ""
  expect rig.exit("patient") == "done"
}

test "a shutdown during startup stops just the workers that have begun" {
  var rig = Rig(["a", "b", "c"])
  rig.slow = ["b"]
  _ = rig.settle()
  expect rig.shut_down() == "stop b, until 5s"
  expect rig.ready("b") == "until 5s"
  expect rig.wait(5s) == "kill b, stop a, done"
}

test "a tree that's shut down at once starts nothing, and stays done" {
  var rig = Rig(["a"])
  expect rig.shut_down() == "done"
  expect rig.shut_down() == "done"
}

test "a second shutdown doesn't ask again or move the deadline" {
  var rig = Rig(["a"])
  _ = rig.settle()
  rig.slow = ["a"]
  _ = rig.shut_down()
  _ = rig.wait(1s)
  expect rig.shut_down() == "until 5s"
}

test "a worker can be added to a running tree, but not to one that's shutting down" {
  var rig = Rig(["a"])
  _ = rig.settle()
  rig.tree.add_worker(rig.tree.root(), "b")
  expect rig.tree.add_worker(SupervisorId(99), "c") fails :no_such_supervisor
  expect rig.settle() == "start b"
  rig.tree.shut_down()
  expect rig.tree.add_worker(rig.tree.root(), "c") fails :shutting_down
  expect rig.settle() == "stop b, stop a, done"
}
