import supervision { Policy, Restart }
import ./rig { Rig }

// Returns a tree of a and b, in which a is slow and has 2 seconds to start.
fn slow_starter(restart: Restart = :always) -> Rig {
  var rig = Rig([], Policy { max_restarts: 1 })
  rig.tree.add_worker(rig.tree.root(), "a", restart, start_timeout: 2s)
  rig.tree.add_worker(rig.tree.root(), "b")
  rig.slow = ["a"]
  rig
}

test "a worker that isn't ready in time is killed, and has failed" {
  var rig = slow_starter(each(Restart.always, :on_failure))
  expect rig.settle() == "start a, until 2s"
  expect rig.wait(2s) == "kill a, start a, until 4s"
  expect rig.wait(2s) == "kill a, gave up on a: timed out"
}

test "a slow starter that's never restarted is killed, and makes way for the next" {
  var rig = slow_starter(:no)
  _ = rig.settle()
  expect rig.wait(2s) == "kill a, start b"
}

test "being ready lifts a worker's deadline to start" {
  var rig = slow_starter()
  _ = rig.settle()
  expect rig.ready("a") == "start b"
  expect rig.wait(1h) == ""
}

test "a worker that's still starting isn't killed out of turn by a shutdown" {
  var rig = slow_starter()
  _ = rig.settle()
  _ = rig.ready("a")
  expect rig.crash("a") == "start a, until 2s"
  rig.slow = ["a", "b"]
  expect rig.shut_down() == "stop b, until 5s"
  expect rig.wait(3s) == "until 5s"
  expect rig.exit("b") == "stop a, until 8s"
}
