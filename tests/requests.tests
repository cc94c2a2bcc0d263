// Restarts that the caller asks for.

import supervision { Pause, Policy, Strategy }
import ../helpers { at }
import ./rig { Rig, backoff, running }

test "a restarted worker has a new run, and keeps its id and its place" {
  var rig = running(["a", "b", "c"])
  first = rig.run("b")
  rig.slow = ["b"]
  expect rig.restart("b") == "stop b, until 1.5s"
  _ = rig.wait_until(1020ms)
  rig.slow = []
  expect rig.exit("b", each(:clean, :crash)) == "start b"
  expect rig.run("b").worker == first.worker and not rig.tree.is_current(first)
  _ = rig.wait_until(2s)
  expect rig.shut_down() == "stop c, stop b, stop a, done"
}

test "a repeated request moves no deadline, and the worker is killed and started just once" {
  var rig = running(["a", "b", "c"])
  rig.slow = ["b"]
  _ = rig.restart("b")
  _ = rig.wait_until(1200ms)
  expect rig.restart("b") == "until 1.5s"
  expect rig.wait_until(1500ms) == "kill b, start b"
  expect rig.ready("b") == ""
}

fn after_restart(strategy: Strategy, name: Str) -> Text {
  var rig = running(["a", "b", "c"], Policy { strategy, max_restarts: 0 })
  rig.restart(name)
}

// The siblings that the strategy names are restarted too, and all stop last to first.
test after_restart {
  :one_for_all, "c"  => "stop c, stop b, stop a, start a, start b, start c"
  :one_for_all, "b"  => "stop c, stop b, stop a, start a, start b, start c"
  :rest_for_one, "c" => "stop c, start c"
  :rest_for_one, "b" => "stop c, stop b, start b, start c"
  :one_for_one, "b"  => "stop b, start b"
}

test "a requested restart waits for a sibling's stop, and the worker then has all of its time" {
  var rig = running(["a", "b", "c"])
  rig.slow = ["a", "b", "c"]
  expect rig.restart("b") == "stop b, until 1.5s"
  expect rig.restart("a") == "until 1.5s"
  expect rig.restart("c") == "until 1.5s"
  expect rig.wait_until(1500ms) == "kill b, stop a, start b, until 2s"
  expect rig.exit("a") == "stop c, start a, until 2s"
  expect rig.exit("c") == "start c"
}

test "a request uses none of the limit, and works when the limit is used up" {
  var rig = running(["a"], Policy { max_restarts: 1 })
  for time in [1000ms, 1010ms, 1020ms] {
    _ = rig.wait_until(time)
    expect rig.restart("a") == "stop a, start a"
  }

  _ = rig.wait_until(1100ms)
  expect rig.crash("a") == "start a"
  _ = rig.wait_until(1150ms)
  expect rig.restart("a") == "stop a, start a"
  _ = rig.wait_until(1200ms)
  expect rig.crash("a") == "gave up on a: crash"
}

test "a request adds nothing to a streak, and begins no pause" {
  var rig = running(["a"], Policy { backoff })
  _ = rig.wait_until(2s)
  _ = rig.crash("a")
  expect rig.wait_until(2100ms) == "start a"
  _ = rig.wait_until(2200ms)
  expect rig.restart("a") == "stop a, start a"
  _ = rig.wait_until(2300ms)
  expect rig.crash("a") == "until 2.5s"
  expect rig.pause("a") == Pause { streak: 2, ends_at: at(2500ms) }
  expect rig.wait_until(2500ms) == "start a"
}

test "a steady run that's ended by a request still ends the streak" {
  var rig = running(["a"], Policy { backoff })
  _ = rig.crash("a")
  _ = rig.wait(100ms)
  _ = rig.wait(1s)
  _ = rig.restart("a")
  _ = rig.crash("a")
  expect rig.pause("a")?.streak == 1
}

test "a request cuts no pause short, and isn't remembered for a worker that's pausing" {
  var rig = running(["a", "b", "c"], Policy { strategy: :rest_for_one, backoff })
  expect rig.crash("b") == "stop c, until 1.1s"
  expect rig.restart("b") == "until 1.1s"
  expect rig.restart("a") == "stop a, start a, until 1.1s"
  expect rig.wait_until(1100ms) == "start b, start c"
}

test "a request restarts an on-failure worker, but not one that never restarts or was removed" {
  var rig = Rig([])
  a = rig.tree.add_worker(rig.tree.root(), "a", :on_failure)
  b = rig.tree.add_worker(rig.tree.root(), "b", :no)
  c = rig.tree.add_worker(rig.tree.root(), "c")
  _ = rig.settle()
  _ = rig.wait_until(500ms)
  expect rig.remove(["c"]) == "stop c"
  _ = rig.wait_until(1s)
  for worker in [a, b, c] { rig.tree.restart_worker(worker) }
  expect rig.settle() == "stop a, start a"
  expect rig.tree.is_current(rig.run("b")) and rig.tree.worker_status(c) is none
}

test "a requested restart in a subtree goes no higher, and the subtree stays running" {
  var rig = Rig(["a"], Policy { strategy: :one_for_all })
  group = rig.add_subtree(["b"], stop_timeout: 500ms)
  _ = rig.settle()
  _ = rig.wait_until(1s)
  rig.slow = ["b"]
  expect rig.restart("b") == "stop b, until 1.5s"
  expect rig.tree.supervisor_status(group) == :running
  expect rig.exit("b") == "start b"
  expect rig.tree.supervisor_status(group) == :running
  expect rig.ready("b") == ""
  expect rig.tree.supervisor_status(group) == :running
}

test "a request restarts a sibling subtree whole, and its workers are already due to stop" {
  var rig = Rig(["a"], Policy { strategy: :rest_for_one })
  rig.add_subtree(["x", "y"])
  rig.tree.add_worker(rig.tree.root(), "b")
  _ = rig.settle()
  rig.slow = ["b"]
  expect rig.restart("a") == "stop b, until 5s"
  expect rig.restart("x") == "until 5s"
  expect rig.exit("b") == "stop y, stop x, stop a, start a, start x, start y, start b"
}

test "a request isn't remembered for a worker whose supervisor awaits its turn to stop" {
  var rig = Rig([])
  group = rig.tree.add_supervisor(rig.tree.root(), Policy {})
  x = rig.tree.add_worker(group, "x", :on_failure)
  _ = rig.settle()
  rig.tree.shut_down()
  rig.tree.restart_worker(x)
  expect rig.exit("x") == "done"
  expect rig.tree.worker_status(x) is none
}

test "a worker that's being restarted doesn't come back after a removal or a shutdown" {
  var rig = running(["a", "b", "c"])
  rig.slow = ["b"]
  _ = rig.restart("b")
  var other = copy rig
  expect other.remove(["b"]) == "until 1.5s"
  expect other.exit("b") == ""

  expect rig.shut_down() == "until 1.5s"
  expect rig.restart("a") == "until 1.5s"
  expect rig.exit("b") == "stop c, stop a, done"
}

test "a shutdown straight after a request stops the worker in its turn" {
  var rig = running(["a", "b", "c"])
  rig.tree.restart_worker(rig.run("b").worker)
  expect rig.shut_down() == "stop c, stop b, stop a, done"
}

test "a request stops a worker that isn't ready, and the next waits for its new run" {
  var rig = Rig([])
  rig.tree.add_worker(rig.tree.root(), "a", stop_timeout: 500ms, start_timeout: 2s)
  rig.tree.add_worker(rig.tree.root(), "b")
  rig.slow = ["a"]
  expect rig.settle() == "start a, until 2s"
  _ = rig.wait_until(100ms)
  expect rig.restart("a") == "stop a, until 600ms"
  expect rig.ready("a") == "until 600ms"
  _ = rig.wait_until(150ms)
  expect rig.exit("a") == "start a, until 2.15s"
  _ = rig.wait_until(200ms)
  expect rig.ready("a") == "start b"
}

// Returns a tree whose root has a supervisor of x and y, and then b. That supervisor isn't ready
// yet, and x is slow to stop for a restart.
fn restarting_before_ready() -> Rig {
  var rig = Rig([])
  rig.add_subtree(["x", "y"])
  rig.tree.add_worker(rig.tree.root(), "b")
  rig.slow = ["x", "y"]
  _ = rig.settle()
  expect rig.ready("x") == "start y"
  expect rig.restart("x") == "stop x, until 5s"
  expect rig.ready("y") == "until 5s"
  rig
}

test "a supervisor doesn't become ready until a restarted worker's new run is" {
  var rig = restarting_before_ready()
  expect rig.exit("x") == "start x"
  expect rig.ready("x") == "start b"
}

test "removing a worker that's being restarted frees those that waited for it" {
  var rig = restarting_before_ready()
  expect rig.remove(["x"]) == "start b, until 5s"
}

test "under a ready one-for-one supervisor, no sibling waits for a restart" {
  var rig = running(["a", "b"])
  rig.slow = ["a"]
  _ = rig.restart("a")
  expect rig.crash("b") == "start b, until 1.5s"
}

test "a request brings back an on-failure worker, just once, if it exits cleanly before its turn" {
  var rig = Rig([], Policy { strategy: :rest_for_one, max_restarts: 0 })
  a = rig.tree.add_worker(rig.tree.root(), "a", :on_failure)
  rig.tree.add_worker(rig.tree.root(), "b")
  _ = rig.settle()
  rig.slow = ["b"]
  expect rig.restart("a") == "stop b, until 5s"
  expect rig.exit("a") == "until 5s"
  rig.slow = []
  expect rig.exit("b") == "start a, start b"
  expect rig.exit("a") == ""
  expect rig.tree.worker_status(a) is none
}

test "after a request, a worker's siblings stay or leave as they do when it fails" {
  var rig = Rig(["a"], Policy { strategy: :one_for_all })
  rig.tree.add_worker(rig.tree.root(), "finished", :on_failure)
  rig.tree.add_worker(rig.tree.root(), "once", :no)
  rig.tree.add_worker(rig.tree.root(), "asked", :on_failure)
  _ = rig.settle()
  rig.tree.restart_worker(rig.run("a").worker)
  expect rig.exit("finished") == "stop asked, stop once, stop a, start a, start asked"
}

test "a report that it's ready changes nothing while a worker awaits its turn to be restarted" {
  var rig = running(["a", "b"], Policy { backoff })
  rig.slow = ["a", "b"]
  _ = rig.crash("a")
  expect rig.wait_until(1100ms) == "start a"
  _ = rig.wait_until(2200ms)
  expect rig.restart("b") == "stop b, until 2.7s"
  _ = rig.restart("a")
  _ = rig.ready("a")
  expect rig.tree.worker_status(rig.run("a").worker) == :starting
  rig.slow = []
  expect rig.exit("b") == "stop a, start a, start b"
  _ = rig.crash("a")
  expect rig.pause("a") == Pause { streak: 2, ends_at: at(2400ms) }
}

test "a report that a worker is ready changes nothing after a request and then a removal" {
  var rig = running(["a", "b"])
  rig.slow = ["a", "b"]
  _ = rig.crash("a")
  _ = rig.restart("b")
  _ = rig.restart("a")
  _ = rig.remove(["a"])
  _ = rig.ready("a")
  expect rig.tree.worker_status(rig.run("a").worker) == :starting
}

test "a failed sibling's restart that a request delays counts until one window after it's made" {
  var rig = running(["a", "b", "c"], Policy { strategy: :rest_for_one, max_restarts: 1 })
  rig.slow = ["a", "c"]
  expect rig.crash("b") == "stop c, until 1.5s"
  _ = rig.wait_until(1050ms)
  _ = rig.restart("a")
  _ = rig.wait_until(1100ms)
  expect rig.exit("c") == "stop a, until 1.6s"
  _ = rig.wait_until(1500ms)
  rig.slow = []
  expect rig.exit("a") == "start a, start b, start c"

  var later = copy rig
  _ = rig.wait_until(6500ms - 1us)
  expect rig.crash("b") == "stop c, stop a, gave up on b: crash"
  _ = later.wait_until(6500ms)
  expect later.crash("b") == "stop c, start b, start c"
}

test "a request hides a sibling subtree's giving up" {
  var rig = Rig(["a"], Policy { strategy: :one_for_all, max_restarts: 0 })
  rig.add_subtree(["x", "y"], Policy { max_restarts: 0 }, stop_timeout: 500ms)
  _ = rig.settle()
  _ = rig.wait_until(1s)
  rig.slow = ["y"]
  expect rig.crash("x") == "stop y, until 1.5s"

  var left_alone = copy rig
  _ = left_alone.wait_until(1100ms)
  expect left_alone.exit("y") == "stop a, gave up on x: crash"

  _ = rig.wait_until(1050ms)
  expect rig.restart("a") == "until 1.5s"
  _ = rig.wait_until(1100ms)
  expect rig.exit("y") == "stop a, start a, start x, start y"
}

// Restarts a and b in this order. Returns what happens once both have exited cleanly, a before its
// turn, and whether a has left.
fn after_two_requests(first: Str, second: Str) -> (Text, Bool) {
  var rig =
    running(["a", "b"], Policy { strategy: :one_for_all }, [("a", :on_failure), ("b", :on_failure)])
  rig.slow = ["b"]
  expect rig.restart(first) == "stop b, until 1.5s"
  expect rig.restart(second) == "until 1.5s"
  _ = rig.wait_until(1050ms)
  expect rig.exit("a") == "until 1.5s"
  _ = rig.wait_until(1100ms)
  (rig.exit("b"), rig.tree.worker_status(rig.run("a").worker) is none)
}

test "a second request is ignored, and so doesn't save an on-failure worker that exits cleanly" {
  expect after_two_requests("b", "a") == ("start b", true)
  expect after_two_requests("a", "b") == ("start a, start b", false)
}
