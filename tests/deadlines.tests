import supervision { Policy, Timeout }
import ./rig { Rig }

// Checks that a worker which ignores a stop is killed just when its time is up.
fn expect_time_to_stop(timeout: Timeout) {
  var rig = Rig([])
  rig.tree.add_worker(rig.tree.root(), "a", stop_timeout: timeout)
  _ = rig.settle()
  rig.slow = ["a"]
  expect rig.shut_down() == "stop a, until {timeout}"
  expect rig.wait(timeout - 1us) == "until {timeout}"
  expect rig.wait(1us) == "kill a, done"
}

// Checks the same of one that never becomes ready.
fn expect_time_to_start(timeout: Timeout) {
  var rig = Rig([])
  rig.tree.add_worker(rig.tree.root(), "a", :no, start_timeout: timeout)
  rig.slow = ["a"]
  expect rig.settle() == "start a, until {timeout}"
  expect rig.wait(timeout - 1us) == "until {timeout}"
  expect rig.wait(1us) == "kill a"
}

test "a deadline is kept however far off it is" {
  timeout = each(1us, 1m, 1h, 24h, 365 * 24h, forever - 1us)
  expect_time_to_stop(timeout)
  expect_time_to_start(timeout)
}

test "a timeout that's longer than forever sets no deadline either" {
  var rig = Rig([])
  rig.tree.add_worker(rig.tree.root(), "a", :always, forever + 1us, forever * 2)
  rig.slow = ["a"]
  expect rig.settle() == "start a"
  expect rig.shut_down() == "stop a"
  expect rig.wait(forever * 3) == ""
}

test "a long window remembers a restart for all of its length" {
  window = each(1m, 24h, 365 * 24h)
  var rig = Rig(["a"], Policy { max_restarts: 1, window })
  _ = rig.settle()
  expect rig.crash("a") == "start a"
  _ = rig.wait(window)
  expect rig.crash("a") == "start a"
  _ = rig.wait(window - 1us)
  expect rig.crash("a") == "gave up on a: crash"
}

test "a report that comes after a deadline, but before the kill, is accepted" {
  var rig = Rig([])
  a = rig.tree.add_worker(rig.tree.root(), "a", stop_timeout: 500ms, start_timeout: 1s)
  rig.slow = ["a"]
  expect rig.settle() == "start a, until 1s"
  rig.elapsed = 1200ms
  expect rig.ready("a") == ""
  expect rig.tree.worker_status(a) == :running
  _ = rig.wait_until(2s)
  expect rig.shut_down() == "stop a, until 2.5s"
  rig.elapsed = 2700ms
  expect rig.exit("a") == "done"
}
