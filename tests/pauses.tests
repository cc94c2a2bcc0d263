import supervision { Backoff, Pause, Policy }
import ../helpers { at }
import ./rig { Rig, backoff, running }

const usual = Policy { max_restarts: 100, backoff }

test "each child's pauses grow with its own streak, until it has a steady run" {
  var rig = running(["a", "b"], usual, start_timeout: 2s)
  rig.broken = ["a"]
  expect rig.crash("a") == "until 1.1s"
  expect rig.wait_until(1099ms) == "until 1.1s"
  expect rig.wait_until(1100ms) == "start a, until 1.3s"
  expect rig.wait_until(1300ms) == "start a, until 1.7s"
  expect rig.wait_until(1700ms) == "start a, until 2.1s"
  expect rig.pause("a") == Pause { streak: 4, ends_at: at(2100ms) } and rig.pause("b") is none
  _ = rig.wait_until(1750ms)
  expect rig.crash("b") == "until 1.85s"
  rig.tree.add_worker(rig.tree.root(), "c")
  expect rig.wait_until(1760ms) == "start c, until 1.85s"
  expect rig.wait_until(1850ms) == "start b, until 2.1s"
  rig.broken = []
  expect rig.wait_until(2100ms) == "start a"
  expect rig.pause("a") is none

  _ = rig.wait_until(3099ms)
  expect rig.crash("a") == "until 3.499s"
  expect rig.wait_until(3499ms) == "start a"
  _ = rig.wait_until(4499ms)
  expect rig.crash("a") == "until 4.599s"
  rig.slow = ["a"]
  expect rig.wait_until(4599ms) == "start a, until 6.599s"
  expect rig.wait_until(6599ms) == "kill a, until 6.799s"
  expect rig.wait_until(6799ms) == "start a, until 8.799s"
}

test "one-for-all stops the siblings at once, and starts no child until the pause is over" {
  var rig = running(["a", "b", "c"], Policy { ..usual, strategy: :one_for_all })
  expect rig.crash("b") == "stop c, stop a, until 1.1s"
  expect rig.wait_until(1100ms) == "start a, start b, start c"
}

test "a pause runs while a sibling is slow to stop" {
  var rig = running(["a", "b", "c"], Policy { ..usual, strategy: :one_for_all })
  rig.slow = ["c"]
  expect rig.crash("b") == "stop c, until 1.1s"
  expect rig.wait_until(1100ms) == "until 1.5s"
  expect rig.pause("b") == Pause { streak: 1, ends_at: at(1100ms) } and rig.pause("c") is none
  rig.slow = []
  expect rig.wait_until(1500ms) == "kill c, stop a, start a, start b, start c"
}

// Returns a rest-for-one tree at 1150ms, whose b has failed twice and is pausing until 1300ms.
fn with_b_pausing() -> Rig {
  var rig = running(["a", "b", "c"], Policy { ..usual, strategy: :rest_for_one })
  rig.broken = ["b"]
  expect rig.crash("b") == "stop c, until 1.1s"
  expect rig.wait_until(1100ms) == "start b, until 1.3s"
  rig.broken = []
  _ = rig.wait_until(1150ms)
  rig
}

test "under rest-for-one only the later children wait, and a sibling's failure moves no pause" {
  var rig = with_b_pausing()
  expect rig.crash("a") == "until 1.25s"
  expect rig.wait_until(1250ms) == "start a, until 1.3s"
  expect rig.wait_until(1300ms) == "start b, start c"
}

test "removing a child ends its pause, and frees those that waited for it" {
  var rig = with_b_pausing()
  rig.tree.remove_worker(rig.run("b").worker)
  expect rig.pause("b") is none
  expect rig.settle() == "start c"
}

test "a subtree has a streak of its own, and its children have none in its next life" {
  outer = Backoff { first_pause: 1s, longest_pause: 4s, steady_time: 10s }
  var rig = Rig([], Policy { ..usual, backoff: outer })
  group = rig.add_subtree(["a"], Policy { ..usual, max_restarts: 2 })
  rig.broken = ["a"]
  starts = [0ms, 100ms, 300ms, 1300ms, 1400ms, 1600ms, 3600ms, 3700ms]
  for i in 1..starts.size {
    expect rig.wait_until(starts[i - 1]) == "start a, until {starts[i]}"
    if starts[i] == 3600ms {
      expect rig.tree.supervisor_pause(group) == Pause { streak: 2, ends_at: at(3600ms) }
      expect rig.pause("a") is none
    }
  }
}

// Returns a tree whose worker always fails at once, just before its fourth start, at 700ms.
fn hopeless(longest_streak: Size?) -> Rig {
  policy = Policy { max_restarts: 2, window: 50ms, backoff: Backoff { ..backoff, longest_streak } }
  var rig = Rig(["a"], policy)
  rig.broken = ["a"]
  expect rig.settle() == "start a, until 100ms"
  expect rig.wait_until(100ms) == "start a, until 300ms"
  expect rig.wait_until(300ms) == "start a, until 700ms"
  rig
}

test "a supervisor gives up rather than go past the longest streak" {
  var rig = hopeless(3)
  expect rig.wait_until(700ms) == "start a, gave up on a: crash"
}

test "with no longest streak, a child that stays under the limit is restarted for ever" {
  var rig = hopeless(none)
  for _ in 0..300 {
    expect rig.wait(400ms) == "start a, until {rig.elapsed + 400ms}"
  }
}

test "a restart counts against the limit throughout its pause" {
  var rig = running(["a", "b"], Policy { ..usual, max_restarts: 1, window: 50ms })
  _ = rig.crash("a")
  _ = rig.wait_until(1090ms)
  expect rig.crash("b") == "gave up on b: crash"
}

// Returns a tree at 1s whose root has a supervisor of a, this far down, and then b, which is slow.
fn with_a_below(depth: Int, root: Policy = usual) -> Rig {
  var rig = Rig([], root)
  rig.add_subtree(["a"], usual, depth)
  rig.tree.add_worker(rig.tree.root(), "b", stop_timeout: 500ms)
  _ = rig.settle()
  _ = rig.wait(1s)
  rig.slow = ["b"]
  rig
}

test "a shutdown drops the pauses of a subtree that awaits its turn" {
  var rig = with_a_below(each(0, 1, 3))
  expect rig.crash("a") == "until 1.1s"
  _ = rig.wait_until(1050ms)
  rig.tree.shut_down()
  expect rig.pause("a") is none
  expect rig.settle() == "stop b, until 1.55s"
  expect rig.pause("a") is none
  _ = rig.wait_until(1060ms)
  expect rig.exit("b") == "done"
}

test "a restart from above drops a subtree's pauses, and its next life doesn't wait for them" {
  var rig = with_a_below(each(1, 3), Policy { strategy: :one_for_all })
  rig.tree.add_worker(rig.tree.root(), "c")
  expect rig.crash("a") == "start c, until 1.1s"
  expect rig.crash("c") == "stop b, until 1.5s"
  expect rig.pause("a") is none
  expect rig.exit("b") == "start a, start b"
}

test "until a one-for-one supervisor is ready, the children after a pause wait, and so does its parent" {
  var rig = Rig([])
  rig.add_subtree(["a", "b"], usual)
  rig.tree.add_worker(rig.tree.root(), "c")
  rig.broken = ["a"]
  expect rig.settle() == "start a, until 100ms"
  rig.broken = ["b"]
  expect rig.wait(100ms) == "start a, start b, until 200ms"
  rig.broken = []
  expect rig.wait(100ms) == "start b, start c"
}

test "a ready subtree stays ready while its children pause" {
  var rig = with_a_below(1, Policy { strategy: :rest_for_one })
  expect rig.crash("a") == "until 1.1s"
  expect rig.crash("b") == "start b, until 1.1s"
}

// Returns a's streak after it fails, has a run that's stopped for b, and fails again at once.
fn streak_across_a_stop(run_length: Duration, is_ready: Bool) -> Int? {
  var rig = running(["b", "a"], Policy { ..usual, strategy: :one_for_all })
  _ = rig.crash("a")
  rig.slow = ["a"]
  _ = rig.wait(100ms)
  if is_ready { _ = rig.ready("a") }
  _ = rig.wait(run_length)
  _ = rig.crash("b")

  // It's too late for a worker to become ready once it has been asked to stop.
  _ = rig.ready("a")
  _ = rig.exit("a")
  _ = rig.wait(100ms)
  _ = rig.crash("a")
  rig.pause("a")?.streak
}

test "being stopped for a sibling adds nothing to a streak, and ends it if the run was steady" {
  expect streak_across_a_stop(999ms, is_ready: true) == 2
  expect streak_across_a_stop(1s, is_ready: true) == 1
  expect streak_across_a_stop(1s, is_ready: false) == 2
}

test "a subtree's streak ends after a steady life" {
  var rig = Rig([], usual)
  rig.add_subtree(["a"], Policy { max_restarts: 0 })
  _ = rig.settle()
  for (life, pause) in [(0s, 100ms), (999ms, 200ms), (1s, 100ms)] {
    _ = rig.wait(life)
    expect rig.crash("a") == "until {rig.elapsed + pause}"
    expect rig.wait(pause) == "start a"
  }
}

test "a subtree's pause runs from when it has finished giving up" {
  var rig = Rig([], usual)
  group = rig.add_subtree(["a", "b"], Policy { max_restarts: 0 })
  _ = rig.settle()
  rig.slow = ["b"]
  expect rig.crash("a") == "stop b, until 5s"
  expect rig.tree.supervisor_pause(group) is none
  expect rig.wait(5s) == "kill b, until 5.1s"
}

test "a pause runs from the time that's reported with the exit" {
  var rig = running(["a", "b"], usual)
  rig.tree.exited(rig.run("a"), :crash, at(950ms))
  rig.tree.exited(rig.run("b"), :crash, at(900ms))
  expect rig.settle() == "start b, until 1.05s"
}

test "a pause of 0s is over at once, even if it begins in the middle of a call" {
  var rig = Rig([], Policy { backoff: Backoff { ..backoff, first_pause: 0s } })
  rig.add_subtree(["a"], Policy { max_restarts: 0 })
  _ = rig.settle()
  expect rig.crash("a") == "start a"
}

test "a pause has a deadline however long it is" {
  pause = each(24h, forever, forever * 2)
  long = Backoff { ..backoff, first_pause: pause, longest_pause: pause }
  var rig = running(["a"], Policy { backoff: long })
  expect rig.crash("a") == "until {1s + pause}"
  expect rig.wait(pause - 1us) == "until {1s + pause}"
  expect rig.wait(1us) == "start a"
}

test "a pause that's over stays over if the clock steps back" {
  var rig = running(["a", "b", "c"], Policy { strategy: :one_for_all, backoff })
  rig.slow = ["c"]
  expect rig.crash("b") == "stop c, until 1.1s"
  expect rig.wait_until(1100ms) == "until 1.5s"
  rig.elapsed = 1050ms
  expect rig.exit("c") == "stop a, start a, start b, start c"
}
