// Checks README.md's advice on ending a child that always fails, below another supervisor.

import random
import supervision { Backoff, Policy, Strategy }
import ./outage { patient }
import ./rig { Rig }

const above_patient = Policy {
  max_restarts: 10,
  window: 5s,
  backoff: Backoff { first_pause: 100ms, longest_pause: 10s, steady_time: 1h, longest_streak: 15 },
}

// A subtree's worker, x, fails this long after each start. Its siblings are healthy, but slow.
data Trouble {
  life: Duration,
  becomes_ready: Bool = true,
  siblings_before: Int = 0,
  siblings_after: Int = 0,

  // How long a sibling takes to become ready, and then to be killed.
  sibling_delay: Duration = 0s,
}

// Returns how often x was started and when the tree gave up, or none if it outlasts 1,000 starts.
fn ending(root: Policy, subtree: Policy, trouble: Trouble) -> (Int, Duration)? {
  var rig = Rig([], root)
  var names = List<Str>.filled(trouble.siblings_before + trouble.siblings_after, "sibling")
  names.insert(trouble.siblings_before, "x")
  rig.add_subtree(names, subtree, stop_timeout: trouble.sibling_delay)
  rig.slow = if trouble.becomes_ready { ["sibling"] } else { ["sibling", "x"] }
  rig.ready_after["sibling"] = trouble.sibling_delay
  rig.crash_after["x"] = trouble.life

  var starts = rig.settle().count("start x")
  while starts < 1000 {
    log = rig.wait_for_news()
    starts += log.count("start x")
    if log.contains("gave up") { return (starts, rig.elapsed) }
  }

  none
}

test "a parent with a steady time of two minutes ends a worker that fails at once" {
  backoff = Backoff { ..(patient.backoff else panic("it has one")), steady_time: 2m }
  expect ending(Policy { ..patient, backoff }, patient, Trouble { life: 1ms }) == (256, 1_576_156ms)
}

test "README.md's parent policy ends a hopeless worker, however long it and its siblings take" {
  trouble = Trouble {
    life: each(1ms, 5s, 30s - 1us),
    becomes_ready: each(true, false),
    siblings_before: each(0, 5),
    sibling_delay: 5s,
  }

  subtree = Policy { ..patient, strategy: each(Strategy.all) }
  expect ending(above_patient, subtree, trouble) is some((256, _))
}

// Returns the parent's backoff that README.md advises.
fn advised(backoff: Backoff, trouble: Trouble) -> Backoff {
  streak = backoff.longest_streak else panic("only a longest streak ends a hopeless child")
  for_siblings = trouble.sibling_delay * 2 * (trouble.siblings_before + trouble.siblings_after)
  for_each_run = backoff.steady_time + backoff.longest_pause + for_siblings
  Backoff { ..backoff, steady_time: for_each_run * (streak + 1) }
}

test "README.md's advice ends a hopeless child under any backoff" (seed: u64) {
  var rng = random.new(seed)
  runs = 1 + rng.below(6)
  backoff = Backoff {
    first_pause: 100ms * rng.below(20),
    longest_pause: 1s * rng.below(20),
    steady_time: 1s * (1 + rng.below(10)),
    longest_streak: Size.of(runs - 1),
  }

  trouble = Trouble {
    life: each(0s, backoff.steady_time / 2, backoff.steady_time - 1us),
    becomes_ready: rng.below(4) > 0,
    siblings_before: rng.below(3),
    siblings_after: rng.below(3),
    sibling_delay: 1s * rng.below(10),
  }

  subtree = Policy { strategy: each(Strategy.all), max_restarts: 100, backoff }
  root = Policy { max_restarts: 100, backoff: advised(backoff, trouble) }
  expect ending(root, subtree, trouble)?.0 == runs * runs
}
