// Checks README.md's advice on ending a child that always fails, below another supervisor.

import supervision { Backoff, Policy, Run, Tree }
import ../helpers { at }
import ./outage { patient }
import ./rig { Exit, is_crash }

const above_patient = patient

// Runs a subtree's worker that becomes ready and fails a while later, every time. Returns how often
// it was started and when the tree gave up, or none if it's still going after a day.
fn ending(root: Policy, subtree: Policy, life: Duration) -> (Int, Duration)? {
  var tree = Tree<Text, Exit>.new(root, is_crash)
  tree.add_worker(tree.add_supervisor(tree.root(), subtree), "x")
  var now = at(0s), starts = 0
  while now < at(24h) {
    match tree.next(now) {
      :start(run, _) => {
        starts += 1
        tree.started(run)
        _ = tree.next(now)
        now += life
        tree.exited(run, :crash, now)
      }
      :wait(some(time)) => now = time
      :done(:gave_up(_)) => return (starts, now - at(0s))
      else => panic("x is only ever started")
    }
  }

  none
}

test "a parent with a steady time of two minutes ends a worker that fails at once" {
  backoff = Backoff { ..(patient.backoff else panic("it has one")), steady_time: 2m }
  expect ending(Policy { ..patient, backoff }, patient, 1ms) == (256, 1_576_156ms)
}

test "so does one that follows the advice" {
  expect ending(above_patient, patient, 1ms) is some((256, _))
}
