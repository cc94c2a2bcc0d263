// Checks what README.md says of its policy for an outage.

import supervision { Backoff, Policy }
import ../helpers { at }
import ./rig { Rig }

pub const patient = Policy {
  max_restarts: 10,
  window: 5s,
  backoff: Backoff { first_pause: 100ms, longest_pause: 10s, steady_time: 30s, longest_streak: 15 },
}

// Runs a connection that fails at once until its database is back. Returns the first thing to
// happen other than another failure, and when.
fn after_outage(length: Duration, policy: Policy) -> (Text, Duration) {
  var rig = Rig(["connection"], policy)
  _ = rig.settle()
  rig.broken = ["connection"]
  var log = rig.crash("connection")
  while rig.pause("connection") is some(pause) {
    if pause.ends_at >= at(length) { rig.broken = [] }
    log = rig.wait_until(pause.ends_at - at(0s))
  }

  (log, rig.elapsed)
}

test "README.md's policy rides out a minute's outage" {
  expect after_outage(1m, patient) == ("start connection", 62700ms)
}

test "README.md's policy gives up on an outage that doesn't end" {
  expect after_outage(1h, patient) == ("start connection, gave up on connection: crash", 92700ms)
}

test "the first pauses of README.md's policy need a limit of 6" {
  expect after_outage(1m, Policy { ..patient, max_restarts: 6 }).1 == 62700ms
  expect after_outage(1m, Policy { ..patient, max_restarts: 5 }).1 == 3100ms
  expect after_outage(1m, Policy { backoff: patient.backoff }).1 == 700ms
}
