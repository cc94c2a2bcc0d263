import sim
import system { FakeLog, FakeStdout }

test "the robot recovers its lidar and shuts down in reverse, however its tasks interleave" {
  // The robot is switched off at a set time, so with longer delays it may not have recovered yet.
  sim.set_max_delay(10ms)
  var stdout = FakeStdout.new()
  code = with Console = edit stdout, Log = FakeLog.new() { simulate(only: [], () => main()) }
  expect code == 0
  expect stdout.out.utf8_lossy().lines().join(", ")
    == [
      "start logger, start bus, start lidar, start planner",
      "stop planner, kill planner, start lidar, start planner",
      "stop planner, kill planner, stop lidar, stop bus, stop logger",
    ].join(", ")
}
