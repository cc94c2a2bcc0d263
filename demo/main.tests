import sim
import system { FakeLog, FakeStdout }

test "the robot recovers its lidar and shuts down in reverse, however its tasks interleave" {
  // The robot is switched off at a set time, so with longer delays it may not have recovered yet.
  sim.set_max_delay(10ms)
  var stdout = FakeStdout.new()
  code = with Console = edit stdout, Log = FakeLog.new() { simulate(only: [], () => main()) }
  expect code == 0
  expect stdout.out.utf8_lossy().lines().join(", ")
    == [
      "start logger, start bus, start lidar, start planner",
      "stop planner, kill planner, start lidar, start planner",
      "stop planner, kill planner, stop lidar, stop bus, stop logger",
    ].join(", ")
}

// Supervises drivers that live as the test says, until the tree is done.
fn run_until_done(edit tree: Tree<Driver, Exit>, life: concurrent fn(Run, Driver, Notify) -> Exit) {
  news = Notify.new()
  _ = tasks.cancel_when(
    () => supervise(edit tree, news),
    () => run_drivers(news, (run, driver) => life(run, driver, news)),
  )
}

// Lets go of a driver's device, which takes time even after a kill.
fn close(driver: Driver, time: Duration) -> Exit {
  _ = as_cleanup(() => tasks.sleep(time))
  Console.print("closed {driver}")
  :lost_device
}

test "a killed driver has let go of its device before it's started again"
    with Console = FakeStdout.new(), Mail = Mailbox {} {
  var tree = Tree<Driver, Exit>.new(Policy { max_restarts: 1 }, is_failure)
  tree.add_worker(tree.root(), :lidar, start_timeout: 1s)
  run_until_done(edit tree, (_, driver, _) => {
    _ = tasks.sleep(forever)
    close(driver, 100ms)
  })

  expect Console.out.utf8_lossy().lines().join(", ")
    == "start lidar, kill lidar, closed lidar, start lidar, kill lidar, closed lidar"
}
