import random
import sim
import supervision { Strategy }
import system { FakeLog, FakeStdout }

test "the robot recovers its lidar and shuts down in reverse, however its tasks interleave" {
  // The robot is switched off at a set time, so with longer delays it may not have recovered yet.
  sim.set_max_delay(10ms)
  var stdout = FakeStdout.new()
  code = with Console = edit stdout, Log = FakeLog.new() { simulate(only: [], () => main()) }
  expect code == 0
  expect stdout.out.utf8_lossy().lines().join(", ")
    == [
      "start logger, start bus, start lidar, start planner",
      "stop planner, kill planner, start lidar, start planner",
      "stop planner, kill planner, stop lidar, stop bus, stop logger",
    ].join(", ")
}

// Supervises drivers that live as the test says, until the tree is done.
fn run_until_done(edit tree: Tree<Driver, Exit>, life: concurrent fn(Run, Driver, Notify) -> Exit) {
  news = Notify.new()
  _ = tasks.cancel_when(
    () => supervise(edit tree, news),
    () => run_drivers(news, (run, driver) => life(run, driver, news)),
  )
}

// Lets go of a driver's device, which takes time even after a kill.
fn close(driver: Driver, time: Duration) -> Exit {
  _ = as_cleanup(() => tasks.sleep(time))
  Console.print("closed {driver}")
  :lost_device
}

test "a killed driver has let go of its device before it's started again"
    with Console = FakeStdout.new(), Mail = Mailbox {} {
  var tree = Tree<Driver, Exit>.new(Policy { max_restarts: 1 }, is_failure)
  tree.add_worker(tree.root(), :lidar, start_timeout: 1s)
  run_until_done(edit tree, (_, driver, _) => {
    _ = tasks.sleep(forever)
    close(driver, 100ms)
  })

  expect Console.out.utf8_lossy().lines().join(", ")
    == "start lidar, kill lidar, closed lidar, start lidar, kill lidar, closed lidar"
}

// One run of a driver that may be slow to start, deaf to a stop and slow to close. It always fails
// in the end.
fn random_life(seed: u64, run: Run, driver: Driver, news: Notify) -> Exit {
  var rng = random.new(seed +% u64(run.number))
  if tasks.sleep(300ms * rng.below(5)) is :woke { send(:ready(run), news) }
  listens = rng.below(2) == 0
  _ = news.wait_until(1s * rng.below(10), () => listens and Mail.signal_for(run) == :stop)
  close(driver, 100ms * rng.below(4))
}

test "whatever its drivers do, the demo finishes each kill before it goes on" (
  seed: u64,
  strategy: Strategy,
) with Console = FakeStdout.new(), Mail = Mailbox {} {
  var tree = Tree<Driver, Exit>.new(Policy { strategy, window: 1h }, is_failure)
  for driver in Driver.all {
    tree.add_worker(tree.root(), driver, stop_timeout: 500ms, start_timeout: 1s)
  }

  simulate(only: [], () => {
    run_until_done(edit tree, (run, driver, news) => random_life(seed, run, driver, news))
  })

  var open = Set<Text>(), killed = ""
  for line in Console.out.utf8_lossy().lines() {
    (word, some(driver)) = line.cut(' ') else panic("each line names a driver")
    expect word == "closed" or not open.has(killed)
    match word {
      "start" => expect open.add(driver)
      "closed" => expect open.swap_remove(driver)
      else => {}
    }

    if word != "closed" {
      killed = if word == "kill" { driver } else { "" }
    }
  }

  expect open.is_empty()
}
