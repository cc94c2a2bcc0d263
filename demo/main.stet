// Supervises a robot's drivers, each of which is a task. The lidar's first run loses its device, so
// it's restarted along with the planner that depends on it. A second later the robot is switched
// off, and the planner, which never listens, has to be killed.
//
// For workers of your own, change Driver, Exit, robot and drive.

import supervision { Outcome, Policy, Run, Tree }
import tasks { Limits, Notify }

type Driver = logger | bus | lidar | planner
type Exit = stopped | lost_device | crashed

fn is_failure(exit: Exit) -> Bool { exit != :stopped }

fn robot() -> Tree<Driver, Exit> {
  var tree = Tree<Driver, Exit>.new(Policy { strategy: :one_for_one }, is_failure)
  tree.add_worker(tree.root(), :logger)
  sensing = tree.add_supervisor(tree.root(), Policy { strategy: :rest_for_one, window: 10s })
  tree.add_worker(sensing, :bus)
  tree.add_worker(sensing, :lidar, start_timeout: 2s)
  tree.add_worker(sensing, :planner, stop_timeout: 200ms)
  tree
}

// One run of a pretend driver.
fn drive(run: Run, driver: Driver, news: Notify) -> Exit {
  _ = tasks.sleep(20ms)
  send(:ready(run), news)

  if driver == :planner { _ = tasks.sleep(forever) }
  life = if driver == :lidar and Mail.is_first_lidar() { 300ms } else { forever }
  if news.wait_until(life, () => Mail.signal_for(run) != :carry_on) {
    :stopped
  } else {
    :lost_device
  }
}

// Carries out the tree's instructions, and tells it what happens, until it's done.
fn supervise(edit tree: Tree<Driver, Exit>, news: Notify) -> Outcome<Driver, Exit> {
  loop {
    while Mail.take_event() is some(event) {
      match event {
        :ready(run) => tree.started(run)
        :exited(run, exit) => tree.exited(run, exit, Clock.monotonic())
        :switched_off => tree.shut_down()
      }
    }

    match tree.next(Clock.monotonic()) {
      :start(run, driver) => {
        Console.print("start {driver}")
        Mail.launch(run, driver)
      }
      :stop(run, driver) => {
        Console.print("stop {driver}")
        Mail.signal(run, :stop)
      }
      :kill(run, driver) => {
        Console.print("kill {driver}")
        Mail.signal(run, :kill)

        // The tree takes the run to be over, so its task has to end before anything else is done.
        news.wake_all()
        _ = news.wait_until(test: () => not Mail.has_task(run))
      }
      :wait(deadline) => {
        timeout = deadline.map(time => time - Clock.monotonic()) else forever
        _ = news.wait_until(timeout, () => Mail.has_event())
      }
      :done(outcome) => return outcome
    }

    news.wake_all()
  }
}

// Gives each run a task, which is canceled if the run is killed. A panic ends only that run.
// `supervise` waits for a killed task, so none may be left in the queue or ignore its cancel for
// long.
fn run_drivers(news: Notify, life: concurrent fn(Run, Driver) -> Exit) {
  limits = Limits { stop_after_cancel: 1s }
  tasks.workers(
    tasks.unlimited,
    next: () => news.wait_for_item(() => Mail.take_launch()),
    work: (take launch) => {
      (run, driver) = launch
      exit = tasks.cancel_when(
        () => tasks.isolated(limits, () => life(run, driver)) catch _ { Exit.crashed },
        () => {
          _ = news.wait_until(test: () => Mail.signal_for(run) == :kill)
        },
      )

      // After a kill this report is late, which does no harm.
      Mail.forget(run)
      send(:exited(run, exit), news)
    },
  )
}

fn send(event: Event, news: Notify) {
  Mail.post(event)
  news.wake_all()
}

fn main() -> u8 {
  var tree = robot()
  news = Notify.new()
  outcome = with Mail = Mailbox {} {
    tasks.cancel_when(
      () => supervise(edit tree, news),
      () => {
        _ = tasks.all(
          () => run_drivers(news, (run, driver) => drive(run, driver, news)),
          () => {
            if tasks.sleep(1500ms) is :woke { send(:switched_off, news) }
          },
        )
      },
    )
  }

  :gave_up(failure) = outcome else return 0
  Log.line("gave up on {failure.worker}")
  1
}

// What the tasks tell each other. Whoever changes it wakes the others.

type Event = ready(Run) | exited(Run, Exit) | switched_off
type Signal = carry_on | stop | kill

shared port Mail = Mailbox {
  post,
  has_event,
  take_event,
  launch,
  take_launch,
  signal,
  signal_for,
  has_task,
  forget,
  is_first_lidar,
}

type Mailbox {
  events: Deque<Event> = Deque(),
  launches: Deque<(Run, Driver)> = Deque(),

  // The latest signal for each run whose task hasn't ended.
  signals: Map<Run, Signal> = Map(),
  has_lidar_run: Bool = false,
}

fn Mailbox.post(edit self, event: Event) { @events.push_back(event) }
fn Mailbox.has_event(self) -> Bool { not @events.is_empty() }
fn Mailbox.take_event(edit self) -> Event? { @events.pop_front() }

fn Mailbox.launch(edit self, run: Run, driver: Driver) {
  @launches.push_back((run, driver))
  @signals[run] = :carry_on
}

fn Mailbox.take_launch(edit self) -> (Run, Driver)? { @launches.pop_front() }

fn Mailbox.signal(edit self, run: Run, signal: Signal) {
  if @has_task(run) { @signals[run] = signal }
}

fn Mailbox.has_task(self, run: Run) -> Bool { @signals.has(run) }
fn Mailbox.signal_for(self, run: Run) -> Signal? { @signals.get(run) }
fn Mailbox.forget(edit self, run: Run) { _ = @signals.swap_remove(run) }
fn Mailbox.is_first_lidar(edit self) -> Bool { not replace(edit @has_lidar_run, true) }
