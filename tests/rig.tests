// Drives a tree of named workers as a caller would, and writes down its instructions.

import supervision { Backoff, Pause, Policy, Restart, Run, SupervisorId, Tree }
import ../helpers { at }

pub type Exit = clean | crash

pub fn is_crash(exit: Exit) -> Bool { exit == :crash }

pub const backoff = Backoff { first_pause: 100ms, longest_pause: 400ms, steady_time: 1s }

pub data Rig {
  tree: Tree<Text, Exit>,
  elapsed: Duration = 0s,

  // Each worker's latest run.
  runs: Map<Text, Run> = Map(),

  // These workers ignore their instructions. The others obey at once.
  slow: List<Text> = [],

  // These crash as soon as they're started, without becoming ready.
  broken: List<Text> = [],

  // These report that they're ready, or that they have crashed, this long after each start.
  ready_after: Map<Text, Duration> = Map(),
  crash_after: Map<Text, Duration> = Map(),

  // Their reports that are still to come, and the tree's latest deadline.
  reports: List<Report> = [],
  deadline: Duration? = none,
}

pub data Report { due: Duration, run: Run, is_crash: Bool }

// Returns a rig whose root has these workers, with the package's defaults. Nothing has started yet.
pub fn Rig.new(names: [Str], policy: Policy = Policy {}) -> Rig {
  var tree = Tree<Text, Exit>.new(policy, is_crash)
  for name in names { tree.add_worker(tree.root(), name) }
  Rig { tree }
}

// Returns a tree that started at 0s, and has run until 1s. Its workers have 500ms to stop, and
// always restart unless they're listed in restarts.
pub fn running(
  names: [Str],
  policy: Policy = Policy {},
  restarts: [(Str, Restart)] = [],
  start_timeout: Duration = forever,
) -> Rig {
  var rig = Rig([], policy)
  for name in names {
    restart = restarts.first_where(entry => entry.0 == name)?.1 else :always
    rig.tree.add_worker(rig.tree.root(), name, restart, stop_timeout: 500ms, start_timeout)
  }

  _ = rig.settle()
  _ = rig.wait(1s)
  rig
}

// Gives the root a subtree, with these workers this many supervisors down. Returns their parent.
pub fn Rig.add_subtree(
  edit self,
  names: [Str],
  policy: Policy = Policy {},
  depth: Int = 1,
  stop_timeout: Duration = 5s,
) -> ignorable SupervisorId {
  var parent = @tree.root()
  for _ in 0..depth { parent = @tree.add_supervisor(parent, policy) }
  for name in names { @tree.add_worker(parent, name, stop_timeout: stop_timeout) }
  parent
}

// Follows instructions until there are none, and lists them. A deadline is given as elapsed time.
pub fn Rig.settle(edit self) -> Text {
  var log = List<Text>()
  loop {
    match @tree.next(at(@elapsed)) {
      :start(run, name) => {
        log.push("start {name}")
        @start(run, name)
      }
      :stop(run, name) => {
        log.push("stop {name}")
        if not @slow.has(name) { @tree.exited(run, :clean, at(@elapsed)) }
      }
      :kill(_, name) => log.push("kill {name}")
      :wait(deadline) => {
        @deadline = deadline.map(time => time - at(0s))
        if @deadline is some(time) { log.push("until {time}") }
        break
      }
      :done(outcome) => {
        log.push(match outcome {
          :shut_down => "done"
          :gave_up(failure) => match failure.cause {
            :exited(exit) => "gave up on {failure.worker}: {exit}"
            :timed_out => "gave up on {failure.worker}: timed out"
          }
        })

        break
      }
    }
  }

  log.join(", ")
}

fn Rig.start(edit self, run: Run, name: Str) {
  @runs[name] = run
  if @broken.has(name) { @tree.exited(run, :crash, at(@elapsed)) }
  if @ready_after.get(name) is some(delay) {
    @reports.push(Report { due: @elapsed + delay, run, is_crash: false })
  } else if not @slow.has(name) {
    @tree.started(run)
  }

  if @crash_after.get(name) is some(delay) {
    @reports.push(Report { due: @elapsed + delay, run, is_crash: true })
  }
}

pub fn Rig.run(self, name: Str) -> Run { @runs.get(name) else panic("{name} never started") }

pub fn Rig.pause(self, name: Str) -> Pause? { @tree.worker_pause(@run(name).worker) }

// Moves the clock on, makes the reports that have come due, and follows instructions.
pub fn Rig.wait(edit self, time: Duration) -> Text {
  @elapsed += time
  now = @elapsed
  for report in @reports.filter(pending => pending.due <= now) {
    if report.is_crash {
      @tree.exited(report.run, :crash, at(now))
    } else {
      @tree.started(report.run)
    }
  }

  @reports.retain(report => report.due > now)
  @settle()
}

// Waits until this long after the test's clock began.
pub fn Rig.wait_until(edit self, elapsed: Duration) -> Text { @wait(elapsed - @elapsed) }

// Waits for the next report or deadline.
pub fn Rig.wait_for_news(edit self) -> Text {
  times = [@deadline, @reports.map(report => report.due).min()].filter_map(time => time)
  @wait_until(times.min() else panic("there's nothing to wait for"))
}

pub fn Rig.ready(edit self, name: Str) -> Text {
  @tree.started(@run(name))
  @settle()
}

pub fn Rig.exit(edit self, name: Str, exit: Exit = :clean) -> Text {
  @tree.exited(@run(name), exit, at(@elapsed))
  @settle()
}

pub fn Rig.crash(edit self, name: Str) -> Text { @exit(name, :crash) }

pub fn Rig.restart(edit self, name: Str) -> Text {
  @tree.restart_worker(@run(name).worker)
  @settle()
}

// Removes these workers together, without asking what to do in between.
pub fn Rig.remove(edit self, names: [Str]) -> Text {
  for name in names { @tree.remove_worker(@run(name).worker) }
  @settle()
}

pub fn Rig.shut_down(edit self) -> Text {
  @tree.shut_down()
  @settle()
}
