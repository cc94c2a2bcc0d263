# supervision
A Stet package that decides when to start, stop and restart a tree of workers, in the manner of Erlang's supervisors. It runs nothing and reads no clock, so a worker can be a task, a process or a device. You report starts, exits and the time, and it tells you what to do next. Worker descriptions and exit reasons are your own types.

Add it with `stet add PATH_TO_THIS_FOLDER local/supervision`.

```stet
import local/supervision { Policy, Tree }

fn is_failure(exit_code: Int) -> Bool { exit_code != 0 }

fn main() {
  // Here a worker is described by its name, and an exit by its code.
  var tree = Tree<Text, Int>.new(Policy { strategy: :one_for_one }, is_failure)
  tree.add_worker(tree.root(), "logger")
  sensors = tree.add_supervisor(tree.root(), Policy { strategy: :rest_for_one })
  tree.add_worker(sensors, "bus", start_timeout: 2s)
  tree.add_worker(sensors, "lidar", restart: :on_failure, stop_timeout: 1s)

  loop {
    match tree.next(Clock.monotonic()) {
      :start(run, name) => {
        Console.print("start {name}")
        tree.started(run)  // Report this once the worker is ready.
      }
      :stop(run, name) => {
        Console.print("stop {name}")
        tree.exited(run, 0, Clock.monotonic())  // Report every exit, asked for or not.
      }
      :kill(_, name) => Console.print("kill {name}")
      // A real program waits here for news from a worker, or until the deadline if there is one.
      :wait(_deadline) => tree.shut_down()
      :done(_outcome) => break
    }
  }
}
```

That starts logger, bus and lidar, and stops them in reverse. [demo/main.stet](demo/main.stet) is a whole program to start from, with real tasks, waits, a restart and a kill. Build it with `stet build demo/main.stet -o tmp/demo`.

## Using it
| Call | What it does |
|-|-|
| `Tree.new(policy, is_failure)` | Makes a tree with just its `root()` supervisor. |
| `add_worker(parent, worker, …)`, `add_supervisor(parent, policy)` | Adds a last child, before the tree starts or while it runs. It fails if the tree is shutting down or the parent has been removed. |
| `remove_worker(id)`, `remove_supervisor(id)` | Stops a child gracefully and forgets it. Its siblings carry on. |
| `restart_worker(id)` | Stops a worker gracefully and starts it afresh, with the same id and place, along with the siblings that the strategy names. It isn't a failure, so it uses none of the limit and begins no pause. It does nothing if the worker has left, has no run, is already due to stop, or has `restart: :no`. |
| `next(now)` | Returns one instruction. Carry it out and ask again, until you get `:wait` or `:done`. Ask again after any report or change, and at the deadline. |
| `started(run)`, `exited(run, reason, now)` | Reports on a run, which is one life of a worker. If a worker can't be started, report that it exited. |
| `shut_down()` | Begins to stop everything. `:done` then says whether you shut the tree down, or which failure made its root give up first. |
| `worker_status(id)`, `supervisor_status(id)`, `is_current(run)`, `is_shutting_down()` | Say how things stand. |
| `worker_pause(id)`, `supervisor_pause(id)` | Give a failed child's `streak` and the time that its pause `ends_at`, until it starts again. They give none at other times, without a backoff, or once a supervisor above has to stop. |

A supervisor's `Policy` has:
- `strategy`. When a child fails, `:one_for_one` (the default) restarts just that child, `:one_for_all` restarts them all, and `:rest_for_one` restarts it and those after it.
- `max_restarts` (3) and `window` (5s). Rather than exceed that, the supervisor stops its children and fails upward. Restarting a group counts once, and a restart that you ask for doesn't count.
- `backoff` (none). With one, it pauses before a restart, as [below](#riding-out-an-outage). Without one, it restarts at once.

A worker has:
- `restart`. `:always` (the default) restarts it after any exit, `:on_failure` after those that `is_failure` picks, and `:no` never. A worker that isn't restarted leaves the tree for good, and its exit doesn't affect its siblings. `:no` suits a connection handler that can't be run again.
- `stop_timeout` (5s) and `start_timeout` (`forever`). It's killed if it takes longer to exit, or to become ready.

Children start first to last, each once those before it are ready, and then their supervisor is ready too. A one-for-one supervisor only waits for the children that it had when its life began, which for the root is at the first `next`. Those added since wait until it's ready, and then start without waiting for each other. So a busy pool recovers from a restart, however fast its handlers come.

A child that you remove or restart is stopped in its turn, since a supervisor stops one child at a time. So it waits for a sibling that's already being stopped, and for any whose turns come first:
- Under one-for-one, children take their turns in the order that you asked. Those that you ask about together, with no `next` in between, go last to first. Asking about a child again doesn't move it.
- Under the other strategies, and once the supervisor itself has to stop, they go last to first. That includes the siblings that are restarted with a worker. A `:no` sibling doesn't come back, just as after a failure.

A `:kill` ends the run, and the next instruction may start the same worker again, so finish the kill first. Ids and runs only mean something to the tree that made them.

Starting or stopping a child takes time in proportion to its depth, and to the logarithm of the tree's size. One call may do that for many supervisors, or mark a whole group to be stopped. With 200,000 workers under one supervisor, a restart takes about a microsecond, and under two if they all pause at once. If all of those pauses end or are dropped together, one call deals with them, in about 50 ms. A chain of 1,000 supervisors starts in about 15 ms, and that grows with the square of its length. [NOTES.md](NOTES.md) has the finer rules.

## Riding out an outage
Restarts that come at once use up a limit in milliseconds. This policy keeps trying a connection whose database is down for a minute:

```stet
import local/supervision { Backoff, Policy }

const patient = Policy {
  max_restarts: 10,
  window: 5s,
  backoff: Backoff { first_pause: 100ms, longest_pause: 10s, steady_time: 30s, longest_streak: 15 },
}
```

Each child, worker or supervisor, has a *streak* of its own failures. It waits `first_pause` after the first, and twice as long after each further one, up to `longest_pause`. The streak is over when a run ends that had become ready, and was started at least `steady_time` before. So a connection that fails at once is tried again after 0.1, 0.3, 0.7, 1.5, 3.1, 6.3 and 12.7 s, and then every 10 s. After a minute's outage it's back at 62.7 s.

`:wait` gives the end of a pause as its deadline, so your loop needn't change. Siblings that the strategy names are stopped at once, and wait for the pause. So do the later children of a one-for-one supervisor that isn't ready yet. A pause never holds up a stop, a kill or a shutdown.

The limit still applies, and a restart counts from the failure, all through the pause, until one `window` after the new start.
- **The first pauses are short, so leave room for them.** Here six restarts count at once. With the default limit of 3, the supervisor would give up after 0.7 s.
- **Children share the limit.** Each that's pausing takes up one restart, however long its pause. If an outage fails 50 such connections under a one-for-one supervisor, it needs a limit of 50 × 6.
- **Long pauses can keep a hopeless child under the limit for ever.** `longest_streak` (none by default) ends that: a failure that would go past it makes the supervisor give up, as at its limit. Here that's the 16th, after 92.7 s.

### Ending a hopeless child in a subtree
A supervisor that gives up is restarted by its parent, and its children then begin with no streaks. So the parent needs a `longest_streak` too, and **a `steady_time` that's longer than the subtree can take to give up.** A supervisor's time spent pausing or stopping counts toward a steady life. If its parent had `patient` too, a subtree that had become ready would be steady after those 92.7 s of pauses, and would be restarted for ever.

The child has one run more than the subtree's `longest_streak`. For each of those, allow:
- the subtree's `steady_time`, or the child's `start_timeout` if that's longer. If the child has none, allow the longest that it can go without becoming ready.
- the subtree's `longest_pause`.
- the time that it takes to start and to stop the child's siblings.

For `patient` that's 16 × 40 s, or under 11 minutes, plus what slow starts and siblings add. An hour leaves about three minutes a run for those, so give this to the parent:

```stet
import local/supervision { Backoff, Policy }

const above_patient = Policy {
  max_restarts: 10,
  window: 5s,
  backoff: Backoff { first_pause: 100ms, longest_pause: 10s, steady_time: 1h, longest_streak: 15 },
}
```

If that's the root, a worker that fails at once ends the tree after 256 starts, in about 26 minutes. Otherwise each supervisor further up needs the same again, worked out from the one below it. A `steady_time` of `forever` is always long enough, but then failures add up however far apart they are.

## What's proved
These say what a tree never does. That it goes on to start or stop anything at all is only tested.

Of the whole tree, however deeply it's nested:
- **Stop order.** When a worker is asked to stop, no later worker of its supervisor is alive. If it's stopped because of a restart, a giving up or a shutdown higher in the tree, no later worker below that higher supervisor is alive either. The two exceptions are a child that you removed and a worker that you restart under one-for-one, whose later siblings carry on.
- **Deadlines.** A run is asked to stop just once, and its deadline is then exactly its `stop_timeout` away, and never moves. The same goes for `start_timeout`, until the worker is ready or has to stop. No worker is killed before its deadline, or while it's ready and hasn't been asked to stop. `:wait` never goes past a deadline, and once one has passed, `next` says nothing but `:kill` for as long as it applies.
- **Failures.** If a worker that's meant to run exits in a way that deserves a restart or is too slow to start, or a supervisor that's meant to run ends, its supervisor grants it a restart if its limit and its longest streak allow one, and otherwise begins to stop. If that's the root, the tree is shutting down.
- **Pauses.** Under a backoff, such a restart adds one to the child's streak, and pauses it from the time of that call for the length that the streak calls for. `:wait` never goes past the end of a pause that's under way, and is never for a time that has passed.
- **Restarts that you ask for.** `restart_worker` makes just the worker, and the siblings that the strategy names, due to stop. A request that's ignored changes nothing. Once one is taken up, a report that the old run is ready changes nothing either. However the worker's run then ends, it keeps its id and place, unless you've removed it.
- **A stop isn't a failure.** When you ask for a restart, or a worker that's due to stop exits or is killed, that call makes no supervisor give up, uses none of a limit, adds to no streak and begins no pause. That says nothing of later calls. If your request delays a sibling that had failed, that sibling's restart counts for longer, so a later failure can find the limit used up.
- **A fresh count.** A supervisor only begins a new life after it has stopped, when no worker below it is alive.
- **Starts.** No worker is started while it's running, or below a supervisor that has to stop.
- **Shutdown.** Once `is_shutting_down()` is true, as it is after `shut_down()`, it stays so, and the tree never says `:start` again. It only says `:done` after that, and with no worker alive.
- **Reports.** A run only ends when it's reported to have exited or is killed. It's never current again, and a report about a run that isn't current changes nothing.

Of each supervisor by itself:
- It asks one child at a time to stop. Under one-for-one, until it's stopping itself, that's the one that you asked to remove or restart earliest, or the last of those that you asked about with no `next` in between. So no later request overtakes it. Otherwise it's the last of those that it has to stop. When it's stopping itself, no later child is alive, and it ends only after them all.
- It starts its children first to last, each once those before it have been reported ready and aren't being restarted at your request. A one-for-one supervisor that has become ready doesn't wait for that, or for a child that's paused.
- It only becomes ready when all of its children are, apart from those that you removed. Under one-for-one, that also leaves out those added since its life began. They don't start until it's ready, and never delay that: once the others are ready or have left, the next thing that it does is to become ready.
- A restart stops just the siblings that the strategy names.
- A paused child doesn't start until `next` is given a time at which its pause is over, or the supervisor begins a new life. Under one-for-all, nor does any other. The end of a pause never moves, and no pause keeps the supervisor from asking a child to stop. Without a backoff, no child is paused.
- It never makes more restarts in one window than its limit. Only a restart after a failure counts, and it's dated when the failed child starts again. If that child leaves first, but siblings had to stop for it, it's still counted, before any more children start.
- A failure makes it give up exactly when the restarts in the window, with those still to be made, have reached the limit, or the failure would take a streak past the longest. A new life has a fresh count, and no streaks or pauses.

The claims are at the top of each function, and those about the whole tree are in [supervision.stet](supervision.stet). Here they're checked for the demo's types of worker and reason, or for Int. The tree only copies such values, and passes reasons to `is_failure`.

### If your program has claims
They can rely on the tree's. But once a program has any claim, even one that has nothing to do with the tree, Stet proves most of the package's again, for your types. **That takes about a minute on four cores,** or nearly four minutes of processor time. You wait the first time that you prove or release on a machine, and again when the package or those types change. Otherwise the result comes from Stet's cache, in seconds. A program with no claims doesn't wait.

The package can't spare you that without giving up its claims about every tree, which Stet proves whether you rely on them or not. While you work, `stet prove NAME` proves just one function of yours, with no such wait.

[slow/own_claims.sh](slow/own_claims.sh) proves and releases three such programs. Run it after changing the package's code or claims, since a proof can pass here and fail in an importer.

## What's only tested
- That a tree makes progress: it doesn't say `:wait` when it has something to start or stop, or a supervisor could become ready, and every call and every shutdown comes to an end.
- Start order across supervisors, since nothing proves when one tells its parent that it's ready.
- That children which are restarted together have all stopped before the first of them starts again.
- That nothing else is stopped, counted against a limit or taken out of the tree without cause, and that removal takes out just what you name. So it's also only tested that no other child is excused from the stop order as if it had been removed.
- That a worker which you restart does start again, and that a subtree which is stopped along with it isn't counted as having failed.
- That the tree gives a supervisor the right time to date a restart by, and that no worker is brought back more often than its supervisor's limit allows, whatever ended its runs, short of your asking.
- That a streak is kept from one failure to the next, and that a run's start and readiness are recorded rightly, which decides whether it was steady.
- That a pause is dropped just when a supervisor above it has to stop, and that `:wait` is no earlier than it need be.
- That a worker keeps its description through a restart, and that each instruction carries the right one.
- That the advice above ends a hopeless child.
- Which failure `:done` reports, the statuses, and what `worker_pause` and `supervisor_pause` say.

Besides examples, random trees are run through random events and compared with a plain model. A watcher that knows only what a caller does also looks at each run for harm: to the start and stop order, to turns and readiness, to deadlines and pauses, to each supervisor's limit, and in escalation. Where a caller can't tell what happened inside one call, the watcher gives the tree the benefit of the doubt.

A few lookups of the tree's own ids, and that a supervisor which ends unasked has a failure to report, are checked at run time. They would panic if the package had a bug.
