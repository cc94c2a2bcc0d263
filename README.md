# supervision
This Stet package decides when to start, stop and restart a tree of workers, in the manner of Erlang's supervisors. A server can keep its connection handlers alive with it, and a robot can recover sensor drivers that depend on each other. It runs nothing and reads no clock, so a worker can be a task, a process or a device. You report what happens, and it tells you what to do next.

## How a tree works
A *supervisor* has a list of children, each of which is a *worker* or another supervisor. The top supervisor is the *root*, and any other, with all that's below it, is a *subtree*.

- A worker's *run* lasts from one start until it exits or is killed. A supervisor's *life* lasts from one start until it has stopped.
- A worker is *ready* when you report that it can be used, and a supervisor is ready when its children are. Children start in the order that you added them, each once those before it are ready.
- A supervisor stops one child at a time, last to first, so a child may have to wait for its *turn*. It's *due to stop* from when it, or a supervisor above it, begins to wait. A worker that doesn't exit in time is killed.
- A worker *fails* when it exits unasked in a way that deserves a restart, or is too slow to become ready. Its supervisor then restarts it.
- If failures come too quickly, the supervisor *gives up*. It stops its children, and then it has failed in its parent's eyes. If the root gives up, the tree ends.

## Driving a tree
Add the package with `stet add PATH_TO_THIS_FOLDER local/supervision`. Worker descriptions and exit reasons are your own types. This program starts logger, bus and lidar, and then stops them in reverse:

```stet
import local/supervision { Policy, Tree }

fn is_failure(exit_code: Int) -> Bool { exit_code != 0 }

fn main() {
  // Here a worker is described by its name, and an exit by its code.
  var tree = Tree<Text, Int>.new(Policy { strategy: :one_for_one }, is_failure)
  tree.add_worker(tree.root(), "logger")
  sensors = tree.add_supervisor(tree.root(), Policy { strategy: :rest_for_one })
  tree.add_worker(sensors, "bus", start_timeout: 2s)
  tree.add_worker(sensors, "lidar", restart: :on_failure, stop_timeout: 1s)

  loop {
    match tree.next(Clock.monotonic()) {
      :start(run, name) => {
        Console.print("start {name}")
        tree.started(run)  // Report this once the worker is ready.
      }
      :stop(run, name) => {
        Console.print("stop {name}")
        tree.exited(run, 0, Clock.monotonic())  // Report every exit, asked for or not.
      }
      :kill(_, name) => Console.print("kill {name}")
      // A real program waits here for news from a worker, or until the deadline if there is one.
      :wait(_deadline) => tree.shut_down()
      :done(_outcome) => break
    }
  }
}
```

Each call of `next` returns one instruction. Carry it out and ask again, until you get `:wait` or `:done`. Then ask again after any report or change, and at the deadline that `:wait` gave. If a worker can't be started, report that it exited. Finish a `:kill` before you go on, since the next instruction may start the same worker. After `shut_down`, or once the root has given up, `:done` says why the tree ended.

[demo/main.stet](demo/main.stet) is a whole program with real tasks and waits. You can build it with `stet build demo/main.stet -o tmp/demo`.

A supervisor's `Policy` has these settings:
- `strategy` names the siblings that are restarted with a child. `:one_for_one` (the default) names none, `:one_for_all` names them all, and `:rest_for_one` names those after it.
- `max_restarts` (3) and `window` (5s) are its *limit*. It gives up rather than make more restarts than that in any one window. Restarting a group counts once.
- `backoff` (none) makes it pause before a restart, as [below](#riding-out-an-outage).

A worker has these:
- `restart` is `:always` (the default) to restart it after any exit, `:on_failure` for just the exits that `is_failure` picks, or `:no`. A worker that isn't restarted leaves the tree for good, and its siblings carry on.
- `stop_timeout` (5s) and `start_timeout` (`forever`) say how long it may take to exit, and to become ready.

While the tree runs, you can add children, and `remove_worker` or `remove_supervisor` stops a child and forgets it. `restart_worker` makes a *request* to stop a worker and start it afresh, along with the siblings that the strategy names. Neither is a failure. Under one-for-one, these children take their turns in the order that you asked, or last to first if you didn't call `next` in between.

[supervision.stet](supervision.stet) describes every call, including those that ask how a child stands, and [NOTES.md](NOTES.md) has the finer rules. Large trees are fine, since a restart among 200,000 workers takes about a microsecond.

## Riding out an outage
Restarts that come at once use up a limit in milliseconds. This policy keeps trying a connection whose database is down for a minute:

```stet
import local/supervision { Backoff, Policy }

const patient = Policy {
  max_restarts: 10,
  window: 5s,
  backoff: Backoff { first_pause: 100ms, longest_pause: 10s, steady_time: 30s, longest_streak: 15 },
}
```

Each child has a *streak* of its own failures. It waits `first_pause` after the first, and twice as long after each further one, up to `longest_pause`. The streak is over after a *steady* run or life, which is one that became ready and lasted at least `steady_time` from its start. Here a connection that fails at once is tried again after 0.1, 0.3, 0.7, 1.5, 3.1, 6.3 and 12.7 s, and then every 10 s. `:wait` gives the end of a pause as its deadline, so your loop needn't change.

The limit still applies, and a restart counts from the failure until one `window` after the new start.
- **The first pauses are short, so leave room for them.** Here six restarts count at once. With the default limit of 3, the supervisor would give up after 0.7 s.
- **Children share the limit.** If an outage fails 50 such connections under a one-for-one supervisor, it needs a limit of 50 × 6.
- **Long pauses can keep a hopeless child under the limit for ever.** A failure that would go past `longest_streak` (none by default) makes the supervisor give up. Here that's the 16th, after 92.7 s.

### Ending a hopeless child in a subtree
A supervisor that gives up is restarted by its parent, and its children then begin with no streaks. So the parent needs a `longest_streak` too, and **a `steady_time` that's longer than the subtree can take to give up.** Time spent pausing or stopping counts toward a steady life, so a parent with `patient` could restart the subtree for ever.

The child has one run more than the subtree's `longest_streak`. For each run, allow the subtree's `steady_time`, or the longest that the child can go without becoming ready if that's longer. A `start_timeout` bounds that. Then add the subtree's `longest_pause`, and the time that it takes to start and to stop the child's siblings.

For `patient` that's 16 × 40 s, or under 11 minutes, plus what slow starts and siblings add. An hour leaves about three minutes a run for those, so give this to the parent:

```stet
import local/supervision { Backoff, Policy }

const above_patient = Policy {
  max_restarts: 10,
  window: 5s,
  backoff: Backoff { first_pause: 100ms, longest_pause: 10s, steady_time: 1h, longest_streak: 15 },
}
```

If that's the root, a worker that fails at once ends the tree after 256 starts, in about 26 minutes. Otherwise each supervisor further up needs the same again, worked out from the one below it. A `steady_time` of `forever` is always long enough, but then failures add up however far apart they are.

## What can surprise you
- **A request can hide a failure.** If it restarts a sibling subtree that's in the middle of giving up, that subtree begins a new life, and its parent never counts the failure.
- **A second request can be ignored.** That happens if the first, for another worker, has already made this one due to stop. If it's an `:on_failure` worker and exits cleanly before its turn, it's then lost for good.
- **Requests made together can stop every worker before any is back.** For a rolling restart, ask for one at a time, and wait until each is ready again.
- **A sibling with no stop timeout can block a restart.** If it's asked to stop and never exits, no other child of its supervisor gets a turn.
- **A shutdown can overlap a subtree's own stop.** If the subtree has already asked a worker to stop, the shutdown asks a later worker outside it without waiting.
- **A sibling can come back more often than the limit.** Only the failed child's start is counted, so if that child takes longer than a window to be ready, those after it can start once more in a window than the limit allows.
- **A `:no` worker that never becomes ready lets later ones start.** Once it has exited or been killed it just leaves, so it can't serve as a step that has to succeed.
- **A rebuilt tree takes an old tree's reports as its own.** Every tree numbers its ids and runs in the same way, so drop the old tree's late reports yourself.
- **The demo doesn't stop its drivers on Ctrl-C or SIGTERM,** and it can't kill a driver that spins in a loop with no wait.

## What's proved
The proofs say what a tree never does. These hold of the whole tree, however deeply it's nested:
- When a worker is asked to stop, no later worker is alive below the supervisor that's stopping it. The exceptions are a child that you removed, and a worker that you restart under one-for-one.
- A run is asked to stop just once, and is never killed before its time to stop or to become ready is up. Once a deadline that applies has passed, `next` only says `:kill`. It never says to wait past such a deadline or the end of a pause, or for a time that has passed.
- When a child that isn't due to stop fails, its supervisor grants it a restart, with the right pause, if the limit and the longest streak allow one. Otherwise it gives up.
- A request makes just the worker and the siblings that the strategy names due to stop, and the worker keeps its id and place unless you remove it. Neither the call that makes a request, nor one that ends the run of a worker that's due to stop, counts as a failure.
- No worker is started while it's running, below a supervisor that has to stop, or once the tree is shutting down. A tree is only `:done`, and a supervisor only begins a new life, when no worker below it is alive.
- A report about a run that's over changes nothing. Nor does a report that a run is ready, once a request to restart it has been taken up.

These hold of each supervisor by itself:
- It asks one child at a time to stop, in the order of their turns.
- It starts its children first to last, each once those before it are ready, except that a ready one-for-one supervisor doesn't wait for that. It only becomes ready when its children are, apart from those that you removed. Under one-for-one, children added during its life never delay that.
- A restart stops just the siblings that the strategy names. A paused child doesn't start before its pause is over, unless the supervisor begins a new life, and no pause delays a stop.
- It never makes more restarts in one window than its limit, and a new life has a fresh count.

The claims at the top of each function say all this exactly. Here they're proved for the demo's types of worker and reason, or for Int.

### If your program has claims
They can rely on the tree's. But once a program has any claim, even one that has nothing to do with the tree, Stet proves most of the package's again, for your types. **That takes about a minute on four cores.** You wait the first time that you prove or release on a machine, and again when the package or those types change. Otherwise it takes seconds, and a program with no claims doesn't wait. While you work, `stet prove NAME` proves just one function of yours, with no such wait.

If you change the package's code or claims, run [slow/own_claims.sh](slow/own_claims.sh), since a proof can pass here and fail in a program that imports it.

## What's only tested
- A tree makes progress. It doesn't wait when it has something to do, a worker that you restart does start again, and every call and every shutdown comes to an end.
- Workers start in order across supervisors, and children that are restarted together have all stopped before the first starts again.
- Nothing is stopped, removed, excused from the stop order or counted against a limit without cause.
- Restarts are dated by the right times, streaks and steady runs are recorded rightly, and pauses are dropped just when they should be.
- Each instruction carries the right description, and the statuses, the pauses that you're told of and the failure in `:done` are right.
- The advice above rides out an outage, and ends a hopeless child.

Besides examples, random trees are run through random events and compared with a plain model. A watcher that knows only what a caller knows also checks each run for harm. A few lookups of the tree's own ids, and that a supervisor which ends unasked has a failure to report, are checked at run time, and would panic if the package had a bug.
