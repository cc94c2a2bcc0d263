# supervision
A Stet package that decides when to start, stop and restart a tree of workers, in the manner of Erlang's supervisors. It runs nothing and reads no clock, so a worker can be a task, a process or a device. You report starts, exits and the time, and it tells you what to do next. Worker descriptions and exit reasons are your own types.

Add it with `stet add PATH_TO_THIS_FOLDER local/supervision`.

```stet
import local/supervision { Policy, Tree }

fn is_failure(exit_code: Int) -> Bool { exit_code != 0 }

fn main() {
  // Here a worker is described by its name, and an exit by its code.
  var tree = Tree<Text, Int>.new(Policy { strategy: :one_for_one }, is_failure)
  tree.add_worker(tree.root(), "logger")
  sensors = tree.add_supervisor(tree.root(), Policy { strategy: :rest_for_one })
  tree.add_worker(sensors, "bus", start_timeout: 2s)
  tree.add_worker(sensors, "lidar", restart: :on_failure, stop_timeout: 1s)

  loop {
    match tree.next(Clock.monotonic()) {
      :start(run, name) => {
        Console.print("start {name}")
        tree.started(run)  // Report this once the worker is ready.
      }
      :stop(run, name) => {
        Console.print("stop {name}")
        tree.exited(run, 0, Clock.monotonic())  // Report every exit, asked for or not.
      }
      :kill(_, name) => Console.print("kill {name}")
      // A real program waits here for news from a worker, or until the deadline if there is one.
      :wait(_deadline) => tree.shut_down()
      :done(_outcome) => break
    }
  }
}
```

That starts logger, bus and lidar, and stops them in reverse. [demo/main.stet](demo/main.stet) is a whole program to start from, with real tasks, waits, a restart and a kill. Build it with `stet build demo/main.stet -o tmp/demo`.

## Using it
| Call | What it does |
|-|-|
| `Tree.new(policy, is_failure)` | Makes a tree with just its `root()` supervisor. |
| `add_worker(parent, worker, …)`, `add_supervisor(parent, policy)` | Adds a last child, before the tree starts or while it runs. It fails if the tree is shutting down or the parent has been removed. |
| `remove_worker(id)`, `remove_supervisor(id)` | Stops a child gracefully and forgets it. Its siblings carry on. |
| `next(now)` | Returns one instruction. Carry it out and ask again, until you get `:wait` or `:done`. Ask again after any report or change, and at the deadline. |
| `started(run)`, `exited(run, reason, now)` | Reports on a run, which is one life of a worker. If a worker can't be started, report that it exited. |
| `shut_down()` | Begins to stop everything. `:done` then says whether you shut the tree down, or which failure made its root give up first. |
| `worker_status(id)`, `supervisor_status(id)`, `is_current(run)`, `is_shutting_down()` | Say how things stand. |

A supervisor's `Policy` has:
- `strategy`. When a child fails, `:one_for_one` (the default) restarts just that child, `:one_for_all` restarts them all, and `:rest_for_one` restarts it and those after it.
- `max_restarts` (3) and `window` (5s). Rather than exceed that, the supervisor stops its children and fails upward. Restarting a group counts once.

A worker has:
- `restart`. `:always` (the default) restarts it after any exit, `:on_failure` after those that `is_failure` picks, and `:no` never. A worker that isn't restarted leaves the tree for good, and its exit doesn't affect its siblings. `:no` suits a connection handler that can't be run again.
- `stop_timeout` (5s) and `start_timeout` (`forever`). It's killed if it takes longer to exit, or to become ready.

A `:kill` ends the run, and the next instruction may start the same worker again, so finish the kill first. Ids and runs only mean something to the tree that made them.

Each decision takes time in proportion to the tree's depth, and to the logarithm of its size. With 200,000 workers under one supervisor, a restart takes about a microsecond. [NOTES.md](NOTES.md) has the finer rules.

## What's proved
Of the whole tree:
- Once `is_shutting_down()` is true, as it is after `shut_down()`, it stays so, and the tree never says `:start` again.
- A run that has exited or been killed is never current again, and a report about a run that isn't current changes nothing.

Of each supervisor by itself:
- It asks one child at a time to stop, always the last of those that it has to stop. When it's stopping itself, no later child is alive, and it ends only after them all.
- A restart stops just the siblings that the strategy names.
- Starting a child that's owed a restart is counted, and no window ever holds more of those than the limit. It gives up exactly when the restarts in the window, with those still to be made, have reached the limit. A new life has a fresh count.

The whole-tree proofs are checked for the demo's types of worker and reason, or for Int. The tree only copies such values, and passes reasons to `is_failure`.

## What's only tested
The code that joins supervisors into a tree is only tested. That covers passing failures up and stops down, shutting down when the root gives up, which exits deserve a restart, start order, deadlines, removal, and that every call and every shutdown comes to an end. Besides examples, random trees are run through random events, compared with a plain model, and watched for harm from the caller's side.

That no worker is started while it's running is checked on every start. That check and a few lookups of the tree's own ids would panic if the package had a bug.
