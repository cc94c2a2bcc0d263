# Notes

## Open questions
- **Does a restart change the "start order"?** Say a, b and c start, and a is restarted alone. We keep the order in which they were added, as Erlang does, so a shutdown still stops c, b, a. Otherwise a logger that had once crashed would be stopped before its users.
- **Must a killed worker be reported gone before the next is asked?** We read "exiting or being killed" as no. A kill ends the run, so a worker that never answers can't hold up a shutdown.
- **Is a restart dated by the failure, or by the new start?** They differ when siblings are slow to stop. We count it from the failure until one window after the failed child's new start, so the limit holds on either reading. Its siblings' starts aren't dated. So if the failed child takes longer than a window to be ready, those after it may come back once more in a window than the limit. And while an earlier sibling is still starting, the restart goes on counting, however old it is. Counting until the last sibling has started would prevent the first, but make a slow group give up sooner.
- **Does a subtree stay ready once it has been?** We say yes, as Erlang does. Its parent goes on starting later children while the subtree restarts its own workers, or stops them after giving up. The alternative is to hold those children back until it's whole again.
- **Is it "one at a time" across the whole tree?** We read it as for each supervisor. If a subtree has asked a worker to stop for a restart of its own, a shutdown doesn't wait for that before it asks a later worker. The subtree asks no more until its turn. The alternative is to wait for that worker first, which only makes the shutdown longer.

## Rules that must always hold
1. My workers are stopped last to first, and none is asked until the one before has exited or been killed.
2. A worker that's asked to stop gets all of its time, and is killed when that's up.
3. A supervisor never restarts more often than its limit allows. It stops its children and fails upward instead, and has a fresh count if it's restarted.
4. A late or repeated report about an earlier run changes nothing.
5. Nothing starts once the tree is shutting down.
6. A failure restarts just the workers that the strategy names, and no worker runs twice at once.

## Other rules
- Children start first to last, each once those before it are ready. A supervisor becomes ready when all of its children are, and so not while one is being stopped for a restart.
- After a one-for-one supervisor has become ready, its children are restarted and added without waiting for each other.
- A restart leaves the window exactly one window after the new start.
- If a failed child is removed before it starts again, its restart only counts if that has siblings to stop. It's then dated from when they have all stopped, or from the first `next` after the removal if that's later.
- A worker that exits before it's ready is treated like any other that exits. One that's killed for being slow to start has failed.
- An exit doesn't count against the limit if the worker was going to be stopped anyway.
- An `:on_failure` worker that's asked to stop for a sibling's restart comes back, whatever its exit reason. A `:no` worker doesn't.
- A restarted supervisor starts the children that it still has, including those added while it ran. Those that have left stay gone.
- A subtree that's waiting for its turn to stop starts and stops nothing. Its deadlines to stop still apply, but not its deadlines to start.
- A supervisor has no deadline of its own. It takes as long to stop as its children do.
- A timeout runs from the `next` call that gave the instruction. One of `forever` (about 31 years) or more sets no deadline. With a stop timeout of 0s, the worker is asked and then killed at once.
- A report that arrives after a deadline, but before `next` has said `:kill`, is accepted.
- A supervisor stops its removed children one at a time, like any others. A shutdown lets a removal that's under way finish before that supervisor's later children are asked. Removing the root shuts the tree down.
- For a supervisor's count, a time that's earlier than one it has already counted is taken as that later time.
