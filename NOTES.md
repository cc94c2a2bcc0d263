# Notes

## Open questions
None.

## Rules that must always hold
1. My workers are stopped last to first, and none is asked until the one before has exited or been killed. Later siblings only carry on past a child that I remove, or a worker that I restart under one-for-one. A one-for-one supervisor that isn't stopping takes those as rule 14 says.
2. A worker that's asked to stop gets all of its time, and is killed when that's up.
3. A supervisor never restarts after failures more often than its limit allows. It stops its children and fails upward instead, and has a fresh count if it's restarted.
4. A late or repeated report about an earlier run changes nothing.
5. Nothing starts once the tree is shutting down.
6. A failure restarts just the workers that the strategy names, and no worker runs twice at once.
7. A failed child never starts before its pause is over, unless its supervisor has begun a new life.
8. I'm never told to wait past the end of a pause that's still ahead, or for a time that has passed.
9. A pause never delays a stop, a kill or a shutdown, and never lets a supervisor exceed its limit.
10. A restart that I ask for never makes a supervisor give up, and leaves as much room under its limit as there was before. But where it delays a failed sibling's start, the limit wins: that restart counts until one window after it's really made, so a later failure can find the limit used up.
11. A worker that I restart keeps its id, its description and its place in the start order.
12. A restart that I ask for stops only that worker and the siblings that the strategy names, with all that's below them.
13. A program that uses a tree can prove claims of its own, and be released.
14. Under a one-for-one supervisor that isn't stopping, a child that I remove or restart never loses its turn to stop to a sibling that I only asked about later, after asking what to do.
15. Children added during a one-for-one supervisor's life never delay its becoming ready.

## Other rules
- The start order is the order in which children were added. A restart doesn't change it, and so doesn't change the stop order.
- A kill ends the run. The next worker is asked without waiting for a report.
- "One at a time" holds for each supervisor. If a subtree has asked a worker to stop for a restart of its own, a shutdown doesn't wait for that before it asks a later worker. The subtree asks no more until its turn.
- Children start first to last, each once those before it are ready. A supervisor becomes ready when its children are, and so not while one is being stopped for a restart. Under one-for-all and rest-for-one, that's all of them, whenever they were added.
- A one-for-one supervisor becomes ready once the children that it had when its life began are ready, or have left. Children added since then wait until it's ready. In its next life they count like any others, even if they never started.
- The root's life begins when I first ask what to do, and a subtree's when its parent starts it.
- A subtree stays ready once it has been. Its parent goes on starting later children while the subtree's own children pause or restart, or are stopped after it gives up.
- After a one-for-one supervisor has become ready, its children are restarted and added without waiting for each other.
- A restart counts from the failure, through any pause or wait for a sibling, until exactly one window after the failed child's new start. Its siblings' starts aren't dated. So if the failed child takes longer than a window to be ready, those after it may come back once more in a window than the limit.
- If a failed child is removed before it starts again, its restart only counts if that has siblings to stop. It's then dated from when they have all stopped, or from the first `next` after the removal if that's later.
- A worker that exits before it's ready is treated like any other that exits. One that's killed for being slow to start has failed.
- An exit doesn't count against the limit if the worker was going to be stopped anyway.
- An `:on_failure` worker that's asked to stop for a sibling's restart comes back, whatever its exit reason. A `:no` worker doesn't.
- A restarted supervisor starts the children that it still has, including those added while it ran. Those that have left stay gone.
- A subtree that's waiting for its turn to stop starts and stops nothing. Its deadlines to stop still apply, but not its deadlines to start.
- A supervisor has no deadline of its own. It takes as long to stop as its children do.
- A timeout runs from the `next` call that gave the instruction. One of `forever` (about 31 years) or more sets no deadline. With a stop timeout of 0s, the worker is asked and then killed at once.
- A report that arrives after a deadline, but before `next` has said `:kill`, is accepted.
- Under one-for-one, children that I remove or restart take their turns to stop in the order that I asked. Those that I ask about together, with no call of `next` in between, go last to first. Any call parts them, whatever it answers. Asking about the same child again doesn't move it, even to remove one that I had asked to restart. Once the supervisor itself has to stop, all that it hasn't yet asked go last to first.
- A supervisor stops its removed children one at a time, like any others. A shutdown lets a removal that's under way finish before that supervisor's later children are asked. Removing the root shuts the tree down.
- For a supervisor's count, a time that's earlier than one it has already counted is taken as that later time.

## Rules of a backoff
- Each child, worker or supervisor, has a streak, which begins at 0. Each failure of its own that earns a restart adds one. Being stopped for a sibling adds nothing.
- When a run ends, for whatever cause, the streak first goes back to 0 if that run had become ready and was started at least the steady time before. A supervisor's life is its run, and its time spent pausing or stopping counts toward a steady one. A worker that's asked to stop before it's ready doesn't become ready, whatever is reported afterward.
- At a streak of 1 the child waits the first pause, and each further failure doubles that. No pause exceeds the longest, not even the first. A pause may be 0s, and one of `forever` or more still has an end and a deadline.
- A pause runs from the time reported with the exit, or that of the call which kills a slow starter or finds that a subtree has finished giving up. The child may start exactly when it ends. Once `next` has found a pause to be over, an earlier time doesn't bring it back.
- Siblings that the strategy names are stopped at once. Under one-for-all, no child starts until the pause is over. Under rest-for-one, and under a one-for-one supervisor that isn't ready yet, the later children wait. Under a ready one-for-one supervisor, no other child waits. A sibling's failure leaves a pause as it is.
- A failure that would take a streak past the longest streak makes the supervisor give up, as at its limit. A restarted supervisor's children have no streaks or pauses, though its own streak goes on.
- Removing a child ends its pause, and frees the siblings that waited for it. Once a supervisor has to stop, or one above it does, its children's pauses are dropped, even while it awaits its turn.
- `:wait` gives the earliest of the workers' deadlines and the ends of pauses that are still ahead, even if that pause's child will then have to wait for a sibling.
- From a child's failure until it starts again or its pause is dropped, I can ask for its streak and when its pause ends, which may be in the past. Otherwise, or without a backoff, the answer is none.

## Rules of a restart that I ask for
- The worker is stopped in its turn. It waits for a sibling that's already being stopped, for the later siblings that are restarted with it, and for any others whose turns come first. So restarting b of a, b and c under one-for-all stops c, b and a.
- The worker is asked to stop with its usual timeout, even if it isn't ready. It starts as a new run once it has exited or been killed. The siblings that the strategy names are treated as they are when it fails.
- It comes back whatever its exit reason, even if it's an `:on_failure` worker that exits cleanly before it has been asked. Removing it or shutting down still ends it for good.
- The request does nothing, and isn't remembered, if the worker has left, has no run, is set never to restart, or is already due to stop. It's due to stop if it, or a supervisor above it, is stopping or awaits its turn to.
- It isn't a failure, so it adds nothing to a streak and begins no pause. A steady run still ends a streak, and a sibling's pause stays as it is. A failure of the new run is like any other.
- From the request on, the worker isn't ready, and a report that its old run is ready changes nothing, even if I've removed it since. So a one-for-one supervisor that isn't ready yet starts no later child, and doesn't become ready, until the new run is ready or the worker is removed.
- A sibling supervisor that's restarted with it begins a new life, with a fresh count. If that sibling was in the middle of giving up, its end no longer counts as a failure.
