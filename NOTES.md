# Notes

## Open questions
None.

## Rules that must always hold
1. A supervisor stops its children last to first, and asks none until the one before has exited or been killed. Later siblings only carry on past a child that I remove, or a worker that I restart under one-for-one. While a one-for-one supervisor isn't stopping, those take their turns in the order that I asked, and last to first if there was no call of `next` in between. Asking about a child again doesn't move it.
2. A worker that's asked to stop gets all of its time, and is killed when that's up.
3. A supervisor never restarts after failures more often than its limit allows, with or without pauses. It stops its children and fails upward instead, and has a fresh count if it's restarted.
4. A late or repeated report about an earlier run changes nothing.
5. Nothing starts once the tree is shutting down, and no worker runs twice at once.
6. A restart, whether it's for a failure or I asked for it, stops just that child and the siblings that the strategy names, with all that's below them. A worker that's restarted keeps its id, its description and its place in the start order.
7. A failed child never starts before its pause is over, unless its supervisor has begun a new life. A pause never delays a stop, a kill or a shutdown.
8. I'm never told to wait past the end of a pause that's still ahead, or for a time that has passed.
9. A restart that I ask for never makes a supervisor give up, and leaves as much room under its limit as there was before. But where it delays a failed sibling's start, rule 3 wins: that restart counts until one window after it's really made, so a later failure can find the limit used up.
10. Children added during a one-for-one supervisor's life never delay its becoming ready.
11. A program that uses a tree can prove claims of its own, and be released.

## Other rules

### Starting
- Adding a child fails if the tree is shutting down, or its parent or a supervisor above that has been removed.
- The root's life begins when I first ask what to do, and a subtree's when its parent starts it.
- Children added during a one-for-one supervisor's life wait until it's ready. In its next life they count like any others, even if they never started. Under the other strategies it waits for all of its children, whenever they were added.
- Once a one-for-one supervisor is ready, its children are restarted and added without waiting for each other.
- A supervisor doesn't become ready while a child is being stopped for a restart. Once it has been ready it stays so, and its parent goes on starting later children while its own pause, restart or are stopped after it gives up.
- A worker isn't ready from when I ask to restart it, even if I then remove it. A report that its run is ready changes nothing after that, or after it's asked to stop. Whatever would wait for it waits until its new run is ready or it's removed.
- A restarted supervisor starts the children that it still has, including those added while it ran.

### Stopping
- A subtree that's waiting for its turn to stop starts and stops nothing. Its workers' deadlines to stop still apply, but no worker that's waiting for its turn has a deadline to start.
- A shutdown lets a stop that's under way finish before that supervisor's later children are asked. Removing the root shuts the tree down.
- A supervisor has no deadline of its own. It takes as long to stop as its children do.
- A timeout runs from the `next` call that gave the instruction. One of `forever` (about 31 years) or more sets no deadline. With a stop timeout of 0s, the worker is asked and then killed at once.
- A report that arrives after a deadline, but before `next` has said `:kill`, is accepted.

### Failures and the limit
- A worker that exits before it's ready is treated like any other that exits. One that's killed for being slow to start has failed.
- The end of a child that was due to stop isn't a failure.
- An `:on_failure` worker that's asked to stop for a sibling's restart comes back, whatever its exit reason. A `:no` worker doesn't.
- Only the failed child's new start dates a restart, however long it waited for a pause or a sibling. If that child is removed first, its restart only counts if it has siblings to stop. It's then dated from when they have all stopped, or from the first `next` after the removal if that's later.
- For a supervisor's count, a time that's earlier than one it has already counted is taken as that later time.

### Restarts that I ask for
- The request does nothing, and isn't remembered, if the worker has left, has no run, is set never to restart, or is already due to stop. It's due to stop if it, or a supervisor above it, is stopping or awaits its turn to.
- The worker is asked to stop with its usual timeout, even if it isn't ready. It comes back whatever its exit reason, even if it's an `:on_failure` worker that exits cleanly before it has been asked. Removing it or shutting down still ends it for good.
- The siblings that the strategy names are treated as they are when it fails.

### Pauses
- Only a failure of a child's own adds to its streak. A steady run ends the streak whatever ended the run, and does so before any failure is added.
- No pause exceeds the longest, not even the first. A pause may be 0s, and one of `forever` or more still has an end and a deadline.
- A pause runs from the time reported with the exit, or that of the call which kills a slow starter or finds that a subtree has finished giving up. The child may start exactly when it ends. Once `next` has found a pause to be over, an earlier time doesn't bring it back.
- Siblings that the strategy names are stopped at once. Under one-for-all, no child starts until the pause is over. Under rest-for-one, and under a one-for-one supervisor that isn't ready yet, the later children wait.
- A sibling's failure or restart leaves a pause as it is. Removing a child ends its pause, and frees the siblings that waited for it. Once a supervisor has to stop, or one above it does, its children's pauses are dropped, even while it awaits its turn.
- `:wait` gives the earliest of the workers' deadlines and the ends of pauses that are still ahead, even if that pause's child will then have to wait for a sibling.
- I can ask about a child's pause from its failure until it starts again or the pause is dropped, so the end that I'm told may be in the past. At other times, or without a backoff, the answer is none.
