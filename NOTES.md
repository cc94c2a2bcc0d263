# Notes

## Open questions
- **Does a restart change the "start order"?** Say a, b and c start, and a is restarted alone. We keep the order in which they were added, as Erlang does, so a shutdown still stops c, b, a. Otherwise a logger that had once crashed would be stopped before its users.
- **Must a killed worker be reported gone before the next is asked?** We read "exiting or being killed" as no. A kill ends the run, so a worker that never answers can't hold up a shutdown.
- **Is a restart dated by the failure, or by the new start?** They differ when siblings are slow to stop. We count it from the failure until one window after the new start, so the limit holds on either reading.

## Rules that must always hold
1. My workers are stopped last to first, and none is asked until the one before has exited or been killed.
2. A worker that's asked to stop gets all of its time, and is killed when that's up.
3. A supervisor never restarts more often than its limit allows. It stops its children and fails upward instead, and has a fresh count if it's restarted.
4. A late or repeated report about an earlier run changes nothing.
5. Nothing starts once the tree is shutting down.
6. A failure restarts just the workers that the strategy names, and no worker runs twice at once.
