# Reviews
Bugs 1 to 4 below have been fixed since. The owner has settled the questions about a request that leads to a give-up, a busy pool and steady lives, and the rest stay as built. NOTES.md has today's rules.

## 2027-01-06, at af6dcab
I tried the package through callers that aren't committed:
- Requests to restart that meet removals, failures, pauses, limits, late reports, a subtree that's giving up and a shutdown.
- 400,000 random nested trees of 400 events each, with clocks that step back or are at either end of their range. None panicked, got stuck, ran a worker twice or waited for a time that had passed. In the half that had requests but no failures, no child paused and no root gave up.
- Restarting each of 1,000,000 workers (under 0.8 s), and each of a chain 4,000 deep (under 1.4 s), under each strategy.
- The demo, and a separate program that imports the package with types and a claim of its own.

Times below are in ms, and stop timeouts are 500. Unless a case says otherwise, workers are ready at once and exit at once when asked, and `next` is followed until `:wait` after each event and at each deadline.

### Bugs
**1. Under one-for-one, later removals overtake a restart that I asked for, and can put it off for ever.**
- Input: a, b and c are running. I remove b at 1000, and it's slow to exit. I restart a at 1100. I remove c at 1200, and it ignores being asked. b exits at 1300.
- Right answer: `stop a` at 1300. The ticket says "straight away". README.md and the open question in NOTES.md only let it wait for siblings that are restarted with it, and for one that's already being stopped. c is neither.
- What it did: `stop c` at 1300, and then `kill c, stop a, start a` at 1800.
- There's no bound on that. Take a server with a, and then a handler that has been removed and is still stopping. Restart a. Every 100 ms add a handler, remove it 50 ms later, and have the one before it exit 50 ms after that. After an hour and 36,000 handlers, a had never been asked to stop, and was `:running` with its old run, and so its old settings. It was only restarted when the handlers stopped coming. `remove_worker(a)` is put off in the same way.

**2. A program whose own claim relies on the tree's claims can't be proved or released.**
- Input: make README.md's first example a program, as test/import.sh does. Add this function, and make the `:wait` arm `{ _ = finish(edit tree, Clock.monotonic()) }`.
  ```stet
  fn finish(edit tree: Tree<Text, Int>, now: MonotonicTime) -> Bool {
    claim not result

    tree.shut_down()
    tree.next(now) is :start(_, _)
  }
  ```
- Right answer: it's proved, since it follows from the claims of `shut_down` and `next`. README.md said that this "takes about half a minute".
- What it did: `stet prove` failed after 130 s with "deps/local.supervision/supervisor.stet:700: not proved: the proof obligation on line 711 isn't proved", and 63 more claims held up. `stet prove --thorough` and `stet release` failed there too. So did `stet prove` with other types of worker and reason, and with the package from before the last ticket (7f4b735). `stet prove deps` passes in the same program, so the toolchain may have a part in it. A program with no such claim passes.

**3. A worker can become ready after I've asked to restart it, which ends its streak.** This one is small.
- Input: one-for-one with a and b, a first pause of 100, a longest of 400 and a steady time of 1000. a fails at 1000, starts at 1100, and isn't ready. At 2200, in this order: I restart b, which is slow; I restart a; a reports that it's ready; b exits, so a is stopped and started; a fails.
- Right answer: streak 2, and a pause until 2400, as without that report. NOTES.md says "From the request on, the worker isn't ready".
- What it did: a's status went to `:running` on the report, and its failure gave streak 1 and 2300.

### For the owner to decide
NOTES.md allows each of these. I saw each happen, and each could hurt a user.
- **A request can lead to a give-up that wouldn't have happened without it,** though the ticket says that it never does. Rest-for-one has a, b and c, and a limit of 1 in 5000. b fails at 1000, c takes until 1100 to exit, and b fails again at 6200. b is restarted. But if I also restart a at 1050, and it takes until 1500 to exit, b's first restart is dated 1500 and the whole tree gives up at 6200. Dating it earlier would let two real restarts fall in one window, so rule 3 or rule 10 has to yield.
- **A request can hide a failure.** A one-for-all root with a limit of 0 holds a and a subtree that's in the middle of giving up. Left alone, the tree gives up with that failure. If I restart a just then, everything starts again and the root never hears of it. A request also cuts short the pauses in a sibling subtree.
- **Asking to restart two workers can lose one.** One-for-all has a and b, both `:on_failure`. I restart b, which is slow, and then a, which exits cleanly before its turn. The second request was ignored, so a leaves for good. If I ask in the other order, both come back. A `:no` worker is lost to any request that stops it, even from inside a sibling subtree.
- **A sibling that never exits blocks a restart, even under one-for-one.** I remove b, which has a stop timeout of `forever` and hangs. Then I restart a, which hangs while starting. a is never asked to stop, and is no longer killed at its start timeout either.
- **A shutdown can have two workers stopping at once,** though SPEC.md says that each ends before the next is asked. The root holds a subtree with x, and then b. I restart x, which is slow, and shut down. b is asked while x is still stopping, and x is killed while b is alive.
- **A sibling can come back more often than the limit.** Rest-for-one has a and b, and a limit of 1 in 5000. a fails at 1000, is ready again at 7000, and fails at once. b starts twice at 7000.

## 2027-01-07, at 1ae52b5
The code hasn't changed since the review above, so its bugs are still open. I left requests mostly alone, and tried these through callers that aren't committed:
- 100,000 random nested trees, each played again with one change that shouldn't matter: extra calls of `next`, stale reports, a clock 300 years later, children added and removed at once, another order of adding, a supervisor above the root, a sibling subtree that keeps crashing, pauses of 0s for no backoff, and a copy of the tree that's shut down. Every worker was started, stopped and killed at the same times as before.
- 1,000,000 subtrees that start, give up, pause, come back and are removed (under 2 s each). Memory was 14 MB after adding, failing and removing 10,000 subtrees, and the same after 3,000,000.
- Backoffs at two levels, and a pool that's restarted while handlers keep coming.
- Programs that import the package, with and without claims and `must only panic explicitly`.
- The demo as a program of its own, with a driver that panics, ignores its cancel, hangs in its cleanup or spins.

I found no wrong instruction. The one bug is a much wider case of bug 2 above.

### Bugs
**4. A program that uses a tree can't be released if it has a claim of its own, even one that has nothing to do with the tree.**
- Input: make README.md's first example a program, as test/import.sh does. Add this function, and put `Console.print("{larger(1, 2)}")` before the loop.
  ```stet
  fn larger(a: Int, b: Int) -> Int {
    claim result >= a

    if a < b { b } else { a }
  }
  ```
- Right answer: it's proved and released in seconds. README.md says "Your program needn't prove them again, unless a claim of its own relies on them", and this one doesn't. The program passes without the `claim` line, and so does that function in a program with no tree.
- What it did: `stet prove`, `stet prove --thorough` and `stet release` all failed with "the claim at deps/local.supervision/supervisor.stet:700 isn't proved". A first try takes about three minutes. `stet prove deps` passes, and the release still fails after it.
- It also failed with the function in a module of its own, with the function added to the demo, and with a claim about a counter in a record that holds a tree. So a fix for bug 2 should be tried on this too: even if the proof went through, this program shouldn't have to wait for it.

### For the owner to decide
NOTES.md, README.md or the demo's comments allow each of these. I saw each happen, and each could hurt a user.
- **A busy pool may never recover from a restart, and then its later siblings never start.** A rest-for-one root holds db, a one-for-one pool, and metrics. I add a handler to the pool every 100 ms, and each takes 200 ms to be ready. All 36,000 of an hour's handlers start. But if db fails once, the pool's new life starts them one at a time, and falls ever further behind. After an hour about 18,000 were waiting, the pool was still `:starting`, and metrics had never come back. Should children that are added after a life began hold up its readiness?
- **Giving the parent a backoff too, as README.md advises, may not end a hopeless child.** The root and a subtree both have README.md's `patient` policy. If the subtree's worker fails before it's ready, the tree gives up after 26 minutes. If it becomes ready and fails 1 ms later, each life of the subtree counts as steady, since it spent 92.7 s pausing. After a day and 14,894 starts, the subtree's streak had never passed 1.
- **Time spent stopping also counts as steady.** The root has a steady time of 1 s, a longest streak of 2 and a high limit. Its subtree has a limit of 0, and x and y. x fails as soon as both are ready. If y exits when asked, the tree gives up at the third failure. If y has to be killed after 5 s, every pause is the first pause, and the streak never grows.
- **A `:no` worker that never becomes ready lets those that depend on it start.** Rest-for-one has a migration (`restart: :no`, with a start timeout), and then a server. The tree says `kill migrate, start server`, and ends as a plain shutdown. There's no way to say "run this once, and give up if it fails".
- **A new tree takes a late report from an old one as its own.** A tree with a is shut down, a is killed, and I build the same tree again. The old run's exit then arrives. Both runs have the same number, so the tree says `start a` while the new a is alive. The demo sends such a late report after every kill, so a program that rebuilds its tree after `:done` could meet this.
- **The demo can't kill a driver that's stuck in a loop with no wait.** With such a planner it printed `start planner` and then nothing, until I ended it after 25 s. There was no restart of the lidar, no kill and no shutdown. Also, Ctrl-C or SIGTERM ends the demo without stopping its drivers. README.md offers it as the program to start from.
