# Reviews

## 2027-01-06, at af6dcab
I tried the package through callers that aren't committed:
- Requests to restart that meet removals, failures, pauses, limits, late reports, a subtree that's giving up and a shutdown.
- 400,000 random nested trees of 400 events each, with clocks that step back or are at either end of their range. None panicked, got stuck, ran a worker twice or waited for a time that had passed. In the half that had requests but no failures, no child paused and no root gave up.
- Restarting each of 1,000,000 workers (under 0.8 s), and each of a chain 4,000 deep (under 1.4 s), under each strategy.
- The demo, and a separate program that imports the package with types and a claim of its own.

Times below are in ms, and stop timeouts are 500. Unless a case says otherwise, workers are ready at once and exit at once when asked, and `next` is followed until `:wait` after each event and at each deadline.

### Bugs
**1. Under one-for-one, later removals overtake a restart that I asked for, and can put it off for ever.**
- Input: a, b and c are running. I remove b at 1000, and it's slow to exit. I restart a at 1100. I remove c at 1200, and it ignores being asked. b exits at 1300.
- Right answer: `stop a` at 1300. The ticket says "straight away". README.md and the open question in NOTES.md only let it wait for siblings that are restarted with it, and for one that's already being stopped. c is neither.
- What it did: `stop c` at 1300, and then `kill c, stop a, start a` at 1800.
- There's no bound on that. Take a server with a, and then a handler that has been removed and is still stopping. Restart a. Every 100 ms add a handler, remove it 50 ms later, and have the one before it exit 50 ms after that. After an hour and 36,000 handlers, a had never been asked to stop, and was `:running` with its old run, and so its old settings. It was only restarted when the handlers stopped coming. `remove_worker(a)` is put off in the same way.

**2. A program whose own claim relies on the tree's claims can't be proved or released.**
- Input: make README.md's first example a program, as test/import.sh does. Add this function, and make the `:wait` arm `{ _ = finish(edit tree, Clock.monotonic()) }`.
  ```stet
  fn finish(edit tree: Tree<Text, Int>, now: MonotonicTime) -> Bool {
    claim not result

    tree.shut_down()
    tree.next(now) is :start(_, _)
  }
  ```
- Right answer: it's proved, since it follows from the claims of `shut_down` and `next`. README.md said that this "takes about half a minute".
- What it did: `stet prove` failed after 130 s with "deps/local.supervision/supervisor.stet:700: not proved: the proof obligation on line 711 isn't proved", and 63 more claims held up. `stet prove --thorough` and `stet release` failed there too. So did `stet prove` with other types of worker and reason, and with the package from before the last ticket (7f4b735). `stet prove deps` passes in the same program, so the toolchain may have a part in it. A program with no such claim passes.

**3. A worker can become ready after I've asked to restart it, which ends its streak.** This one is small.
- Input: one-for-one with a and b, a first pause of 100, a longest of 400 and a steady time of 1000. a fails at 1000, starts at 1100, and isn't ready. At 2200, in this order: I restart b, which is slow; I restart a; a reports that it's ready; b exits, so a is stopped and started; a fails.
- Right answer: streak 2, and a pause until 2400, as without that report. NOTES.md says "From the request on, the worker isn't ready".
- What it did: a's status went to `:running` on the report, and its failure gave streak 1 and 2300.

### For the owner to decide
NOTES.md allows each of these. I saw each happen, and each could hurt a user.
- **A request can lead to a give-up that wouldn't have happened without it,** though the ticket says that it never does. Rest-for-one has a, b and c, and a limit of 1 in 5000. b fails at 1000, c takes until 1100 to exit, and b fails again at 6200. b is restarted. But if I also restart a at 1050, and it takes until 1500 to exit, b's first restart is dated 1500 and the whole tree gives up at 6200. Dating it earlier would let two real restarts fall in one window, so rule 3 or rule 10 has to yield.
- **A request can hide a failure.** A one-for-all root with a limit of 0 holds a and a subtree that's in the middle of giving up. Left alone, the tree gives up with that failure. If I restart a just then, everything starts again and the root never hears of it. A request also cuts short the pauses in a sibling subtree.
- **Asking to restart two workers can lose one.** One-for-all has a and b, both `:on_failure`. I restart b, which is slow, and then a, which exits cleanly before its turn. The second request was ignored, so a leaves for good. If I ask in the other order, both come back. A `:no` worker is lost to any request that stops it, even from inside a sibling subtree.
- **A sibling that never exits blocks a restart, even under one-for-one.** I remove b, which has a stop timeout of `forever` and hangs. Then I restart a, which hangs while starting. a is never asked to stop, and is no longer killed at its start timeout either.
- **A shutdown can have two workers stopping at once,** though SPEC.md says that each ends before the next is asked. The root holds a subtree with x, and then b. I restart x, which is slow, and shut down. b is asked while x is still stopping, and x is killed while b is alive.
- **A sibling can come back more often than the limit.** Rest-for-one has a and b, and a limit of 1 in 5000. a fails at 1000, is ready again at 7000, and fails at once. b starts twice at 7000.
