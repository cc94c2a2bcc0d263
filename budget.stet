// Counts one supervisor's restarts against its limit.
//
// A restart is granted when a child fails, but may have to wait while siblings are stopped. It
// counts from the grant until one window after the child really starts, so that restarts which were
// held up can't bunch together and exceed the limit.

pub type Window = Duration where it > 0s

pub type Budget {
  pub readonly max_restarts: Size,
  pub readonly window: Window,

  // The children that have been granted a restart, and haven't started yet.
  pub readonly owed: Set<Int> = Set(),

  // When the latest restarts happened, oldest first.
  recent: Deque<MonotonicTime> = Deque(),
  clock: MonotonicTime = MonotonicTime.distant_past(),

  // When every restart happened. Only proofs have this.
  pub readonly history: ProofOnly<List<MonotonicTime>> = proof_only([]),
}
  // The limit holds: any max_restarts + 1 restarts in a row span at least a whole window.
  claim every i in @max_restarts..@history.size {
    @history[i] - @history[i - @max_restarts] >= @window
  }

  claim every j in 0..@history.size {
    every i in 0..j { @history[i] <= @history[j] }
  }
  claim every time in @history { time <= @clock }
  claim @recent.size + @owed.size <= @max_restarts

  // recent is the end of the history, and all that came before it has left the window.
  claim @recent.size <= @history.size
    and @recent.items() == @history[@history.size - @recent.size..]
  claim every i in 0..@history.size - @recent.size { @clock - @history[i] >= @window }

  // The clock only moves to a time that it's given. If it ran ahead, restarts would leave the
  // window too soon, and all of the above would still hold.
  claim every pub method except [grant, spend] { @clock == old @clock }

pub fn Budget.new(max_restarts: Size, window: Window) -> Budget {
  claim result.history.size == 0 and result.owed.size == 0
  claim result.max_restarts == max_restarts and result.window == window
  claim result.clock == MonotonicTime.distant_past()

  Budget { max_restarts, window }
}

// Grants a restart to a child that has failed, or returns false if the limit has been reached.
pub fn Budget.grant(edit self, child: Int, now: MonotonicTime) -> Bool {
  claim result == (old self).has_room(now)
  claim every other: Int {
    @owed.has(other) == ((old @owed).has(other) or result and other == child)
  }

  claim @history == old @history and @clock == max(old @clock, now)

  @advance(now)
  if @recent.size + @owed.size >= @max_restarts { return false }
  @owed.add(child)
  true
}

// Notes that a child is starting, or being passed over. That's a restart only if it was granted
// one.
pub fn Budget.spend(edit self, child: Int, now: MonotonicTime) {
  claim @history
    == if (old @owed).has(child) { old @history + [max(old @clock, now)] } else { old @history }
  claim every other: Int {
    @owed.has(other) == ((old @owed).has(other) and other != child)
  }

  claim @clock == if (old @owed).has(child) { max(old @clock, now) } else { old @clock }

  if not @owed.has(child) { return }
  @advance(now)
  @owed.swap_remove(child)
  @recent.push_back(@clock)
  @history = proof_only(@history + [@clock])
}

// Takes back the grant for a restart that won't happen after all.
pub fn Budget.cancel(edit self, child: Int) {
  claim every other: Int {
    @owed.has(other) == ((old @owed).has(other) and other != child)
  }

  @owed.swap_remove(child)
}

// Slides the window. A time that's reported out of order counts as the latest one so far.
fn Budget.advance(edit self, now: MonotonicTime) {
  claim @clock == max(old @clock, now)
  claim every time in @recent.items() { @clock - time < @window }
  claim identical(self, Budget { ..old self, clock: @clock, recent: @recent })

  @clock = max(@clock, now)
  while @recent.size > 0 and @clock - @recent[0] >= @window { @recent.pop_front() }
}

// Whether the restarts in the window, along with those that are owed, are fewer than the limit.
pub spec fn Budget.has_room(self, now: MonotonicTime) -> Bool {
  latest = max(@clock, now)
  @history.count(time => latest - time < @window) + @owed.size < @max_restarts
}

// Whether it has as much room as it had earlier, at any time, since the same restarts count.
pub spec fn Budget.has_same_room(self, earlier: Budget) -> Bool {
  @history == earlier.history
    and @owed.size == earlier.owed.size
    and @clock == earlier.clock
    and @max_restarts == earlier.max_restarts
    and @window == earlier.window
}

// The time that a restart is counted at.
pub spec fn Budget.date(self, now: MonotonicTime) -> MonotonicTime { max(@clock, now) }
