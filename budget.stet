// Counts one supervisor's restarts against its limit.
//
// A restart is granted when a child fails, but may have to wait while siblings are stopped. It
// counts from the grant until one window after the child really starts, so that restarts which were
// held up can't bunch together and exceed the limit.

pub type Window = Duration where it > 0s

pub type Budget {
  pub readonly max_restarts: Size,
  pub readonly window: Window,

  // The children that have been granted a restart, and haven't started yet.
  pub readonly owed: Set<Int> = Set(),

  // When the latest restarts happened, oldest first.
  recent: Deque<MonotonicTime> = Deque(),
  clock: MonotonicTime = MonotonicTime.distant_past(),
}

pub fn Budget.new(max_restarts: Size, window: Window) -> Budget { Budget { max_restarts, window } }

// Grants a restart to a child that has failed, or returns false if the limit has been reached.
pub fn Budget.grant(edit self, child: Int, now: MonotonicTime) -> Bool {
  @advance(now)
  if @recent.size + @owed.size >= @max_restarts { return false }
  @owed.add(child)
  true
}

// Notes that a child is starting. That's a restart only if it was granted one.
pub fn Budget.spend(edit self, child: Int, now: MonotonicTime) {
  if not @owed.has(child) { return }
  @advance(now)
  @owed.swap_remove(child)
  @recent.push_back(@clock)
}

// Takes back the grant of a child that won't be started after all.
pub fn Budget.cancel(edit self, child: Int) { @owed.swap_remove(child) }

// Slides the window. A time that's reported out of order counts as the latest one so far.
fn Budget.advance(edit self, now: MonotonicTime) {
  @clock = max(@clock, now)
  while @recent.size > 0 and @clock - @recent[0] >= @window { @recent.pop_front() }
}
