// Counts the failures in a row of each of one supervisor's children, and works out their pauses.

pub type Delay = Duration where it >= 0s

// A failed child waits for first_pause, and twice as long after each further failure, but never for
// more than longest_pause. Its streak of failures is over when a run ends that had become ready,
// and was started at least steady_time before. Its supervisor gives up rather than let a streak go
// past longest_streak.
pub data Backoff {
  first_pause: Delay,
  longest_pause: Delay,
  steady_time: Delay,
  longest_streak: Size? = none,
}

// How many times in a row a child has failed, and when it may start again.
pub data Pause { streak: Int, ends_at: MonotonicTime }

type Streak { length: Int, phase: Phase }

// How far a child has come since its latest failure: when its pause ends, or else when its latest
// run was started.
type Phase = failed(MonotonicTime) | started(MonotonicTime) | ready(MonotonicTime)

pub type Streaks {
  pub readonly backoff: Backoff?,

  // A child whose streak is 0 isn't here, so this stays empty if there's no backoff.
  children: Map<Int, Streak> = Map(),
}
  claim every _, streak in @children { streak.length > 0 and @backoff is not none }

pub fn Streaks.new(backoff: Backoff?) -> Streaks { Streaks { backoff } }

pub fn Streaks.length(self, child: Int) -> Int { @children.get(child)?.length else 0 }

// Returns a child's pause, from its failure until it starts again.
pub fn Streaks.pause(self, child: Int) -> Pause? {
  streak = try @children.get(child)
  :failed(ends_at) = streak.phase else return none
  Pause { streak: streak.length, ends_at }
}

// Says whether one more failure would take a child's streak past the longest.
pub fn Streaks.is_at_longest(self, child: Int) -> Bool {
  @backoff?.longest_streak is some(longest) and @length(child) >= longest
}

pub fn Streaks.begin_run(edit self, child: Int, now: MonotonicTime) {
  if edit @children.get(child) is some(streak) { streak.phase = :started(now) }
}

pub fn Streaks.mark_ready(edit self, child: Int) {
  edit streak = @children.get(child) else return
  if streak.phase is :started(time) { streak.phase = :ready(time) }
}

// Ends a child's streak if its run was steady.
pub fn Streaks.end_run(edit self, child: Int, now: MonotonicTime) {
  backoff = @backoff else return
  if @children.get(child)?.phase is some(:ready(time)) and now - time >= backoff.steady_time {
    @forget(child)
  }
}

// Adds a failure to a child's streak, and begins its pause.
pub fn Streaks.add_failure(edit self, child: Int, now: MonotonicTime) {
  backoff = @backoff else return
  edit streak = @children.get_or_insert(child, Streak { length: 0, phase: :failed(now) })
  streak.length += 1
  streak.phase = :failed(now + backoff.pause_at(streak.length))
}

pub fn Streaks.forget(edit self, child: Int) { _ = @children.swap_remove(child) }

// Returns how long a child waits at this streak. However long that is, the pause can only be
// doubled 60 times before it's the longest Duration.
fn Backoff.pause_at(self, streak: Int) -> Duration {
  claim result == @pause_for(streak) and 0s <= result <= @longest_pause

  var pause: Duration = @first_pause, doublings = 0
  while doublings + 1 < streak and 0s < pause < @longest_pause {
    invariant min(pause, @longest_pause) == @pause_for(doublings + 1)

    pause = pause * 2
    doublings += 1
  }

  min(pause, @longest_pause)
}

// The pause at a streak: the first at 1, and then twice the one before, but never over the longest.
pub spec fn Backoff.pause_for(self, streak: Int) -> Duration {
  decreases streak

  min(if streak <= 1 { @first_pause } else { @pause_for(streak - 1) * 2 }, @longest_pause)
}

// A child's streak once its run has ended at this time, before any failure is added.
pub spec fn Streaks.length_after_run(self, child: Int, now: MonotonicTime) -> Int {
  streak = @children.get(child) else return 0
  is_steady = streak.phase is :ready(start)
    and @backoff is some(backoff)
    and now - start >= backoff.steady_time
  if is_steady { 0 } else { streak.length }
}
