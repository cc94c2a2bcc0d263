import ./helpers { at }

const usual = Backoff { first_pause: 100ms, longest_pause: 400ms, steady_time: 1s }

fn pause_at(first_pause: Delay, longest_pause: Delay, streak: Int) -> Duration {
  Backoff { ..usual, first_pause, longest_pause }.pause_at(streak)
}

test "each failure doubles the pause, up to the longest" {
  expect [1, 2, 3, 4].map(streak => pause_at(100ms, 500ms, streak)) == [100ms, 200ms, 400ms, 500ms]
  expect pause_at(2s, 1s, 1) == 1s
}

test "a streak of any length has a pause" {
  streak = each(62, 65, 200, Int.max_value())
  longest = Duration.from_ms(Int.max_value())
  expect pause_at(1us, longest, streak) == longest
  expect pause_at(0s, 1s, streak) == 0s
}

// Returns the streaks of a supervisor whose child 1 has failed twice, and was started again at 1s.
fn after_two_failures(backoff: Backoff? = usual) -> Streaks {
  var streaks = Streaks.new(backoff)
  for _ in 0..2 { streaks.add_failure(1, at(0s)) }
  streaks.begin_run(1, at(1s))
  streaks
}

fn streak_after_run(is_ready: Bool, length: Duration) -> Int {
  var streaks = after_two_failures()
  if is_ready { streaks.mark_ready(1) }
  streaks.end_run(1, at(1s + length))
  streaks.length(1)
}

test "only a run that was ready, and lasted for the steady time, ends a streak" {
  expect streak_after_run(is_ready: true, length: 1s) == 0
  expect streak_after_run(is_ready: true, length: 1s - 1us) == 2
  expect streak_after_run(is_ready: false, length: 1h) == 2
}

test "a child has a pause from its failure until it starts again" {
  var streaks = after_two_failures()
  expect streaks.pause(1) is none
  streaks.add_failure(1, at(2s))
  expect streaks.pause(1) == Pause { streak: 3, ends_at: at(2400ms) }
  expect streaks.pause(2) is none
}

test "a streak may reach the longest" {
  expect after_two_failures(Backoff { ..usual, longest_streak: 2 }).is_at_longest(1)
  expect not after_two_failures(Backoff { ..usual, longest_streak: 3 }).is_at_longest(1)
  expect not after_two_failures().is_at_longest(1)
}

test "without a backoff there are no streaks" {
  expect after_two_failures(none).children.is_empty()
}
