// Returns the time that's this long after a test's clock began.
pub fn at(elapsed: Duration) -> MonotonicTime { MonotonicTime.distant_past() + elapsed }
