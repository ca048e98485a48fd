// Limits on the time that a call may take, for the scripts in this folder.

import tasks

// What NOTES.md allows each of the large calls on one core.
pub const patience = 10s

pub data TooSlow { what: Text, limit: Duration }

TooSlow is Shown {
  fn text(self) -> Text { "{@what} took more than {@limit}" }
}

// Returns the work's answer, or stops it and fails once it has used up the limit.
pub fn within<T: Owned + Copy, E: Copy>(
  limit: Duration,
  what: Str,
  work: concurrent fn() -> T fails E,
) -> T {
  started = Clock.monotonic()
  limits = tasks.Limits { cpu: :total(limit) }
  answer = tasks.isolated(limits: limits, work) catch tasks.StopReport(_) {
    fail TooSlow { what, limit }
  }

  Log.line("{what}: {(Clock.monotonic() - started).ms()} ms")
  answer
}
