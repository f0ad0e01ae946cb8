// What the scripts that time a call share.

// Returns the call's answer, and how long it took.
pub fn timed<T: Owned, E>(call: fn() -> T fails E) -> (T, Duration) {
  start = Clock.monotonic()
  answer = call()
  (answer, Clock.monotonic() - start)
}

// Collects a script's verdicts. Its limits leave room for a slow or busy machine.
pub type Report { has_failed: Bool = false }

pub fn Report.new() -> Report { Report {} }

pub fn Report.check(edit self, name: Str, is_right: Bool, time: Duration, limit: Duration) {
  verdict = if not is_right { "wrong" } else if time > limit { "too slow" } else { "ok" }
  Console.print("{name}: {verdict}, in {time}")
  if verdict != "ok" { @has_failed = true }
}

pub fn Report.exit_code(self) -> u8 {
  if @has_failed { 1 } else { 0 }
}

// The limit for a problem that should take about as long as its twin did.
pub fn about(twin_time: Duration) -> Duration { twin_time * 4 + 1s }
