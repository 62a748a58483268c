// Runs one case of large.stet or rivals.stet, and prints how long it took.
import tasks

pub type Failure = stopped(Text, tasks.StopReport) | wrong_answer(Text)

// The limit is on CPU time, so a busy machine doesn't fail the case, and slow code fails it soon.
pub fn timed<E: Copy>(
  name: Str,
  is_right: concurrent fn() -> Bool fails E,
  limit: Duration = forever,
) {
  start = Clock.monotonic()
  limits = tasks.Limits { cpu: :total(limit) }
  was_right = tasks.isolated(limits, f: is_right) catch tasks.StopReport(report) {
    fail Failure.stopped(name, report)
  }

  if not was_right { fail Failure.wrong_answer(name) }
  Console.print("{name}: {Clock.monotonic() - start}")
}
