// Runs one long job, which has to fit in 256 MB and take seconds at most.

import cuts { Problem }
import tasks

data WrongAnswer { job: Text }

pub fn check<Answer: Equal + Copy + Owned>(
  job: Str,
  expected: Answer,
  solve: fn() -> Answer fails Problem,
) {
  budget = tasks.Limits { cpu: :total(20s), memory: 256 << 20 }
  started = Clock.monotonic()
  found = tasks.isolated(limits: budget, () => solve())
  Console.print("{job}: took {Clock.monotonic() - started}")
  if found != expected { fail WrongAnswer { job } }
}
