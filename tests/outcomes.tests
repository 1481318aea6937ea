// What the two models share, to compare an answer or a refusal with the package's.

import hour_periods { ClockProblem, NoDeadline }

// A limit that's about as long as a run of closed days, so that answers and refusals are both
// common.
pub type ShortLimit = Int where 0 <= it <= 10

pub type Outcome<T> = found(T) | refused(NoDeadline) | clock_problem(ClockProblem)

pub fn outcome<T>(work: fn() -> T fails NoDeadline | ClockProblem) -> Outcome<T> {
  Outcome<T>.found(work()) catch why {
    match why {
      NoDeadline(refusal) => :refused(refusal)
      ClockProblem(problem) => :clock_problem(problem)
    }
  }
}
