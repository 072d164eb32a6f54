// The students, dates and drawn values that several subjects' scenes share.
import time
import /src/attempts { Attempt }
import /src/fake_services { World }
import /src/samples { daily, days, marked, now, skill_of, tried }

// ## Dates

pub fn days_ago(count: Int) -> time.Date { time.date(now() - days(count)) }

// The generated attempts all lie within these days.
pub type DaysAgo = Int where -3 <= it <= 125

// Some of these periods are shorter than the list's lag, and some longer.
pub type FewDays = Int where 1 <= it <= 30

// ## Students

// The skill b builds on a, and z has nothing to do with either.
pub fn world_of(take tries: List<Attempt>) -> World {
  World { skills: [skill_of("b", ["a"]), skill_of("a"), skill_of("z")], attempts: tries }
}

pub fn filler(count: Size, ago: Duration) -> List<Attempt> {
  List.filled(count, tried("z1", ago, :wrong))
}

// The recent mistakes are in b. The work on a is older, and its last sitting spans two pages.
pub fn old_gap() -> World {
  older = [
    tried("a1", days(30), :wrong),
    tried("a2", days(31), :correct),
    tried("a3", days(32), :correct),
    tried("a3", days(32) + 5m, :wrong),
  ]
  ancient = filler(20, days(40)) + [tried("a4", days(900), :correct)]
  world_of(marked("b", "xx+") + older + ancient)
}

// Misses at l4, l5 and l6, which by default were 1, 2 and 3 days ago.
pub fn limits_misses(ago: Duration = 24h, apart: Duration = 24h) -> List<Attempt> {
  marked("l", "xxx", ago, apart, first: 4)
}

// Continuity builds on Limits, which builds on Factoring. The attempts may be given in any order.
pub fn calculus(tries: List<Attempt>, misses: List<Attempt> = limits_misses()) -> World {
  World {
    skills: [
      skill_of("factoring", count: 15),
      skill_of("limits", ["factoring"]),
      skill_of("continuity", ["limits"]),
    ],
    attempts: (tries + misses).sorted_by(attempt => now() - attempt.at),
    page_size: 1,
  }
}

// This student missed six exercises in Factoring last year, and has solved one this term.
pub fn retaking(more: List<Attempt> = []) -> World {
  last_year = daily("f", "xxxxxx", 300, first: 10)
  calculus([tried("f4", days(20), :correct)] + last_year + more)
}

pub fn solved_in_2035() -> List<Attempt> {
  [
    tried("l4", days(-3002), :correct),
    tried("l5", days(-3001), :correct),
    tried("f1", days(-3000), :correct),
  ]
}

// Here Limits has no prerequisite.
pub fn only_limits() -> World {
  World { skills: [skill_of("limits")], attempts: limits_misses() }
}
