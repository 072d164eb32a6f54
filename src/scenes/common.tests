// The students, dates and drawn values that several subjects' scenes share.
import time
import /src/attempts { Attempt, Grade }
import /src/fake_services { World }
import /src/samples { daily, days, marked, now, skill_of, tried }

// ## Dates

pub fn days_ago(count: Int) -> time.Date { time.date(now() - days(count)) }

// The generated attempts all lie within these days.
pub type DaysAgo = Int where -3 <= it <= 125

// Some of these periods are shorter than the list's lag, and some longer.
pub type FewDays = Int where 1 <= it <= 30

pub fn utc(text: Str) -> Moment { time.parse("{text}Z") else panic("the sample is a time") }

pub fn tried_at(exercise: Str, at: Str, grade: Grade) -> Attempt {
  Attempt { ..tried(exercise, 0s, grade), at: utc(at) }
}

// ## Students

// The skill b builds on a, and z has nothing to do with either.
pub fn world_of(take tries: List<Attempt>) -> World {
  World { skills: [skill_of("b", ["a"]), skill_of("a"), skill_of("z")], attempts: tries }
}

pub fn filler(count: Size, ago: Duration) -> List<Attempt> {
  List.filled(count, tried("z1", ago, :wrong))
}

// The recent mistakes are in b. The work on a is older, and its last sitting spans two pages.
pub fn old_gap() -> World {
  older = [
    tried("a1", days(30), :wrong),
    tried("a2", days(31), :correct),
    tried("a3", days(32), :correct),
    tried("a3", days(32) + 5m, :wrong),
  ]
  ancient = filler(20, days(40)) + [tried("a4", days(900), :correct)]
  world_of(marked("b", "xx+") + older + ancient)
}

pub fn calculus(factoring: List<Attempt>, later: List<Attempt> = daily("l", "xxx", 1)) -> World {
  World {
    skills: [
      skill_of("factoring", count: 15),
      skill_of("limits", ["factoring"]),
      skill_of("continuity", ["limits"]),
    ],
    attempts: (factoring + later).sorted_by(attempt => now() - attempt.at),
    page_size: 1,
  }
}

// This student missed six exercises in Factoring last year, and has solved one this term.
pub fn retaking(more: List<Attempt> = []) -> World {
  last_year = List.filled_by(6, at => tried("f{10 + at}", days(300 + at), :wrong))
  limits = List.filled_by(3, at => tried("l{4 + at}", days(1 + at), :wrong))
  calculus([tried("f4", days(20), :correct)] + last_year + more, limits)
}

pub fn on_january_8(take newest_first: List<Attempt>) -> World {
  World { ..calculus([]), now: utc("2027-01-08T15:00:00"), attempts: newest_first }
}

pub fn limits_missed_at(at: Str) -> List<Attempt> {
  List.filled_by(3, index => tried_at("l{4 + index}", at, :wrong))
}

pub fn missed_this_week() -> List<Attempt> {
  List.filled_by(3, at => tried_at("l{4 + at}", "2027-01-0{7 - at}T15:00:00", :wrong))
}

pub fn solved_in_2035() -> List<Attempt> {
  [
    tried_at("l4", "2035-01-03T00:00:00", :correct),
    tried_at("l5", "2035-01-02T00:00:00", :correct),
    tried_at("f1", "2035-01-01T00:00:00", :correct),
  ]
}

// Here Limits has no prerequisite.
pub fn only_limits() -> World {
  World { skills: [skill_of("limits")], attempts: retaking().attempts.first_items(3) }
}
