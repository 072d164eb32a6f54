// Short ways to write the tests' data.
import ./attempts { Attempt, Grade }

// This is when a simulated machine starts: 2027-03-01 at 09:00 UTC.
pub fn now() -> Moment { Moment.from_seconds(1_803_891_600) }

pub fn days(count: Int) -> Duration { 24h * count }

pub fn tried(exercise: Str, ago: Duration, grade: Grade, hints: Size = 0) -> Attempt {
  Attempt { exercise, at: now() - ago, answer: "{grade} answer", grade, hints }
}
