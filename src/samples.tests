// Short ways to write the tests' data.
import ./attempts { Attempt, Grade }
import ./cutoffs { Cutoffs }
import ./history { History }
import ./skills { Exercise, Skill, SkillId }
import ./survey { Survey, Work }

const time_of_day = 9h

// This is when a simulated machine starts: 2027-03-01 at 09:00 UTC.
pub fn now() -> Moment { Moment.from_seconds(1_803_859_200) + time_of_day }

pub fn days(count: Int) -> Duration { 24h * count }

// The time since the start of the day that was this many days ago.
pub fn since_midnight(days_ago: Int) -> Duration { days(days_ago) + time_of_day }

pub fn tried(exercise: Str, ago: Duration, grade: Grade, hints: Size = 0) -> Attempt {
  Attempt { exercise, at: now() - ago, answer: "{grade} answer", grade, hints }
}

// These are for a run with no options.
pub fn usual_cutoffs() -> Cutoffs { Cutoffs(now(), days(14)) }

pub fn history_of(newest_first: [Attempt], fresh_start: Moment? = none) -> History {
  var past = History(Cutoffs { ..usual_cutoffs(), fresh_start })
  for attempt in newest_first {
    past.add(attempt) catch _ { panic("the sample is out of order") }
  }

  past
}

pub fn exercise_on(id: Str, skills: [SkillId]) -> Exercise {
  Exercise { id, prompt: "Solve {id}", skills }
}

// The skill "limits" is named "Limits", and has the exercises "l1", "l2" and so on.
pub fn skill_of(id: Str, prerequisites: [SkillId] = [], count: Size = 6) -> Skill {
  letter = id.first_bytes(1)
  exercises = List.filled_by(count, index => exercise_on("{letter}{index + 1}", [id]))
  Skill { id, name: letter.upper_ascii() + id.trim_prefix(letter), prerequisites, exercises }
}

// Here an exercise's only skill is the first letter of its id.
pub fn survey_of(map: [Skill], newest_first: [Attempt]) -> Survey {
  past = history_of(newest_first)
  cutoffs = usual_cutoffs()
  recent = past.recent(cutoffs.since).map(evidence => Work {
    exercise: exercise_on(evidence.exercise, [evidence.exercise.first_bytes(1)]),
    evidence,
  })

  Survey {
    cutoffs,
    look_size: 10,
    attempted: past.seen,
    past,
    recent,
    unmapped: [],
    skills: Map.of(map, skill => (skill.id, skill)),
  }
}

// Attempts at a skill's exercises, numbered from `first`: x was missed, h hinted, and + solved
// unaided. Each was made `apart` earlier than the one before it.
pub fn marked(
  letter: Str,
  marks: Str,
  ago: Duration = 1h,
  apart: Duration = 0s,
  first: Int = 1,
) -> List<Attempt> {
  List.filled_by(marks.size, at => {
    grade: Grade = if marks[at] == 'x' { :wrong } else { :correct }
    tried(
      "{letter}{first + at}",
      ago + apart * at,
      grade,
      hints: if marks[at] == 'h' { 1 } else { 0 },
    )
  })
}

pub fn daily(letter: Str, marks: Str, days_ago: Int, first: Int = 1) -> List<Attempt> {
  marked(letter, marks, days(days_ago), days(1), first)
}
