// One try at an exercise, and what it's worth once regrades and hints are allowed for.
import json { Json }

pub type ExerciseId = Text where not it.is_empty(), "can't be empty"

// A void question was thrown out, so its answer says nothing about the student.
pub type Grade = correct | wrong | void

pub data Regrade { at: Moment, grade: Grade }

pub data Attempt {
  exercise: ExerciseId,
  at: Moment,
  answer: Text?,  // none if the question was skipped, which is like an empty answer
  grade: Grade,   // as first given, before any regrade
  hints: Size,
  regrades: List<Regrade> = [],  // in any order
}

pub Attempt is Json

pub table Outcome | credit: Int {  // The credit is a percentage.
  missed          | 0
  hinted          | 50
  unaided         | 100
}

// Of regrades at the same time, the one that's listed last stands.
fn Attempt.final_grade(self) -> Grade {
  claim if @regrades.is_empty() {
    result == @grade
  } else {
    any latest in @regrades {
      result == latest.grade and every other in @regrades { other.at <= latest.at }
    }
  }

  @regrades.reversed().max_by(regrade => regrade.at)?.grade else @grade
}

// Returns none if the question was voided.
pub fn Attempt.outcome(self) -> Outcome? {
  claim (result is none) == (@final_grade() == :void)
  claim (result == :missed) == (@final_grade() == :wrong)
  claim (result == :unaided) == (@final_grade() == :correct and @hints == 0)

  match @final_grade() {
    :correct => if @hints > 0 { :hinted } else { :unaided }
    :wrong => :missed
    :void => none
  }
}

// A right answer is worth less after a hint, but still more than a wrong one.
claim Outcome.missed.credit < Outcome.hinted.credit < Outcome.unaided.credit

pub proof fn hints_never_add_credit(attempt: Attempt, more_hints: Size) {
  require more_hints >= attempt.hints

  claim if attempt.outcome() is some(before) {
    Attempt { ..attempt, hints: more_hints }.outcome() is some(after)
      and after.credit <= before.credit
  }
}
