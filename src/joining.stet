// Joins the recent work to the curriculum, and repairs the skills' lists to agree with it.
import ./attempts { ExerciseId }
import ./curriculum { Curriculum }
import ./history { Evidence }
import ./skills { Exercise, Skill, SkillId }
import ./survey { Work, covers_mistakes }

pub data Joined {
  recent: List<Work>,
  unmapped: List<ExerciseId>,   // the exercises that the curriculum doesn't know
  skills: Map<SkillId, Skill>,  // those of the mistakes, and all of their prerequisites
}

pub fn join(course: Curriculum, pieces: [Evidence]) -> Joined {
  proved require has_each_exercise_once(pieces)
  claim if succeeds {
    Curriculum.exercises never failed and Curriculum.skills never failed
  }

  (recent, unmapped) = look_up(course, pieces)
  var skills = skills_behind_mistakes(course, recent)
  add_unlisted_exercises(edit skills, recent)
  drop_unmapped_exercises(edit skills, Set.of(unmapped))
  Joined { recent, unmapped, skills }
}

// Returns the work on the exercises that the curriculum knows, and the ids of the others.
fn look_up(course: Curriculum, pieces: [Evidence]) -> (List<Work>, List<ExerciseId>) {
  proved require has_each_exercise_once(pieces)

  claim if succeeds {
    every work in result.0 { not result.1.has(work.exercise.id) }
  }

  claim if succeeds { accounts_for(pieces, result.0, result.1) }

  exercises = course.exercises(pieces.map(piece => piece.exercise))
  var mapped = List<Work>(), unmapped = List<ExerciseId>()
  for at, evidence in pieces {
    invariant accounts_for(pieces[..at], mapped, unmapped)
    invariant every work in mapped { not unmapped.has(work.exercise.id) }
    invariant every later in at..pieces.size {
      not unmapped.has(pieces[later].exercise)
        and every work in mapped { work.exercise.id != pieces[later].exercise }
    }

    match exercises[at] {
      some(exercise) => mapped.push(Work { exercise, evidence })
      none => unmapped.push(evidence.exercise)
    }
  }

  (mapped, unmapped)
}

fn skills_behind_mistakes(course: Curriculum, recent: [Work]) -> Map<SkillId, Skill> {
  claim if succeeds { covers_mistakes(result, recent) }

  mistakes = recent.filter(work => work.is_mistake())
  course.skills_behind(mistakes.flat_map(work => work.exercise.skills))
}

// ## Repairing the skills' lists

// A skill may have stopped listing an exercise that still names it. Recent work on that counts too.
fn add_unlisted_exercises(edit skills: Map<SkillId, Skill>, recent: [Work]) {
  claim has_same_skills(skills, old skills)
  claim every work in recent { is_listed(work.exercise, skills) }

  for done, work in recent {
    invariant has_same_skills(skills, old skills)
    invariant every earlier in recent[..done] { is_listed(earlier.exercise, skills) }

    for at, id in work.exercise.skills {
      invariant has_same_skills(skills, old skills)
      invariant every earlier in recent[..done] { is_listed(earlier.exercise, skills) }
      invariant every named in work.exercise.skills[..at] {
        if skills.get(named) is some(found) { found.lists(work.exercise.id) }
      }

      edit skill = skills.get(id) else continue
      if not skill.exercises.any(listed => listed.id == work.exercise.id) {
        skill.exercises.push(work.exercise)
      }
    }
  }
}

// A skill may still list an exercise that the curriculum can't find. The brief says that such an
// exercise is left out, so it mustn't count.
fn drop_unmapped_exercises(edit skills: Map<SkillId, Skill>, unmapped: Set<ExerciseId>) {
  claim has_same_skills(skills, old skills)
  claim every id, skill in skills {
    (old skills).get(id) is some(was) and every exercise: ExerciseId {
      skill.lists(exercise) == (was.lists(exercise) and not unmapped.has(exercise))
    }
  }

  for at in 0..skills.size {
    invariant every place in 0..skills.size {
      was = (old skills).value_at(place)
      skill = skills.value_at(place)
      skill.prerequisites == was.prerequisites and every exercise: ExerciseId {
        skill.lists(exercise)
          == (was.lists(exercise) and not (place < at and unmapped.has(exercise)))
      }
    }

    skills.value_at(at).exercises.retain(exercise => not unmapped.has(exercise.id))
  }
}

// ## Terms for the claims

spec fn has_each_exercise_once(pieces: [Evidence]) -> Bool {
  every later in 0..pieces.size {
    every at in 0..later { pieces[at].exercise != pieces[later].exercise }
  }
}

pub spec fn accounts_for(pieces: [Evidence], mapped: [Work], unmapped: [ExerciseId]) -> Bool {
  opaque

  mapped.size + unmapped.size == pieces.size
    and (every work in mapped {
      pieces.has(work.evidence) and work.exercise.id == work.evidence.exercise
    })
    and every piece in pieces {
      unmapped.has(piece.exercise) or any work in mapped { work.evidence == piece }
    }
}

pub spec fn is_listed(exercise: Exercise, skills: Map<SkillId, Skill>) -> Bool {
  every id in exercise.skills {
    if skills.get(id) is some(skill) { skill.lists(exercise.id) }
  }
}

spec fn has_same_skills(a: Map<SkillId, Skill>, b: Map<SkillId, Skill>) -> Bool {
  every id: SkillId { a.get(id)?.prerequisites == b.get(id)?.prerequisites }
}
