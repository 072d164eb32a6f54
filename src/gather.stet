// Asks the two services for what a brief needs, and joins their answers.
import ./assessment { needs_older_attempts }
import ./attempts { ExerciseId }
import ./curriculum { Curriculum }
import ./history { Evidence }
import ./practice { Feed, Practice }
import ./skills { Skill, SkillId }
import ./survey { Survey, Work }

pub fn gather(source: Practice, course: Curriculum, since: Moment) -> Survey {
  var feed = Feed()
  feed.read_while(source, past => not past.has_sittings_since(since))

  (recent, unmapped) = look_up(course, feed.past.recent(since))
  mistakes = recent.filter(work => work.is_mistake())
  var suspects = course.skills_behind(mistakes.flat_map(work => work.exercise.skills))
  add_unlisted_exercises(edit suspects, recent)
  drop_unmapped_exercises(edit suspects, Set.of(unmapped))

  attempted = source.attempted()
  for _, skill in suspects {
    feed.read_while(source, past => needs_older_attempts(skill, past, since, attempted))
  }

  Survey { since, past: feed.past, attempted, recent, unmapped, skills: suspects }
}

// Returns the work on the exercises that the curriculum knows, and the ids of the others.
fn look_up(course: Curriculum, pieces: [Evidence]) -> (List<Work>, List<ExerciseId>) {
  exercises = course.exercises(pieces.map(piece => piece.exercise))
  var mapped = List<Work>(), unmapped = List<ExerciseId>()
  for at, evidence in pieces {
    match exercises[at] {
      some(exercise) => mapped.push(Work { exercise, evidence })
      none => unmapped.push(evidence.exercise)
    }
  }

  (mapped, unmapped)
}

// A skill may have stopped listing an exercise that still names it. Recent work on that counts too.
fn add_unlisted_exercises(edit suspects: Map<SkillId, Skill>, recent: [Work]) {
  for work in recent {
    for id in work.exercise.skills {
      edit skill = suspects.get(id) else continue
      if not skill.exercises.any(listed => listed.id == work.exercise.id) {
        skill.exercises.push(work.exercise)
      }
    }
  }
}

// A skill may still list an exercise that the curriculum can't find. The brief says that such an
// exercise is left out, so it mustn't count.
fn drop_unmapped_exercises(edit suspects: Map<SkillId, Skill>, unmapped: Set<ExerciseId>) {
  for _, edit skill in suspects {
    skill.exercises.retain(exercise => not unmapped.has(exercise.id))
  }
}
