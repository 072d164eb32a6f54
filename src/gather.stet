// Asks the two services for what a brief needs, and joins their answers.
import ./assessment { is_settled, needs_older_attempts, settled_is_final }
import ./attempts { ExerciseId }
import ./curriculum { Curriculum }
import ./history { Evidence }
import ./practice { Feed, Practice }
import ./skills { Skill, SkillId }
import ./survey { Survey, Work }

pub fn gather(source: Practice, course: Curriculum, since: Moment) -> Survey {
  // Paging stops early only when older attempts can't change the recent work, or any skill's
  // evidence (see history.recent_work_is_final and assessment.settled_is_final).
  claim if succeeds and not result.has_last_page {
    result.past.has_sittings_since(since)
      and if result.past.is_within(result.attempted) {
        every _, skill in result.skills { is_settled(skill, result.past, since, result.attempted) }
      }
  }

  var feed = Feed()
  feed.read_while(source, past => not past.has_sittings_since(since))

  (recent, unmapped) = look_up(course, feed.past.recent(since))
  mistakes = recent.filter(work => work.is_mistake())
  var suspects = course.skills_behind(mistakes.flat_map(work => work.exercise.skills))
  add_unlisted_exercises(edit suspects, recent)
  drop_unmapped_exercises(edit suspects, Set.of(unmapped))

  attempted = source.attempted()
  page_back(edit feed, source, suspects, since, attempted)

  Survey {
    since,
    has_last_page: proof_only(feed.is_finished()),
    past: feed.past,
    attempted,
    recent,
    unmapped,
    skills: suspects,
  }
}

fn page_back(
  edit feed: Feed,
  source: Practice,
  suspects: Map<SkillId, Skill>,
  since: Moment,
  attempted: Set<ExerciseId>,
) {
  proved require feed.is_finished() or feed.past.has_sittings_since(since)
  claim if succeeds { has_enough(feed, suspects.values(), since, attempted) }

  for at in 0..suspects.size {
    invariant has_enough(feed, suspects.values()[..at], since, attempted)

    spec before = feed.past
    skill = suspects.value_at(at)
    feed.read_while(source, past => needs_older_attempts(skill, past, since, attempted))

    // Reading on for this skill doesn't unsettle the earlier ones.
    prove every earlier in suspects.values()[..at] {
      if not feed.is_finished() and feed.past.is_within(attempted) {
        is_settled(earlier, feed.past, since, attempted)
      }
    } by {
      settled_is_final(earlier, before, feed.past, since, attempted)
    }
  }
}

spec fn has_enough(feed: Feed, skills: [Skill], since: Moment, attempted: Set<ExerciseId>) -> Bool {
  feed.is_finished()
    or (feed.past.has_sittings_since(since)
      and if feed.past.is_within(attempted) {
        every skill in skills { is_settled(skill, feed.past, since, attempted) }
      })
}

// Returns the work on the exercises that the curriculum knows, and the ids of the others.
fn look_up(course: Curriculum, pieces: [Evidence]) -> (List<Work>, List<ExerciseId>) {
  exercises = course.exercises(pieces.map(piece => piece.exercise))
  var mapped = List<Work>(), unmapped = List<ExerciseId>()
  for at, evidence in pieces {
    match exercises[at] {
      some(exercise) => mapped.push(Work { exercise, evidence })
      none => unmapped.push(evidence.exercise)
    }
  }

  (mapped, unmapped)
}

// A skill may have stopped listing an exercise that still names it. Recent work on that counts too.
fn add_unlisted_exercises(edit suspects: Map<SkillId, Skill>, recent: [Work]) {
  for work in recent {
    for id in work.exercise.skills {
      edit skill = suspects.get(id) else continue
      if not skill.exercises.any(listed => listed.id == work.exercise.id) {
        skill.exercises.push(work.exercise)
      }
    }
  }
}

// A skill may still list an exercise that the curriculum can't find. The brief says that such an
// exercise is left out, so it mustn't count.
fn drop_unmapped_exercises(edit suspects: Map<SkillId, Skill>, unmapped: Set<ExerciseId>) {
  for _, edit skill in suspects {
    skill.exercises.retain(exercise => not unmapped.has(exercise.id))
  }
}
