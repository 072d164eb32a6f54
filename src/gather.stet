// Asks the two services for what a brief needs, and joins their answers.
import ./assessment { LookSize, is_settled, needs_older_attempts, settled_is_final }
import ./attempts { ExerciseId }
import ./curriculum { Curriculum }
import ./history { Evidence }
import ./period { Period }
import ./practice { Feed, Practice }
import ./skills { Exercise, Skill, SkillId }
import ./survey { Survey, Work, covers_mistakes }

pub fn gather(source: Practice, course: Curriculum, period: Period, look_size: LookSize) -> Survey {
  // Paging stops early only when older attempts can't change the recent work, or any skill's
  // evidence (see history.recent_work_is_final and assessment.settled_is_final).
  claim if succeeds and not result.has_last_page {
    result.past.has_recent_work(period.since)
      and if result.past.is_old_work_in(result.attempted, period.listed_before) {
        every _, skill in result.skills {
          is_settled(skill, result.past, period.since, look_size, result.attempted)
        }
      }
  }

  // No recent work is lost or made up, and paging back leaves none of it out of date.
  claim if succeeds {
    accounts_for(result.past.recent(period.since), result.recent, result.unmapped)
  }

  // An exercise that's said to be left out is in no skill, so no verdict can count it.
  claim if succeeds {
    every id in result.unmapped {
      every _, skill in result.skills { not skill.lists(id) }
    }
  }

  // The other recent work counts for each skill that its exercise names.
  claim if succeeds {
    every work in result.recent {
      not result.unmapped.has(work.exercise.id) and is_listed(work.exercise, result.skills)
    }
  }

  claim if succeeds {
    result.period == period and result.look_size == look_size and result.is_complete()
  }

  claim if succeeds {
    result.past.fresh_start == period.fresh_start and result.past.horizon == period.horizon
  }

  // If an exercise could be suggested, all of the work that the attempted list may lack was read.
  claim if succeeds and not result.has_last_page and may_suggest(result.skills, result.attempted) {
    result.past.has_attempts_since(period.listed_before)
  }

  // The list of attempted exercises is just as the practice service gave it.
  claim if succeeds {
    any Practice.attempted(_) returned listed { listed == result.attempted }
  }

  // No failure to get a page, an exercise or a skill is swallowed.
  claim if succeeds {
    practice.Pager.read never failed
      and Curriculum.exercises never failed
      and Curriculum.skills never failed
  }

  since = period.since
  var feed = Feed(period.horizon, period.fresh_start)
  feed.read_while(source, past => not past.has_recent_work(since))

  (recent, unmapped) = look_up(course, feed.past.recent(since))
  var suspects = skills_behind_mistakes(course, recent)
  add_unlisted_exercises(edit suspects, recent)
  drop_unmapped_exercises(edit suspects, Set.of(unmapped))

  attempted = source.attempted()
  cover_list_lag(edit feed, source, suspects, period, attempted)
  page_back(edit feed, source, suspects, period, look_size, attempted)

  Survey {
    period,
    look_size,
    has_last_page: proof_only(feed.is_finished()),
    past: feed.past,
    attempted,
    recent,
    unmapped,
    skills: suspects,
  }
}

fn skills_behind_mistakes(course: Curriculum, recent: [Work]) -> Map<SkillId, Skill> {
  claim if succeeds { covers_mistakes(result, recent) }

  mistakes = recent.filter(work => work.is_mistake())
  course.skills_behind(mistakes.flat_map(work => work.exercise.skills))
}

// An exercise from just before the recent period mustn't be suggested, though it may not have
// reached the attempted list.
fn cover_list_lag(
  edit feed: Feed,
  source: Practice,
  suspects: Map<SkillId, Skill>,
  period: Period,
  attempted: Set<ExerciseId>,
) {
  proved require feed.is_finished() or feed.past.has_recent_work(period.since)
  claim if succeeds {
    feed.past.recent(period.since) == (old feed.past).recent(period.since)
  }

  claim if succeeds and may_suggest(suspects, attempted) {
    feed.is_finished() or feed.past.has_attempts_since(period.listed_before)
  }

  // No page is fetched if there's nothing to suggest, or if this work was read as recent.
  claim if not may_suggest(suspects, attempted) { practice.Pager.read never called }
  claim if period.listed_before == period.since
      and ((old feed.past).fresh_start else period.since) <= period.since {
    practice.Pager.read never called
  }

  if not may_suggest(suspects, attempted) { return }

  feed.read_while(source, past => not past.has_attempts_since(period.listed_before))
  proof if (old feed.past).has_recent_work(period.since) {
    history.recent_work_is_final(old feed.past, feed.past, period.since)
  }
}

fn may_suggest(suspects: Map<SkillId, Skill>, attempted: Set<ExerciseId>) -> Bool {
  claim result == any _, skill in suspects {
    any exercise in skill.exercises { not attempted.has(exercise.id) }
  }

  suspects.any((_, skill) => skill.exercises.any(exercise => not attempted.has(exercise.id)))
}

fn page_back(
  edit feed: Feed,
  source: Practice,
  suspects: Map<SkillId, Skill>,
  period: Period,
  look_size: LookSize,
  attempted: Set<ExerciseId>,
) {
  proved require feed.is_finished() or feed.past.has_recent_work(period.since)
  proved require if may_suggest(suspects, attempted) {
    feed.is_finished() or feed.past.has_attempts_since(period.listed_before)
  }

  claim if succeeds {
    has_enough(feed, suspects.values(), period, look_size, attempted)
  }

  claim if succeeds {
    feed.past.recent(period.since) == (old feed.past).recent(period.since)
  }

  claim if succeeds { feed.past.continues(old feed.past) }
  claim if (old feed).is_finished() { feed.is_finished() }
  claim if succeeds { practice.Pager.read never failed }

  // An older page is fetched only when a skill has just asked for it.
  claim before practice.Pager.read(_, _) { last needs_older_attempts returned true }

  since = period.since
  for at in 0..suspects.size {
    invariant has_enough(feed, suspects.values()[..at], period, look_size, attempted)
    invariant feed.past.recent(since) == (old feed.past).recent(since)
    invariant feed.past.continues(old feed.past)
    invariant if (old feed).is_finished() { feed.is_finished() }

    spec before = feed.past
    skill = suspects.value_at(at)
    feed.read_while(source, past => needs_older_attempts(skill, past, since, look_size, attempted))

    proof history.continuing_twice(old feed.past, before, feed.past)
    proof if before.has_recent_work(since) {
      history.recent_work_is_final(before, feed.past, since)
    }

    // Reading on for this skill doesn't unsettle the earlier ones.
    prove every earlier in suspects.values()[..at] {
      if not feed.is_finished() and feed.past.is_old_work_in(attempted, period.listed_before) {
        is_settled(earlier, feed.past, since, look_size, attempted)
      }
    } by {
      settled_is_final(
        earlier, before, feed.past, since, look_size, attempted, period.listed_before,
      )
    }
  }
}

spec fn has_enough(
  feed: Feed,
  skills: [Skill],
  period: Period,
  look_size: Int,
  attempted: Set<ExerciseId>,
) -> Bool {
  feed.is_finished()
    or (feed.past.has_recent_work(period.since)
      and if feed.past.is_old_work_in(attempted, period.listed_before) {
        every skill in skills {
          is_settled(skill, feed.past, period.since, look_size, attempted)
        }
      })
}

spec fn accounts_for(pieces: [Evidence], mapped: [Work], unmapped: [ExerciseId]) -> Bool {
  opaque

  mapped.size + unmapped.size == pieces.size
    and (every work in mapped {
      pieces.has(work.evidence) and work.exercise.id == work.evidence.exercise
    })
    and every piece in pieces {
      unmapped.has(piece.exercise) or any work in mapped { work.evidence == piece }
    }
}

// Returns the work on the exercises that the curriculum knows, and the ids of the others.
fn look_up(course: Curriculum, pieces: [Evidence]) -> (List<Work>, List<ExerciseId>) {
  proved require every later in 0..pieces.size {
    every at in 0..later { pieces[at].exercise != pieces[later].exercise }
  }

  claim if succeeds {
    every work in result.0 { not result.1.has(work.exercise.id) }
  }

  claim if succeeds { accounts_for(pieces, result.0, result.1) }

  exercises = course.exercises(pieces.map(piece => piece.exercise))
  var mapped = List<Work>(), unmapped = List<ExerciseId>()
  for at, evidence in pieces {
    invariant accounts_for(pieces[..at], mapped, unmapped)
    invariant every work in mapped { not unmapped.has(work.exercise.id) }
    invariant every later in at..pieces.size {
      not unmapped.has(pieces[later].exercise)
        and every work in mapped { work.exercise.id != pieces[later].exercise }
    }

    match exercises[at] {
      some(exercise) => mapped.push(Work { exercise, evidence })
      none => unmapped.push(evidence.exercise)
    }
  }

  (mapped, unmapped)
}

spec fn is_listed(exercise: Exercise, suspects: Map<SkillId, Skill>) -> Bool {
  every id in exercise.skills {
    if suspects.get(id) is some(skill) { skill.lists(exercise.id) }
  }
}

spec fn has_same_skills(a: Map<SkillId, Skill>, b: Map<SkillId, Skill>) -> Bool {
  every id: SkillId { a.get(id)?.prerequisites == b.get(id)?.prerequisites }
}

// A skill may have stopped listing an exercise that still names it. Recent work on that counts too.
fn add_unlisted_exercises(edit suspects: Map<SkillId, Skill>, recent: [Work]) {
  claim has_same_skills(suspects, old suspects)
  claim every work in recent { is_listed(work.exercise, suspects) }

  for done, work in recent {
    invariant has_same_skills(suspects, old suspects)
    invariant every earlier in recent[..done] { is_listed(earlier.exercise, suspects) }

    for at, id in work.exercise.skills {
      invariant has_same_skills(suspects, old suspects)
      invariant every earlier in recent[..done] { is_listed(earlier.exercise, suspects) }
      invariant every named in work.exercise.skills[..at] {
        if suspects.get(named) is some(suspect) { suspect.lists(work.exercise.id) }
      }

      edit skill = suspects.get(id) else continue
      if not skill.exercises.any(listed => listed.id == work.exercise.id) {
        skill.exercises.push(work.exercise)
      }
    }
  }
}

// A skill may still list an exercise that the curriculum can't find. The brief says that such an
// exercise is left out, so it mustn't count.
fn drop_unmapped_exercises(edit suspects: Map<SkillId, Skill>, unmapped: Set<ExerciseId>) {
  claim has_same_skills(suspects, old suspects)
  claim every id, skill in suspects {
    (old suspects).get(id) is some(was) and every exercise: ExerciseId {
      skill.lists(exercise) == (was.lists(exercise) and not unmapped.has(exercise))
    }
  }

  for at in 0..suspects.size {
    invariant every place in 0..suspects.size {
      was = (old suspects).value_at(place)
      skill = suspects.value_at(place)
      skill.prerequisites == was.prerequisites and every exercise: ExerciseId {
        skill.lists(exercise)
          == (was.lists(exercise) and not (place < at and unmapped.has(exercise)))
      }
    }

    suspects.value_at(at).exercises.retain(exercise => not unmapped.has(exercise.id))
  }
}
