// Asks the two services for what a brief needs, and joins their answers.
import ./assessment { LookSize, is_settled, needs_older_attempts, settled_is_final }
import ./attempts { ExerciseId }
import ./curriculum { Curriculum }
import ./history
import ./joining { Joined, accounts_for, is_listed }
import ./period { Period }
import ./practice { Feed, Practice }
import ./skills { Skill, SkillId }
import ./survey { Survey }

pub fn gather(source: Practice, course: Curriculum, period: Period, look_size: LookSize) -> Survey {
  // Paging stops early only when older attempts can't change the recent work, or any skill's
  // evidence (see history.recent_work_is_final and assessment.settled_is_final).
  claim if succeeds and not result.has_last_page {
    result.past.has_recent_work(period.since)
      and if result.past.is_old_work_in(result.attempted, period.listed_before) {
        every _, skill in result.skills {
          is_settled(skill, result.past, period.since, look_size, result.attempted)
        }
      }
  }

  // No recent work is lost or made up, and paging back leaves none of it out of date.
  claim if succeeds {
    accounts_for(result.past.recent(period.since), result.recent, result.unmapped)
  }

  // An exercise that's said to be left out is in no skill, so no verdict can count it.
  claim if succeeds {
    every id in result.unmapped {
      every _, skill in result.skills { not skill.lists(id) }
    }
  }

  // The other recent work counts for each skill that its exercise names.
  claim if succeeds {
    every work in result.recent {
      not result.unmapped.has(work.exercise.id) and is_listed(work.exercise, result.skills)
    }
  }

  claim if succeeds {
    result.period == period and result.look_size == look_size and result.is_complete()
  }

  claim if succeeds {
    result.past.fresh_start == period.fresh_start and result.past.horizon == period.horizon
  }

  // If an exercise could be suggested, all of the work that the attempted list may lack was read.
  claim if succeeds and not result.has_last_page and may_suggest(result.skills, result.attempted) {
    result.past.has_attempts_since(period.listed_before)
  }

  // The list of attempted exercises is just as the practice service gave it.
  claim if succeeds {
    any Practice.attempted(_) returned listed { listed == result.attempted }
  }

  // No failure to get a page, an exercise or a skill is swallowed.
  claim if succeeds {
    practice.Pager.read never failed
      and Curriculum.exercises never failed
      and Curriculum.skills never failed
  }

  since = period.since
  var feed = Feed(period.horizon, period.fresh_start)
  feed.read_while(source, past => not past.has_recent_work(since))

  Joined { recent, unmapped, skills } = take joining.join(course, feed.past.recent(since))
  attempted = source.attempted()
  cover_list_lag(edit feed, source, skills, period, attempted)
  page_back(edit feed, source, skills, period, look_size, attempted)

  Survey {
    period,
    look_size,
    has_last_page: proof_only(feed.is_finished()),
    past: feed.past,
    attempted,
    recent,
    unmapped,
    skills,
  }
}

// An exercise from just before the recent period mustn't be suggested, though it may not have
// reached the attempted list.
fn cover_list_lag(
  edit feed: Feed,
  source: Practice,
  skills: Map<SkillId, Skill>,
  period: Period,
  attempted: Set<ExerciseId>,
) {
  proved require feed.is_finished() or feed.past.has_recent_work(period.since)
  claim if succeeds {
    feed.past.recent(period.since) == (old feed.past).recent(period.since)
  }

  claim if succeeds and may_suggest(skills, attempted) {
    feed.is_finished() or feed.past.has_attempts_since(period.listed_before)
  }

  // No page is fetched if there's nothing to suggest, or if this work was read as recent.
  claim if not may_suggest(skills, attempted) { practice.Pager.read never called }
  claim if period.listed_before == period.since
      and ((old feed.past).fresh_start else period.since) <= period.since {
    practice.Pager.read never called
  }

  if not may_suggest(skills, attempted) { return }

  feed.read_while(source, past => not past.has_attempts_since(period.listed_before))
  proof if (old feed.past).has_recent_work(period.since) {
    history.recent_work_is_final(old feed.past, feed.past, period.since)
  }
}

fn may_suggest(skills: Map<SkillId, Skill>, attempted: Set<ExerciseId>) -> Bool {
  claim result == any _, skill in skills {
    any exercise in skill.exercises { not attempted.has(exercise.id) }
  }

  skills.any((_, skill) => skill.exercises.any(exercise => not attempted.has(exercise.id)))
}

fn page_back(
  edit feed: Feed,
  source: Practice,
  skills: Map<SkillId, Skill>,
  period: Period,
  look_size: LookSize,
  attempted: Set<ExerciseId>,
) {
  proved require feed.is_finished() or feed.past.has_recent_work(period.since)
  proved require if may_suggest(skills, attempted) {
    feed.is_finished() or feed.past.has_attempts_since(period.listed_before)
  }

  claim if succeeds {
    has_enough(feed, skills.values(), period, look_size, attempted)
  }

  claim if succeeds {
    feed.past.recent(period.since) == (old feed.past).recent(period.since)
  }

  claim if succeeds { feed.past.continues(old feed.past) }
  claim if (old feed).is_finished() { feed.is_finished() }
  claim if succeeds { practice.Pager.read never failed }

  // An older page is fetched only when a skill has just asked for it.
  claim before practice.Pager.read(_, _) { last needs_older_attempts returned true }

  since = period.since
  for at in 0..skills.size {
    invariant has_enough(feed, skills.values()[..at], period, look_size, attempted)
    invariant feed.past.recent(since) == (old feed.past).recent(since)
    invariant feed.past.continues(old feed.past)
    invariant if (old feed).is_finished() { feed.is_finished() }

    spec before = feed.past
    skill = skills.value_at(at)
    feed.read_while(source, past => needs_older_attempts(skill, past, since, look_size, attempted))

    proof history.continuing_twice(old feed.past, before, feed.past)
    proof if before.has_recent_work(since) {
      history.recent_work_is_final(before, feed.past, since)
    }

    // Reading on for this skill doesn't unsettle the earlier ones.
    prove every earlier in skills.values()[..at] {
      if not feed.is_finished() and feed.past.is_old_work_in(attempted, period.listed_before) {
        is_settled(earlier, feed.past, since, look_size, attempted)
      }
    } by {
      settled_is_final(
        earlier, before, feed.past, since, look_size, attempted, period.listed_before,
      )
    }
  }
}

spec fn has_enough(
  feed: Feed,
  skills: [Skill],
  period: Period,
  look_size: Int,
  attempted: Set<ExerciseId>,
) -> Bool {
  feed.is_finished()
    or (feed.past.has_recent_work(period.since)
      and if feed.past.is_old_work_in(attempted, period.listed_before) {
        every skill in skills {
          is_settled(skill, feed.past, period.since, look_size, attempted)
        }
      })
}
