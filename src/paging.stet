// Decides how far back the student's attempts are read.
import ./assessment { LookSize, is_settled, needs_older_attempts, settled_is_final }
import ./attempts { ExerciseId }
import ./cutoffs { Cutoffs }
import ./history
import ./practice { Feed, Practice }
import ./skills { Skill, SkillId }

pub fn read_recent_work(source: Practice, cutoffs: Cutoffs) -> Feed {
  claim if succeeds {
    result.is_finished() or result.past.has_recent_work(cutoffs.since)
  }

  claim if succeeds {
    result.past.fresh_start == cutoffs.fresh_start
      and result.past.future_after == cutoffs.future_after
  }

  claim if succeeds { practice.Pager.read never failed }

  var feed = Feed(cutoffs)
  feed.read_while(source, past => not past.has_recent_work(cutoffs.since))
  feed
}

// Reads on past the recent work, as far as it takes to judge these skills and to suggest exercises.
pub fn read_older_work(
  edit feed: Feed,
  source: Practice,
  skills: Map<SkillId, Skill>,
  cutoffs: Cutoffs,
  look_size: LookSize,
  attempted: Set<ExerciseId>,
) {
  proved require feed.is_finished() or feed.past.has_recent_work(cutoffs.since)

  claim if succeeds {
    has_enough(feed, skills.values(), cutoffs, look_size, attempted)
  }

  claim if succeeds and may_suggest(skills, attempted) {
    feed.is_finished() or feed.past.has_attempts_since(cutoffs.listed_before)
  }

  claim if succeeds {
    feed.past.recent(cutoffs.since) == (old feed.past).recent(cutoffs.since)
  }

  claim if succeeds {
    feed.past.fresh_start == (old feed.past).fresh_start
      and feed.past.future_after == (old feed.past).future_after
  }

  claim if succeeds { practice.Pager.read never failed }

  // The order matters. `page_back` is done with a skill once the attempted list shows that there's
  // nothing more to find, so any work that the list lacks has to have been read by then.
  cover_list_lag(edit feed, source, skills, cutoffs, attempted)
  page_back(edit feed, source, skills, cutoffs, look_size, attempted)
}

// An exercise from just before the recent period mustn't be suggested, though it may not have
// reached the attempted list.
fn cover_list_lag(
  edit feed: Feed,
  source: Practice,
  skills: Map<SkillId, Skill>,
  cutoffs: Cutoffs,
  attempted: Set<ExerciseId>,
) {
  proved require feed.is_finished() or feed.past.has_recent_work(cutoffs.since)
  claim if succeeds {
    feed.past.recent(cutoffs.since) == (old feed.past).recent(cutoffs.since)
  }

  claim if succeeds and may_suggest(skills, attempted) {
    feed.is_finished() or feed.past.has_attempts_since(cutoffs.listed_before)
  }

  // No page is fetched if there's nothing to suggest, or if this work was read as recent.
  claim if not may_suggest(skills, attempted) { practice.Pager.read never called }
  claim if cutoffs.listed_before == cutoffs.since
      and ((old feed.past).fresh_start else cutoffs.since) <= cutoffs.since {
    practice.Pager.read never called
  }

  if not may_suggest(skills, attempted) { return }

  feed.read_while(source, past => not past.has_attempts_since(cutoffs.listed_before))
  proof if (old feed.past).has_recent_work(cutoffs.since) {
    history.recent_work_is_final(old feed.past, feed.past, cutoffs.since)
  }
}

pub fn may_suggest(skills: Map<SkillId, Skill>, attempted: Set<ExerciseId>) -> Bool {
  claim result == any _, skill in skills {
    any exercise in skill.exercises { not attempted.has(exercise.id) }
  }

  skills.any((_, skill) => skill.exercises.any(exercise => not attempted.has(exercise.id)))
}

// Reads older attempts for each skill in turn, until no more of them could change its verdict.
fn page_back(
  edit feed: Feed,
  source: Practice,
  skills: Map<SkillId, Skill>,
  cutoffs: Cutoffs,
  look_size: LookSize,
  attempted: Set<ExerciseId>,
) {
  proved require feed.is_finished() or feed.past.has_recent_work(cutoffs.since)
  proved require if may_suggest(skills, attempted) {
    feed.is_finished() or feed.past.has_attempts_since(cutoffs.listed_before)
  }

  claim if succeeds {
    has_enough(feed, skills.values(), cutoffs, look_size, attempted)
  }

  claim if succeeds {
    feed.past.recent(cutoffs.since) == (old feed.past).recent(cutoffs.since)
  }

  claim if succeeds { feed.past.continues(old feed.past) }
  claim if (old feed).is_finished() { feed.is_finished() }
  claim if succeeds { practice.Pager.read never failed }

  // An older page is fetched only when a skill has just asked for it.
  claim before practice.Pager.read(_, _) { last needs_older_attempts returned true }

  for at in 0..skills.size {
    invariant has_enough(feed, skills.values()[..at], cutoffs, look_size, attempted)
    invariant feed.past.recent(cutoffs.since) == (old feed.past).recent(cutoffs.since)
    invariant feed.past.continues(old feed.past)
    invariant if (old feed).is_finished() { feed.is_finished() }

    spec before = feed.past
    skill = skills.value_at(at)
    feed.read_while(
      source,
      past => needs_older_attempts(skill, past, cutoffs.since, look_size, attempted),
    )

    proof history.continuing_twice(old feed.past, before, feed.past)
    proof if before.has_recent_work(cutoffs.since) {
      history.recent_work_is_final(before, feed.past, cutoffs.since)
    }

    // Reading on for this skill doesn't unsettle the earlier ones.
    prove every earlier in skills.values()[..at] {
      if not feed.is_finished() and feed.past.is_old_work_in(attempted, cutoffs.listed_before) {
        is_settled(earlier, feed.past, cutoffs.since, look_size, attempted)
      }
    } by {
      settled_is_final(
        earlier, before, feed.past, cutoffs.since, look_size, attempted, cutoffs.listed_before,
      )
    }
  }
}

// ## Terms for the claims

spec fn has_enough(
  feed: Feed,
  skills: [Skill],
  cutoffs: Cutoffs,
  look_size: Int,
  attempted: Set<ExerciseId>,
) -> Bool {
  feed.is_finished()
    or (feed.past.has_recent_work(cutoffs.since)
      and if feed.past.is_old_work_in(attempted, cutoffs.listed_before) {
        every skill in skills {
          is_settled(skill, feed.past, cutoffs.since, look_size, attempted)
        }
      })
}
