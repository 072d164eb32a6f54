// Asks the two services for what a brief needs, and joins their answers.
import ./assessment { LookSize, is_settled }
import ./curriculum { Curriculum }
import ./cutoffs { Cutoffs }
import ./joining { Joined, accounts_for, is_listed }
import ./paging { may_suggest }
import ./practice { Practice }
import ./survey { Survey }

pub fn gather(
  source: Practice,
  course: Curriculum,
  cutoffs: Cutoffs,
  look_size: LookSize,
) -> Survey {
  // Paging stops early only when older attempts can't change the recent work, or any skill's
  // evidence (see history.recent_work_is_final and assessment.settled_is_final).
  claim if succeeds and not result.has_last_page {
    result.past.has_recent_work(cutoffs.since)
      and if result.past.is_old_work_in(result.attempted, cutoffs.listed_before) {
        every _, skill in result.skills {
          is_settled(skill, result.past, cutoffs.since, look_size, result.attempted)
        }
      }
  }

  // No recent work is lost or made up, and paging back leaves none of it out of date.
  claim if succeeds {
    accounts_for(result.past.recent(cutoffs.since), result.recent, result.unmapped)
  }

  // An exercise that's said to be left out is in no skill, so no verdict can count it.
  claim if succeeds {
    every id in result.unmapped {
      every _, skill in result.skills { not skill.lists(id) }
    }
  }

  // The other recent work counts for each skill that its exercise names.
  claim if succeeds {
    every work in result.recent {
      not result.unmapped.has(work.exercise.id) and is_listed(work.exercise, result.skills)
    }
  }

  claim if succeeds {
    result.cutoffs == cutoffs and result.look_size == look_size and result.is_complete()
  }

  claim if succeeds {
    result.past.fresh_start == cutoffs.fresh_start
      and result.past.future_after == cutoffs.future_after
  }

  // If an exercise could be suggested, all of the work that the attempted list may lack was read.
  claim if succeeds and not result.has_last_page and may_suggest(result.skills, result.attempted) {
    result.past.has_attempts_since(cutoffs.listed_before)
  }

  // The list of attempted exercises is just as the practice service gave it.
  claim if succeeds {
    any Practice.attempted(_) returned listed { listed == result.attempted }
  }

  // No failure to get a page, an exercise or a skill is swallowed.
  claim if succeeds {
    practice.Pager.read never failed
      and Curriculum.exercises never failed
      and Curriculum.skills never failed
  }

  var feed = paging.read_recent_work(source, cutoffs)
  Joined { recent, unmapped, skills } = take joining.join(course, feed.past.recent(cutoffs.since))
  attempted = source.attempted()
  paging.read_older_work(edit feed, source, skills, cutoffs, look_size, attempted)

  Survey {
    cutoffs,
    look_size,
    has_last_page: proof_only(feed.is_finished()),
    past: feed.past,
    attempted,
    recent,
    unmapped,
    skills,
  }
}
