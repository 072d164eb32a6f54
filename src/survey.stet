// All that's known about a student, joined to the part of the curriculum that it touches.
part proofs/survey

import graph
import ./assessment { LookSize }
import ./attempts { ExerciseId }
import ./cutoffs { Cutoffs }
import ./history { Evidence, History }
import ./skills { Exercise, Skill, SkillId, has_all_prerequisites }

// An exercise, and how it went.
pub data Work { exercise: Exercise, evidence: Evidence }

pub fn Work.is_mistake(self) -> Bool { @evidence.outcome == :missed }

pub data Survey {
  cutoffs: Cutoffs,
  look_size: LookSize,
  past: History,
  attempted: Set<ExerciseId>,   // the full list, however far back `past` goes
  recent: List<Work>,           // newest first
  unmapped: List<ExerciseId>,   // recent exercises that the curriculum doesn't know
  skills: Map<SkillId, Skill>,  // those of the recent mistakes, and all of their prerequisites

  // Whether `past` is the whole history.
  has_last_page: ProofOnly<Bool> = proof_only(false),
}

// No skill behind a recent mistake is missing.
pub spec fn covers_mistakes(found: Map<SkillId, Skill>, recent: [Work]) -> Bool {
  has_all_prerequisites(found) and every work in recent {
    if work.is_mistake() {
      every id in work.exercise.skills { found.has(id) }
    }
  }
}

pub spec fn Survey.is_complete(self) -> Bool { covers_mistakes(@skills, @recent) }

pub fn Survey.mistakes(self) -> List<Work> {
  claim result == @recent.filter(work => work.evidence.outcome == :missed)

  @recent.filter(work => work.is_mistake())
}

// Whether `id` is one of `starts`, or a chain of prerequisites leads to it from one of them.
pub spec fn Survey.needs(self, starts: [SkillId], id: SkillId) -> Bool {
  any chain: Chain { @needs_within(starts, id, chain.links) }
}

spec data Chain { links: Int }

spec fn Survey.needs_within(self, starts: [SkillId], id: SkillId, links: Int) -> Bool {
  decreases max(links, 0)

  starts.has(id)
    or links > 0 and any later, skill in @skills {
      skill.prerequisites.has(id) and @needs_within(starts, later, links - 1)
    }
}

// Returns these skills and all that they build on, directly or not.
pub fn Survey.with_prerequisites(self, ids: [SkillId]) -> Set<SkillId> {
  proved require has_all_prerequisites(@skills) and every id in ids { @skills.has(id) }
  claim every id: SkillId { result.has(id) == @needs(ids, id) }

  found = graph.reachable(ids, id => @skills[id].prerequisites)
  prove every count in 0..=found.size {
    every at in 0..count { @skills.has(found.keys()[at]) }
  }

  proof search_is_exact(self, ids, found.keys())
  found
}

// Picks exercises to check a skill with. Those that involve the fewest skills come first, since a
// mistake on one says the most.
pub fn Survey.unseen_exercises(self, skill: Skill, count: Size) -> List<Exercise> {
  claim every exercise in result {
    skill.exercises.has(exercise)
      and not @attempted.has(exercise.id)
      and not @past.seen.has(exercise.id)
  }

  // It falls short only if there's no other unseen exercise.
  claim result.size == count or every exercise in skill.exercises {
    @attempted.has(exercise.id)
      or @past.seen.has(exercise.id)
      or result.any(other => other.id == exercise.id)
  }

  var picked = List<Exercise>()
  for exercise in skill.exercises.sorted_by(each => each.skills.size) {
    if picked.size == count { break }

    // The history is asked too, in case the service's list lags behind its attempts.
    is_seen = @attempted.has(exercise.id) or @past.seen.has(exercise.id)
    if not is_seen and not picked.any(other => other.id == exercise.id) { picked.push(exercise) }
  }

  picked
}
