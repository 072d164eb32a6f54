// Finds the earliest weak skills that could explain the recent mistakes.
part proofs/diagnosis

import ./assessment { Assessment, Standing, assess, standing_of }
import ./skills { Exercise, Skill, SkillId }
import ./survey { Survey, Work }

pub const max_examples = 2
const max_checks = 3

// What's known of one skill that could explain a recent mistake.
pub data Finding {
  id: SkillId,
  name: Text,
  assessment: Assessment,
  rests_on: Set<SkillId>,      // the skill itself, and all that it builds on
  explains: Int,               // how many recent mistakes need it, directly or not
  own_mistakes: List<Work>,    // examples from its own evidence
  later_mistakes: List<Work>,  // recent examples from the skills that build on it
  checks: List<Exercise>,
}

// Skills in a cycle of prerequisites are equally early, or none of them could ever be a gap.
pub fn Finding.comes_before(self, other: Finding) -> Bool {
  other.rests_on.has(@id) and not @rests_on.has(other.id)
}

pub data Diagnosis {
  gaps: List<Finding>,
  also_weak: List<Finding>,
  untested: List<Finding>,
  cleared: List<Finding>,
  solid: List<Finding>,
  unexplained: List<Work>,  // the recent mistakes that no gap could explain
}

// The skill is judged on this student's own work on it, and checked with unattempted exercises.
spec fn is_sound(finding: Finding, known: Survey) -> Bool {
  is_own_work = every id, piece in finding.assessment.evidence {
    known.past.evidence.get(id) == piece
      and known.skills.get(finding.id) is some(skill)
      and skill.exercises.any(exercise => exercise.id == id)
  }

  is_own_work and every exercise in finding.checks { not known.attempted.has(exercise.id) }
}

spec fn has_standing(known: Survey, id: SkillId, standing: Standing) -> Bool {
  known.skills.get(id) is some(skill)
    and standing_of(skill, known.past, known.cutoffs.since, known.look_size) == standing
}

spec fn is_behind_a_mistake(known: Survey, id: SkillId) -> Bool {
  any work in known.recent {
    work.evidence.outcome == :missed and known.needs(work.exercise.skills, id)
  }
}

spec fn is_suspect(known: Survey, id: SkillId, standing: Standing) -> Bool {
  has_standing(known, id, standing) and is_behind_a_mistake(known, id)
}

spec fn is_before(known: Survey, earlier: SkillId, later: SkillId) -> Bool {
  known.needs([later], earlier) and not known.needs([earlier], later)
}

spec fn is_gap(known: Survey, id: SkillId) -> Bool {
  is_suspect(known, id, :weak) and not any other: SkillId {
    has_standing(known, other, :weak) and is_before(known, other, id)
  }
}

spec fn needs_nothing_weak(known: Survey, work: Work) -> Bool {
  opaque

  not any id: SkillId {
    has_standing(known, id, :weak) and known.needs(work.exercise.skills, id)
  }
}

spec fn has_skill(findings: [Finding], id: SkillId) -> Bool {
  any finding in findings { finding.id == id }
}

// In each list, the skills that could explain the most mistakes come first.
pub fn diagnose(known: Survey) -> Diagnosis {
  proved require known.is_complete()

  // The gaps are just the weak skills behind a recent mistake that have no weak skill before them.
  claim every id: SkillId { has_skill(result.gaps, id) == is_gap(known, id) }

  // Every other skill behind a recent mistake is in the list for its standing.
  claim every id: SkillId {
    has_skill(result.also_weak, id) == (is_suspect(known, id, :weak) and not is_gap(known, id))
  }

  claim every id: SkillId {
    has_skill(result.untested, id) == is_suspect(known, id, :untested)
  }

  claim every id: SkillId {
    has_skill(result.cleared, id) == is_suspect(known, id, :cleared)
  }

  claim every id: SkillId { has_skill(result.solid, id) == is_suspect(known, id, :solid) }

  // However the prerequisites are tangled, the tutor isn't told that there's no gap, or that a
  // mistake is unexplained, while a weak skill lies behind it.
  claim if result.gaps.is_empty() {
    every id: SkillId { not is_suspect(known, id, :weak) }
  }

  claim result.unexplained == known.mistakes().filter(work => needs_nothing_weak(known, work))

  claim every finding in result.gaps {
    is_sound(finding, known) and finding.assessment.evidence.size >= 3
  }

  claim every finding in result.also_weak {
    is_sound(finding, known) and finding.assessment.evidence.size >= 3
  }

  claim every finding in result.untested {
    is_sound(finding, known) and finding.assessment.evidence.size < 3
  }

  findings = suspects(known).sorted_by(finding => (-finding.explains, finding.id[..]))
  prove every finding in findings { is_sound(finding, known) }

  prove are_the_suspects(findings, known)

  weak = with_standing(findings, :weak)
  gaps = weak.filter(finding => is_earliest(finding, weak))
  also_weak = weak.filter(finding => not is_earliest(finding, weak))
  untested = with_standing(findings, :untested)
  cleared = with_standing(findings, :cleared)
  solid = with_standing(findings, :solid)
  proof {
    sorts_by_standing(known, findings, :weak, weak)
    sorts_by_standing(known, findings, :untested, untested)
    sorts_by_standing(known, findings, :cleared, cleared)
    sorts_by_standing(known, findings, :solid, solid)
    earliest_are_gaps(known, weak, gaps, also_weak)
    weakness_leads_to_a_gap(known)
  }

  Diagnosis {
    unexplained: unexplained_mistakes(known, gaps),
    gaps,
    also_weak,
    untested,
    cleared,
    solid,
  }
}

fn with_standing(findings: [Finding], standing: Standing) -> List<Finding> {
  findings.filter(finding => finding.assessment.standing == standing)
}

fn is_earliest(finding: Finding, weak: [Finding]) -> Bool {
  not weak.any(other => other.comes_before(finding))
}

// Returns the first of these skills that has no other of them before it.
pub fn first_to_try(ranked: [Finding]) -> read Finding? {
  ranked.first_where(finding => is_earliest(finding, ranked))
}

fn unexplained_mistakes(known: Survey, gaps: [Finding]) -> List<Work> {
  proved require known.is_complete()
  proved require every id: SkillId { has_skill(gaps, id) == is_gap(known, id) }

  claim result == known.mistakes().filter(work => needs_nothing_weak(known, work))

  mistakes = known.mistakes()
  var unexplained = List<Work>()
  for at, mistake in mistakes {
    invariant unexplained == mistakes[..at].filter(work => needs_nothing_weak(known, work))

    needs = known.with_prerequisites(mistake.exercise.skills)
    proof gaps_explain_all_weakness(known, gaps, mistake)
    prove needs_nothing_weak(known, mistake) == not gaps.any(gap => needs.has(gap.id))
    if not gaps.any(gap => needs.has(gap.id)) { unexplained.push(mistake) }
  }

  unexplained
}

fn suspects(known: Survey) -> List<Finding> {
  proved require known.is_complete()

  claim every finding in result { is_sound(finding, known) }
  claim are_the_suspects(result, known)

  mistakes = known.mistakes()
  needs = mistakes.map(mistake => known.with_prerequisites(mistake.exercise.skills))

  var findings = List<Finding>()
  for id, skill in known.skills {
    // Each finding is sound by the claims of `assess` and `unseen_exercises`.
    invariant every finding in findings { is_sound(finding, known) }

    var explains = 0, later_mistakes = List<Work>()
    for at, mistake in mistakes {
      invariant explains >= 0 and (explains > 0) == any earlier in 0..at { needs[earlier].has(id) }

      if not needs[at].has(id) { continue }
      explains += 1
      is_later = not mistake.exercise.skills.has(id)
      if is_later and later_mistakes.size < max_examples { later_mistakes.push(mistake) }
    }

    prove every at, mistake in mistakes {
      needs[at].has(id) == known.needs(mistake.exercise.skills, id)
    }

    prove (explains > 0) == is_behind_a_mistake(known, id)
    if explains == 0 { continue }

    assessed = assess(skill, known.past, known.cutoffs.since, known.look_size)
    findings.push(Finding {
      id,
      name: skill.name,
      rests_on: known.with_prerequisites([id]),
      explains,
      own_mistakes: examples(skill, assessed),
      later_mistakes,
      checks: known.unseen_exercises(skill, max_checks),
      assessment: assessed,
    })
  }

  findings
}

// Returns the newest of the mistakes that a skill was judged on.
fn examples(skill: Skill, assessed: Assessment) -> List<Work> {
  missed = assessed.evidence.values().filter(piece => piece.outcome == :missed)
  missed.first_items(max_examples).map(evidence => {
    exercise = skill.exercises.first_where(listed => listed.id == evidence.exercise)
      else panic("a skill is judged only on its own exercises")
    Work { exercise, evidence }
  })
}
