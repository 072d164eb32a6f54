// Lemmas that lead from what each finding says to the lists of a diagnosis.
part of diagnosis

spec fn is_accurate(finding: Finding, known: Survey) -> Bool {
  is_suspect(known, finding.id, finding.assessment.standing)
    and every id: SkillId { finding.rests_on.has(id) == known.needs([finding.id], id) }
}

spec fn are_the_suspects(findings: [Finding], known: Survey) -> Bool {
  (every finding in findings { is_accurate(finding, known) }) and every id, _ in known.skills {
    if is_behind_a_mistake(known, id) { has_skill(findings, id) }
  }
}

proof fn sorts_by_standing(
  known: Survey,
  findings: [Finding],
  standing: Standing,
  kept: [Finding],
) {
  require are_the_suspects(findings, known)
  require identical(kept, findings.filter(finding => finding.assessment.standing == standing))

  claim every finding in kept { is_accurate(finding, known) }
  claim every id: SkillId { has_skill(kept, id) == is_suspect(known, id, standing) }
}

proof fn earliest_are_gaps(known: Survey, weak: [Finding], gaps: [Finding], others: [Finding]) {
  require every finding in weak { is_accurate(finding, known) }
  require every id: SkillId { has_skill(weak, id) == is_suspect(known, id, :weak) }
  require identical(
    gaps,
    weak.filter(finding => not weak.any(other => other.comes_before(finding))),
  )
  require identical(others, weak.filter(finding => weak.any(other => other.comes_before(finding))))

  claim every id: SkillId { has_skill(gaps, id) == is_gap(known, id) }
  claim every id: SkillId {
    has_skill(others, id) == (is_suspect(known, id, :weak) and not is_gap(known, id))
  }

  prove every finding in weak {
    is_gap(known, finding.id) == not weak.any(other => other.comes_before(finding))
  } by {
    earliest_is_gap(known, weak, finding)
  }
}

// Only the suspects have to be searched, since a weak skill before one is behind the same mistake.
proof fn earliest_is_gap(known: Survey, weak: [Finding], finding: Finding) {
  require every other in weak { is_accurate(other, known) }
  require every id: SkillId { has_skill(weak, id) == is_suspect(known, id, :weak) }
  require is_accurate(finding, known), has_skill(weak, finding.id)

  claim is_gap(known, finding.id) == not weak.any(other => other.comes_before(finding))

  prove every id: SkillId {
    every work in known.recent {
      if known.needs(work.exercise.skills, finding.id) and known.needs([finding.id], id) {
        known.needs(work.exercise.skills, id)
      }
    }
  } by {
    survey.needs_are_passed_on(known, work.exercise.skills, finding.id, id)
  }

  prove every other in weak {
    other.comes_before(finding) == is_before(known, other.id, finding.id)
      and has_skill(weak, other.id)
  }

  prove every id: SkillId {
    if has_standing(known, id, :weak) and is_before(known, id, finding.id) { has_skill(weak, id) }
  }
}

// Goes through `ids` once, and moves back from `start` to each weak skill that's earlier still.
spec fn earliest_from(known: Survey, start: SkillId, ids: [SkillId]) -> SkillId {
  last = ids.last() else return start
  so_far = earliest_from(known, start, ids[..ids.size - 1])
  if has_standing(known, last, :weak) and is_before(known, last, so_far) { last } else { so_far }
}

proof fn nothing_is_earlier(known: Survey, start: SkillId, ids: [SkillId]) {
  require has_standing(known, start, :weak)

  spec found = earliest_from(known, start, ids)
  claim has_standing(known, found, :weak) and known.needs([start], found)
  claim every id in ids {
    not (has_standing(known, id, :weak) and is_before(known, id, found))
  }

  // If no skill is earlier, the answer is `start` itself.
  survey.skill_needs_itself(known, start)
  if ids.last() is some(last) {
    nothing_is_earlier(known, start, ids[..ids.size - 1])
    so_far = earliest_from(known, start, ids[..ids.size - 1])
    if is_before(known, last, so_far) {
      survey.needs_are_passed_on(known, [start], so_far, last)

      // Being earlier is transitive, so the skills that were passed over needn't be tried again.
      prove every id in ids {
        if is_before(known, id, last) { is_before(known, id, so_far) }
      } by {
        // `so_far` needs `id` by way of `last`.
        survey.needs_are_passed_on(known, [so_far], last, id)

        // If `id` needed `so_far` in turn, so would `last`, which comes before it.
        if known.needs([id], so_far) { survey.needs_are_passed_on(known, [last], id, so_far) }
      }
    }
  }
}

proof fn weakness_leads_to_a_gap(known: Survey) {
  claim every work in known.recent {
    every id: SkillId {
      if work.evidence.outcome == :missed
          and known.needs(work.exercise.skills, id)
          and has_standing(known, id, :weak) {
        any gap: SkillId {
          is_gap(known, gap) and known.needs(work.exercise.skills, gap)
        }
      }
    }
  } by {
    found = earliest_from(known, id, known.skills.keys())
    nothing_is_earlier(known, id, known.skills.keys())
    survey.needs_are_passed_on(known, work.exercise.skills, id, found)
    prove is_gap(known, found)
  }
}

proof fn gaps_explain_all_weakness(known: Survey, gaps: [Finding], mistake: Work) {
  require every id: SkillId { has_skill(gaps, id) == is_gap(known, id) }
  require known.recent.has(mistake), mistake.is_mistake()

  claim needs_nothing_weak(known, mistake)
    == not any gap in gaps { known.needs(mistake.exercise.skills, gap.id) }

  weakness_leads_to_a_gap(known)
  prove every gap in gaps { has_skill(gaps, gap.id) }
}
