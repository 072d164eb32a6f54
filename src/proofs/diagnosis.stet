// Lemmas that lead from what each finding says to the lists of a diagnosis.
part of diagnosis

spec fn is_accurate(finding: Finding, known: Survey) -> Bool {
  is_suspect(known, finding.id, finding.assessment.standing)
    and every id: SkillId { finding.rests_on.has(id) == known.needs([finding.id], id) }
}

spec fn are_the_suspects(findings: [Finding], known: Survey) -> Bool {
  (every finding in findings { is_accurate(finding, known) }) and every id, _ in known.skills {
    if is_behind_a_mistake(known, id) { has_skill(findings, id) }
  }
}

proof fn sorts_by_standing(
  known: Survey,
  findings: [Finding],
  standing: Standing,
  kept: [Finding],
) {
  require are_the_suspects(findings, known)
  require identical(kept, findings.filter(finding => finding.assessment.standing == standing))

  claim every finding in kept { is_accurate(finding, known) }
  claim every id: SkillId { has_skill(kept, id) == is_suspect(known, id, standing) }
}

proof fn earliest_are_gaps(known: Survey, weak: [Finding], gaps: [Finding], others: [Finding]) {
  require every finding in weak { is_accurate(finding, known) }
  require every id: SkillId { has_skill(weak, id) == is_suspect(known, id, :weak) }
  require identical(
    gaps,
    weak.filter(finding => not weak.any(other => other.comes_before(finding))),
  )
  require identical(others, weak.filter(finding => weak.any(other => other.comes_before(finding))))

  claim every id: SkillId { has_skill(gaps, id) == is_gap(known, id) }
  claim every id: SkillId {
    has_skill(others, id) == (is_suspect(known, id, :weak) and not is_gap(known, id))
  }

  prove every finding in weak {
    is_gap(known, finding.id) == not weak.any(other => other.comes_before(finding))
  } by {
    earliest_is_gap(known, weak, finding)
  }
}

// Only the suspects have to be searched, since a weak skill before one is behind the same mistake.
proof fn earliest_is_gap(known: Survey, weak: [Finding], finding: Finding) {
  require every other in weak { is_accurate(other, known) }
  require every id: SkillId { has_skill(weak, id) == is_suspect(known, id, :weak) }
  require is_accurate(finding, known), has_skill(weak, finding.id)

  claim is_gap(known, finding.id) == not weak.any(other => other.comes_before(finding))

  prove every id: SkillId {
    every work in known.recent {
      if known.needs(work.exercise.skills, finding.id) and known.needs([finding.id], id) {
        known.needs(work.exercise.skills, id)
      }
    }
  } by {
    survey.needs_are_passed_on(known, work.exercise.skills, finding.id, id)
  }

  prove every other in weak {
    other.comes_before(finding) == is_before(known, other.id, finding.id)
      and has_skill(weak, other.id)
  }

  prove every id: SkillId {
    if has_standing(known, id, :weak) and is_before(known, id, finding.id) { has_skill(weak, id) }
  }
}
