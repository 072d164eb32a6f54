// Chooses the evidence that a skill is judged on, and judges it.
part proofs/assessment

import ./attempts { ExerciseId }
import ./history { Evidence, History }
import ./skills { Skill }

pub const min_exercises = 3
const pass_percent = 60

pub type Standing = untested | weak | solid

pub type Assessment {
  pub readonly evidence: Map<ExerciseId, Evidence>,
  pub readonly standing: Standing,
}
  // No exercise counts twice.
  claim every id, piece in @evidence { piece.exercise == id }
  // Too little evidence is called untested, and never weak.
  claim (@standing == :untested) == (@evidence.size < 3)
  claim @standing == standing_on(@evidence.values())

pub spec fn standing_on(evidence: [Evidence]) -> Standing {
  if evidence.size < 3 { return :untested }
  if evidence.sum(piece => piece.outcome.credit) < 60 * evidence.size { :weak } else { :solid }
}

// The pieces that a skill is judged on: all of its recent ones, and older ones to make up three.
pub spec fn counted(skill: Skill, newest_first: [Evidence], since: Moment) -> [Evidence] {
  oldest = newest_first.last() else return []
  newer = counted(skill, newest_first[..newest_first.size - 1], since)
  is_needed = oldest.last_tried >= since or newer.size < 3
  if skill.lists(oldest.exercise) and is_needed { newer + [oldest] } else { newer }
}

fn total_credit(evidence: [Evidence]) -> Int { evidence.sum(piece => piece.outcome.credit) }

fn judge(evidence: [Evidence]) -> Standing {
  claim (result == :untested) == (evidence.size < 3)
  claim (result == :weak)
    == (evidence.size >= 3 and evidence.sum(piece => piece.outcome.credit) < 60 * evidence.size)

  // A student who solves everything without help is never called weak.
  claim if evidence.all(piece => piece.outcome == :unaided) { result != :weak }

  if evidence.size < min_exercises { return :untested }
  if total_credit(evidence) < pass_percent * evidence.size { :weak } else { :solid }
}

// Judges a skill on all of its recent exercises. If those are too few, the newest of its older ones
// make up the number.
pub fn assess(skill: Skill, past: History, since: Moment) -> Assessment {
  claim result.evidence.values() == counted(skill, past.evidence.values(), since)

  // The evidence is the student's own work on this skill.
  claim every id, piece in result.evidence {
    past.evidence.get(id) == piece and skill.exercises.any(exercise => exercise.id == id)
  }

  // Work is left out only if it's old, and there's enough without it.
  claim every exercise in skill.exercises {
    if past.evidence.get(exercise.id) is some(piece) and not result.evidence.has(exercise.id) {
      piece.last_tried < since and result.evidence.size >= 3
    }
  }

  // Old work only ever makes up the number.
  claim every _, piece in result.evidence { piece.last_tried >= since or result.evidence.size <= 3 }

  newest_first =
    skill.exercises.filter_map(exercise => past.evidence.position(exercise.id)).sorted()

  var evidence = Map<ExerciseId, Evidence>()
  spec pieces = past.evidence.values()
  spec var passed = 0
  prove every position in newest_first {
    0 <= position < pieces.size and skill.lists(pieces[position].exercise)
  }

  prove every position, piece in pieces { past.evidence.position(piece.exercise) == position }
  prove every position, piece in pieces {
    if skill.lists(piece.exercise) { newest_first.has(position) }
  }

  for at, position in newest_first {
    invariant passed == if at == 0 { 0 } else { newest_first[at - 1] + 1 }
    invariant 0 <= passed <= pieces.size
    invariant evidence.values() == counted(skill, pieces[..passed], since)
    invariant every id, piece in evidence {
      past.evidence.position(id) is some(place) and place < passed and pieces[place] == piece
    }

    invariant every _, piece in evidence { piece.last_tried >= since or evidence.size <= 3 }
    invariant every done in newest_first[..at] {
      evidence.has(past.evidence.key_at(done))
        or (past.evidence.value_at(done).last_tried < since and evidence.size >= 3)
    }

    piece = past.evidence.value_at(position)
    prove if passed <= position {
      counted(skill, pieces[..position], since) == counted(skill, pieces[..passed], since)
    } by {
      others_dont_count(skill, pieces, since, passed, position)
    }

    prove if passed <= position { not evidence.has(piece.exercise) }
    spec passed = position + 1
    if piece.is_recent(since) or evidence.size < min_exercises { evidence[piece.exercise] = piece }
  }

  proof others_dont_count(skill, pieces, since, passed, pieces.size)
  Assessment { standing: judge(evidence.values()), evidence }
}

// Rounds down, so that a weak skill never shows the pass mark.
pub fn Assessment.percent(self) -> Int {
  require @standing != :untested

  total_credit(@evidence.values()) / @evidence.size
}

// Whether reading further back could change the skill's assessment. The list of attempted exercises
// tells us when there's nothing more to find, which saves reading a whole history for a skill that
// the student never practiced.
pub fn needs_older_attempts(
  skill: Skill,
  past: History,
  since: Moment,
  attempted: Set<ExerciseId>,
) -> Bool {
  claim result == not is_settled(skill, past, since, attempted)

  // Three recent exercises are always enough.
  claim if past.has_sittings_since(since)
      and past.evidence.values()
          .count(piece => skill.lists(piece.exercise) and piece.last_tried >= since)
        >= 3 {
    not result
  }

  proof recent_work_comes_first(skill, past.evidence.values(), since)
  so_far = assess(skill, past, since)

  // Having seen an exercise isn't enough, since a graded try may lie behind a voided one.
  has_unread = skill.exercises.any(
    exercise => attempted.has(exercise.id) and not past.evidence.has(exercise.id)
  )
  has_cut_sitting = so_far.evidence.any((_, piece) => not past.has_sittings_since(piece.last_tried))
  (so_far.standing == :untested and has_unread) or has_cut_sitting
}

// The skill has enough evidence or all that there is, and none of its sittings is cut short.
pub spec fn is_settled(
  skill: Skill,
  past: History,
  since: Moment,
  attempted: Set<ExerciseId>,
) -> Bool {
  evidence = counted(skill, past.evidence.values(), since)
  has_all = every exercise in skill.exercises {
    past.evidence.has(exercise.id) or not attempted.has(exercise.id)
  }

  (evidence.size >= 3 or has_all)
    and every piece in evidence { past.has_sittings_since(piece.last_tried) }
}

// Once paging stops for a skill, no older attempts can change its evidence, and so its verdict.
// - It believes that the attempted list has every exercise that's still to be found.
pub proof fn settled_is_final(
  skill: Skill,
  past: History,
  further: History,
  since: Moment,
  attempted: Set<ExerciseId>,
) {
  require past.has_sittings_since(since), is_settled(skill, past, since, attempted)
  require further.continues(past), further.is_old_work_in(attempted, since)

  claim counted(skill, further.evidence.values(), since)
    == counted(skill, past.evidence.values(), since)
  claim is_settled(skill, further, since, attempted)

  settled_up_to(skill, past, further, since, attempted, further.evidence.size)
}
