// Lemmas about `counted`, each by induction on the pieces of evidence.
part of assessment

proof fn others_dont_count(
  skill: Skill,
  pieces: [Evidence],
  since: Moment,
  enough: Int,
  from: Int,
  to: Int,
) {
  require 0 <= from <= to <= pieces.size
  require every at in from..to { not skill.lists(pieces[at].exercise) }

  claim counted(skill, pieces[..to], since, enough) == counted(skill, pieces[..from], since, enough)

  if from < to {
    others_dont_count(skill, pieces, since, enough, from, to - 1)
  }
}

proof fn larger_look_extends(skill: Skill, pieces: [Evidence], since: Moment, enough: Int) {
  require history.is_newest_first(pieces), enough >= 3

  spec first = counted(skill, pieces, since, 3)
  spec second = counted(skill, pieces, since, enough)
  claim first.is_prefix_of(second)
  claim first.size == second.size
    or (first.size >= 3 and any piece in pieces { piece.last_tried < since })

  if pieces.size > 0 {
    larger_look_extends(skill, pieces[..pieces.size - 1], since, enough)
  }
}

// All that reading further finds for this skill is on the attempted list.
spec fn finds_only_attempted(
  skill: Skill,
  past: History,
  further: History,
  attempted: Set<ExerciseId>,
) -> Bool {
  every at, piece in further.evidence.values() {
    if at >= past.evidence.size and skill.lists(piece.exercise) { attempted.has(piece.exercise) }
  }
}

proof fn whole_look_is_final(
  skill: Skill,
  past: History,
  further: History,
  since: Moment,
  enough: Int,
  attempted: Set<ExerciseId>,
) {
  require past.has_recent_work(since), is_whole_look(skill, past, since, enough, attempted)
  require further.continues(past), finds_only_attempted(skill, past, further, attempted)

  claim counted(skill, further.evidence.values(), since, enough)
    == counted(skill, past.evidence.values(), since, enough)
  claim is_whole_look(skill, further, since, enough, attempted)

  whole_up_to(skill, past, further, since, enough, attempted, further.evidence.size)
}

proof fn whole_up_to(
  skill: Skill,
  past: History,
  further: History,
  since: Moment,
  enough: Int,
  attempted: Set<ExerciseId>,
  count: Int,
) {
  require past.has_recent_work(since), is_whole_look(skill, past, since, enough, attempted)
  require further.continues(past), finds_only_attempted(skill, past, further, attempted)
  require 0 <= count <= further.evidence.size

  claim counted(skill, further.evidence.values()[..count], since, enough)
    == counted(skill, past.evidence.values()[..min(count, past.evidence.size)], since, enough)

  if count > 0 {
    whole_up_to(skill, past, further, since, enough, attempted, count - 1)
  }

  if count <= past.evidence.size {
    counted_stays_counted(skill, past.evidence.values(), since, enough, count)
  } else {
    // This piece is new, so it's old and it's on the attempted list.
    found = further.evidence.values()[count - 1]
    prove not past.evidence.has(found.exercise)
  }
}

proof fn counted_stays_counted(
  skill: Skill,
  pieces: [Evidence],
  since: Moment,
  enough: Int,
  count: Int,
) {
  require 0 <= count <= pieces.size

  claim counted(skill, pieces[..count], since, enough)
    .is_prefix_of(counted(skill, pieces, since, enough))

  if count < pieces.size {
    counted_stays_counted(skill, pieces[..pieces.size - 1], since, enough, count)
  }
}

proof fn recent_work_comes_first(skill: Skill, pieces: [Evidence], since: Moment) {
  require history.is_newest_first(pieces)

  spec recent = pieces.count(piece => skill.lists(piece.exercise) and piece.last_tried >= since)
  spec evidence = counted(skill, pieces, since, 3)
  claim evidence.size >= recent
  claim if recent >= 3 or every piece in pieces { piece.last_tried >= since } {
    every piece in evidence { piece.last_tried >= since }
  }

  if pieces.size > 0 {
    recent_work_comes_first(skill, pieces[..pieces.size - 1], since)
  }
}
