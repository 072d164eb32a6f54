// Chooses the evidence that a skill is judged on, and judges it.
part proofs/assessment

import ./attempts { ExerciseId }
import ./history { Evidence, History }
import ./skills { Skill }

pub const min_exercises = 3
const pass_percent = 60

// How many exercises a second look makes up.
pub type LookSize = Int where min_look_size <= it <= max_look_size

pub const min_look_size = 3
pub const max_look_size = 50

// A cleared skill seemed weak at first, but is solid on a second look.
pub type Standing = untested | weak | cleared | solid

pub type Assessment {
  pub readonly evidence: Map<ExerciseId, Evidence>,
  pub readonly standing: Standing,
}
  // No exercise counts twice.
  claim every id, piece in @evidence { piece.exercise == id }
  // Too little evidence is called untested, and never weak.
  claim (@standing == :untested) == (@evidence.size < 3)
  claim standing_on(@evidence.values()) == if @standing == :cleared { :solid } else { @standing }

spec fn standing_on(evidence: [Evidence]) -> Standing {
  if evidence.size < 3 { return :untested }
  if evidence.sum(piece => piece.outcome.credit) < 60 * evidence.size { :weak } else { :solid }
}

// The pieces in one look at a skill: all of its recent ones, and older ones to make up `enough`.
spec fn counted(skill: Skill, newest_first: [Evidence], since: Moment, enough: Int) -> [Evidence] {
  claim result.filter(piece => piece.last_tried >= since) == recent_work(skill, newest_first, since)

  oldest = newest_first.last() else return []
  newer = counted(skill, newest_first[..newest_first.size - 1], since, enough)
  is_needed = oldest.last_tried >= since or newer.size < enough
  if skill.lists(oldest.exercise) and is_needed { newer + [oldest] } else { newer }
}

spec fn recent_work(skill: Skill, pieces: [Evidence], since: Moment) -> [Evidence] {
  pieces.filter(piece => skill.lists(piece.exercise) and piece.last_tried >= since)
}

spec fn first_look(skill: Skill, past: History, since: Moment) -> [Evidence] {
  counted(skill, past.evidence.values(), since, 3)
}

spec fn gets_second_look(skill: Skill, past: History, since: Moment) -> Bool {
  first = first_look(skill, past, since)
  recent = first.filter(piece => piece.last_tried >= since)
  standing_on(first) == :weak
    and (recent.size < 2 or (recent.size == 2 and any piece in recent { piece.outcome != :missed }))
}

spec fn judged_on(skill: Skill, past: History, since: Moment, look_size: Int) -> [Evidence] {
  enough = if gets_second_look(skill, past, since) { look_size } else { 3 }
  counted(skill, past.evidence.values(), since, enough)
}

pub spec fn standing_of(skill: Skill, past: History, since: Moment, look_size: Int) -> Standing {
  standing = standing_on(judged_on(skill, past, since, look_size))
  if standing == :solid and gets_second_look(skill, past, since) { :cleared } else { standing }
}

fn total_credit(evidence: [Evidence]) -> Int { evidence.sum(piece => piece.outcome.credit) }

fn judge(evidence: [Evidence]) -> Standing {
  claim (result == :untested) == (evidence.size < 3)
  claim (result == :weak)
    == (evidence.size >= 3 and evidence.sum(piece => piece.outcome.credit) < 60 * evidence.size)

  // A student who solves everything without help is never called weak.
  claim if evidence.all(piece => piece.outcome == :unaided) { result != :weak }

  if evidence.size < min_exercises { return :untested }
  if total_credit(evidence) < pass_percent * evidence.size { :weak } else { :solid }
}

// Judges a skill on all of its recent exercises. If those are too few, the newest of its older ones
// make up `enough`.
fn look(skill: Skill, past: History, since: Moment, enough: Int) -> Assessment {
  claim result.evidence.values() == counted(skill, past.evidence.values(), since, enough)
  claim result.standing != :cleared

  // The evidence is the student's own work on this skill.
  claim every id, piece in result.evidence {
    past.evidence.get(id) == piece and skill.exercises.any(exercise => exercise.id == id)
  }

  // Work is left out only if it's old, and there's enough without it.
  claim every exercise in skill.exercises {
    if past.evidence.get(exercise.id) is some(piece) and not result.evidence.has(exercise.id) {
      piece.last_tried < since and result.evidence.size >= enough
    }
  }

  // Old work only ever makes up the number.
  claim every _, piece in result.evidence {
    piece.last_tried >= since or result.evidence.size <= enough
  }

  newest_first =
    skill.exercises.filter_map(exercise => past.evidence.position(exercise.id)).sorted()

  var evidence = Map<ExerciseId, Evidence>()
  spec pieces = past.evidence.values()
  spec var passed = 0
  prove every position in newest_first {
    0 <= position < pieces.size and skill.lists(pieces[position].exercise)
  }

  prove every position, piece in pieces { past.evidence.position(piece.exercise) == position }
  prove every position, piece in pieces {
    if skill.lists(piece.exercise) { newest_first.has(position) }
  }

  for at, position in newest_first {
    invariant passed == if at == 0 { 0 } else { newest_first[at - 1] + 1 }
    invariant 0 <= passed <= pieces.size
    invariant evidence.values() == counted(skill, pieces[..passed], since, enough)
    invariant every id, piece in evidence {
      past.evidence.position(id) is some(place) and place < passed and pieces[place] == piece
    }

    invariant every _, piece in evidence { piece.last_tried >= since or evidence.size <= enough }
    invariant every done in newest_first[..at] {
      evidence.has(past.evidence.key_at(done))
        or (past.evidence.value_at(done).last_tried < since and evidence.size >= enough)
    }

    piece = past.evidence.value_at(position)
    prove if passed <= position {
      counted(skill, pieces[..position], since, enough)
        == counted(skill, pieces[..passed], since, enough)
    } by {
      others_dont_count(skill, pieces, since, enough, passed, position)
    }

    prove if passed <= position { not evidence.has(piece.exercise) }
    spec passed = position + 1
    if piece.is_recent(since) or evidence.size < enough { evidence[piece.exercise] = piece }
  }

  proof others_dont_count(skill, pieces, since, enough, passed, pieces.size)
  Assessment { standing: judge(evidence.values()), evidence }
}

// A student who missed the only two recent exercises may have forgotten the skill, so older work
// mustn't clear it.
fn Assessment.calls_for_second_look(self, since: Moment) -> Bool {
  if @standing != :weak { return false }

  recent = @evidence.values().filter(piece => piece.is_recent(since))
  may_be_forgotten = recent.size == 2 and recent.all(piece => piece.outcome == :missed)
  recent.size < min_exercises and not may_be_forgotten
}

// Judges a skill, and takes a second look before it blames one that's had little practice lately.
pub fn assess(skill: Skill, past: History, since: Moment, look_size: LookSize) -> Assessment {
  claim result.evidence.values() == judged_on(skill, past, since, look_size)
  claim result.standing == standing_of(skill, past, since, look_size)

  // The evidence is the student's own work on this skill.
  claim every id, piece in result.evidence {
    past.evidence.get(id) == piece and skill.exercises.any(exercise => exercise.id == id)
  }

  // Neither look reaches back before a fresh start.
  claim if past.fresh_start is some(start) {
    every _, piece in result.evidence { piece.last_tried >= start and piece.answered_at >= start }
  }

  // Neither counts a try that's dated in the future.
  claim every _, piece in result.evidence {
    piece.last_tried <= past.future_after and piece.answered_at <= past.future_after
  }

  // A second look can clear a skill, but never makes one weak or untested.
  spec at_first = standing_on(first_look(skill, past, since))
  claim result.standing == at_first or (at_first == :weak and result.standing == :cleared)

  // It only adds work, and adds none if it's no larger than the first.
  claim first_look(skill, past, since).is_prefix_of(result.evidence.values())
  claim if look_size == 3 {
    result.evidence.values() == first_look(skill, past, since) and result.standing == at_first
  }

  // Older work never clears a skill whose only two recent exercises were both missed.
  spec recent = recent_work(skill, past.evidence.values(), since)
  claim if recent.size == 2 and every piece in recent { piece.outcome == :missed } {
    result.standing is :weak | :untested
  }

  // No recent work is left out, and old work only ever makes up the number.
  claim result.evidence.values().filter(piece => piece.last_tried >= since) == recent
  claim every _, piece in result.evidence {
    piece.last_tried >= since or (recent.size < 3 and result.evidence.size <= look_size)
  }

  first = look(skill, past, since, min_exercises)
  if not first.calls_for_second_look(since) { return first }

  proof larger_look_extends(skill, past.evidence.values(), since, look_size)
  second = look(skill, past, since, look_size)
  if second.standing == :solid { Assessment { ..second, standing: :cleared } } else { second }
}

// Rounds down, so that a weak skill never shows the pass mark.
pub fn Assessment.percent(self) -> Int {
  require @standing != :untested

  total_credit(@evidence.values()) / @evidence.size
}

// Whether reading further back could change the skill's assessment.
pub fn needs_older_attempts(
  skill: Skill,
  past: History,
  since: Moment,
  look_size: LookSize,
  attempted: Set<ExerciseId>,
) -> Bool {
  claim result == not is_settled(skill, past, since, look_size, attempted)

  // Three recent exercises are always enough.
  claim if past.has_recent_work(since)
      and past.evidence.values()
          .count(piece => skill.lists(piece.exercise) and piece.last_tried >= since)
        >= 3 {
    not result
  }

  // Once the first look is whole, a page is only asked for by a second look that's still short, or
  // that ends in the middle of a sitting.
  claim if result and is_whole_look(skill, past, since, 3, attempted) {
    evidence = judged_on(skill, past, since, look_size)
    gets_second_look(skill, past, since)
      and (evidence.size < look_size or any piece in evidence { not past.has_all_of(piece) })
  }

  // The work before a fresh start is only read for the hints in an unaided answer's sitting.
  claim if result and past.has_passed_fresh_start() {
    any _, piece in past.evidence {
      skill.lists(piece.exercise)
        and piece.outcome == :unaided
        and not past.has_attempts_since(piece.last_tried - 12h)
    }
  }

  proof recent_work_comes_first(skill, past.evidence.values(), since)
  first = look(skill, past, since, min_exercises)
  if first.could_change(skill, past, min_exercises, attempted) { return true }

  first.calls_for_second_look(since)
    and look(skill, past, since, look_size).could_change(skill, past, look_size, attempted)
}

// The list of attempted exercises tells us when there's nothing more to find, which saves reading a
// whole history for a skill that the student never practiced.
fn Assessment.could_change(
  self,
  skill: Skill,
  past: History,
  enough: Int,
  attempted: Set<ExerciseId>,
) -> Bool {
  // Having seen an exercise isn't enough, since a graded try may lie behind a voided one.
  has_unread = not past.has_passed_fresh_start()
    and skill.exercises.any(
      exercise => attempted.has(exercise.id) and not past.evidence.has(exercise.id)
    )
  has_cut_sitting = @evidence.any((_, piece) => not past.has_all_of(piece))
  (@evidence.size < enough and has_unread) or has_cut_sitting
}

// A look has enough evidence or all that there is, and none of its sittings is cut short.
spec fn is_whole_look(
  skill: Skill,
  past: History,
  since: Moment,
  enough: Int,
  attempted: Set<ExerciseId>,
) -> Bool {
  evidence = counted(skill, past.evidence.values(), since, enough)
  has_all = past.has_passed_fresh_start() or every exercise in skill.exercises {
    past.evidence.has(exercise.id) or not attempted.has(exercise.id)
  }

  (evidence.size >= enough or has_all) and every piece in evidence { past.has_all_of(piece) }
}

// The first look is whole, and so is the second if the skill gets one.
pub spec fn is_settled(
  skill: Skill,
  past: History,
  since: Moment,
  look_size: Int,
  attempted: Set<ExerciseId>,
) -> Bool {
  is_whole_look(skill, past, since, 3, attempted)
    and if gets_second_look(skill, past, since) {
      is_whole_look(skill, past, since, look_size, attempted)
    }
}

// Once paging stops for a skill, no older attempts can change its evidence or its verdict.
// - It believes that the attempted list has all of the work before `listed_before`.
pub proof fn settled_is_final(
  skill: Skill,
  past: History,
  further: History,
  since: Moment,
  look_size: Int,
  attempted: Set<ExerciseId>,
  listed_before: Moment,
) {
  require past.has_recent_work(since), is_settled(skill, past, since, look_size, attempted)
  require further.continues(past), further.is_old_work_in(attempted, listed_before)
  require past.has_attempts_since(listed_before)
    or every exercise in skill.exercises { attempted.has(exercise.id) }

  claim judged_on(skill, further, since, look_size) == judged_on(skill, past, since, look_size)
  claim standing_of(skill, further, since, look_size) == standing_of(skill, past, since, look_size)
  claim is_settled(skill, further, since, look_size, attempted)

  whole_look_is_final(skill, past, further, since, 3, attempted)
  if gets_second_look(skill, past, since) {
    whole_look_is_final(skill, past, further, since, look_size, attempted)
  }
}
