// The part of a student's past that has been read, with one piece of evidence for each exercise.
import ./attempts { Attempt, ExerciseId, Outcome }
import ./cutoffs { Cutoffs }

// An exercise's last sitting is its latest graded try, and the tries up to this long before it.
pub const sitting = 12h

// What the last sitting at an exercise showed. The worst try stands for it, so that guessing until
// the answer is right earns nothing.
pub data Evidence {
  exercise: ExerciseId,
  last_tried: Moment,
  tries: Int,
  outcome: Outcome,
  answer: Text,  // the first answer with that outcome, since the later ones are often guesses
  answered_at: Moment,
}

pub fn Evidence.is_recent(self, since: Moment) -> Bool { @last_tried >= since }

fn Evidence.reaches_back_to(self, time: Moment) -> Bool { time >= @last_tried - sitting }

// Begins a sitting at an exercise's latest graded try, which `add_try` has yet to count.
fn Evidence.ending_with(attempt: Attempt, outcome: Outcome) -> Evidence {
  Evidence {
    exercise: attempt.exercise,
    last_tried: attempt.at,
    tries: 0,
    outcome,
    answer: attempt.answer else "",
    answered_at: attempt.at,
  }
}

fn Evidence.add_try(edit self, attempt: Attempt, outcome: Outcome) {
  if not @reaches_back_to(attempt.at) { return }

  @tries += 1
  if outcome.credit <= @outcome.credit {
    @outcome = outcome
    @answer = attempt.answer else ""
    @answered_at = attempt.at
  }
}

// A try with no outcome isn't evidence, but its hints still helped with the answers after it.
fn Evidence.add_hints(edit self, attempt: Attempt) {
  if attempt.hints > 0 and @reaches_back_to(attempt.at) and @outcome == :unaided {
    @outcome = :hinted
  }
}

spec fn Evidence.is_from(self, attempt: Attempt) -> Bool {
  attempt.outcome() == @outcome
    and (attempt.answer else "") == @answer
    and attempt.at == @answered_at
}

pub type History {
  pub readonly fresh_start: Moment?,  // the tries before this are set aside
  pub readonly future_after: Moment,  // the tries after this are in the future
  pub readonly evidence: Map<ExerciseId, Evidence> = Map(),

  // The exercises with any try, even one that's voided, set aside or in the future.
  pub readonly seen: Set<ExerciseId> = Set(),

  // The exercises with a try in the future, which the brief names.
  pub readonly tried_in_future: Set<ExerciseId> = Set(),
  read_back_to: Moment? = none,
}
  claim every id, piece in @evidence { piece.exercise == id and @seen.has(id) }
  claim every _, piece in @evidence { @read_back_to is some(oldest) and oldest <= piece.last_tried }
  claim is_newest_first(@evidence.values())
  // No evidence, and so no example, comes from before a fresh start.
  claim if @fresh_start is some(start) {
    every _, piece in @evidence { piece.last_tried >= start and piece.answered_at >= start }
  }
  // Nor does any come from a try that's dated in the future.
  claim every _, piece in @evidence {
    piece.last_tried <= @future_after and piece.answered_at <= @future_after
  }

pub spec fn is_newest_first(pieces: [Evidence]) -> Bool {
  every older in 0..pieces.size {
    every newer in 0..older { pieces[newer].last_tried >= pieces[older].last_tried }
  }
}

pub data OutOfOrder {}

pub fn History.new(cutoffs: Cutoffs) -> History {
  History { fresh_start: cutoffs.fresh_start, future_after: cutoffs.future_after }
}

fn History.sets_aside(self, time: Moment) -> Bool { @fresh_start is some(start) and time < start }

type Timing = set_aside | in_future | counted

// The fresh start may itself be in the future. A try before it is then just set aside.
fn History.timing_of(self, time: Moment) -> Timing {
  if @sets_aside(time) { :set_aside } else if time > @future_after { :in_future } else { :counted }
}

// A try that's set aside or in the future has no outcome, just like a voided one.
fn History.outcome_of(self, attempt: Attempt) -> Outcome? {
  claim if attempt.at > @future_after or (@fresh_start is some(start) and attempt.at < start) {
    result is none
  } else {
    result == attempt.outcome()
  }

  if @timing_of(attempt.at) == :counted { attempt.outcome() } else { none }
}

// Attempts have to be added newest first.
pub fn History.add(edit self, attempt: Attempt) {
  claim fails == (old @read_back_to is some(oldest) and attempt.at > oldest)
  claim if succeeds { @seen.has(attempt.exercise) }

  // A try in the future is noted whatever its grade, unless it's set aside.
  claim if succeeds {
    is_noted = attempt.at > @future_after and not @sets_aside(attempt.at)
    every id: ExerciseId {
      @tried_in_future.has(id)
        == ((old @tried_in_future).has(id) or (is_noted and id == attempt.exercise))
    }
  }

  // Only the first graded try at an exercise adds a piece of evidence.
  claim if succeeds {
    is_new = @outcome_of(attempt) is not none and not (old @evidence).has(attempt.exercise)
    @evidence.size == old @evidence.size + if is_new { 1 } else { 0 }
  }

  // A graded try stands for its exercise if it's the latest, or the worst so far of the last
  // sitting.
  claim if succeeds and @outcome_of(attempt) is some(outcome) {
    @evidence.get(attempt.exercise) is some(piece) and match (old @evidence).get(attempt.exercise) {
      none => piece.is_from(attempt) and piece.last_tried == attempt.at
      some(was) => if attempt.at >= was.last_tried - 12h and outcome.credit <= was.outcome.credit {
        piece.is_from(attempt)
      } else {
        piece == Evidence { ..was, tries: piece.tries }
      }
    }
  }

  // A try with no outcome does no more than add its hints, and no try affects another exercise.
  claim every id, was in old @evidence {
    if id != attempt.exercise or @outcome_of(attempt) is none {
      is_helped = id == attempt.exercise
        and attempt.hints > 0
        and attempt.at >= was.last_tried - 12h
        and was.outcome == :unaided
      @evidence.get(id) == was
        or (is_helped and @evidence.get(id) == Evidence { ..was, outcome: :hinted })
    }
  }

  // Reading another try never makes an exercise look better.
  claim every id, before in old @evidence {
    @evidence.get(id) is some(after) and after.outcome.credit <= before.outcome.credit
  }

  // Whatever becomes of a try's grade, an answer that follows its hints in a sitting isn't unaided.
  claim if succeeds and attempt.hints > 0 and @evidence.get(attempt.exercise) is some(piece) {
    piece.outcome != :unaided or attempt.at < piece.last_tried - 12h
  }

  // However many attempts are added, a sitting that was read whole stays as it was.
  claim @continues(old self)

  if @read_back_to is some(oldest) and attempt.at > oldest { fail OutOfOrder {} }
  @read_back_to = attempt.at
  @note_exercise(attempt)

  match @outcome_of(attempt) {
    some(outcome) => {
      edit piece = @evidence.get_or_insert(attempt.exercise, Evidence.ending_with(attempt, outcome))
      piece.add_try(attempt, outcome)
    }
    none => if edit @evidence.get(attempt.exercise) is some(piece) { piece.add_hints(attempt) }
  }
}

fn History.note_exercise(edit self, attempt: Attempt) {
  @seen.add(attempt.exercise)
  if @timing_of(attempt.at) == :in_future { @tried_in_future.add(attempt.exercise) }
}

pub fn History.has_attempts_since(self, time: Moment) -> Bool {
  @read_back_to is some(oldest) and oldest < time
}

// Whether every sitting that ended at or after this time has been read to its start. A page can end
// in the middle of one, with the right answer on this side and the wrong ones on the other.
fn History.has_sittings_since(self, time: Moment) -> Bool { @has_attempts_since(time - sitting) }

// Whether all of the attempts that are still to be read are set aside.
pub fn History.has_passed_fresh_start(self) -> Bool {
  @read_back_to is some(oldest) and @sets_aside(oldest)
}

// Whether no older attempt can change this piece. One that's set aside can only add its hints.
pub fn History.has_all_of(self, piece: Evidence) -> Bool {
  @has_sittings_since(piece.last_tried) or (@has_passed_fresh_start() and piece.outcome != :unaided)
}

// Whether no older attempt can change the recent work.
pub fn History.has_recent_work(self, since: Moment) -> Bool {
  if @has_sittings_since(since) { return true }

  @has_passed_fresh_start()
    and @evidence.all((_, piece) => not piece.is_recent(since) or @has_all_of(piece))
}

pub fn History.recent(self, since: Moment) -> List<Evidence> {
  @evidence.values().filter(piece => piece.is_recent(since))
}

// ## What reading further can change

// Paging relies on this of the list of attempted exercises. The list may lag behind later work.
pub spec fn History.is_old_work_in(self, attempted: Set<ExerciseId>, before: Moment) -> Bool {
  every id, piece in @evidence { piece.last_tried >= before or attempted.has(id) }
}

// Each piece keeps its place and its date, one whose sitting was whole doesn't change at all, and
// any new piece is at least as old as all that had been read.
pub spec fn History.continues(self, start: History) -> Bool {
  if @fresh_start != start.fresh_start or @future_after != start.future_after { return false }

  oldest = start.read_back_to else return true
  had = start.evidence.values()
  has = @evidence.values()
  @read_back_to is some(reached)
    and reached <= oldest
    and had.size <= has.size
    and (every at in had.size..has.size { has[at].last_tried <= oldest })
    and every at, piece in had {
      has[at].exercise == piece.exercise
        and has[at].last_tried == piece.last_tried
        and if start.has_all_of(piece) { has[at] == piece }
    }
}

pub proof fn continuing_twice(start: History, middle: History, end: History) {
  require middle.continues(start), end.continues(middle)

  claim end.continues(start)
}

// Without a fresh start, nothing but the start of a sitting ends the need for older attempts.
pub proof fn only_a_fresh_start_stops_early(past: History, piece: Evidence, since: Moment) {
  require past.fresh_start is none

  claim not past.has_passed_fresh_start()
  claim past.has_all_of(piece) == past.has_sittings_since(piece.last_tried)
  claim past.has_recent_work(since) == past.has_sittings_since(since)
}

// Once the recent period has been read, no older attempts can change the recent work.
pub proof fn recent_work_is_final(past: History, further: History, since: Moment) {
  require past.has_recent_work(since), further.continues(past)

  claim further.recent(since) == past.recent(since)
  claim further.has_recent_work(since)

  had = past.evidence.values()
  has = further.evidence.values()
  prove every count in 0..=has.size {
    has[..count].filter(piece => piece.is_recent(since))
      == had[..min(count, had.size)].filter(piece => piece.is_recent(since))
  }
}
