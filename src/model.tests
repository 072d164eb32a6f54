// A slow and plain reading of the rules in README.md and NOTES.md. It sees the whole history at
// once, so its brief owes nothing to pages, and it calls none of the program's logic.
import time
import ./attempts { Attempt, Grade }
import ./fake_services { World }
import ./samples { now, since_midnight }
import ./skills { Exercise, Skill, SkillId }

// ## The evidence

fn last_grade(attempt: Attempt) -> Grade {
  attempt.regrades.sorted_by(regrade => regrade.at).last()?.grade else attempt.grade
}

fn is_in_future(attempt: Attempt) -> Bool { attempt.at - now() > 24h }

data Mark {
  id: Text,
  exercise: Exercise?,  // none if the curriculum doesn't know it
  at: Moment,
  is_recent: Bool,
  credit: Int,
  answer: Text,
  answered_at: Moment,
  tries: Int,
  latest_hint: Int?,  // its position among all of the attempts
}

fn Mark.is_recent_mistake(self) -> Bool { @is_recent and @exercise is not none and @credit == 0 }

fn Mark.skills(self) -> List<SkillId> { @exercise?.skills else [] }

fn kept(world: World, from: time.Date?) -> List<Attempt> {
  first_day = from else return world.attempts
  world.attempts.filter(attempt => time.date(attempt.at) >= first_day)
}

// There's one for each graded exercise, newest first.
fn marks_of(world: World, from: time.Date?, days: Int) -> List<Mark> {
  graded =
    kept(world, from).filter(attempt => last_grade(attempt) != :void and not is_in_future(attempt))
  Set.of(graded.map(attempt => attempt.exercise)).map(id => {
    tries = graded.filter(attempt => attempt.exercise == id)
    sitting = tries.filter(attempt => tries[0].at - attempt.at <= 12h)
    miss = sitting.last_where(attempt => last_grade(attempt) == :wrong)

    // These are the last graded try and all that came before it, even if voided or set aside.
    last = world.attempts.find(tries[0]) else panic("a graded try is a try")
    lead_up = world.attempts[last..]
    hint = lead_up.find_where(
      attempt => attempt.exercise == id and attempt.hints > 0 and tries[0].at - attempt.at <= 12h
    )
    Mark {
      id,
      exercise: world.exercise(id),
      at: tries[0].at,
      is_recent: now() - tries[0].at <= since_midnight(days),
      credit: if miss is not none { 0 } else if hint is not none { 50 } else { 100 },
      answer: miss?.answer else "",
      answered_at: miss?.at else tries[0].at,
      tries: sitting.size,
      latest_hint: hint.map(at => last + at),
    }
  })
}

fn counts_for(mark: Mark, skill: Skill) -> Bool {
  is_listed = skill.exercises.any(exercise => exercise.id == mark.id)
  if not mark.is_recent { return is_listed }
  mark.exercise is not none and (is_listed or mark.skills().has(skill.id))
}

// ## The skills

// No chain of prerequisites is longer than the list of skills.
fn behind(world: World, starts: [SkillId]) -> Set<SkillId> {
  var found = Set.of(starts)
  for _ in world.skills {
    for skill in world.skills {
      if found.has(skill.id) { found.extend(skill.prerequisites) }
    }
  }

  found
}

data Verdict {
  skill: Skill,
  rests_on: Set<SkillId>,
  has_second_look: Bool,
  wanted: Int,  // how many exercises older work has to make up
  counted: List<Mark>,
  explained: List<Mark>,
  unseen: List<Exercise>,
}

fn verdict_on(
  world: World,
  skill: Skill,
  marks: [Mark],
  mistakes: [Mark],
  evidence: Int,
) -> Verdict {
  own = marks.filter(mark => counts_for(mark, skill))
  unseen = skill.exercises.filter(
    exercise => world.attempts.all(attempt => attempt.exercise != exercise.id)
  )
  recent = own.filter(mark => mark.is_recent)
  seems_weak = own.size >= 3 and own[..3].sum(mark => mark.credit) < 180
  has_second_look = seems_weak and recent.size < 3 and recent.map(mark => mark.credit) != [0, 0]
  wanted = if has_second_look { evidence } else { 3 }
  Verdict {
    skill,
    rests_on: behind(world, [skill.id]),
    has_second_look,
    wanted,
    counted: own.first_items(max(wanted, recent.size)),
    explained: mistakes.filter(mark => behind(world, mark.skills()).has(skill.id)),
    unseen: Set.of(unseen).keys().sorted_by(exercise => exercise.skills.size),
  }
}

fn Verdict.percent(self) -> Int { @counted.sum(mark => mark.credit) / @counted.size }

fn Verdict.scored(self) -> Text { "{@skill.name} ({@percent()}% on {@counted.size} exercises)" }

fn Verdict.is_built_on(self, other: Verdict) -> Bool {
  @rests_on.has(other.skill.id) and not other.rests_on.has(@skill.id)
}

// These are the skills behind a recent mistake, in the order of the brief's lists.
fn suspects_of(world: World, marks: [Mark], evidence: Int) -> List<Verdict> {
  mistakes = marks.filter(mark => mark.is_recent_mistake())
  world.skills
    .map(skill => verdict_on(world, skill, marks, mistakes, evidence))
    .filter(verdict => not verdict.explained.is_empty())
    .sorted_by(verdict => verdict.skill.id[..])
    .sorted_by(verdict => -verdict.explained.size)
}

// ## The pages

// How many pages of attempts have to be fetched.
pub fn expected_pages(
  world: World,
  evidence: Int = 10,
  from: time.Date? = none,
  days: Int = 14,
) -> Int {
  marks = marks_of(world, from, days)
  tries = kept(world, from)

  // It takes one attempt from before a stretch of time to show that the stretch is whole.
  var needed = tries.count(attempt => now() - attempt.at <= since_midnight(days) + 12h) + 1
  for mark in marks {
    if mark.is_recent {
      needed = max(needed, attempts_to_settle(mark, world, tries.size))
    }
  }

  for verdict in suspects_of(world, marks, evidence) {
    for mark in verdict.counted {
      needed = max(needed, attempts_to_settle(mark, world, tries.size))
    }

    // The attempted list can't vouch for the last 14 days, whatever the options.
    if not verdict.unseen.is_empty() {
      needed =
        max(needed, world.attempts.count(attempt => now() - attempt.at <= since_midnight(14)) + 1)
    }

    // Only the end of the history shows that all of an exercise's tries were voided.
    has_voided = verdict.skill.exercises.any(exercise => {
      world.attempts.any(attempt => attempt.exercise == exercise.id)
        and marks.all(mark => mark.id != exercise.id)
    })

    if verdict.counted.size < verdict.wanted and has_voided { needed = max(needed, tries.size + 1) }
  }

  max(1, min(needed, world.attempts.size).ceil_div(world.page_size))
}

// A sitting is followed into the work that's set aside only to look for a hint that would count.
fn attempts_to_settle(mark: Mark, world: World, kept_count: Int) -> Int {
  whole = world.attempts.count(attempt => mark.at - attempt.at <= 12h) + 1
  if mark.credit == 100 { return whole }

  decided_at = if mark.credit == 0 { 0 } else { mark.latest_hint else panic("it was hinted") }
  min(whole, max(kept_count, decided_at) + 1)
}

// ## The brief

pub fn expected_brief(
  world: World,
  evidence: Int = 10,
  from: time.Date? = none,
  days: Int = 14,
) -> Text {
  marks = marks_of(world, from, days)
  recent = marks.filter(mark => mark.is_recent)
  known = recent.filter(mark => mark.exercise is not none)
  unknown = recent.filter(mark => mark.exercise is none).map(mark => mark.id)
  mistakes = marks.filter(mark => mark.is_recent_mistake())

  usual = "{time.date(now() - since_midnight(days))}"
  since = max(usual, from.map(day => "{day}") else "")
  advice = if since == usual { " To look further back, raise --days." } else { "" }

  var text = "Lesson brief for ann\n"
  text += if recent.is_empty() {
    "No graded attempts since {since}.{advice}\n"
  } else {
    "Since {since}: {known.size.with_noun("exercise")} ({tally(known)}).\n"
  }

  if from is some(day) { text += "Work before {day} is set aside.\n" }
  text += list_line("Left out, because they aren't in the curriculum", unknown)
  future = Set.of(kept(world, from).filter(is_in_future).map(attempt => Text(attempt.exercise)))
  text += list_line("Tries dated in the future aren't counted", future.keys())
  if mistakes.is_empty() { return text }

  text + findings(suspects_of(world, marks, evidence), mistakes)
}

fn findings(suspects: [Verdict], mistakes: [Mark]) -> Text {
  untested = suspects.filter(verdict => verdict.counted.size < 3)
  weak = suspects.filter(verdict => verdict.counted.size >= 3 and verdict.percent() < 60)
  solid = suspects.filter(verdict => verdict.counted.size >= 3 and verdict.percent() >= 60)
  gaps = weak.filter(verdict => weak.all(other => not verdict.is_built_on(other)))
  unexplained = mistakes.filter(mark => gaps.all(gap => not gap.explained.has(mark)))

  var text = ""
  if weak.is_empty() {
    text += "\nNo likely gap: no skill behind the mistakes is known to be weak.\n"
  }

  for at, gap in gaps.first_items(3) {
    text += "\nLikely gap {at + 1}: {gap.skill.name}\n{gap_details(gap, weak)}"
  }

  text += list_line("\nOther likely gaps", names(gaps[min(3, gaps.size)..]))
  if not unexplained.is_empty() {
    text += "\nNot explained by a gap: {unexplained.size.with_noun("recent mistake")}\n"
    text += examples("Example mistakes", unexplained)
  }

  if not untested.is_empty() { text += "\nUntested (fewer than 3 graded exercises):\n" }
  for verdict in untested.first_items(3) {
    text += "  {verdict.skill.name}: {verdict.counted.size.with_noun("exercise")}, "
    text += "needed in {verdict.explained.size.with_noun("recent mistake")}\n"
    text += checks("    ", verdict.unseen.first_items(1))
  }

  text += list_line("  Also", names(untested[min(3, untested.size)..]))
  cleared = solid.filter(verdict => verdict.has_second_look)
  text += list_line("\nCleared by a second look", cleared.map(verdict => verdict.scored()))
  text + list_line("\nLooks solid", names(solid.filter(verdict => not verdict.has_second_look)))
}

fn gap_details(gap: Verdict, weak: [Verdict]) -> Text {
  oldest = time.date(gap.counted[gap.counted.size - 1].at)
  count = gap.counted.size.with_noun("exercise")
  built_on_it = weak.filter(other => other.is_built_on(gap))
  later_mistakes = gap.explained.filter(mark => not mark.skills().has(gap.skill.id))
  warning = if gap.counted.any(mark => mark.is_recent) {
    ""
  } else {
    "  Last practiced on {time.date(gap.counted[0].at)}, so check it before you teach it.\n"
  }

  "  Scored {gap.percent()}% on {count} since {oldest} ({tally(gap.counted)}).\n"
    + warning
    + "  Could explain {gap.explained.size.with_noun("recent mistake")}.\n"
    + list_line("  Also weak, and built on it", names(built_on_it))
    + examples("Example mistakes", gap.counted.filter(mark => mark.credit == 0))
    + examples("Mistakes in later skills", later_mistakes)
    + checks("  ", gap.unseen.first_items(3))
    + next_step(built_on_it)
}

fn next_step(built_on_it: [Verdict]) -> Text {
  if built_on_it.is_empty() { return "" }

  next = built_on_it.filter(one => built_on_it.all(other => not one.is_built_on(other)))[0]
  "  If it checks out, try next: {next.scored()}\n" + checks("    ", next.unseen.first_items(1))
}

// In a generated world, an exercise's prompt is "Solve" and its id.
fn examples(title: Str, mistakes: [Mark]) -> Text {
  var text = if mistakes.is_empty() { "" } else { "  {title}:\n" }
  for mark in mistakes.first_items(2) {
    text += "    [{mark.id}] Solve {mark.id}\n"
    text += "      answered \"{mark.answer}\" on {time.date(mark.answered_at)}"
    text += if mark.tries == 1 { "\n" } else { " ({mark.tries} tries in that sitting)\n" }
  }

  text
}

fn checks(indent: Str, exercises: [Exercise]) -> Text {
  if exercises.is_empty() {
    return "{indent}No unseen exercise is left to check it with.\n"
  }

  exercises.map(exercise => "{indent}Check with [{exercise.id}] {exercise.prompt}\n").join("")
}

fn tally(marks: [Mark]) -> Text {
  counts = [0, 50, 100].map(credit => marks.count(mark => mark.credit == credit))
  "{counts[0]} missed, {counts[1]} hinted, {counts[2]} unaided"
}

fn names(verdicts: [Verdict]) -> List<Text> { verdicts.map(verdict => verdict.skill.name) }

fn list_line(title: Str, items: [Text]) -> Text {
  match items.size {
    0 => ""
    1..=6 => "{title}: {items.join(", ")}\n"
    else => "{title}: {items[..6].join(", ")} and {items.size - 6} more\n"
  }
}
