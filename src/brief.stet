// Writes the lesson brief. It stays short, however much went wrong.
import printf
import time
import ./assessment { min_exercises }
import ./attempts { Outcome }
import ./diagnosis { Diagnosis, Finding, diagnose, first_to_try, max_examples }
import ./skills { Exercise }
import ./survey { Survey, Work }

const max_detailed = 3
const max_named = 6
const max_quoted_bytes = 500  // That's room for a word problem.

pub fn write(student: Str, known: Survey) -> Text {
  proved require known.is_complete()

  var lines: List<Text> = ["Lesson brief for {student}"]
  lines += summary(known)
  if known.recent.any(work => work.is_mistake()) {
    lines += findings(diagnose(known), known.cutoffs.since)
  }

  // A student's answer mustn't be able to forge a line, or control the tutor's terminal.
  lines.map(line => printf.replace_control_chars(line) + "\n").join("")
}

fn summary(known: Survey) -> List<Text> {
  since = time.date(known.cutoffs.since)
  var lines = List<Text>()
  if known.recent.is_empty() and known.unmapped.is_empty() {
    advice = if known.cutoffs.is_shortened { "" } else { " To look further back, raise --days." }
    lines.push("No graded attempts since {since}.{advice}")
  } else {
    count = known.recent.size.with_noun("exercise")
    outcomes = known.recent.map(work => work.evidence.outcome)
    lines.push("Since {since}: {count} ({tally(outcomes)}).")
  }

  if known.cutoffs.fresh_start is some(start) {
    lines.push("Work before {time.date(start)} is set aside.")
  }

  if not known.unmapped.is_empty() {
    lines.push(
      "Left out, because they aren't in the curriculum: {short_list(known.unmapped, id => excerpt(id))}"
    )
  }

  future = known.past.tried_in_future.keys()
  if not future.is_empty() {
    lines.push("Tries dated in the future aren't counted: {short_list(future, id => excerpt(id))}")
  }

  lines
}

fn findings(found: Diagnosis, since: Moment) -> List<Text> {
  var lines = List<Text>()
  if found.gaps.is_empty() {
    lines += ["", "No likely gap: no skill behind the mistakes is known to be weak."]
  }

  for at, gap in found.gaps.first_items(max_detailed) {
    lines += ["", "Likely gap {at + 1}: {excerpt(gap.name)}"]
    lines += gap_details(gap, found.also_weak, since)
  }

  if found.gaps.size > max_detailed {
    lines += ["", "Other likely gaps: {names(found.gaps[max_detailed..])}"]
  }

  if not found.unexplained.is_empty() {
    lines += ["", "Not explained by a gap: {found.unexplained.size.with_noun("recent mistake")}"]
    lines += examples("Example mistakes", found.unexplained.first_items(max_examples))
  }

  if not found.untested.is_empty() { lines += untested_section(found.untested) }
  if not found.cleared.is_empty() {
    lines += ["", "Cleared by a second look: {short_list(found.cleared, name_and_score)}"]
  }

  if not found.solid.is_empty() { lines += ["", "Looks solid: {names(found.solid)}"] }
  lines
}

fn gap_details(gap: Finding, also_weak: [Finding], since: Moment) -> List<Text> {
  evidence = gap.assessment.evidence.values()
  oldest = evidence.map(piece => piece.last_tried).min() else panic("a weak skill has evidence")
  outcomes = evidence.map(piece => piece.outcome)
  var lines: List<Text> = ["  Scored {score(gap)} since {time.date(oldest)} ({tally(outcomes)})."]

  latest = evidence.max_by(piece => piece.last_tried) else panic("a weak skill has evidence")
  if not latest.is_recent(since) {
    lines.push(
      "  Last practiced on {time.date(latest.last_tried)}, so check it before you teach it."
    )
  }

  lines.push("  Could explain {gap.explains.with_noun("recent mistake")}.")

  built_on_it = also_weak.filter(later => gap.comes_before(later))
  if not built_on_it.is_empty() {
    lines.push("  Also weak, and built on it: {names(built_on_it)}")
  }

  lines += examples("Example mistakes", gap.own_mistakes)
  lines += examples("Mistakes in later skills", gap.later_mistakes)
  lines += checks(gap.checks, indent: "  ")
  if first_to_try(built_on_it) is some(next) {
    lines.push("  If it checks out, try next: {name_and_score(next)}")
    lines += checks(next.checks.first_items(1), indent: "    ")
  }

  lines
}

fn score(skill: Finding) -> Text {
  "{skill.assessment.percent()}% on {skill.assessment.evidence.size.with_noun("exercise")}"
}

fn name_and_score(skill: Finding) -> Text { "{excerpt(skill.name)} ({score(skill)})" }

fn examples(title: Str, mistakes: [Work]) -> List<Text> {
  if mistakes.is_empty() { return [] }

  var lines: List<Text> = ["  {title}:"]
  for mistake in mistakes {
    piece = mistake.evidence
    tries = if piece.tries > 1 { " ({piece.tries} tries in that sitting)" } else { "" }
    lines.push("    {describe(mistake.exercise)}")
    lines.push(
      "      answered \"{excerpt(piece.answer)}\" on {time.date(piece.answered_at)}{tries}"
    )
  }

  lines
}

fn untested_section(untested: [Finding]) -> List<Text> {
  var lines: List<Text> = ["", "Untested (fewer than {min_exercises} graded exercises):"]
  for skill in untested.first_items(max_detailed) {
    count = skill.assessment.evidence.size.with_noun("exercise")
    mistakes = skill.explains.with_noun("recent mistake")
    lines.push("  {excerpt(skill.name)}: {count}, needed in {mistakes}")
    lines += checks(skill.checks.first_items(1), indent: "    ")
  }

  if untested.size > max_detailed { lines.push("  Also: {names(untested[max_detailed..])}") }

  lines
}

fn checks(exercises: [Exercise], indent: Str) -> List<Text> {
  if exercises.is_empty() {
    return ["{indent}No unseen exercise is left to check it with."]
  }

  exercises.map(exercise => "{indent}Check with {describe(exercise)}")
}

fn describe(exercise: Exercise) -> Text { "[{excerpt(exercise.id)}] {excerpt(exercise.prompt)}" }

// Text from a service is shown on one line, and cut short if it's long.
fn excerpt(text: Str) -> Text {
  line = text.words().list().join(" ")
  if line.size <= max_quoted_bytes { line } else { "{line.first_bytes(max_quoted_bytes)}…" }
}

fn tally(outcomes: [Outcome]) -> Text {
  Outcome.all
    .map(kind => "{outcomes.count(outcome => outcome == kind).with_commas()} {kind.name}")
    .join(", ")
}

fn names(skills: [Finding]) -> Text { short_list(skills, skill => excerpt(skill.name)) }

fn short_list<T>(items: [T], show: fn(T) -> Text) -> Text {
  shown = items.first_items(max_named).map(show).join(", ")
  if items.size > max_named { "{shown} and {items.size - max_named} more" } else { shown }
}
