// The second look at a weak skill that has had little practice lately.
import server/scenarios { Peers, checkpoint, run_command }
import /src/assessment { LookSize }
import /src/fake_services { Faults, Services, World }
import /src/main { expect_models_brief, expect_refusal, run_on, with_world }
import /src/model
import /src/samples { daily }
import /src/worlds
import ./common { calculus }

with scenarios
with Peers = Services {}

const two_old_slips = "xx++++++++xx"

test "a second look clears an old skill, and the gap is the one that's built on it" {
  (arguments, score, pages) = each(("ann", "80% on 10", 14), ("ann --evidence 5", "60% on 5", 9))
  run = run_on(calculus(daily("f", two_old_slips, 20)), arguments)
  expect run.brief.contains("Likely gap 1: Limits\n") and run.brief.count("Likely gap") == 1
  expect not run.brief.contains("Last practiced") and not run.brief.contains("Looks solid")
  expect run.brief.ends_with("\n\nCleared by a second look: Factoring ({score} exercises)\n")
  expect run.pages == pages
}

test "a skill that stays weak after a second look is reported on that look's evidence" {
  expect run_on(calculus(daily("f", two_old_slips, 20)), "ann --evidence 4").brief == """
    Lesson brief for ann
    Since 2027-02-15: 3 exercises (3 missed, 0 hinted, 0 unaided).

    Likely gap 1: Factoring
      Scored 50% on 4 exercises since 2027-02-06 (2 missed, 0 hinted, 2 unaided).
      Last practiced on 2027-02-09, so check it before you teach it.
      Could explain 3 recent mistakes.
      Also weak, and built on it: Limits
      Example mistakes:
        [f1] Solve f1
          answered "wrong answer" on 2027-02-09
        [f2] Solve f2
          answered "wrong answer" on 2027-02-08
      Mistakes in later skills:
        [l4] Solve l4
          answered "wrong answer" on 2027-02-28
        [l5] Solve l5
          answered "wrong answer" on 2027-02-27
      Check with [f13] Solve f13
      Check with [f14] Solve f14
      Check with [f15] Solve f15
      If it checks out, try next: Limits (0% on 3 exercises)
        Check with [l1] Solve l1

    """
}

test "a second look makes do with fewer exercises than --evidence asks for" {
  expect run_on(calculus(daily("f", "xx+++xx", 20))).brief.contains(
    "Likely gap 1: Factoring\n"
      + "  Scored 42% on 7 exercises since 2027-02-03 (4 missed, 0 hinted, 3 unaided).\n"
  )
}

test "a page that fails stops the brief only if a second look needs it" {
  world = calculus(daily("f", two_old_slips, 20))
  broken_page = world.attempts.find_where(attempt => attempt.exercise == "f8")
  with_world(world, Faults { broken_page }, () => {
    expect_refusal("ann", "can't get the attempts of ann")
    calls = checkpoint()
    expect run_command("ann --evidence 3").stdout
      .contains("Likely gap 1: Factoring\n  Scored 33% on 3 exercises")
    expect calls.outgoing_calls("GET /students/ann/attempts").size == 7
  })
}

// ## Which skills get one

fn two_recent(marks: Str) -> World {
  calculus(daily("f", marks, 4) + copy daily("f", two_old_slips, 20)[2..])
}

test "older work doesn't clear a skill whose two recent exercises were both missed" {
  run = run_on(two_recent("xx"))
  expect run.brief.contains("Likely gap 1: Factoring\n  Scored 33% on 3 exercises")
  expect not run.brief.contains("Last practiced") and run.pages == 7
}

test "older work can clear a skill with one recent miss and one hint, and the miss is unexplained" {
  printed = run_on(two_recent("xh")).brief
  expect printed.contains("Likely gap 1: Limits\n") and printed.count("Likely gap") == 1
  expect printed.contains("by a gap: 1 recent mistake\n  Example mistakes:\n    [f1] Solve f1\n")
  expect printed.ends_with("Cleared by a second look: Factoring (85% on 10 exercises)\n")
}

test "a solid skill gets no second look, however bad its older work is" {
  run = run_on(calculus(daily("f", "++xxxxxxxxxx", 20)))
  expect run.brief.ends_with("Looks solid: Factoring\n") and not run.brief.contains("Cleared")
  expect run.pages == 7
}

test "two old misses leave a skill untested" {
  expect run_on(calculus(daily("f", "xx", 20))).brief
    .contains("Untested (fewer than 3 graded exercises):\n  Factoring: 2 exercises")
}

// ## In generated worlds

test "where most work is old, the brief is the model's for any --evidence" (
  seed: u32,
  evidence: LookSize,
) {
  set_time_limit(120s)
  expect_models_brief(worlds.stale_world(seed), evidence)
}

test "where a second look stops short of a skill's oldest work, the brief is the model's" {
  set_time_limit(120s)
  expect_models_brief(worlds.stale_world(u32(each(0..worlds.seed_count))), each(3, 4, 10))
}

test "in the worlds of mostly old work, a full second look clears some skills and leaves others weak" {
  set_time_limit(120s)
  briefs =
    List.filled_by(worlds.seed_count, seed => model.expected_brief(worlds.stale_world(u32(seed))))
  lines = briefs.flat_map(text => text.lines())
  for part in ["Cleared by a second look", "Scored", "If it checks out"] {
    expect lines.count(line => line.contains(part) and line.contains("on 10 exercises")) >= 3
  }
}
