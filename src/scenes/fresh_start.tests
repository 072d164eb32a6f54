// Setting aside the work before the day that --from gives.
import time
import server/scenarios { CommandResult, Peers, run_command }
import /src/assessment { LookSize }
import /src/attempts { Grade, Regrade }
import /src/fake_services { Faults, Services, World }
import /src/main { expect_models_brief, run_on, with_world }
import /src/samples { days, now, since_midnight, tried }
import /src/worlds
import ./common { DaysAgo, days_ago, retaking }

with scenarios
with Peers = Services {}

const this_term = "ann --from 2027-01-30"  // That's 30 days ago.

// How long ago this term's first day began.
fn term_age() -> Duration { since_midnight(30) }

test "last year's misses make a gap unless they're set aside, even if one was regraded since" {
  var world = retaking()
  expect run_on(world).brief.contains("Likely gap 1: Factoring\n  Scored 14% on 7 exercises")

  if each(false, true) {
    edit f10 = world.attempts.first_where(made => made.exercise == "f10") else panic("it was tried")
    f10.regrades.push(Regrade { at: now() - days(1), grade: :correct })
  }

  expect run_on(world, this_term).brief == """
    Lesson brief for ann
    Since 2027-02-15: 3 exercises (3 missed, 0 hinted, 0 unaided).
    Work before 2027-01-30 is set aside.

    Likely gap 1: Limits
      Scored 0% on 3 exercises since 2027-02-26 (3 missed, 0 hinted, 0 unaided).
      Could explain 3 recent mistakes.
      Example mistakes:
        [l4] Solve l4
          answered "wrong answer" on 2027-02-28
        [l5] Solve l5
          answered "wrong answer" on 2027-02-27
      Check with [l1] Solve l1
      Check with [l2] Solve l2
      Check with [l3] Solve l3

    Untested (fewer than 3 graded exercises):
      Factoring: 1 exercise, needed in 3 recent mistakes
        Check with [f1] Solve f1

    """
}

test "a second look stops at the fresh start" {
  world = retaking([
    tried("f5", days(21), :wrong),
    tried("f6", days(22), :wrong),
    tried("f7", days(23), :correct),
    tried("f8", days(24), :correct),
  ])
  expect run_on(world).brief.contains("Likely gap 1: Factoring\n  Scored 30% on 10 exercises")

  printed = run_on(world, this_term).brief
  expect printed.contains("Likely gap 1: Limits\n") and printed.count("Likely gap") == 1
  expect printed.ends_with("\nCleared by a second look: Factoring (60% on 5 exercises)\n")
}

test "the fresh start is at midnight, even in the middle of a sitting" {
  world = retaking([
    tried("f6", term_age() - 10m, :correct),
    tried("f5", term_age(), :wrong),
    tried("f6", term_age() + 10m, :wrong),
  ])
  expect run_on(world, this_term).brief.ends_with("\nLooks solid: Factoring\n")
}

test "what's set aside is said before what's left out, and is never named as left out" {
  world = World { ..retaking(), unknown: ["l4", "l6"] }
  expect run_on(world, "ann --from 2027-02-27").brief.contains(
    "unaided).\nWork before 2027-02-27 is set aside.\n"
      + "Left out, because they aren't in the curriculum: l4\n"
  )
}

test "the search for evidence ends at the first attempt that's set aside" {
  world = retaking()
  broken_page = world.attempts.find_where(attempt => attempt.exercise == "f11")
  options = each("", " --days 400", " --evidence 50")
  expect run_on(world, "{this_term}{options}", Faults { broken_page }).pages == 5
  expect run_on(world, "ann --from 2999-01-01{options}").pages == 1
}

test "the evening before a fresh start is read only if a hint there could discount an answer" {
  (grade, verdict, pages) = each(
    (
      Grade.correct,
      "50% on 3 exercises since 2027-01-30 (1 missed, 1 hinted, 1 unaided)",
      12,  // Once the hint is found, nothing earlier can matter.
    ),
    (Grade.wrong, "33% on 3 exercises since 2027-01-30 (2 missed, 0 hinted, 1 unaided)", 7),
  )
  evening = List.filled(5, tried("f9", term_age() + 5m, :wrong))
    + [tried("f6", term_age() + 10m, :wrong, hints: 1)]
  world = retaking([tried("f5", days(21), :wrong), tried("f6", term_age() - 10m, grade)] + evening)
  run = run_on(world, "{this_term} --days {each(14, 30, 400)}")
  expect run.brief.contains("Likely gap 1: Factoring\n  Scored {verdict}") and run.pages == pages
}

// ## In generated worlds

test "with a fresh start on any day, the brief is the model's" (
  seed: u32,
  ago: DaysAgo,
  evidence: LookSize,
) {
  set_time_limit(120s)
  expect_models_brief(worlds.stale_world(seed), evidence, days_ago(ago))
}

// Many of these worlds' sittings span the midnights that begin the days 0, 14 and 20 days ago.
test "where a fresh start cuts sittings in two, the brief is the model's" {
  set_time_limit(120s)
  seed = u32(each(0..worlds.seed_count))
  ago = each(0, 14, 20)
  world = if ago == 20 { worlds.stale_world(seed) } else { worlds.wide_world(seed) }
  expect_models_brief(world, from: days_ago(ago))
}

// This compares the command with itself, so it shares no mistake with the model.
test "the brief is the same however the work before a fresh start was graded" {
  set_time_limit(120s)
  from = days_ago(20)
  world = worlds.stale_world(u32(each(0..worlds.seed_count)))
  with_world(world, () => {
    printed = run_command("ann --from {from}").stdout
    for grade in Grade.all {
      var regraded = copy world
      for edit made in regraded.attempts {
        if time.date(made.at) < from { made.regrades.push(Regrade { at: now(), grade }) }
      }

      Peers.load(regraded)
      expect run_command("ann --from {from}") == CommandResult { stdout: printed }
    }
  })
}
