// Which work counts as recent.
import time
import server/scenarios { Peers, run_command }
import /src/attempts { Attempt }
import /src/fake_services { Services, World }
import /src/main { Days, expect_models_brief, run_on, suggested, with_world }
import /src/samples { days, now, since_midnight, tried }
import /src/worlds
import ./common { DaysAgo, FewDays, calculus, days_ago, limits_misses, old_gap, retaking, world_of }

with scenarios
with Peers = Services {}

test "--days says what's recent" {
  with_world(old_gap(), () => {
    expect run_command("ann --days 35").stdout.contains("Since 2027-01-25: 6 exercises")
  })
}

test "the recent period begins at midnight on the day that's printed" {
  just_before = tried("l3", since_midnight(14) + 1s, :wrong)
  world = calculus([just_before], limits_misses(since_midnight(14), apart: 0s))
  printed = run_on(world).brief
  expect printed.lines()[1] == "Since 2027-02-15: 3 exercises (3 missed, 0 hinted, 0 unaided)."
  expect printed.contains("Likely gap 1: Limits\n  Scored 0% on 3 exercises")
  expect suggested(printed) == ["l1", "l2", "f1"]

  expect run_on(world, "ann --from 2027-02-15").brief
    == printed.replace("\n\nLikely gap", "\nWork before 2027-02-15 is set aside.\n\nLikely gap")
  expect run_on(world, "ann --days 13").brief == """
    Lesson brief for ann
    No graded attempts since 2027-02-16. To look further back, raise --days.

    """
}

test "the recent period begins no earlier than the fresh start" {
  printed = run_on(retaking(), "ann --from 2027-02-27").brief
  expect printed.lines()[1] == "Since 2027-02-27: 2 exercises (2 missed, 0 hinted, 0 unaided)."
  expect printed.contains("No likely gap")
  expect printed.contains("  Factoring: 0 exercises,")
    and printed.contains("  Limits: 2 exercises,")
}

test "with no recent work, the brief says to raise --days only if --from lets that look further back" {
  expect run_on(retaking(), "ann --from 2999-01-01").brief == """
    Lesson brief for ann
    No graded attempts since 2999-01-01.
    Work before 2999-01-01 is set aside.

    """
  expect run_on(calculus([], limits_misses(days(2))), "ann --from 2027-02-28 --days 1").brief == """
    Lesson brief for ann
    No graded attempts since 2027-02-28. To look further back, raise --days.
    Work before 2027-02-28 is set aside.

    """
}

type Minute = Int where 0 <= it < 24 * 60

// This goes by the printed day alone, so it shares no mistake with the model.
test "at any time of day, the summary counts just the work of the day that it prints, and later" (
  count: Days,
  run_at: Minute,
  missed_at: Minute,
  from: DaysAgo?,
) {
  arguments = "ann --days {count}{from.map(ago => " --from {days_ago(max(ago, 0))}") else ""}"
  world = World { ..world_of([]), page_size: 1 }
  with_world(world, () => {
    scenarios.move_clock(1m * run_at - since_midnight(0))
    summary = run_command(arguments).stdout
    day = summary.lines()[1].trim_prefix("No graded attempts since ").first_bytes(10)
    midnight = time.parse("{day}T00:00:00Z") else panic("the summary gives a day")
    first = tried("a1", now() - midnight, :wrong)
    Peers.load(World {
      ..world,
      attempts: [
        Attempt { ..first, exercise: "a2", at: first.at + 1m * missed_at },
        first,
        Attempt { ..first, exercise: "a3", at: first.at - 1ms, grade: :correct },
      ],
    })

    expect run_command(arguments).stdout.lines()[1]
      == "Since {day}: 2 exercises (2 missed, 0 hinted, 0 unaided)."
  })
}

test "with any --days, the brief is the model's" (seed: u32, recent: FewDays, from: FewDays?) {
  set_time_limit(120s)
  expect_models_brief(worlds.wide_world(seed), from: from.map(ago => days_ago(ago)), recent: recent)
}
