// Which work counts as recent.
import server/scenarios { Peers, run_command }
import /src/attempts { Attempt }
import /src/fake_services { Services, World }
import /src/main { Days, expect_models_brief, run_on, suggested, with_world }
import /src/samples { daily }
import /src/worlds
import ./common {
  DaysAgo, FewDays, calculus, days_ago, limits_missed_at, old_gap, on_january_8, retaking, tried_at,
  world_of,
}

with scenarios
with Peers = Services {}

test "--days says what's recent" {
  with_world(old_gap(), () => {
    expect run_command("ann --days 35").stdout.contains("Since 2027-01-25: 6 exercises")
    for arguments in ["", "ann --days 0", "ann --days 36501", "ann bob"] {
      expect run_command(arguments).exit_code == 2
    }
  })
}

test "the recent period begins at midnight on the day that's printed" {
  world = on_january_8(
    limits_missed_at("2026-12-25T00:00:00") + [tried_at("l3", "2026-12-24T23:59:59", :wrong)]
  )
  printed = run_on(world).brief
  expect printed.lines()[1] == "Since 2026-12-25: 3 exercises (3 missed, 0 hinted, 0 unaided)."
  expect printed.contains("Likely gap 1: Limits\n  Scored 0% on 3 exercises")
  expect suggested(printed) == ["l1", "l2", "f1"]

  expect run_on(world, "ann --from 2026-12-25").brief
    == printed.replace("\n\nLikely gap", "\nWork before 2026-12-25 is set aside.\n\nLikely gap")
  expect run_on(world, "ann --days 13").brief == """
    Lesson brief for ann
    No graded attempts since 2026-12-26. To look further back, raise --days.

    """
}

test "the recent period begins no earlier than the fresh start" {
  printed = run_on(retaking(), "ann --from 2027-02-27").brief
  expect printed.lines()[1] == "Since 2027-02-27: 2 exercises (2 missed, 0 hinted, 0 unaided)."
  expect printed.contains("No likely gap")
  expect printed.contains("  Factoring: 0 exercises,")
    and printed.contains("  Limits: 2 exercises,")
}

test "with no recent work, the brief says to raise --days only if --from lets that look further back" {
  expect run_on(retaking(), "ann --from 2999-01-01").brief == """
    Lesson brief for ann
    No graded attempts since 2999-01-01.
    Work before 2999-01-01 is set aside.

    """
  expect run_on(calculus([], daily("l", "xxx", 2)), "ann --from 2027-02-28 --days 1").brief == """
    Lesson brief for ann
    No graded attempts since 2027-02-28. To look further back, raise --days.
    Work before 2027-02-28 is set aside.

    """
}

type Minute = Int where 0 <= it < 24 * 60

// This goes by the printed day alone, so it shares no mistake with the model.
test "at any time of day, the summary counts just the work of the day that it prints, and later" (
  count: Days,
  run_at: Minute,
  missed_at: Minute,
  from: DaysAgo?,
) {
  arguments = "ann --days {count}{from.map(ago => " --from {days_ago(max(ago, 0))}") else ""}"
  world = World { ..world_of([]), now: days_ago(0).start_of_day() + 1m * run_at, page_size: 1 }
  with_world(world, () => {
    summary = run_command(arguments).stdout
    day = summary.lines()[1].trim_prefix("No graded attempts since ").first_bytes(10)
    first = tried_at("a1", "{day}T00:00:00", :wrong)
    Peers.load(World {
      ..world,
      attempts: [
        Attempt { ..first, exercise: "a2", at: first.at + 1m * missed_at },
        first,
        Attempt { ..first, exercise: "a3", at: first.at - 1ms, grade: :correct },
      ],
    })

    expect run_command(arguments).stdout.lines()[1]
      == "Since {day}: 2 exercises (2 missed, 0 hinted, 0 unaided)."
  })
}

test "with any --days, the brief is the model's" (seed: u32, recent: FewDays, from: FewDays?) {
  set_time_limit(120s)
  expect_models_brief(worlds.wide_world(seed), from: from.map(ago => days_ago(ago)), recent: recent)
}
