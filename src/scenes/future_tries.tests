// Tries that are dated in the future, as by a wrong clock.
import time
import server/scenarios { CommandResult, Peers, run_command }
import /src/attempts { Attempt }
import /src/fake_services { Faults, Services, World }
import /src/main { Days, expect_models_brief, run_on, suggested, with_world }
import /src/samples { days, now, tried }
import /src/worlds
import ./common { calculus, days_ago, solved_in_2035 }

with scenarios
with Peers = Services {}

test "tries from the far future hide no mistake, are named, and still count as attempted" {
  world = calculus(solved_in_2035())
  faults = Faults { list_lag: each(0s, days(14)) }
  printed = run_on(world, "ann", faults).brief
  expect printed.starts_with("""
    Lesson brief for ann
    Since 2027-02-15: 3 exercises (3 missed, 0 hinted, 0 unaided).
    Tries dated in the future aren't counted: l4, l5, f1

    Likely gap 1: Limits
      Scored 0% on 3 exercises
    """)
  expect printed.contains("  Factoring: 0 exercises,")
  expect suggested(printed) == ["l1", "l2", "l3", "f2"]
  expect not run_on(world, "ann --from 2999-01-01", faults).brief.contains("future")
}

test "exercises with future tries are named last in the summary, each once, whatever the grade" {
  future = "f9 f2 f9 gone f3 f4 f5 f6".words().map(id => tried(id, days(-3000), :void))
  world = World { ..calculus(future), unknown: ["l4"] }
  expect run_on(world, "ann --from 2027-02-22").brief.lines()[2..6] == [
    "Work before 2027-02-22 is set aside.",
    "Left out, because they aren't in the curriculum: l4",
    "Tries dated in the future aren't counted: f9, f2, gone, f3, f4, f5 and 1 more",
    "",
  ]
}

test "a try that's less than a day ahead counts" {
  tomorrow = tried("l4", days(-1) + 1h, :correct)
  printed = run_on(calculus([tomorrow])).brief
  expect printed.contains("Limits\n  Scored 33% on 3 exercises") and not printed.contains("future")
}

// ## In generated worlds

// This compares the command with itself, so it shares no mistake with the model.
test "tries that are more than a day ahead give the same brief as if they were voided" (
  seed: u32,
  days_ahead: Days,
) {
  set_time_limit(120s)
  world = worlds.wide_world(seed)
  at = now() + days(days_ahead) + 1m
  future = world.attempts.last_items(20).map(made => Attempt { ..made, at })
  voided = future.map(made => Attempt { ..made, grade: :void, regrades: [] })
  with_world(world.with_attempts(voided), () => {
    printed = run_command("ann").stdout
    Peers.load(world.with_attempts(future))
    expect run_command("ann") == CommandResult { stdout: printed }
  })
}

// A fresh start in two days sets aside some of the tries that are in the future.
test "where a clock was wrong, the brief is the model's" (seed: u32, has_fresh_start: Bool) {
  set_time_limit(120s)
  from: time.Date? = if has_fresh_start { days_ago(-2) } else { none }
  expect_models_brief(worlds.world_with_future_tries(seed), from: from)
}
