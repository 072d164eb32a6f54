// An attempted list that lags behind the student's latest work.
import server/scenarios { CommandResult, Peers, run_command }
import /src/fake_services { Faults, Services, World }
import /src/main { run_on, suggested, with_world }
import /src/model
import /src/samples { daily, days, marked, now, since_midnight, tried }
import /src/worlds
import ./common { FewDays, calculus, days_ago, limits_misses, retaking }

with scenarios
with Peers = Services {}

// The list may lag by this much and no more.
fn longest_lag() -> Duration { since_midnight(14) }

fn lagging() -> Faults { Faults { list_lag: longest_lag() } }

test "work from the last 14 days isn't suggested, though it's not recent or on the attempted list" {
  earlier = [
    tried("l3", days(2), :correct),
    tried("f1", days(3), :wrong),
    tried("f2", since_midnight(14), :wrong),
  ]
  world = calculus(earlier, limits_misses(1h, apart: 0s))
  (from, count) = each(("", 2), (" --from 2027-03-01", 0))
  printed = run_on(world, "ann --days 1{from}", Faults { list_lag: days(15) }).brief
  expect printed.contains(": 3 exercises (3 missed, 0 hinted, 0 unaided).\n")
  expect printed.contains("Likely gap 1: Limits\n  Scored 0% on 3 exercises")
  expect printed.contains("graded exercises):\n  Factoring: {count} exercises,")
  expect suggested(printed) == ["l1", "l2", "f3"]
}

test "an exercise that's set aside isn't suggested, even if it's yet to reach the attempted list" {
  tries = [tried("l1", days(13), :correct), tried("f1", days(400), :correct)]
  run = run_on(retaking(tries), "ann --from 2027-02-27 --days {each(2, 14, 400)}", lagging())
  expect run.brief.contains("Check with [l2]") and run.brief.contains("Check with [f2]")
  expect not run.brief.contains("[l1]") and not run.brief.contains("[f1]")
  expect run.pages == 5
}

test "no page is fetched for the attempted list's lag if there's nothing to suggest" {
  tried_all = retaking(daily("l", "+++", 500) + daily("f", "+++++++++", 500))
  expect run_on(tried_all, "ann --from 2027-02-28").pages == 2
  expect run_on(retaking([tried("l1", 1h, :correct)]), "ann --from 2027-03-01").pages == 2
  expect run_on(calculus(marked("f", "x".repeat(15)), daily("l", "+++", 3)), "ann --days 1").pages
    == 16
}

// ## In generated worlds

// This compares the command with itself, and with the service's own records.
test "with any options, the attempted list's lag changes nothing, and gets no work suggested" (
  seed: u32,
  count: FewDays,
  from: FewDays?,
) {
  set_time_limit(120s)
  world = worlds.wide_world(seed)
  arguments = "ann --days {count}{from.map(ago => " --from {days_ago(ago)}") else ""}"
  lately = world.attempts.filter(made => now() - made.at <= longest_lag())
  with_world(world, () => {
    with_full_list = run_command(arguments)
    Peers.load(World { ..world, page_size: 1 }, lagging())
    expect run_command(arguments) == with_full_list

    Peers.load(world, Faults { list_lag: days(9999) })
    with_empty_list = run_command(arguments)
    for id in suggested(with_full_list.stdout + with_empty_list.stdout) {
      expect lately.all(made => made.exercise != id)
    }
  })
}

test "the brief is the model's if the attempted list lags behind all of the recent work" {
  set_time_limit(120s)
  seed = u32(each(0..worlds.seed_count))
  world = if each(true, false) { worlds.wide_world(seed) } else { worlds.stale_world(seed) }
  with_world(world, lagging(), () => {
    expect run_command("ann") == CommandResult { stdout: model.expected_brief(world) }
  })
}

test "the brief is the model's if the attempted list lags behind the work that's set aside" {
  set_time_limit(120s)
  world = worlds.wide_world(u32(each(0..worlds.seed_count)))
  with_world(world, lagging(), () => {
    expect run_command("ann --from {days_ago(0)}")
      == CommandResult { stdout: model.expected_brief(world, from: days_ago(0)) }
  })
}
