// Runs the real main against fake services, on a simulated network and clock.
import time
import server/scenarios {
  Behavior, CommandResult, Peers, checkpoint, peer_address, run_command, set_peer_behavior,
}
import ./attempts { Attempt, Grade, Regrade }
import ./fake_services { Services, World }
import ./model
import ./samples { days, exercise_on, marked, now, tried }
import ./worlds
import ./scenes/common {
  calculus, daily, filler, missed_this_week, old_gap, on_january_8, retaking, solved_in_2035, topic,
  tried_at, world_of,
}

with scenarios
with Peers = Services {}

fn address_setting(peer: Str) -> Text { "{peer.upper_ascii()}_URL={peer_address(peer)}" }

pub fn with_world(world: World, scene: fn()) {
  Peers.load(world)
  variables: [Str] = [address_setting("practice"), address_setting("curriculum")]
  scenarios.run(main, autostart: false, settings: variables, () => {
    scenarios.move_clock(world.now - now())
    scene()
  })
}

pub data Run { brief: Text, pages: Int }

// Runs at page sizes 50 and 1, which have to give the same brief. It counts the pages of size 1.
pub fn run_on(world: World, arguments: Str = "ann") -> Run {
  var run = Run { brief: "", pages: 0 }
  with_world(World { ..world, page_size: 50 }, () => {
    run.brief = run_command(arguments).stdout
    Peers.load(world)
    calls = checkpoint()
    expect run_command(arguments) == CommandResult { stdout: run.brief }
    run.pages = calls.outgoing_calls("GET /students/ann/attempts").size
  })

  run
}

pub fn expect_refusal(arguments: Str, message: Str) {
  run = run_command(arguments)
  expect run.exit_code == 1 and run.stdout == ""
  expect run.stderr.contains(message)
}

pub fn suggested(printed: Str) -> List<Text> {
  printed.lines()
    .filter_map(line => Text((try line.trim().strip_prefix("Check with [")).cut(']').0))
}

pub fn expect_models_brief(
  world: World,
  evidence: LookSize = 10,
  from: time.Date? = none,
  recent: Days = 14,
) {
  fresh_start = from.map(day => " --from {day}") else ""
  with_world(world, () => {
    calls = checkpoint()
    expect run_command("ann --days {recent} --evidence {evidence}{fresh_start}")
      == CommandResult { stdout: model.expected_brief(world, evidence, from, recent) }
    expect calls.outgoing_calls("GET /students/ann/attempts").size
      == model.expected_pages(world, evidence, from, recent)
  })
}

test "paging goes just far enough to find an old gap, and no older attempted work is suggested" {
  with_world(old_gap(), () => {
    calls = checkpoint()
    expect run_command("ann --evidence 3") == CommandResult {
      stdout: """
        Lesson brief for ann
        Since 2027-02-15: 3 exercises (2 missed, 0 hinted, 1 unaided).

        Likely gap 1: A
          Scored 33% on 3 exercises since 2027-01-28 (2 missed, 0 hinted, 1 unaided).
          Last practiced on 2027-01-30, so check it before you teach it.
          Could explain 2 recent mistakes.
          Also weak, and built on it: B
          Example mistakes:
            [a1] Solve a1
              answered "wrong answer" on 2027-01-30
            [a3] Solve a3
              answered "wrong answer" on 2027-01-28 (2 tries in that sitting)
          Mistakes in later skills:
            [b1] Solve b1
              answered "wrong answer" on 2027-03-01
            [b2] Solve b2
              answered "wrong answer" on 2027-03-01
          Check with [a5] Solve a5
          Check with [a6] Solve a6
          If it checks out, try next: B (33% on 3 exercises)
            Check with [b4] Solve b4

        """,
    }

    expect calls.outgoing_calls("GET /students/ann/attempts").size == 4
  })
}

test "no older page is fetched for a skill that's well tested, never practiced or beside the point" {
  recent = marked("b", "xxx") + marked("a", each("", "+++")) + [tried("z2", 1h, :correct)]
  older = List.filled(30, tried("b4", days(40), :correct)) + filler(1, days(50))
  with_world(World { ..world_of(recent + older), page_size: 10 }, () => {
    calls = checkpoint()
    expect run_command("ann").stdout.contains("Likely gap 1: B\n  Scored 0% on 3 exercises")
    expect calls.outgoing_calls("GET /students/ann/attempts").size == 1
  })
}

test "--days is from 1 to 36500, which is checked before the settings" {
  (options, message) = each(
    ("0", "36500"),
    ("36501", "36500"),
    ("36500", "PRACTICE_URL"),
    ("1 --from 2026-12-25", "PRACTICE_URL"),
  )
  scenarios.run(main, autostart: false, () => {
    run = run_command("ann --days {options}")
    expect run.exit_code == 2 and run.stdout == "" and run.stderr.contains(message)
  })
}

test "any --evidence but 3 to 50 is refused with the range" {
  value = each(" 2", " 51", " -3", " 3.5", " ten", " 99999999999999999999", " -x", "=", "")
  scenarios.run(main, autostart: false, () => {
    expect run_command("ann --evidence{value}") == CommandResult {
      exit_code: 2,
      stderr: "lesson-brief: --evidence must be a whole number from 3 to 50 (see --help)\n",
    }
  })
}

test "a wrong command line is refused with the reason, before the settings are checked" {
  (arguments, reason) = each(
    ("", "STUDENT"),
    (`""`, "empty"),
    ("ann --weeks 2", "--weeks"),
    ("ann --days ten", "integer"),
    ("--days=7 --evidence=5 --from=2999-01-01 ann", "PRACTICE_URL"),
  )
  scenarios.run(main, autostart: false, () => {
    run = run_command(arguments)
    expect run.exit_code == 2 and run.stdout == "" and run.stderr.contains(reason)
  })
}

test "the help lists --evidence" {
  scenarios.run(main, autostart: false, () => {
    help = run_command("--help").stdout
    expect help.contains("--evidence N") and help.contains("(3 to 50) (10 by default)")
  })
}

test "a regrade can close a gap, or leave too little evidence for one" {
  (grade, verdict) = each((Grade.correct, "Looks solid: A"), (Grade.void, "A: 2 exercises"))
  regraded = Attempt { ..tried("a3", 2h, :wrong), regrades: [Regrade { at: now(), grade }] }
  with_world(world_of(marked("a", "x+") + [regraded]), () => {
    printed = run_command("ann").stdout
    expect printed.contains("No likely gap") and printed.contains(verdict)
    expect not printed.contains("[a3]")
  })
}

test "a voided try doesn't hide an older graded one, at any page size" {
  older = filler(5, days(20)) + [tried("a3", days(30), :wrong)]
  tries = marked("a", "xx") + [tried("a3", 2h, :void)] + older
  with_world(World { ..world_of(tries), page_size: each(1, 4, 100) }, () => {
    expect run_command("ann").stdout.contains("Likely gap 1: A\n  Scored 0% on 3 exercises")
  })
}

test "an exercise that its skill no longer lists still counts, and an unknown one is named" {
  tries = marked("a", "x+") + [tried("retired", 1h, :wrong), tried("gone", 1h, :wrong)]
  with_world(World { ..world_of(tries), unlisted: [exercise_on("retired", ["a"])] }, () => {
    printed = run_command("ann").stdout
    expect printed.contains("Likely gap 1: A") and printed.contains("in the curriculum: gone\n")
  })
}

test "an exercise that's said to be left out isn't counted, though its skill still lists it" {
  with_world(World { ..world_of(marked("a", "xxx")), unknown: ["a1"] }, () => {
    printed = run_command("ann").stdout
    expect printed.contains("in the curriculum: a1\n") and not printed.contains("[a1]")
    expect printed.contains("No likely gap") and printed.contains("A: 2 exercises")
  })
}

test "a token goes to its own service and nowhere else" {
  with_world(old_gap(), () => {
    calls = checkpoint()
    expect run_command("PRACTICE_TOKEN=placeholder-token ann").exit_code == 0
    for call in calls.outgoing_calls("GET") {
      expect call.contains("placeholder-token") == call.contains("/students/")
    }
  })
}

// ## The second look

test "the skill to try next is the earliest, and not the first that's named" {
  later = daily("c", "xxx", 1) + daily("l", "xxx", 15)
  printed = run_on(calculus(daily("f", "xxx", 20), later)).brief
  expect printed.contains("Likely gap 1: Factoring\n")
  expect printed.contains("Also weak, and built on it: Continuity, Limits\n")
  expect printed.contains("If it checks out, try next: Limits (0% on 3 exercises)\n")
}

// ## A fresh start

test "any --from but a real day is refused with the form" {
  value = each(
    " 2026-02-29",
    " 2026-09-01T08:00:00Z",
    " 2026-9-1",
    " 20260901",
    " 12026-09-01",
    " today",
    " -x",
    "=",
    "",
  )
  scenarios.run(main, autostart: false, () => {
    expect run_command("ann --from{value}") == CommandResult {
      exit_code: 2,
      stderr: "lesson-brief: --from must be a real day, written as YYYY-MM-DD (see --help)\n",
    }
  })
}

test "--from is in the help, and takes a leap day along with the other options" {
  scenarios.run(main, autostart: false, () => {
    expect run_command("--help").stdout.contains("--from DATE")
    expect run_command("ann --from 2024-02-29 --days 7 --evidence 5")
      == CommandResult { exit_code: 2, stderr: "lesson-brief: PRACTICE_URL isn't set\n" }
  })
}

// ## Skipped questions

test "an old attempt with a null answer doesn't cost the brief" {
  tries = missed_this_week() + [tried_at("l3", "2026-12-19T15:00:00", :correct)]
  skipped = Attempt { ..tried_at("c1", "2025-08-26T15:00:00", :wrong), answer: "" }
  world = World { ..on_january_8(tries + [skipped]), empty_answer: `"answer":null,` }
  expect run_on(world).brief == run_on(on_january_8(tries)).brief
}

test "a null or missing answer is shown as an empty one" {
  var tries = missed_this_week()
  for at in 0..2 { tries[at].answer = "" }
  world = World {
    ..on_january_8(solved_in_2035() + tries),
    empty_answer: each(`"answer":null,`, ""),
  }

  printed = run_on(world).brief
  expect printed.contains("Likely gap 1: Limits\n  Scored 0% on 3 exercises")
  expect printed.contains(`answered "" on 2027-01-07`)
    and printed.contains(`answered "" on 2027-01-06`)
}

// ## Against the model

test "at any page size, the brief is that of a model that sees everything" (plan: worlds.Plan) {
  expect_models_brief(plan.world())
}

test "in the wide worlds of the fixed seeds, the brief is the model's" {
  set_time_limit(120s)
  expect_models_brief(worlds.wide_world(u32(each(0..worlds.seed_count))))
}

test "the wide worlds of the fixed seeds reach each part of the brief, and overflow each list" {
  set_time_limit(120s)
  briefs =
    List.filled_by(worlds.seed_count, seed => model.expected_brief(worlds.wide_world(u32(seed))))
  lines = briefs.flat_map(text => text.lines())
  for part in [
    "No graded attempts",
    "No likely gap",
    "Likely gap 3",
    "Last practiced",
    "Mistakes in later skills",
    "If it checks out",
    "Not explained by a gap",
    "tries in that sitting",
    "No unseen exercise",
    "Cleared by a second look",
  ] {
    expect lines.any(line => line.contains(part))
  }

  for list in ["Left out", "Also weak", "Other likely gaps", "Also:", "Looks solid"] {
    expect lines.any(line => line.contains(list) and line.ends_with(" more"))
    expect lines.any(line => line.contains(list) and not line.ends_with(" more"))
  }
}

// `stet test --for` goes on to new worlds by this one.
test "in a wide world from any seed, the brief is the model's" (seed: u32) {
  set_time_limit(120s)
  expect_models_brief(worlds.wide_world(seed))
}

// This asks the service's own records, and not the model, which could share a mistake.
test "each example is an answer that the student gave to that exercise, on that day" {
  set_time_limit(120s)
  world = worlds.wide_world(u32(each(0..worlds.seed_count)))
  records = world.attempts.map(attempt => {
    "[{attempt.exercise}] Solve {attempt.exercise}\n"
      + "      answered \"{attempt.answer else ""}\" on {time.date(attempt.at)}"
  })

  with_world(world, () => {
    printed = run_command("ann").stdout
    expect records.sum(record => printed.count(record)) == printed.count("answered")
  })
}

// ## Failures

test "a missing setting is named" {
  scenarios.run(main, autostart: false, () => {
    expect run_command(each("ann", "ann --evidence 3", "ann --days 7 --evidence 50"))
      == CommandResult { exit_code: 2, stderr: "lesson-brief: PRACTICE_URL isn't set\n" }
  })
}

test "the curriculum's address is needed as well as the practice service's" {
  scenarios.run(main, autostart: false, settings: [address_setting("practice")], () => {
    expect run_command("ann")
      == CommandResult { exit_code: 2, stderr: "lesson-brief: CURRICULUM_URL isn't set\n" }
  })
}

// Here Limits has no prerequisite.
fn only_limits() -> World {
  World { skills: [topic("Limits", 6, [])], attempts: retaking().attempts.first_items(3) }
}

test "every call carries its own service's token, or none if it has none" {
  has_practice_token = each(true, false)
  practice_token = if has_practice_token { "PRACTICE_TOKEN=token-for-practice " } else { "" }
  with_world(only_limits(), () => {
    calls = checkpoint()
    run = run_command("{practice_token}CURRICULUM_TOKEN=token-for-curriculum ann")
    expect run.exit_code == 0
    expect run.stdout.contains("Likely gap 1: Limits\n  Scored 0% on 3 exercises")
    for call in calls.outgoing_calls("GET") {
      if call.peer == "curriculum" or has_practice_token {
        expect call.header("authorization") == "Bearer token-for-{call.peer}"
        expect call.text.count("token-for-") == 1
      } else {
        expect not call.text.lower_ascii().contains("authorization")
        expect not call.contains("token-for-")
      }
    }
  })
}

test "an exercise that the curriculum answers 410 for is named and left out" {
  with_world(only_limits(), () => {
    set_peer_behavior("curriculum", Behavior { path: "/exercises/l5", response: :status(410) })
    run = run_command("ann")
    expect run.exit_code == 0
    expect run.stdout.lines()[1..3] == [
      "Since 2027-02-15: 2 exercises (2 missed, 0 hinted, 0 unaided).",
      "Left out, because they aren't in the curriculum: l5",
    ]
    expect run.stdout.contains("No likely gap")
    expect run.stdout.ends_with("""
      Untested (fewer than 3 graded exercises):
        Limits: 2 exercises, needed in 2 recent mistakes
          Check with [l1] Solve l1

      """)
  })
}
