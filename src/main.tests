// Runs the real main against fake services, on a simulated network and clock. The command line
// and the settings are tested here, and each other subject has a file in scenes/.
import time
import server/scenarios { CommandResult, Peers, checkpoint, peer_address, run_command }
import ./fake_services { Faults, Services, World }
import ./model
import ./scenes/common { old_gap, only_limits }

with scenarios
with Peers = Services {}

// ## Running the command

fn address_setting(peer: Str) -> Text { "{peer.upper_ascii()}_URL={peer_address(peer)}" }

pub fn with_world(world: World, faults: Faults = Faults {}, scene: fn()) {
  Peers.load(world, faults)
  variables: [Str] = [address_setting("practice"), address_setting("curriculum")]
  scenarios.run(main, autostart: false, settings: variables, scene)
}

pub data Run { brief: Text, pages: Int }

// Runs at page sizes 50 and 1, which have to give the same brief. It counts the pages of size 1.
pub fn run_on(world: World, arguments: Str = "ann", faults: Faults = Faults {}) -> Run {
  var run = Run { brief: "", pages: 0 }
  with_world(World { ..world, page_size: 50 }, faults, () => {
    run.brief = run_command(arguments).stdout
    Peers.load(world, faults)
    calls = checkpoint()
    expect run_command(arguments) == CommandResult { stdout: run.brief }
    run.pages = calls.outgoing_calls("GET /students/ann/attempts").size
  })

  run
}

pub fn expect_refusal(arguments: Str, message: Str) {
  run = run_command(arguments)
  expect run.exit_code == 1 and run.stdout == ""
  expect run.stderr.contains(message)
}

pub fn suggested(printed: Str) -> List<Text> {
  printed.lines()
    .filter_map(line => Text((try line.trim().strip_prefix("Check with [")).cut(']').0))
}

pub fn expect_models_brief(
  world: World,
  evidence: LookSize = 10,
  from: time.Date? = none,
  recent: Days = 14,
) {
  fresh_start = from.map(day => " --from {day}") else ""
  with_world(world, () => {
    calls = checkpoint()
    expect run_command("ann --days {recent} --evidence {evidence}{fresh_start}")
      == CommandResult { stdout: model.expected_brief(world, evidence, from, recent) }
    expect calls.outgoing_calls("GET /students/ann/attempts").size
      == model.expected_pages(world, evidence, from, recent)
  })
}

// ## The command line

test "a wrong command line is refused with the reason, before the settings are checked" {
  (arguments, reason) = each(
    ("", "STUDENT"),
    (`""`, "empty"),
    ("ann --weeks 2", "--weeks"),
    ("ann --days ten", "integer"),
    ("--days=7 --evidence=5 --from=2999-01-01 ann", "PRACTICE_URL"),
  )
  scenarios.run(main, autostart: false, () => {
    run = run_command(arguments)
    expect run.exit_code == 2 and run.stdout == "" and run.stderr.contains(reason)
  })
}

test "a wrong command line is refused though both services are set" {
  with_world(old_gap(), () => {
    for arguments in ["", "ann --days 0", "ann --days 36501", "ann bob"] {
      expect run_command(arguments).exit_code == 2
    }
  })
}

test "--days is from 1 to 36500, which is checked before the settings" {
  (options, message) = each(
    ("0", "36500"),
    ("36501", "36500"),
    ("36500", "PRACTICE_URL"),
    ("1 --from 2026-12-25", "PRACTICE_URL"),
  )
  scenarios.run(main, autostart: false, () => {
    run = run_command("ann --days {options}")
    expect run.exit_code == 2 and run.stdout == "" and run.stderr.contains(message)
  })
}

test "any --evidence but 3 to 50 is refused with the range" {
  value = each(" 2", " 51", " -3", " 3.5", " ten", " 99999999999999999999", " -x", "=", "")
  scenarios.run(main, autostart: false, () => {
    expect run_command("ann --evidence{value}") == CommandResult {
      exit_code: 2,
      stderr: "lesson-brief: --evidence must be a whole number from 3 to 50 (see --help)\n",
    }
  })
}

test "the help lists --evidence" {
  scenarios.run(main, autostart: false, () => {
    help = run_command("--help").stdout
    expect help.contains("--evidence N") and help.contains("(3 to 50) (10 by default)")
  })
}

test "any --from but a real day is refused with the form" {
  value = each(
    " 2026-02-29",
    " 2026-09-01T08:00:00Z",
    " 2026-9-1",
    " 20260901",
    " 12026-09-01",
    " today",
    " -x",
    "=",
    "",
  )
  scenarios.run(main, autostart: false, () => {
    expect run_command("ann --from{value}") == CommandResult {
      exit_code: 2,
      stderr: "lesson-brief: --from must be a real day, written as YYYY-MM-DD (see --help)\n",
    }
  })
}

test "--from is in the help, and takes a leap day along with the other options" {
  scenarios.run(main, autostart: false, () => {
    expect run_command("--help").stdout.contains("--from DATE")
    expect run_command("ann --from 2024-02-29 --days 7 --evidence 5")
      == CommandResult { exit_code: 2, stderr: "lesson-brief: PRACTICE_URL isn't set\n" }
  })
}

// ## The settings

test "a missing setting is named" {
  scenarios.run(main, autostart: false, () => {
    expect run_command(each("ann", "ann --evidence 3", "ann --days 7 --evidence 50"))
      == CommandResult { exit_code: 2, stderr: "lesson-brief: PRACTICE_URL isn't set\n" }
  })
}

test "the curriculum's address is needed as well as the practice service's" {
  scenarios.run(main, autostart: false, settings: [address_setting("practice")], () => {
    expect run_command("ann")
      == CommandResult { exit_code: 2, stderr: "lesson-brief: CURRICULUM_URL isn't set\n" }
  })
}

test "a token goes to its own service and nowhere else" {
  with_world(old_gap(), () => {
    calls = checkpoint()
    expect run_command("PRACTICE_TOKEN=placeholder-token ann").exit_code == 0
    for call in calls.outgoing_calls("GET") {
      expect call.contains("placeholder-token") == call.contains("/students/")
    }
  })
}

test "every call carries its own service's token, or none if it has none" {
  has_practice_token = each(true, false)
  practice_token = if has_practice_token { "PRACTICE_TOKEN=token-for-practice " } else { "" }
  with_world(only_limits(), () => {
    calls = checkpoint()
    run = run_command("{practice_token}CURRICULUM_TOKEN=token-for-curriculum ann")
    expect run.exit_code == 0
    expect run.stdout.contains("Likely gap 1: Limits\n  Scored 0% on 3 exercises")
    for call in calls.outgoing_calls("GET") {
      if call.peer == "curriculum" or has_practice_token {
        expect call.header("authorization") == "Bearer token-for-{call.peer}"
        expect call.text.count("token-for-") == 1
      } else {
        expect not call.text.lower_ascii().contains("authorization")
        expect not call.contains("token-for-")
      }
    }
  })
}
