// Exercises that the curriculum can't look up, or that their skill doesn't list.
import server/scenarios { Behavior, Peers, run_command, set_peer_behavior }
import /src/fake_services { Services, World }
import /src/main { with_world }
import /src/samples { exercise_on, marked, tried }
import ./common { only_limits, world_of }

with scenarios
with Peers = Services {}

test "an exercise that its skill no longer lists still counts, and an unknown one is named" {
  tries = marked("a", "x+") + [tried("retired", 1h, :wrong), tried("gone", 1h, :wrong)]
  with_world(World { ..world_of(tries), unlisted: [exercise_on("retired", ["a"])] }, () => {
    printed = run_command("ann").stdout
    expect printed.contains("Likely gap 1: A") and printed.contains("in the curriculum: gone\n")
  })
}

test "an exercise that's said to be left out isn't counted, though its skill still lists it" {
  with_world(World { ..world_of(marked("a", "xxx")), unknown: ["a1"] }, () => {
    printed = run_command("ann").stdout
    expect printed.contains("in the curriculum: a1\n") and not printed.contains("[a1]")
    expect printed.contains("No likely gap") and printed.contains("A: 2 exercises")
  })
}

test "an exercise that the curriculum answers 410 for is named and left out" {
  with_world(only_limits(), () => {
    set_peer_behavior("curriculum", Behavior { path: "/exercises/l5", response: :status(410) })
    run = run_command("ann")
    expect run.exit_code == 0
    expect run.stdout.lines()[1..3] == [
      "Since 2027-02-15: 2 exercises (2 missed, 0 hinted, 0 unaided).",
      "Left out, because they aren't in the curriculum: l5",
    ]
    expect run.stdout.contains("No likely gap")
    expect run.stdout.ends_with("""
      Untested (fewer than 3 graded exercises):
        Limits: 2 exercises, needed in 2 recent mistakes
          Check with [l1] Solve l1

      """)
  })
}
