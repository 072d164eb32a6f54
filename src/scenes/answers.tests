// Regraded and skipped answers.
import server/scenarios { Peers, run_command }
import /src/attempts { Attempt, Grade, Regrade }
import /src/fake_services { Services, World }
import /src/main { run_on, with_world }
import /src/samples { marked, now, tried }
import ./common { missed_this_week, on_january_8, solved_in_2035, tried_at, world_of }

with scenarios
with Peers = Services {}

test "a regrade can close a gap, or leave too little evidence for one" {
  (grade, verdict) = each((Grade.correct, "Looks solid: A"), (Grade.void, "A: 2 exercises"))
  regraded = Attempt { ..tried("a3", 2h, :wrong), regrades: [Regrade { at: now(), grade }] }
  with_world(world_of(marked("a", "x+") + [regraded]), () => {
    printed = run_command("ann").stdout
    expect printed.contains("No likely gap") and printed.contains(verdict)
    expect not printed.contains("[a3]")
  })
}

test "an old attempt with a null answer doesn't cost the brief" {
  tries = missed_this_week() + [tried_at("l3", "2026-12-19T15:00:00", :correct)]
  skipped = Attempt { ..tried_at("c1", "2025-08-26T15:00:00", :wrong), answer: "" }
  world = World { ..on_january_8(tries + [skipped]), empty_answer: `"answer":null,` }
  expect run_on(world).brief == run_on(on_january_8(tries)).brief
}

test "a null or missing answer is shown as an empty one" {
  var tries = missed_this_week()
  for at in 0..2 { tries[at].answer = "" }
  world = World {
    ..on_january_8(solved_in_2035() + tries),
    empty_answer: each(`"answer":null,`, ""),
  }

  printed = run_on(world).brief
  expect printed.contains("Likely gap 1: Limits\n  Scored 0% on 3 exercises")
  expect printed.contains(`answered "" on 2027-01-07`)
    and printed.contains(`answered "" on 2027-01-06`)
}
