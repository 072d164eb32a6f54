// Regraded and skipped answers.
import server/scenarios { Peers, run_command }
import /src/attempts { Attempt, Grade, Regrade }
import /src/fake_services { Faults, Services }
import /src/main { run_on, with_world }
import /src/samples { days, marked, now, tried }
import ./common { calculus, limits_misses, solved_in_2035, world_of }

with scenarios
with Peers = Services {}

test "a regrade can close a gap, or leave too little evidence for one" {
  (grade, verdict) = each((Grade.correct, "Looks solid: A"), (Grade.void, "A: 2 exercises"))
  regraded = Attempt { ..tried("a3", 2h, :wrong), regrades: [Regrade { at: now(), grade }] }
  with_world(world_of(marked("a", "x+") + [regraded]), () => {
    printed = run_command("ann").stdout
    expect printed.contains("No likely gap") and printed.contains(verdict)
    expect not printed.contains("[a3]")
  })
}

test "an old attempt with a null answer doesn't cost the brief" {
  solved = tried("l3", days(20), :correct)
  skipped = Attempt { ..tried("c1", days(500), :wrong), answer: "" }
  faults = Faults { empty_answer: `"answer":null,` }
  expect run_on(calculus([solved, skipped]), "ann", faults).brief
    == run_on(calculus([solved])).brief
}

test "a null or missing answer is shown as an empty one" {
  var tries = limits_misses()
  for at in 0..2 { tries[at].answer = "" }
  faults = Faults { empty_answer: each(`"answer":null,`, "") }
  printed = run_on(calculus(solved_in_2035(), tries), "ann", faults).brief
  expect printed.contains("Likely gap 1: Limits\n  Scored 0% on 3 exercises")
  expect printed.contains(`answered "" on 2027-02-28`)
    and printed.contains(`answered "" on 2027-02-27`)
}
