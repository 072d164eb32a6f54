// The brief as a whole, mostly in generated worlds and against the model.
import time
import server/scenarios { Peers, run_command }
import /src/fake_services { Services }
import /src/main { expect_models_brief, run_on, with_world }
import /src/model
import /src/samples { daily }
import /src/worlds
import ./common { calculus }

with scenarios
with Peers = Services {}

test "the skill to try next is the earliest, and not the first that's named" {
  later = daily("c", "xxx", 1) + daily("l", "xxx", 15)
  printed = run_on(calculus(daily("f", "xxx", 20), later)).brief
  expect printed.contains("Likely gap 1: Factoring\n")
  expect printed.contains("Also weak, and built on it: Continuity, Limits\n")
  expect printed.contains("If it checks out, try next: Limits (0% on 3 exercises)\n")
}

test "at any page size, the brief is that of a model that sees everything" (plan: worlds.Plan) {
  expect_models_brief(plan.world())
}

test "in the wide worlds of the fixed seeds, the brief is the model's" {
  set_time_limit(120s)
  expect_models_brief(worlds.wide_world(u32(each(0..worlds.seed_count))))
}

test "the wide worlds of the fixed seeds reach each part of the brief, and overflow each list" {
  set_time_limit(120s)
  briefs =
    List.filled_by(worlds.seed_count, seed => model.expected_brief(worlds.wide_world(u32(seed))))
  lines = briefs.flat_map(text => text.lines())
  for part in [
    "No graded attempts",
    "No likely gap",
    "Likely gap 3",
    "Last practiced",
    "Mistakes in later skills",
    "If it checks out",
    "Not explained by a gap",
    "tries in that sitting",
    "No unseen exercise",
    "Cleared by a second look",
  ] {
    expect lines.any(line => line.contains(part))
  }

  for list in ["Left out", "Also weak", "Other likely gaps", "Also:", "Looks solid"] {
    expect lines.any(line => line.contains(list) and line.ends_with(" more"))
    expect lines.any(line => line.contains(list) and not line.ends_with(" more"))
  }
}

// `stet test --for` goes on to new worlds by this one.
test "in a wide world from any seed, the brief is the model's" (seed: u32) {
  set_time_limit(120s)
  expect_models_brief(worlds.wide_world(seed))
}

// This asks the service's own records, and not the model, which could share a mistake.
test "each example is an answer that the student gave to that exercise, on that day" {
  set_time_limit(120s)
  world = worlds.wide_world(u32(each(0..worlds.seed_count)))
  records = world.attempts.map(attempt => {
    "[{attempt.exercise}] Solve {attempt.exercise}\n"
      + "      answered \"{attempt.answer else ""}\" on {time.date(attempt.at)}"
  })

  with_world(world, () => {
    printed = run_command("ann").stdout
    expect records.sum(record => printed.count(record)) == printed.count("answered")
  })
}
