import ./samples { exercise_on, skill_of, survey_of, tried }

test "prerequisites are followed all the way, even around a cycle" {
  known = survey_of([skill_of("a", ["b"]), skill_of("b", ["a"]), skill_of("c", ["b"])], [])
  expect known.with_prerequisites(["c"]).keys() == ["c", "b", "a"]
  expect known.with_prerequisites(["a"]).keys() == ["a", "b"]
}

test "an exercise in the full list or in the history is never suggested, even if it was voided" {
  known = Survey { ..survey_of([], [tried("a2", 1h, :void)]), attempted: Set.of(["a1", "a4"]) }
  expect known.unseen_exercises(skill_of("a"), 2).map(found => found.id) == ["a3", "a5"]
  expect known.unseen_exercises(skill_of("a"), 9).map(found => found.id) == ["a3", "a5", "a6"]
}

test "exercises that isolate the skill come first, and none comes twice" {
  alone = exercise_on("alone", ["a"])
  skill = Skill { ..skill_of("a"), exercises: [exercise_on("mixed", ["a", "b"]), alone, alone] }
  expect survey_of([], []).unseen_exercises(skill, 3).map(found => found.id) == ["alone", "mixed"]
}
