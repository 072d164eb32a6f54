// Generated students and curricula, for comparing the command with the model.
import random { Rng }
import ./attempts { Attempt, Grade, Regrade }
import ./fake_services { World }
import ./samples { days, exercise_on, now, tried }
import ./skills { Exercise, Skill, SkillId }

// ## Small worlds

// With only three skills, a plan that fails shrinks to one that's easy to read.
type Name = a | b | c

// These fall on both sides of a sitting's start, and of the recent period's.
table Age     | hours: Int {
  today       | 1
  last_night  | 13
  yesterday   | 14
  just_recent | 345
  just_old    | 346
  older       | 358
  ancient     | 2000
}

data Try { age: Age, is_wrong: Bool, is_hinted: Bool, regrade: Grade? }
data Story { tries: [Try?; 3] }
type PageSize = Int where 1 <= it <= 5

// Each skill has five exercises of its own, and the last exercise needs both a and b.
pub data Plan { needs: List<(Name, Name)>, stories: [Story; 16], page_size: PageSize }

pub fn Plan.world(self) -> World {
  exercises = List.filled_by(15, at => exercise_on("e{at}", [Name.all[at % 3].name]))
    + [exercise_on("mixed", ["a", "b"])]

  var tries = List<Attempt>()
  for at, story in @stories {
    for slot in story.tries {
      made = slot else continue
      grade: Grade = if made.is_wrong { :wrong } else { :correct }
      var attempt =
        tried(exercises[at].id, 1h * made.age.hours, grade, if made.is_hinted { 1 } else { 0 })
      attempt.answer = "answer {tries.size}"
      if made.regrade is some(regrade) {
        attempt.regrades.push(Regrade { at: now(), grade: regrade })
      }

      tries.push(attempt)
    }
  }

  map = Name.all.map(name => Skill {
    id: name.name,
    name: name.name,
    prerequisites: @needs.first_items(4)
      .filter(need => need.0 == name)
      .map(need => SkillId(need.1.name)),
    exercises: exercises.filter(exercise => exercise.skills.has(name.name)),
  })

  World {
    skills: map,
    attempts: tries.sorted_by(attempt => now() - attempt.at),
    page_size: @page_size,
  }
}

// ## Wide worlds

// The tests that go through fixed seeds take this many.
pub const seed_count = 150

fn one_of<T: Copy + Owned>(edit rng: Rng, choices: [T]) -> T { choices[rng.below(choices.size)] }

fn chance(edit rng: Rng, percent: Int) -> Bool { rng.below(100) < percent }

// These have enough skills to overflow the brief's lists. Each draws its own odds, so that in some
// most skills are weak, and in others solid or untested.
pub fn wide_world(seed: u32) -> World {
  var rng = random.new(seed)
  ids = List.filled_by(one_of(edit rng, [5, 12, 16]), at => SkillId("s{at}"))
  exercises = random_exercises(edit rng, ids, per_skill: 5)
  unknown = one_of(edit rng, [0, 5, 25])
  World {
    skills: random_skills(edit rng, ids, exercises),
    unlisted: exercises,
    unknown: exercises.filter(_ => chance(edit rng, unknown)).map(exercise => exercise.id),
    attempts: random_attempts(edit rng, exercises),
    page_size: one_of(edit rng, [1, 3, 10, 50, 1000]),
  }
}

// Here each skill has more exercises than a second look takes by default, and few are recent.
pub fn stale_world(seed: u32) -> World {
  var rng = random.new(seed)
  ids = List.filled_by(4, at => SkillId("s{at}"))
  exercises = random_exercises(edit rng, ids, per_skill: 14)
  ages = Map.of(exercises, exercise => (exercise.id, days(one_of(edit rng, [0, 15, 16, 20, 40]))))
  tries = random_attempts(edit rng, exercises)
    .map(attempt => Attempt { ..attempt, at: attempt.at - ages[attempt.exercise] })

  World {
    skills: random_skills(edit rng, ids, exercises),
    unlisted: exercises,
    unknown: exercises.filter(_ => chance(edit rng, 5)).map(exercise => exercise.id),
    attempts: tries.sorted_by(attempt => now() - attempt.at),
    page_size: one_of(edit rng, [1, 3, 10, 1000]),
  }
}

// Here some tries are repeated with a clock that's ahead, by up to a day or by more.
pub fn world_with_future_tries(seed: u32) -> World {
  var rng = random.new(seed)
  world = wide_world(seed)
  repeated = one_of(edit rng, [5, 30])
  world.with_attempts(world.attempts.filter(_ => chance(edit rng, repeated)).map(attempt => {
    Attempt { ..attempt, at: now() + 1h * one_of(edit rng, [23, 24, 25, 40, 70_000]) }
  }))
}

fn random_exercises(edit rng: Rng, ids: [SkillId], per_skill: Size) -> List<Exercise> {
  List.filled_by(ids.size * per_skill, at => {
    var needed: List<SkillId> = [ids[at / per_skill]]
    while chance(edit rng, 15) { needed.push(one_of(edit rng, ids)) }
    exercise_on("e{at}", needed)
  })
}

// Most skills that have a prerequisite build on the one before, but any may close a cycle.
fn random_skills(edit rng: Rng, ids: [SkillId], exercises: [Exercise]) -> List<Skill> {
  chained = one_of(edit rng, [0, 50, 100])
  List.filled_by(ids.size, at => {
    var prerequisites = List<SkillId>()
    if at > 0 and chance(edit rng, chained) { prerequisites.push(ids[at - 1]) }
    while chance(edit rng, 15) { prerequisites.push(one_of(edit rng, ids)) }

    // A skill may leave out an exercise that names it, list one that doesn't, or list one twice.
    var listed = exercises.filter(exercise => exercise.skills.has(ids[at]) and chance(edit rng, 90))
    while chance(edit rng, 20) { listed.push(one_of(edit rng, exercises)) }
    Skill { id: ids[at], name: "Skill {ids.size - at}", prerequisites, exercises: listed }
  })
}

fn random_attempts(edit rng: Rng, exercises: [Exercise]) -> List<Attempt> {
  practiced = one_of(edit rng, [2, 35, 70, 90, 100])
  wrong = one_of(edit rng, [10, 40, 80])
  var tries = List<Attempt>()
  for exercise in exercises {
    if not chance(edit rng, practiced) { continue }
    for _ in 0..=rng.below(3) {
      hours = if chance(edit rng, 70) {
        one_of(edit rng, Age.all).hours
      } else {
        rng.below(900) - 30
      }

      grade: Grade = if chance(edit rng, wrong) { :wrong } else { :correct }
      tries.push(Attempt {
        exercise: exercise.id,
        at: now() - 1h * hours,
        answer: "answer {tries.size}",
        grade: if chance(edit rng, 10) { :void } else { grade },
        hints: one_of(edit rng, [0, 0, 0, 0, 1, 2]),
        regrades: random_regrades(edit rng),
      })
    }
  }

  rng.shuffle(edit tries)
  tries.sorted_by(attempt => now() - attempt.at)
}

// These may tie, and come in any order.
fn random_regrades(edit rng: Rng) -> List<Regrade> {
  List.filled_by(one_of(edit rng, [0, 0, 0, 0, 0, 0, 1, 3]), _ => Regrade {
    at: now() - 1m * rng.below(3),
    grade: one_of(edit rng, Grade.all),
  })
}
