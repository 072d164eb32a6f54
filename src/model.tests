// A slow and plain reading of README.md's rules, for generated worlds. It sees the whole history at
// once, and calls none of the program's logic.
import ./attempts { Attempt, Grade, Regrade }
import ./fake_services { World }
import ./samples { exercise_on, now, tried }
import ./skills { Exercise, Skill }

// ## Generated worlds

// With three skills, the brief has room for the details of each.
type Name = a | b | c

// These fall on both sides of a sitting's start, and of the recent period's.
table Age     | hours: Int {
  today       | 1
  last_night  | 13
  yesterday   | 14
  just_recent | 335
  just_old    | 336
  older       | 348
  ancient     | 2000
}

data Try { age: Age, is_wrong: Bool, is_hinted: Bool, regrade: Grade? }
data Story { tries: [Try?; 3] }
type PageSize = Int where 1 <= it <= 5

// Each skill has five exercises of its own, and the last exercise needs both a and b.
pub data Plan { needs: List<(Name, Name)>, stories: [Story; 16], page_size: PageSize }

pub fn Plan.world(self) -> World {
  exercises = List.filled_by(15, at => exercise_on("e{at}", [Name.all[at % 3].name]))
    + [exercise_on("mixed", ["a", "b"])]

  var tries = List<Attempt>()
  for at, story in @stories {
    for slot in story.tries {
      made = slot else continue
      grade: Grade = if made.is_wrong { :wrong } else { :correct }
      var attempt =
        tried(exercises[at].id, 1h * made.age.hours, grade, if made.is_hinted { 1 } else { 0 })
      if made.regrade is some(regrade) {
        attempt.regrades.push(Regrade { at: now(), grade: regrade })
      }

      tries.push(attempt)
    }
  }

  map = Name.all.map(name => Skill {
    id: name.name,
    name: name.name,
    prerequisites: @needs.first_items(4)
      .filter(need => need.0 == name)
      .map(need => skills.SkillId(need.1.name)),
    exercises: exercises.filter(exercise => exercise.skills.has(name.name)),
  })

  World {
    skills: map,
    attempts: tries.sorted_by(attempt => now() - attempt.at),
    page_size: @page_size,
  }
}

// ## The rules

fn last_grade(attempt: Attempt) -> Grade { attempt.regrades.last()?.grade else attempt.grade }

data Mark { exercise: Text, is_recent: Bool, credit: Int }

fn marks(world: World) -> List<Mark> {
  graded = world.attempts.filter(attempt => last_grade(attempt) != :void)
  Set.of(graded.map(attempt => attempt.exercise)).map(exercise => {
    tries = graded.filter(attempt => attempt.exercise == exercise)
    sitting = tries.filter(attempt => tries[0].at - attempt.at <= 12h)
    was_wrong = sitting.any(attempt => last_grade(attempt) == :wrong)
    credit = if was_wrong {
      0
    } else if sitting.any(attempt => attempt.hints > 0) {
      50
    } else {
      100
    }

    // The command starts a moment after now(), by when a try from just 14 days ago is old.
    Mark { exercise, is_recent: now() - tries[0].at < 336h, credit }
  })
}

fn marks_on(world: World, skill: Skill) -> List<Mark> {
  own = marks(world).filter(mark => skill.exercises.any(exercise => exercise.id == mark.exercise))
  own.first_items(max(3, own.count(mark => mark.is_recent)))
}

fn score(world: World, skill: Skill) -> Int? {
  counted = marks_on(world, skill)
  if counted.size >= 3 { counted.sum(mark => mark.credit) / counted.size } else { none }
}

// Among three skills, no path needs more than two steps.
fn builds_on(world: World, later: Skill, earlier: Skill) -> Bool {
  later.id == earlier.id
    or later.prerequisites.has(earlier.id)
    or world.skills.any(
      via => later.prerequisites.has(via.id) and via.prerequisites.has(earlier.id)
    )
}

fn explains(world: World, skill: Skill) -> Int {
  needing =
    world.skills.filter(later => builds_on(world, later, skill)).flat_map(later => later.exercises)
  marks(world).count(
    mark => mark.is_recent
      and mark.credit == 0
      and needing.any(exercise => exercise.id == mark.exercise)
  )
}

fn check_lines(world: World, skill: Skill, count: Size) -> List<Text> {
  unseen = skill.exercises.filter(
    exercise => world.attempts.all(attempt => attempt.exercise != exercise.id)
  )
  unseen.first_items(count).map(exercise => "Check with [{exercise.id}]")
}

// How each of the brief's verdicts begins, in order.
pub fn verdicts(world: World) -> List<Text> {
  suspects = world.skills
    .filter(skill => explains(world, skill) > 0)
    .sorted_by(skill => -explains(world, skill))
  weak = suspects.filter(skill => score(world, skill) is some(percent) and percent < 60)
  solid = suspects.filter(skill => score(world, skill) is some(percent) and percent >= 60)
  gaps = weak.filter(
    skill => weak.all(other => builds_on(world, other, skill) or not builds_on(world, skill, other))
  )

  var lines = List<Text>()
  for at, gap in gaps {
    percent = score(world, gap) else panic("a gap has a score")
    lines.push("Likely gap {at + 1}: {gap.name}")
    lines.push("Scored {percent}% on {marks_on(world, gap).size} exercises")
    lines.push("Could explain {explains(world, gap)} recent")
    lines += check_lines(world, gap, 3)
  }

  for skill in suspects.filter(suspect => score(world, suspect) is none) {
    lines.push("{skill.name}: {marks_on(world, skill).size} exercise")
    lines += check_lines(world, skill, 1)
  }

  if not solid.is_empty() {
    lines.push("Looks solid: {solid.map(skill => skill.name).join(", ")}")
  }

  lines
}

pub fn is_verdict(line: Str) -> Bool {
  ["Likely gap", "Scored", "Could explain", "Check with", "a:", "b:", "c:", "Looks solid"].any(
    start => line.starts_with(start)
  )
}
