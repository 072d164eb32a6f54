// Generated students and curricula, for comparing the command with the model.
import ./attempts { Attempt, Grade, Regrade }
import ./fake_services { World }
import ./samples { exercise_on, now, tried }
import ./skills { Skill }

// With only three skills, a plan that fails shrinks to one that's easy to read.
type Name = a | b | c

// These fall on both sides of a sitting's start, and of the recent period's.
table Age     | hours: Int {
  today       | 1
  last_night  | 13
  yesterday   | 14
  just_recent | 335
  just_old    | 336
  older       | 348
  ancient     | 2000
}

data Try { age: Age, is_wrong: Bool, is_hinted: Bool, regrade: Grade? }
data Story { tries: [Try?; 3] }
type PageSize = Int where 1 <= it <= 5

// Each skill has five exercises of its own, and the last exercise needs both a and b.
pub data Plan { needs: List<(Name, Name)>, stories: [Story; 16], page_size: PageSize }

pub fn Plan.world(self) -> World {
  exercises = List.filled_by(15, at => exercise_on("e{at}", [Name.all[at % 3].name]))
    + [exercise_on("mixed", ["a", "b"])]

  var tries = List<Attempt>()
  for at, story in @stories {
    for slot in story.tries {
      made = slot else continue
      grade: Grade = if made.is_wrong { :wrong } else { :correct }
      var attempt =
        tried(exercises[at].id, 1h * made.age.hours, grade, if made.is_hinted { 1 } else { 0 })
      attempt.answer = "answer {tries.size}"
      if made.regrade is some(regrade) {
        attempt.regrades.push(Regrade { at: now(), grade: regrade })
      }

      tries.push(attempt)
    }
  }

  map = Name.all.map(name => Skill {
    id: name.name,
    name: name.name,
    prerequisites: @needs.first_items(4)
      .filter(need => need.0 == name)
      .map(need => skills.SkillId(need.1.name)),
    exercises: exercises.filter(exercise => exercise.skills.has(name.name)),
  })

  World {
    skills: map,
    attempts: tries.sorted_by(attempt => now() - attempt.at),
    page_size: @page_size,
  }
}
