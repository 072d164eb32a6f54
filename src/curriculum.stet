// The curriculum service, which knows each exercise's skills and each skill's prerequisites.
import tasks
import web
import ./attempts { ExerciseId }
import ./service
import ./skills { Exercise, Skill, SkillId }

const max_calls_at_once = 8

pub data Curriculum { api: web.Client }

// Returns an answer for each id, which is none if the curriculum has no such exercise.
pub fn Curriculum.exercises(self, ids: [ExerciseId]) -> List<Exercise?> {
  tasks.map(ids, max_tasks: max_calls_at_once, id => @exercise(id))
}

// Returns these skills and all that they build on, asking for each one once.
pub fn Curriculum.skills_behind(self, starts: [SkillId]) -> Map<SkillId, Skill> {
  var found = Map<SkillId, Skill>(), wanted = Set.of(starts)
  while not wanted.is_empty() {
    level = tasks.map(wanted.keys(), max_tasks: max_calls_at_once, id => @skill(id))
    for skill in level { found[skill.id] = skill }
    wanted = Set.of(level.flat_map(skill => skill.prerequisites)).filter(id => not found.has(id))
  }

  found
}

fn Curriculum.exercise(self, id: ExerciseId) -> Exercise? {
  wanted = "the exercise {id} from the curriculum service"
  exercise = @api.get_json<Exercise>("/exercises/{id}") catch e {
    if e.cause is :missing { return none }
    fail service.failure(wanted, e.operator_message())
  }

  if exercise.id != id {
    fail service.failure(wanted, "it sent {exercise.id} instead")
  }

  exercise
}

// A missing skill is a failure, since the real gap could be that skill or one behind it.
fn Curriculum.skill(self, id: SkillId) -> Skill {
  wanted = "the skill {id} from the curriculum service"
  skill = @api.get_json<Skill>("/skills/{id}") catch e {
    fail service.failure(wanted, e.operator_message())
  }

  if skill.id != id { fail service.failure(wanted, "it sent {skill.id} instead") }
  skill
}
