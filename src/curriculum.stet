// The curriculum service, which knows each exercise's skills and each skill's prerequisites.
import tasks
import web
import ./attempts { ExerciseId }
import ./service
import ./skills { Exercise, Skill, SkillId }

const max_calls_at_once = 8

pub data Curriculum { api: web.Client }

// Returns an answer for each id, which is none if the curriculum has no such exercise.
pub fn Curriculum.exercises(self, ids: [ExerciseId]) -> List<Exercise?> {
  claim if succeeds {
    result.size == ids.size and every at, found in result {
      if found is some(exercise) { exercise.id == ids[at] }
    }
  }

  tasks.map(ids, max_tasks: max_calls_at_once, id => @exercise(id))
}

// Returns these skills and all that they build on, asking for each one once.
pub fn Curriculum.skills_behind(self, starts: [SkillId]) -> Map<SkillId, Skill> {
  claim if succeeds {
    skills.has_all_prerequisites(result) and every id in starts { result.has(id) }
  }

  var found = Map<SkillId, Skill>(), wanted = Set.of(starts)
  while not wanted.is_empty() {
    invariant every id in starts { found.has(id) or wanted.has(id) }
    invariant every _, skill in found {
      every id in skill.prerequisites { found.has(id) or wanted.has(id) }
    }

    level = @skills(wanted.keys())
    spec before = found
    for at, skill in level {
      invariant every id, _ in before { found.has(id) }
      invariant every added in level[..at] { found.has(added.id) }
      invariant every id, kept in found { before.get(id) == kept or level.has(kept) }

      found[skill.id] = skill
    }

    prove every id in wanted { found.has(id) }
    wanted = Set.of(level.flat_map(skill => skill.prerequisites)).filter(id => not found.has(id))
    prove every skill in level {
      every id in skill.prerequisites { level.flat_map(each => each.prerequisites).has(id) }
    }

    prove every skill in level {
      every id in skill.prerequisites { found.has(id) or wanted.has(id) }
    }
  }

  found
}

fn Curriculum.skills(self, ids: [SkillId]) -> List<Skill> {
  claim if succeeds {
    result.size == ids.size and every at, skill in result { skill.id == ids[at] }
  }

  tasks.map(ids, max_tasks: max_calls_at_once, id => @skill(id))
}

fn Curriculum.exercise(self, id: ExerciseId) -> Exercise? {
  wanted = "the exercise {id} from the curriculum service"
  exercise = service.get_json<Exercise>(@api, "/exercises/{id}") catch e {
    if e.cause is :missing { return none }
    fail service.failure(wanted, e.operator_message())
  }

  if exercise.id != id {
    fail service.failure(wanted, "it sent {exercise.id} instead")
  }

  exercise
}

// A missing skill is a failure, since the real gap could be that skill or one behind it.
fn Curriculum.skill(self, id: SkillId) -> Skill {
  claim if succeeds { result.id == id }

  wanted = "the skill {id} from the curriculum service"
  skill = service.get_json<Skill>(@api, "/skills/{id}") catch e {
    fail service.failure(wanted, e.operator_message())
  }

  if skill.id != id { fail service.failure(wanted, "it sent {skill.id} instead") }
  skill
}
