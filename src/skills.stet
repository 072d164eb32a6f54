// The curriculum's skills and exercises.
import json { Json }
import ./attempts { ExerciseId }

pub type SkillId = Text where not it.is_empty(), "can't be empty"

pub data Exercise is Json { id: ExerciseId, prompt: Text, skills: List<SkillId> }

pub data Skill is Json {
  id: SkillId,
  name: Text,
  prerequisites: List<SkillId>,
  exercises: List<Exercise>,
}

pub spec fn Skill.lists(self, id: ExerciseId) -> Bool {
  any exercise in @exercises { exercise.id == id }
}

pub spec fn has_all_prerequisites(skills: Map<SkillId, Skill>) -> Bool {
  every _, skill in skills {
    every id in skill.prerequisites { skills.has(id) }
  }
}
