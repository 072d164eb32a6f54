// Lemmas about chains of prerequisites.
part of survey

spec fn Survey.is_prerequisite(self, earlier: SkillId, later: SkillId) -> Bool {
  @skills.get(later) is some(skill) and skill.prerequisites.has(earlier)
}

// What a search from `starts` finds: it leaves nothing out, and has a reason for each skill.
spec fn is_search(known: Survey, starts: [SkillId], found: [SkillId]) -> Bool {
  (every id in starts { found.has(id) })
    and (every id in found {
      if known.skills.get(id) is some(skill) {
        every next in skill.prerequisites { found.has(next) }
      }
    })
    and every at, id in found {
      starts.has(id) or any before in 0..at { known.is_prerequisite(id, found[before]) }
    }
}

proof fn search_is_exact(known: Survey, starts: [SkillId], found: [SkillId]) {
  require is_search(known, starts, found)

  claim every id: SkillId { found.has(id) == known.needs(starts, id) }

  prove every at in 0..found.size { known.needs(starts, found[at]) } by {
    found_is_needed(known, starts, found, at, at)
  }

  prove every id: SkillId {
    every chain: Chain {
      if known.needs_within(starts, id, chain.links) { found.has(id) }
    }
  } by {
    needed_is_found(known, starts, found, id, chain.links)
  }
}

proof fn chain_shows_need(known: Survey, starts: [SkillId], id: SkillId, chain: Chain) {
  require known.needs_within(starts, id, chain.links)

  claim known.needs(starts, id)
}

proof fn found_is_needed(known: Survey, starts: [SkillId], found: [SkillId], at: Int, links: Int) {
  require is_search(known, starts, found), 0 <= at < found.size, at <= links
  decreases at

  claim known.needs_within(starts, found[at], links)

  prove every before in 0..at { known.needs_within(starts, found[before], links - 1) } by {
    found_is_needed(known, starts, found, before, links - 1)
  }
}

proof fn needed_is_found(
  known: Survey,
  starts: [SkillId],
  found: [SkillId],
  id: SkillId,
  links: Int,
) {
  require is_search(known, starts, found), known.needs_within(starts, id, links)
  decreases max(links, 0)

  claim found.has(id)

  prove every later, _ in known.skills {
    if links > 0 and known.needs_within(starts, later, links - 1) { found.has(later) }
  } by {
    needed_is_found(known, starts, found, later, links - 1)
  }
}

// What needs a skill also needs all that it builds on.
pub proof fn needs_are_passed_on(known: Survey, starts: [SkillId], middle: SkillId, id: SkillId) {
  require known.needs(starts, middle), known.needs([middle], id)

  claim known.needs(starts, id)

  prove every chain: Chain {
    if known.needs_within([middle], id, chain.links) { known.needs(starts, id) }
  } by {
    chain_passes_need_on(known, starts, middle, id, chain.links)
  }
}

proof fn chain_passes_need_on(
  known: Survey,
  starts: [SkillId],
  middle: SkillId,
  id: SkillId,
  links: Int,
) {
  require known.needs(starts, middle), known.needs_within([middle], id, links)
  decreases max(links, 0)

  claim known.needs(starts, id)

  prove every later, _ in known.skills {
    if links > 0 and known.needs_within([middle], later, links - 1) { known.needs(starts, later) }
  } by {
    chain_passes_need_on(known, starts, middle, later, links - 1)
  }

  prove every later, skill in known.skills {
    every chain: Chain {
      if skill.prerequisites.has(id) and known.needs_within(starts, later, chain.links) {
        known.needs(starts, id)
      }
    }
  } by {
    chain_shows_need(known, starts, id, Chain { links: max(chain.links, 0) + 1 })
  }
}

pub proof fn skill_needs_itself(known: Survey, id: SkillId) { claim known.needs([id], id) }
