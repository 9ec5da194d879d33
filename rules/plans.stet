// Which plans are accepted, and what a refusal may say of the others.

part of rules

// The plans that have to be accepted, which are also the only ones that may be.
pub spec fn is_sound(plan: Plan) -> Bool {
  (every skill in plan.skills {
    skill.trainee_limit * skill.mentoring_cost <= skill.experienced_rate
  })
    and (every crew in plan.crews {
      crew.shift < plan.shifts.size
        and crew.skill < plan.skills.size
        and crew.mentors <= crew.experienced
        and crew.working_days.has(true)
    })
    and has_distinct_crews(plan.crews)
    and (every need in plan.needs {
      need.shift < plan.shifts.size and need.skill < plan.skills.size
    })
    and has_distinct_needs(plan.needs)
}

// The plan really has this fault, in the crew, skill or need that it names.
pub spec fn has_fault(plan: Plan, fault: BadPlan) -> Bool {
  match fault {
    :unknown_shift(at) => plan.crews.get(at) is some(crew) and crew.shift >= plan.shifts.size
    :unknown_skill(at) => plan.crews.get(at) is some(crew) and crew.skill >= plan.skills.size
    :duplicate_crew(at) => plan.crews.get(at) is some(crew)
      and any earlier in 0..at { are_alike(plan.crews[earlier], crew) }
    :more_mentors_than_workers(at) =>
      plan.crews.get(at) is some(crew) and crew.mentors > crew.experienced
    :mentoring_exceeds_shift(at) => plan.skills.get(at) is some(skill)
      and skill.trainee_limit * skill.mentoring_cost > skill.experienced_rate
    :no_working_day(at) => plan.crews.get(at) is some(crew) and not crew.working_days.has(true)
    :need_has_unknown_shift(at) =>
      plan.needs.get(at) is some(need) and need.shift >= plan.shifts.size
    :need_has_unknown_skill(at) =>
      plan.needs.get(at) is some(need) and need.skill >= plan.skills.size
    :duplicate_need(at) => plan.needs.get(at) is some(need) and any earlier in 0..at {
      plan.needs[earlier].shift == need.shift and plan.needs[earlier].skill == need.skill
    }
  }
}

pub spec fn has_distinct_crews(crews: [Crew]) -> Bool {
  every at, crew in crews {
    every earlier in 0..at { not are_alike(crews[earlier], crew) }
  }
}

spec fn are_alike(one: Crew, other: Crew) -> Bool {
  one.shift == other.shift and one.skill == other.skill and one.working_days == other.working_days
}

pub spec fn has_distinct_needs(needs: [Need]) -> Bool {
  every at, need in needs {
    every earlier in 0..at {
      needs[earlier].shift != need.shift or needs[earlier].skill != need.skill
    }
  }
}
