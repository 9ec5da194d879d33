// The terms that the claims use. They're written from the spec, and share no code with the library.
// More of them are in rules/, and the lemmas about them are in proofs/.

part proofs/counting
part proofs/free_places
part proofs/headcounts
part proofs/output
part rules/answers
part rules/crews
part rules/day
part rules/moves
part rules/places
part rules/rotas
part rules/stages

import ./applicants { Applicants }
import ./crews { CrewReport }
import ./delay { Delay }
import ./floor { ShiftReport }
import ./moves { BadMove }
import ./needs { NeedReport }
import ./plan { BadPlan, CheckedPlan, Crew, Need, Plan, Skill }
import ./recruit { Mentor, Recruit, Stage, Step }
import ./report { DayReport, Pipeline }
import ./week { Weekdays }

// The plans that have to be accepted, which are also the only ones that may be.
pub spec fn is_sound(plan: Plan) -> Bool {
  (every skill in plan.skills {
    skill.trainee_limit * skill.mentoring_cost <= skill.experienced_rate
  })
    and (every crew in plan.crews {
      crew.shift < plan.shifts.size
        and crew.skill < plan.skills.size
        and crew.mentors <= crew.experienced
        and crew.working_days.has(true)
    })
    and has_distinct_crews(plan.crews)
    and (every need in plan.needs {
      need.shift < plan.shifts.size and need.skill < plan.skills.size
    })
    and has_distinct_needs(plan.needs)
}

// The plan really has this fault, in the crew, skill or need that it names.
pub spec fn has_fault(plan: Plan, fault: BadPlan) -> Bool {
  match fault {
    :unknown_shift(at) => plan.crews.get(at) is some(crew) and crew.shift >= plan.shifts.size
    :unknown_skill(at) => plan.crews.get(at) is some(crew) and crew.skill >= plan.skills.size
    :duplicate_crew(at) => plan.crews.get(at) is some(crew)
      and any earlier in 0..at { are_alike(plan.crews[earlier], crew) }
    :more_mentors_than_workers(at) =>
      plan.crews.get(at) is some(crew) and crew.mentors > crew.experienced
    :mentoring_exceeds_shift(at) => plan.skills.get(at) is some(skill)
      and skill.trainee_limit * skill.mentoring_cost > skill.experienced_rate
    :no_working_day(at) => plan.crews.get(at) is some(crew) and not crew.working_days.has(true)
    :need_has_unknown_shift(at) =>
      plan.needs.get(at) is some(need) and need.shift >= plan.shifts.size
    :need_has_unknown_skill(at) =>
      plan.needs.get(at) is some(need) and need.skill >= plan.skills.size
    :duplicate_need(at) => plan.needs.get(at) is some(need) and any earlier in 0..at {
      plan.needs[earlier].shift == need.shift and plan.needs[earlier].skill == need.skill
    }
  }
}

pub spec fn has_distinct_crews(crews: [Crew]) -> Bool {
  every at, crew in crews {
    every earlier in 0..at { not are_alike(crews[earlier], crew) }
  }
}

spec fn are_alike(one: Crew, other: Crew) -> Bool {
  one.shift == other.shift and one.skill == other.skill and one.working_days == other.working_days
}

pub spec fn has_distinct_needs(needs: [Need]) -> Bool {
  every at, need in needs {
    every earlier in 0..at {
      needs[earlier].shift != need.shift or needs[earlier].skill != need.skill
    }
  }
}

pub spec fn skill_for(recruit: Recruit, plan: CheckedPlan) -> Skill {
  require recruit.crew < plan.crews.size

  plan.skills[plan.crews[recruit.crew].skill]
}

// Nobody works alone, or ever has, without the supervised shifts that their skill requires.
pub spec fn is_trained_if_alone(recruit: Recruit, plan: CheckedPlan) -> Bool {
  recruit.crew < plan.crews.size
    and if recruit.stage is :working_alone or recruit.solo_shifts > 0 {
      recruit.supervised_shifts >= plan.skills[plan.crews[recruit.crew].skill].supervised_shifts
    }
}

// A trainee's mentor is one that the plan provides in the trainee's own crew, and so has their
// shift and skill.
pub spec fn has_suitable_mentor(recruit: Recruit, plan: CheckedPlan) -> Bool {
  if recruit.stage is :supervised(mentor) { could_mentor(mentor, recruit, plan) }
}

pub spec fn could_mentor(mentor: Mentor, recruit: Recruit, plan: CheckedPlan) -> Bool {
  recruit.crew < plan.crews.size
    and mentor.crew == recruit.crew
    and mentor.number < plan.crews[mentor.crew].mentors
}

pub spec fn trainee_count(recruits: [Recruit], mentor: Mentor) -> Int {
  recruits.count(recruit => recruit.stage == :supervised(mentor))
}

// No mentor has more trainees than their skill allows.
pub spec fn keeps_trainee_limits(recruits: [Recruit], plan: CheckedPlan) -> Bool {
  every mentor: Mentor {
    if mentor.crew < plan.crews.size {
      trainee_count(recruits, mentor) <= plan.skills[plan.crews[mentor.crew].skill].trainee_limit
    }
  }
}

// `after` is the same person as `before`, a day later. They're credited with a day's teaching or a
// shift exactly if they had one, and if they had left, their record stands.
pub spec fn is_a_day_later(before: Recruit, after: Recruit, plan: CheckedPlan, today: Int) -> Bool {
  was_taught = after.stage is :in_class(_) and is_open(plan.teaching_days, today)
  worked = is_at_work(after, plan, today)
  after.crew == before.crew
    and after.applied_on == before.applied_on
    and after.patience == before.patience
    and after.passes_screening == before.passes_screening
    and after.days_taught == before.days_taught + Int(was_taught)
    and after.supervised_shifts
      == before.supervised_shifts + Int(worked and after.stage is :supervised(_))
    and after.solo_shifts == before.solo_shifts + Int(worked and after.stage is :working_alone)
    and if before.stage is :left(_) { after == before }
}

// Someone on their first day has worked no shifts, and has got no further than the screening.
pub spec fn is_new(recruit: Recruit, today: Int) -> Bool {
  recruit.applied_on == today
    and recruit.days_taught == 0
    and recruit.supervised_shifts == 0
    and recruit.solo_shifts == 0
    and recruit.stage is :waiting(:screening) | :in_screening | :left(:gave_up(:screening))
}

// An invented applicant is one that the plan's odds allow.
pub spec fn fits_the_odds(recruit: Recruit, plan: Plan) -> Bool {
  plan.patience.min_days <= recruit.patience <= plan.patience.max_days
    and if recruit.passes_screening { plan.pass_percent > 0 } else { plan.pass_percent < 100 }
}

pub spec fn applicants_to(crew: Size, arrivals: [Applicants]) -> Int {
  arrivals.sum(applicants => if applicants.crew == crew { Int(applicants.count) } else { 0 })
}

// Each crew has exactly the newcomers who applied to it.
pub spec fn join_their_crews(newcomers: [Recruit], arrivals: [Applicants]) -> Bool {
  every crew: Size {
    newcomers.count(each => each.crew == crew) == applicants_to(crew, arrivals)
  }
}

// Each headcount is right, and together they count every applicant once.
pub spec fn accounts_for(pipeline: Pipeline, recruits: [Recruit]) -> Bool {
  pipeline.waiting_for_screening == recruits.count(each => each.stage is :waiting(:screening))
    and pipeline.in_screening == recruits.count(each => each.stage is :in_screening)
    and pipeline.waiting_for_class == recruits.count(each => each.stage is :waiting(:class))
    and pipeline.in_class == recruits.count(each => each.stage is :in_class(_))
    and pipeline.waiting_for_mentor == recruits.count(each => each.stage is :waiting(:mentoring))
    and pipeline.supervised == recruits.count(each => each.stage is :supervised(_))
    and pipeline.working_alone == recruits.count(each => each.stage is :working_alone)
    and pipeline.failed_screening == recruits.count(each => each.stage is :left(:failed_screening))
    and pipeline.gave_up == recruits.count(each => each.stage is :left(:gave_up(_)))
    and recruits.size
      == pipeline.waiting_for_screening
        + pipeline.in_screening
        + pipeline.waiting_for_class
        + pipeline.in_class
        + pipeline.waiting_for_mentor
        + pipeline.supervised
        + pipeline.working_alone
        + pipeline.failed_screening
        + pipeline.gave_up
}

// No step has more delay than the bottleneck, and there's one whenever there's any delay.
pub spec fn is_bottleneck(step: Step?, delay: Delay) -> Bool {
  most = match step {
    none => 0
    some(:screening) => delay.screening
    some(:class) => delay.class
    some(:mentoring) => delay.mentoring
  }

  most >= delay.screening
    and most >= delay.class
    and most >= delay.mentoring
    and (step is none) == (most == 0)
}
