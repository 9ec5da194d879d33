// Who may mentor a trainee, and how a mentor's places are counted.

part of rules

// A trainee's mentor is one that the plan provides in the trainee's own crew, and so has their
// shift and skill.
pub spec fn has_suitable_mentor(recruit: Recruit, plan: CheckedPlan) -> Bool {
  if recruit.stage is :supervised(mentor) { could_mentor(mentor, recruit, plan) }
}

pub spec fn could_mentor(mentor: Mentor, recruit: Recruit, plan: CheckedPlan) -> Bool {
  recruit.crew < plan.crews.size
    and mentor.crew == recruit.crew
    and mentor.number < plan.crews[mentor.crew].mentors
}

pub spec fn trainee_count(recruits: [Recruit], mentor: Mentor) -> Int {
  recruits.count(recruit => recruit.stage == :supervised(mentor))
}

// No mentor has more trainees than their skill allows.
pub spec fn keeps_trainee_limits(recruits: [Recruit], plan: CheckedPlan) -> Bool {
  every mentor: Mentor {
    if mentor.crew < plan.crews.size {
      trainee_count(recruits, mentor) <= plan.skills[plan.crews[mentor.crew].skill].trainee_limit
    }
  }
}

// They're with one of the crew's first `mentors` mentors.
spec fn is_with_first_mentors(mentors: Int, crew: Size, recruit: Recruit) -> Bool {
  recruit.stage is :supervised(mentor) and mentor.crew == crew and mentor.number < mentors
}

// They're a trainee who has worked their last supervised shift.
pub spec fn has_finished(recruit: Recruit, plan: CheckedPlan) -> Bool {
  recruit.stage is :supervised(_)
    and recruit.crew < plan.crews.size
    and recruit.supervised_shifts >= skill_for(recruit, plan).supervised_shifts
}

// If they're with a mentor or in the line for one, they have supervised shifts still to work.
pub spec fn has_shifts_left_if_mentored(recruit: Recruit, plan: CheckedPlan) -> Bool {
  if recruit.stage is :waiting(:mentoring) | :supervised(_) {
    recruit.crew < plan.crews.size
      and recruit.supervised_shifts < skill_for(recruit, plan).supervised_shifts
  }
}

pub spec fn fills_a_place(recruit: Recruit, plan: CheckedPlan) -> Bool {
  recruit.stage is :supervised(_) and not has_finished(recruit, plan)
}

pub spec fn places_filled(mentor: Mentor, recruits: [Recruit], plan: CheckedPlan) -> Int {
  recruits.count(each => each.stage == :supervised(mentor) and fills_a_place(each, plan))
}

pub spec fn free_places(crew: Size, recruits: [Recruit], plan: CheckedPlan) -> Int {
  require crew < plan.crews.size

  plan.crews[crew].mentors * plan.skills[plan.crews[crew].skill].trainee_limit
    - recruits.count(each => each.crew == crew and fills_a_place(each, plan))
}

pub spec fn waiting_in(crew: Size, recruits: [Recruit]) -> Int {
  recruits.count(each => each.crew == crew and each.stage is :waiting(:mentoring))
}
