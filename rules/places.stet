// Each step has only so many places, and nobody goes without while one is free.

part of rules

pub spec fn screening_count(recruits: [Recruit]) -> Int {
  recruits.count(recruit => recruit.stage is :in_screening)
}

// Nobody has given up today so far, as is the case until the day's places have been given out.
pub spec fn nobody_gave_up_yet(recruits: [Recruit], today: Int) -> Bool {
  every recruit in recruits {
    if recruit.stage is :left(:gave_up(_)) { recruit.since < today }
  }
}

// No more are screened than the plan allows, and no fewer if anyone went without.
pub spec fn fills_screenings(recruits: [Recruit], plan: CheckedPlan, today: Int) -> Bool {
  screening_count(recruits) <= plan.screenings_per_day and every recruit in recruits {
    if went_without(recruit, :screening, today) {
      screening_count(recruits) == plan.screenings_per_day
    }
  }
}

// Someone goes without a mentor only if every mentor with their shift and skill is at the limit.
pub spec fn fills_mentors(recruits: [Recruit], plan: CheckedPlan, today: Int) -> Bool {
  every recruit in recruits {
    if went_without(recruit, :mentoring, today) {
      every mentor: Mentor {
        if could_mentor(mentor, recruit, plan) {
          trainee_count(recruits, mentor) >= skill_for(recruit, plan).trainee_limit
        }
      }
    }
  }
}
