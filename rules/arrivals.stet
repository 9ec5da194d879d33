// Who a day's applicants may be, and which crews they join.

part of rules

// Someone on their first day has worked no shifts, and has got no further than the screening.
pub spec fn is_new(recruit: Recruit, today: Int) -> Bool {
  recruit.applied_on == today
    and recruit.days_taught == 0
    and recruit.supervised_shifts == 0
    and recruit.solo_shifts == 0
    and recruit.stage is :waiting(:screening) | :in_screening | :left(:gave_up(:screening))
}

// An invented applicant is one that the plan's odds allow.
pub spec fn fits_the_odds(recruit: Recruit, plan: Plan) -> Bool {
  plan.patience.min_days <= recruit.patience <= plan.patience.max_days
    and if recruit.passes_screening { plan.pass_percent > 0 } else { plan.pass_percent < 100 }
}

pub spec fn applicants_to(crew: Size, arrivals: [Applicants]) -> Int {
  arrivals.sum(applicants => if applicants.crew == crew { Int(applicants.count) } else { 0 })
}

// Each crew has exactly the newcomers who applied to it.
pub spec fn join_their_crews(newcomers: [Recruit], arrivals: [Applicants]) -> Bool {
  every crew: Size {
    newcomers.count(each => each.crew == crew) == applicants_to(crew, arrivals)
  }
}

// They're exactly today's applicants, each in the crew that they applied to and ready for
// screening.
pub spec fn are_the_newcomers(newcomers: [Recruit], arrivals: [Applicants], today: Int) -> Bool {
  newcomers.size == arrivals.sum(applicants => applicants.count)
    and join_their_crews(newcomers, arrivals)
    and every recruit in newcomers {
      is_new(recruit, today) and is_placed_or_held(recruit, :screening, today, today)
    }
}
