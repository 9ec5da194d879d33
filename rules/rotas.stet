// The days on which a step is open, and on which a crew works.

part of rules

// Day 1 is a Monday, which is first in the week.
spec fn day_of_week(day: Int) -> Int { (day + 6).floor_mod(7) }

pub spec fn is_open(days: Weekdays, day: Int) -> Bool {
  opaque
  days[day_of_week(day)]
}

// How many of the days from `first` to `last` are open.
pub spec fn open_days(days: Weekdays, first: Int, last: Int) -> Int {
  claim 0 <= result <= max(last - first + 1, 0)
  decreases last - first + 1

  if last < first { 0 } else { open_days(days, first, last - 1) + Int(is_open(days, last)) }
}

// It's one of their crew's working days, whatever their own stage, and even if they've left.
pub spec fn their_crew_works(recruit: Recruit, plan: CheckedPlan, day: Int) -> Bool {
  recruit.crew < plan.crews.size and is_open(plan.crews[recruit.crew].working_days, day)
}

pub spec fn is_closed_to(recruit: Recruit, step: Step, plan: CheckedPlan, day: Int) -> Bool {
  match step {
    :screening => not is_open(plan.screening_days, day)
    :class => not is_open(plan.teaching_days, day)
    :mentoring => not their_crew_works(recruit, plan, day)
  }
}

// Nobody was given their place on a day when its step was closed to them.
pub spec fn started_while_open(recruit: Recruit, plan: CheckedPlan) -> Bool {
  match recruit.stage {
    :in_screening => is_open(plan.screening_days, recruit.since)
    :in_class(_) => is_open(plan.teaching_days, recruit.since)
    :supervised(_) => their_crew_works(recruit, plan, recruit.since)
    :waiting(_) | :working_alone | :left(_) => true
  }
}
