// The days on which a step is open, and on which a crew works.

part of rules

// Day 1 is a Monday, which is first in the week.
pub spec fn is_open(days: Weekdays, day: Int) -> Bool {
  opaque
  days[(day + 6).floor_mod(7)]
}

// Nobody was given their place on a day when its step was closed to them.
pub spec fn started_while_open(recruit: Recruit, plan: CheckedPlan) -> Bool {
  if recruit.stage is :in_screening { is_open(plan.screening_days, recruit.since) }
}
