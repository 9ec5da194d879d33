// Follows one person through the parts of a day, which keeps `run_day`'s own proof short.

part of onboarding

proof fn takes_the_day_in_order(
  before: Recruit,
  booked: Recruit,
  after: Recruit,
  plan: CheckedPlan,
  today: Day,
) {
  require before.crew < plan.crews.size and keeps_time(before, plan, today - 1)
  require is_offered_a_place(moved_on(before, skill_for(before, plan), today), booked, today)
  require spends_the_day(booked, after, plan, today)
  claim follows_in_order(before, after, skill_for(before, plan), today)
  claim keeps_time(after, plan, today)
}
