// Follows one person through the parts of a day, which keeps `run_day`'s own proof short.

part of onboarding

proof fn takes_the_day_in_order(
  before: Recruit,
  booked: Recruit,
  after: Recruit,
  skill: Skill,
  today: Day,
) {
  require keeps_time(before, skill, today - 1)
  require is_offered_a_place(moved_on(before, skill, today), booked, today)
  require spends_the_day(booked, after, today)
  claim follows_in_order(before, after, skill, today)
  claim keeps_time(after, skill, today)
}
