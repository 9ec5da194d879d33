// Follows one person through the parts of a day, which keeps `run_day`'s own proof short.

part of onboarding

// Whoever moves on, is offered a place and spends the day has gone through the stages in order.
proof fn the_parts_keep_stages_in_order(plan: CheckedPlan, today: Day) {
  claim every before: Recruit {
    every booked: Recruit {
      every after: Recruit {
        if before.crew < plan.crews.size
            and keeps_time(before, plan, today - 1)
            and is_offered_a_place(moved_on(before, skill_for(before, plan), today), booked, today)
            and spends_the_day(booked, after, plan, today) {
          follows_in_order(before, after, skill_for(before, plan), today)
            and keeps_time(after, plan, today)
        }
      }
    }
  }
}
