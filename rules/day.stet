// What one day has to do, in the terms of the other files here.

part of rules

// Everyone in `before` keeps their position in `after`. They're credited with just what they did
// today, go through the stages in order, and leave only for the reason that's recorded.
pub spec fn all_go_on_a_day(
  before: [Recruit],
  after: [Recruit],
  plan: CheckedPlan,
  today: Int,
) -> Bool {
  after.size >= before.size and every at, recruit in before {
    recruit.crew < plan.crews.size
      and is_a_day_later(recruit, after[at], plan, today)
      and follows_in_order(recruit, after[at], skill_for(recruit, plan), today)
  }
}

// Every figure in the report is what the plan, the records and the delay so far give.
pub spec fn describes_the_day(
  report: DayReport,
  recruits: [Recruit],
  plan: CheckedPlan,
  today: Int,
  delay: Delay,
  closed_delay: Delay,
) -> Bool {
  report.day == today
    and accounts_for(report.pipeline, recruits)
    and describes_the_floor(report.shifts, recruits, plan, today)
    and (every shift, figures in report.shifts { is_believable(figures, shift, plan, today) })
    and report.net_output == total_output(recruits, plan, today)
    and describes_the_crews(report.crews, recruits, plan, today)
    and crews_add_up(report.crews, report.pipeline)
    and describes_the_needs(report.needs, report.crews, plan, today)
    and report.delay == delay
    and report.closed_delay == closed_delay
    and is_bottleneck(report.bottleneck, report.delay)
}

// No class and no mentor has more people than the plan allows.
pub spec fn keeps_limits(recruits: [Recruit], plan: CheckedPlan) -> Bool {
  keeps_class_limits(recruits, plan) and keeps_trainee_limits(recruits, plan)
}

// Yesterday's stages are over, and today nobody has yet been given a place or given up.
pub spec fn is_ready_for_booking(recruits: [Recruit], plan: CheckedPlan, today: Int) -> Bool {
  keeps_limits(recruits, plan)
    and nobody_gave_up_yet(recruits, today)
    and nobody_started_yet(:class, recruits, today)
    and nobody_started_yet(:mentoring, recruits, today)
    and every recruit in recruits {
      recruit.crew < plan.crews.size
        and recruit.stage is not :in_screening
        and has_suitable_mentor(recruit, plan)
        and has_shifts_left_if_mentored(recruit, plan)
    }
}

// Nobody went without a place today while there was one to give them.
pub spec fn fills_places(recruits: [Recruit], plan: CheckedPlan, today: Int) -> Bool {
  fills_screenings(recruits, plan, today)
    and fills_classes(recruits, plan, today)
    and packs_classes(recruits, plan, today)
    and opens_classes_in_order(recruits, today)
    and fills_mentors(recruits, plan, today)
}
