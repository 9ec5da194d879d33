// What one day has to do, in the terms of the other files here.

part of rules

// Every figure in the report is what the plan, the records and the delay so far give.
pub spec fn describes_the_day(
  report: DayReport,
  recruits: [Recruit],
  plan: CheckedPlan,
  today: Int,
  delay: Delay,
  closed_delay: Delay,
) -> Bool {
  report.day == today
    and accounts_for(report.pipeline, recruits)
    and describes_the_floor(report.shifts, recruits, plan, today)
    and (every shift, figures in report.shifts { is_believable(figures, shift, plan, today) })
    and report.net_output == total_output(recruits, plan, today)
    and describes_the_crews(report.crews, recruits, plan, today)
    and crews_add_up(report.crews, report.pipeline)
    and describes_the_needs(report.needs, report.crews, plan, today)
    and report.delay == delay
    and report.closed_delay == closed_delay
    and is_bottleneck(report.bottleneck, report.delay)
}

// No class and no mentor has more people than the plan allows.
pub spec fn keeps_limits(recruits: [Recruit], plan: CheckedPlan) -> Bool {
  keeps_class_limits(recruits, plan) and keeps_trainee_limits(recruits, plan)
}

// Nobody went without a place today while there was one to give them.
pub spec fn fills_places(recruits: [Recruit], plan: CheckedPlan, today: Int) -> Bool {
  fills_screenings(recruits, plan, today)
    and fills_classes(recruits, plan, today)
    and packs_classes(recruits, plan, today)
    and opens_classes_in_order(recruits, today)
    and fills_mentors(recruits, plan, today)
}
