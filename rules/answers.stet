// The answers that a planner acts on, in terms of the roster and the plan.

part of rules

// They were ready for `step` today and got no place. That may be the day on which they gave up.
pub spec fn went_without(recruit: Recruit, step: Step, today: Int) -> Bool {
  recruit.stage == :waiting(step)
    or (recruit.stage == :left(:gave_up(step)) and recruit.since == today)
}

pub spec fn delay_at(step: Step, delay: Delay) -> Int {
  match step {
    :screening => delay.screening
    :class => delay.class
    :mentoring => delay.mentoring
  }
}

// Each step's delay grows by a day for everyone who went without it today.
pub spec fn adds_todays_delay(
  before: Delay,
  after: Delay,
  recruits: [Recruit],
  today: Int,
) -> Bool {
  every step: Step {
    delay_at(step, after)
      == delay_at(step, before) + recruits.count(each => went_without(each, step, today))
  }
}

pub spec fn is_on(shift: Int, recruit: Recruit, plan: CheckedPlan) -> Bool {
  recruit.crew < plan.crews.size and plan.crews[recruit.crew].shift == shift
}

// What a recruit made today. Their nth shift on the floor makes the curve's nth value, or its last.
pub spec fn made_by(recruit: Recruit, plan: CheckedPlan) -> Int {
  if recruit.crew >= plan.crews.size or recruit.stage is not :supervised(_) | :working_alone {
    return 0
  }

  curve = skill_for(recruit, plan).learning_curve
  earlier_shifts = recruit.supervised_shifts + recruit.solo_shifts - 1
  curve.get(earlier_shifts) else curve[curve.size - 1]
}

// What a recruit took off their mentor's output today.
pub spec fn cost_of(recruit: Recruit, plan: CheckedPlan) -> Int {
  if recruit.crew >= plan.crews.size or recruit.stage is not :supervised(_) { return 0 }
  skill_for(recruit, plan).mentoring_cost
}

pub spec fn is_capable(recruit: Recruit, plan: CheckedPlan) -> Bool {
  recruit.crew < plan.crews.size
    and recruit.stage is :working_alone
    and made_by(recruit, plan) >= skill_for(recruit, plan).capable_rate
}

// What a crew makes with no trainees.
pub spec fn baseline_of(crew: Crew, plan: CheckedPlan) -> Int {
  if crew.skill < plan.skills.size {
    crew.experienced * plan.skills[crew.skill].experienced_rate
  } else {
    0
  }
}

pub spec fn experienced_on(shift: Int, crews: [Crew]) -> Int {
  crews.sum(crew => if crew.shift == shift { Int(crew.experienced) } else { 0 })
}

pub spec fn baseline_on(shift: Int, crews: [Crew], plan: CheckedPlan) -> Int {
  crews.sum(crew => if crew.shift == shift { baseline_of(crew, plan) } else { 0 })
}

// Counts each mentor once, at their first trainee.
pub spec fn busy_mentors_on(shift: Int, recruits: [Recruit], plan: CheckedPlan) -> Int {
  last = recruits.last() else return 0
  earlier = recruits[..recruits.size - 1]
  is_first = last.stage is :supervised(mentor) and trainee_count(earlier, mentor) == 0
  busy_mentors_on(shift, earlier, plan) + Int(is_first and is_on(shift, last, plan))
}

// All of a shift's figures are right, apart from the net output that's worked out from them.
pub spec fn tallies(
  report: ShiftReport,
  shift: Int,
  recruits: [Recruit],
  plan: CheckedPlan,
) -> Bool {
  report.capable
      == experienced_on(shift, plan.crews)
        + recruits.count(each => is_on(shift, each, plan) and is_capable(each, plan))
    and report.learning == recruits.count(
      each => is_on(shift, each, plan)
        and each.stage is :working_alone
        and not is_capable(each, plan)
    )
    and report.trainees
      == recruits.count(each => is_on(shift, each, plan) and each.stage is :supervised(_))
    and report.busy_mentors == busy_mentors_on(shift, recruits, plan)
    and report.baseline_output == baseline_on(shift, plan.crews, plan)
    and report.lost_to_mentoring
      == recruits.sum(each => if is_on(shift, each, plan) { cost_of(each, plan) } else { 0 })
    and report.recruit_output
      == recruits.sum(each => if is_on(shift, each, plan) { made_by(each, plan) } else { 0 })
}

pub spec fn describes_the_floor(
  reports: [ShiftReport],
  recruits: [Recruit],
  plan: CheckedPlan,
) -> Bool {
  reports.size == plan.shifts.size and every shift, report in reports {
    tallies(report, shift, recruits, plan)
      and report.net_output
        == report.baseline_output - report.lost_to_mentoring + report.recruit_output
  }
}

// What the whole warehouse made, whichever shift each person is on.
pub spec fn total_output(recruits: [Recruit], plan: CheckedPlan) -> Int {
  plan.crews.sum(crew => baseline_of(crew, plan))
    + recruits.sum(each => made_by(each, plan) - cost_of(each, plan))
}

// However many are hired, a shift doesn't lose its experienced workers, isn't charged more for
// mentoring than they make, and never makes less than nothing.
pub spec fn is_believable(report: ShiftReport, shift: Int, plan: CheckedPlan) -> Bool {
  report.capable >= experienced_on(shift, plan.crews)
    and 0 <= report.lost_to_mentoring <= report.baseline_output
    and report.net_output >= report.recruit_output >= 0
}
