// What the report has to say about each shift's staff and output.

part of rules

// Their crew works that shift today.
pub spec fn their_crew_is_on(shift: Int, recruit: Recruit, plan: CheckedPlan, today: Int) -> Bool {
  their_crew_works(recruit, plan, today) and plan.crews[recruit.crew].shift == shift
}

// What a recruit made today, or would have but for a day off. Their nth shift on the floor makes
// the curve's nth value, or its last.
pub spec fn made_by(recruit: Recruit, plan: CheckedPlan, today: Int) -> Int {
  if recruit.crew >= plan.crews.size or recruit.stage is not :supervised(_) | :working_alone {
    return 0
  }

  curve = skill_for(recruit, plan).learning_curve
  shifts = recruit.supervised_shifts + recruit.solo_shifts
  earlier_shifts = if their_crew_works(recruit, plan, today) { shifts - 1 } else { shifts }
  curve.get(earlier_shifts) else curve[curve.size - 1]
}

// What a recruit who is at work took off their mentor's output.
pub spec fn cost_of(recruit: Recruit, plan: CheckedPlan) -> Int {
  if recruit.crew >= plan.crews.size or recruit.stage is not :supervised(_) { return 0 }
  skill_for(recruit, plan).mentoring_cost
}

pub spec fn is_capable(recruit: Recruit, plan: CheckedPlan, today: Int) -> Bool {
  recruit.crew < plan.crews.size
    and recruit.stage is :working_alone
    and made_by(recruit, plan, today) >= skill_for(recruit, plan).capable_rate
}

// What a crew makes on a working day with no trainees.
pub spec fn baseline_of(crew: Crew, plan: CheckedPlan) -> Int {
  if crew.skill < plan.skills.size {
    crew.experienced * plan.skills[crew.skill].experienced_rate
  } else {
    0
  }
}

spec fn works(shift: Int, crew: Crew, today: Int) -> Bool {
  crew.shift == shift and is_open(crew.working_days, today)
}

pub spec fn experienced_on(shift: Int, crews: [Crew], today: Int) -> Int {
  crews.sum(crew => if works(shift, crew, today) { Int(crew.experienced) } else { 0 })
}

pub spec fn baseline_on(shift: Int, crews: [Crew], plan: CheckedPlan, today: Int) -> Int {
  crews.sum(crew => if works(shift, crew, today) { baseline_of(crew, plan) } else { 0 })
}

pub spec fn total_baseline(crews: [Crew], plan: CheckedPlan, today: Int) -> Int {
  crews.sum(crew => if is_open(crew.working_days, today) { baseline_of(crew, plan) } else { 0 })
}

// Counts each mentor once, at their first trainee.
pub spec fn busy_mentors_on(shift: Int, recruits: [Recruit], plan: CheckedPlan, today: Int) -> Int {
  last = recruits.last() else return 0
  earlier = recruits[..recruits.size - 1]
  is_first = last.stage is :supervised(mentor) and trainee_count(earlier, mentor) == 0
  busy_mentors_on(shift, earlier, plan, today)
    + Int(is_first and their_crew_is_on(shift, last, plan, today))
}

// All of a shift's figures are right, apart from the net output that's worked out from them.
pub spec fn tallies(
  report: ShiftReport,
  shift: Int,
  recruits: [Recruit],
  plan: CheckedPlan,
  today: Int,
) -> Bool {
  report.capable
      == experienced_on(shift, plan.crews, today) + recruits.count(
        each => their_crew_is_on(shift, each, plan, today) and is_capable(each, plan, today)
      )
    and report.learning == recruits.count(
      each => their_crew_is_on(shift, each, plan, today)
        and each.stage is :working_alone
        and not is_capable(each, plan, today)
    )
    and report.trainees == recruits.count(
      each => their_crew_is_on(shift, each, plan, today) and each.stage is :supervised(_)
    )
    and report.busy_mentors == busy_mentors_on(shift, recruits, plan, today)
    and report.baseline_output == baseline_on(shift, plan.crews, plan, today)
    and report.lost_to_mentoring
      == recruits.sum(each => if their_crew_is_on(shift, each, plan, today) {
        cost_of(each, plan)
      } else {
        0
      })
    and report.recruit_output
      == recruits.sum(each => if their_crew_is_on(shift, each, plan, today) {
        made_by(each, plan, today)
      } else {
        0
      })
}

pub spec fn describes_the_floor(
  reports: [ShiftReport],
  recruits: [Recruit],
  plan: CheckedPlan,
  today: Int,
) -> Bool {
  reports.size == plan.shifts.size and every shift, report in reports {
    tallies(report, shift, recruits, plan, today)
      and report.net_output
        == report.baseline_output - report.lost_to_mentoring + report.recruit_output
  }
}

// What the whole warehouse made, whichever shift each person is on.
pub spec fn total_output(recruits: [Recruit], plan: CheckedPlan, today: Int) -> Int {
  total_baseline(plan.crews, plan, today)
    + recruits.sum(each => if their_crew_works(each, plan, today) {
      made_by(each, plan, today) - cost_of(each, plan)
    } else {
      0
    })
}

// However many are hired, a shift doesn't lose its experienced workers, isn't charged more for
// mentoring than they make, and never makes less than nothing.
pub spec fn is_believable(report: ShiftReport, shift: Int, plan: CheckedPlan, today: Int) -> Bool {
  report.capable >= experienced_on(shift, plan.crews, today)
    and 0 <= report.lost_to_mentoring <= report.baseline_output
    and report.net_output >= report.recruit_output >= 0
}
