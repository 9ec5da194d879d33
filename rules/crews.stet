// What the report has to say about each crew, and about the needs that the crews serve.

part of rules

pub spec fn capable_recruits_in(
  crew: Int,
  recruits: [Recruit],
  plan: CheckedPlan,
  today: Int,
) -> Int {
  recruits.count(each => each.crew == crew and is_capable(each, plan, today))
}

pub spec fn describes_the_crews(
  reports: [CrewReport],
  recruits: [Recruit],
  plan: CheckedPlan,
  today: Int,
) -> Bool {
  reports.size == plan.crews.size and every crew, report in reports {
    report.worked == is_open(plan.crews[crew].working_days, today)
      and accounts_for(report.pipeline, recruits.filter(each => each.crew == crew))
      and report.capable_recruits == capable_recruits_in(crew, recruits, plan, today)
  }
}

// The experienced workers and capable recruits of the crews that worked that shift in that skill.
pub spec fn capable_at_work(shift: Int, skill: Int, crews: [Crew], reports: [CrewReport]) -> Int {
  range_list(0, crews.size).sum(at => {
    crew = crews[at]
    if crew.shift == shift
        and crew.skill == skill
        and reports.get(at) is some(report)
        and report.worked {
      crew.experienced + report.capable_recruits
    } else {
      0
    }
  })
}

pub spec fn describes_the_needs(
  reports: [NeedReport],
  crews: [CrewReport],
  plan: Plan,
  today: Int,
) -> Bool {
  reports.size == plan.needs.size and every at, need in plan.needs {
    capable = capable_at_work(need.shift, need.skill, plan.crews, crews)
    reports[at].capable == capable
      and reports[at].shortfall == max(need.wanted[day_of_week(today)] - capable, 0)
  }
}
