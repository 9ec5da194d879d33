// What the report has to say about each crew.

part of rules

pub spec fn capable_recruits_in(
  crew: Int,
  recruits: [Recruit],
  plan: CheckedPlan,
  today: Int,
) -> Int {
  recruits.count(each => each.crew == crew and is_capable(each, plan, today))
}

pub spec fn describes_the_crews(
  reports: [CrewReport],
  recruits: [Recruit],
  plan: CheckedPlan,
  today: Int,
) -> Bool {
  reports.size == plan.crews.size and every crew, report in reports {
    report.worked == is_open(plan.crews[crew].working_days, today)
      and accounts_for(report.pipeline, recruits.filter(each => each.crew == crew))
      and report.capable_recruits == capable_recruits_in(crew, recruits, plan, today)
  }
}

// Each of the warehouse's headcounts is the sum of its crews'.
pub spec fn crews_add_up(crews: [CrewReport], all: Pipeline) -> Bool {
  all.waiting_for_screening == crews.sum(crew => crew.pipeline.waiting_for_screening)
    and all.in_screening == crews.sum(crew => crew.pipeline.in_screening)
    and all.waiting_for_class == crews.sum(crew => crew.pipeline.waiting_for_class)
    and all.in_class == crews.sum(crew => crew.pipeline.in_class)
    and all.waiting_for_mentor == crews.sum(crew => crew.pipeline.waiting_for_mentor)
    and all.supervised == crews.sum(crew => crew.pipeline.supervised)
    and all.working_alone == crews.sum(crew => crew.pipeline.working_alone)
    and all.failed_screening == crews.sum(crew => crew.pipeline.failed_screening)
    and all.gave_up == crews.sum(crew => crew.pipeline.gave_up)
}
