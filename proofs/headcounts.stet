// Why counting one person at a time keeps the crews' headcounts and the warehouse's right.

part of rules

// `after` counts one more person than `before`, who is in `stage`.
pub spec fn has_one_more(before: Pipeline, after: Pipeline, stage: Stage) -> Bool {
  after.waiting_for_screening == before.waiting_for_screening + Int(stage is :waiting(:screening))
    and after.in_screening == before.in_screening + Int(stage is :in_screening)
    and after.waiting_for_class == before.waiting_for_class + Int(stage is :waiting(:class))
    and after.in_class == before.in_class + Int(stage is :in_class(_))
    and after.waiting_for_mentor == before.waiting_for_mentor + Int(stage is :waiting(:mentoring))
    and after.supervised == before.supervised + Int(stage is :supervised(_))
    and after.working_alone == before.working_alone + Int(stage is :working_alone)
    and after.failed_screening == before.failed_screening + Int(stage is :left(:failed_screening))
    and after.gave_up == before.gave_up + Int(stage is :left(:gave_up(_)))
}

pub proof fn counts_the_next(before: Pipeline, after: Pipeline, counted: [Recruit], next: Recruit) {
  require accounts_for(before, counted), has_one_more(before, after, next.stage)
  claim accounts_for(after, counted + [next])
}

pub proof fn crews_count_the_next(
  before: [CrewReport],
  after: CrewReport,
  counted: [Recruit],
  next: Recruit,
  plan: CheckedPlan,
  today: Int,
) {
  require describes_the_crews(before, counted, plan, today), next.crew < before.size
  require after.worked == before[next.crew].worked
  require has_one_more(before[next.crew].pipeline, after.pipeline, next.stage)
  require after.capable_recruits
    == before[next.crew].capable_recruits + Int(is_capable(next, plan, today))
  claim describes_the_crews(before.with_item_at(next.crew, after), counted + [next], plan, today)

  counts_the_next(
    before[next.crew].pipeline,
    after.pipeline,
    counted.filter(each => each.crew == next.crew),
    next,
  )
}

pub proof fn crews_still_add_up(
  crews: [CrewReport],
  at: Size,
  after: CrewReport,
  all_before: Pipeline,
  all_after: Pipeline,
  stage: Stage,
) {
  require at < crews.size, crews_add_up(crews, all_before)
  require has_one_more(crews[at].pipeline, after.pipeline, stage),
    has_one_more(all_before, all_after, stage)
  claim crews_add_up(crews.with_item_at(at, after), all_after)
}
