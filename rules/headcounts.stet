// How many people the report has to show in each stage.

part of rules

// Each headcount is right, and together they count every applicant once.
pub spec fn accounts_for(pipeline: Pipeline, recruits: [Recruit]) -> Bool {
  pipeline.waiting_for_screening == recruits.count(each => each.stage is :waiting(:screening))
    and pipeline.in_screening == recruits.count(each => each.stage is :in_screening)
    and pipeline.waiting_for_class == recruits.count(each => each.stage is :waiting(:class))
    and pipeline.in_class == recruits.count(each => each.stage is :in_class(_))
    and pipeline.waiting_for_mentor == recruits.count(each => each.stage is :waiting(:mentoring))
    and pipeline.supervised == recruits.count(each => each.stage is :supervised(_))
    and pipeline.working_alone == recruits.count(each => each.stage is :working_alone)
    and pipeline.failed_screening == recruits.count(each => each.stage is :left(:failed_screening))
    and pipeline.gave_up == recruits.count(each => each.stage is :left(:gave_up(_)))
    and recruits.size
      == pipeline.waiting_for_screening
        + pipeline.in_screening
        + pipeline.waiting_for_class
        + pipeline.in_class
        + pipeline.waiting_for_mentor
        + pipeline.supervised
        + pipeline.working_alone
        + pipeline.failed_screening
        + pipeline.gave_up
}

// Each of the warehouse's headcounts is the sum of its crews'.
pub spec fn crews_add_up(crews: [CrewReport], all: Pipeline) -> Bool {
  all.waiting_for_screening == crews.sum(crew => crew.pipeline.waiting_for_screening)
    and all.in_screening == crews.sum(crew => crew.pipeline.in_screening)
    and all.waiting_for_class == crews.sum(crew => crew.pipeline.waiting_for_class)
    and all.in_class == crews.sum(crew => crew.pipeline.in_class)
    and all.waiting_for_mentor == crews.sum(crew => crew.pipeline.waiting_for_mentor)
    and all.supervised == crews.sum(crew => crew.pipeline.supervised)
    and all.working_alone == crews.sum(crew => crew.pipeline.working_alone)
    and all.failed_screening == crews.sum(crew => crew.pipeline.failed_screening)
    and all.gave_up == crews.sum(crew => crew.pipeline.gave_up)
}
