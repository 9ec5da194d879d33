// Adds up a day for each crew, whether or not it worked.

import ./floor { can_be_on_the_floor, days_work }
import ./plan { CheckedPlan }
import ./recruit { Day, Recruit }
import ./report { Pipeline }
import ./rules {
  accounts_for, counts_the_next, crews_add_up, crews_count_the_next, crews_still_add_up,
  describes_the_crews,
}

pub data CrewReport {
  // Whether this was one of the crew's working days.
  worked: Bool,
  // The headcounts of those in this crew, and of those who were in it when they left.
  pipeline: Pipeline = Pipeline {},
  // Recruits who work alone at the skill's capable rate or better. On a day off, they're judged by
  // what they would have made.
  capable_recruits: Size = 0,
}

// Returns a report for each of the plan's crews, and the whole warehouse's headcounts, once the
// recruits have spent the day. They share one pass, since a day's time goes on reading the records.
pub fn report_crews(
  recruits: [Recruit],
  plan: CheckedPlan,
  today: Day,
) -> (List<CrewReport>, Pipeline) {
  proved require every recruit in recruits { can_be_on_the_floor(recruit, plan, today) }
  claim describes_the_crews(result.0, recruits, plan, today)
  claim accounts_for(result.1, recruits) and crews_add_up(result.0, result.1)

  var crews = plan.crews.map(crew => CrewReport { worked: crew.works_on(today) })
  var everyone = Pipeline {}
  for at, recruit in recruits {
    // The lemmas below carry this past one more recruit.
    invariant describes_the_crews(crews, recruits[..at], plan, today)

    // They do the same for the warehouse's headcounts.
    invariant accounts_for(everyone, recruits[..at]) and crews_add_up(crews, everyone)

    spec crews_before = crews
    spec everyone_before = everyone
    everyone.add(recruit.stage)
    edit crew = crews[recruit.crew]
    crew.pipeline.add(recruit.stage)
    if recruit.stage is :working_alone {
      work = days_work(recruit, plan.skill_of(recruit.crew), crew.worked)
      if work.is_capable { crew.capable_recruits += 1 }
    }

    proof counts_the_next(everyone_before, everyone, recruits[..at], recruit)
    proof crews_count_the_next(crews_before, crew, recruits[..at], recruit, plan, today)
    proof crews_still_add_up(
      crews_before, recruit.crew, crew, everyone_before, everyone, recruit.stage,
    )
  }

  (crews, everyone)
}
