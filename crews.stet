// Adds up a day for each crew, whether or not it worked.

import ./floor { can_be_on_the_floor, days_output }
import ./plan { CheckedPlan }
import ./recruit { Day, Recruit }
import ./report { Pipeline }
import ./rules { describes_the_crews }

pub data CrewReport {
  // Whether this was one of the crew's working days.
  worked: Bool,
  // The headcounts of those who applied to this crew.
  pipeline: Pipeline = Pipeline {},
  // Recruits who work alone at the skill's capable rate or better. On a day off, they're judged by
  // what they would have made.
  capable_recruits: Size = 0,
}

// Returns a report for each of the plan's crews, once the recruits have spent the day.
pub fn report_crews(recruits: [Recruit], plan: CheckedPlan, today: Day) -> List<CrewReport> {
  proved require every recruit in recruits { can_be_on_the_floor(recruit, plan, today) }
  claim describes_the_crews(result, recruits, plan, today)

  var crews = plan.crews.map(crew => CrewReport { worked: crew.works_on(today) })
  for at, recruit in recruits {
    invariant describes_the_crews(crews, recruits[..at], plan, today)

    edit crew = crews[recruit.crew]
    crew.pipeline.add(recruit.stage)
    if recruit.stage is :working_alone {
      skill = plan.skill_of(recruit.crew)
      if days_output(recruit, skill, crew.worked) >= skill.capable_rate {
        crew.capable_recruits += 1
      }
    }
  }

  crews
}
