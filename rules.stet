// The terms that the claims use. They're written from the spec, and share no code with the library.
// rules/ has a file for each subject, and the lemmas about the terms are in proofs/. This file has
// only the two that belong to no one subject.

part proofs/counting
part proofs/free_places
part proofs/headcounts
part proofs/output
part rules/arrivals
part rules/crews
part rules/day
part rules/delay
part rules/floor
part rules/headcounts
part rules/mentors
part rules/moves
part rules/places
part rules/plans
part rules/rotas
part rules/stages

import ./applicants { Applicants }
import ./crews { CrewReport }
import ./delay { Delay }
import ./floor { ShiftReport }
import ./moves { BadMove }
import ./needs { NeedReport }
import ./plan { BadPlan, CheckedPlan, Crew, Need, Plan, Skill }
import ./recruit { Mentor, Recruit, Stage, Step }
import ./report { DayReport, Pipeline }
import ./week { Weekdays }

pub spec fn skill_for(recruit: Recruit, plan: CheckedPlan) -> Skill {
  require recruit.crew < plan.crews.size

  plan.skills[plan.crews[recruit.crew].skill]
}

// Returns the position of their skill in the plan. A term needs a value for any record, so one
// whose crew isn't in the plan gets -1, which is no skill's position. A warehouse has no such
// record.
pub spec fn skill_number(recruit: Recruit, plan: CheckedPlan) -> Int {
  if recruit.crew < plan.crews.size { plan.crews[recruit.crew].skill } else { -1 }
}
