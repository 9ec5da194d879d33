// Compares the capable people at work with what the plan needs that day.

import ./crews { CrewReport }
import ./plan { Plan }
import ./recruit { Day }
import ./rules { capable_at_work, describes_the_needs }
import ./week { weekday }

pub data NeedReport {
  // The capable people at work in that shift and skill, experienced ones included.
  capable: i128,
  // How many more were wanted, or 0 if there were enough.
  shortfall: u32,
}

// Returns a report for each of the plan's needs.
pub fn report_needs(crews: [CrewReport], plan: Plan, today: Day) -> List<NeedReport> {
  proved require crews.size == plan.crews.size
  claim describes_the_needs(result, crews, plan, today)

  var staff = Map<(Size, Size), i128>()
  for at, crew in plan.crews {
    invariant every pair: (Size, Size) {
      (staff.get(pair) else 0) == capable_at_work(pair.0, pair.1, plan.crews[..at], crews)
    }

    // A crew has fewer than 2^57 people.
    invariant every pair: (Size, Size) { 0 <= (staff.get(pair) else 0) <= at * (1 << 57) }

    if crews[at].worked {
      staff.get_or_insert((crew.shift, crew.skill), 0) += crews[at].capable_recruits
        + crew.experienced
    }
  }

  plan.needs.map(need => {
    capable = staff.get((need.shift, need.skill)) else 0
    wanted = need.wanted[weekday(today)]
    NeedReport { capable, shortfall: if capable < wanted { u32(wanted - capable) } else { 0 } }
  })
}
