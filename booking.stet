// Gives out a day's places. Whoever applied first is served first.

import ./plan { CheckedPlan }
import ./recruit { Day, Recruit }

pub fn book_screenings(edit recruits: [Recruit], plan: CheckedPlan, today: Day) {
  var places = plan.screenings_per_day
  for edit recruit in recruits {
    if places == 0 { return }
    if recruit.stage is :waiting(:screening) {
      recruit.enter(:in_screening, today)
      places -= 1
    }
  }
}
