// Moves invented warehouse recruits through screening, classes and mentoring, a day at a time.

import ./applicants { Applicants, admit }
import ./booking { book_classes, book_mentors, book_screenings }
import ./delay { Delay }
import ./floor { report_shifts }
import ./plan { BadPlan, CheckedPlan, Plan, check }
import ./recruit { Day, Recruit }
import ./report { DayReport, count_pipeline }

// Some applicants named a crew that isn't in the plan.
pub data UnknownCrew { crew: Size }

UnknownCrew is Shown {
  fn text(self) -> Text { "the plan has no crew {@crew}" }
}

// A warehouse partway through its hiring.
pub type Warehouse {
  plan: CheckedPlan,
  day: Day = 0,
  recruits: List<Recruit> = [],
  delay: Delay = Delay {},
}

// Returns a warehouse that has its experienced workers, and no applicants yet.
export fn Warehouse.new(plan: Plan) -> Warehouse fails BadPlan {
  claim if succeeds { result.plan == plan }

  Warehouse { plan: check(plan) }
}

// Runs the next day, on which `arrivals` apply. If it fails, the day hasn't been run.
export fn Warehouse.run_day(edit self, arrivals: [Applicants]) -> DayReport fails UnknownCrew {
  if arrivals.first_where(applicants => applicants.crew >= @plan.crews.size) is some(lost) {
    fail UnknownCrew { crew: lost.crew }
  }

  @day += 1
  for edit recruit in @recruits { recruit.move_on(@plan.skill_of(recruit.crew), @day) }
  admit(edit @recruits, @plan, arrivals, @day)
  book_screenings(edit @recruits, @plan, @day)
  book_classes(edit @recruits, @plan, @day)
  book_mentors(edit @recruits, @plan, @day)
  @delay.add_day(@recruits)
  for edit recruit in @recruits { recruit.spend_day(@day) }

  shifts = report_shifts(@recruits, @plan)
  DayReport {
    day: @day,
    pipeline: count_pipeline(@recruits),
    net_output: shifts.sum(shift => shift.net_output),
    shifts,
    delay: @delay,
    bottleneck: @delay.bottleneck(),
  }
}

// Returns everyone who has applied, in that order, with where they spent the latest day.
export fn Warehouse.roster(self) -> List<Recruit> { @recruits }
