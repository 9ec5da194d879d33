// A warehouse that closes at weekends. Day 1 is a Monday, so days 6 and 7 are the first weekend.

import /applicants { Applicants }
import /delay { Delay }
import /onboarding { Warehouse }
import /plan { Patience, Plan }
import /recruit { Recruit, Stage }
import /report { DayReport }
import /samples { monday_to_friday, picking, small_plan }

fn weekday_plan(patience: u32 = 10) -> Plan {
  Plan {
    ..small_plan(),
    shifts: ["day"],
    skills: [picking()],
    screening_days: monday_to_friday,
    teaching_days: monday_to_friday,
    patience: Patience { min_days: patience, max_days: patience },
  }
}

// Each day's report and roster, from day 1.
type Season { reports: List<DayReport> = [], rosters: List<List<Recruit>> = [] }

// Runs three weeks, with one applicant to `crew` for each day that's listed.
fn Season.new(plan: Plan, apply_on: [Int], crew: Size = 0) -> Season {
  var warehouse = Warehouse.new(plan), season = Season {}
  for day in 1..=21 {
    count = u32(apply_on.count(each => each == day))
    season.reports.push(warehouse.run_day([Applicants { crew, count }]))
    season.rosters.push(warehouse.roster())
  }

  season
}

fn Season.on(self, day: Int) -> DayReport { @reports[day - 1] }

// Returns where the applicant numbered `who` spent the days from `first` to `last`.
fn Season.stages(self, who: Size, first: Int, last: Int) -> List<Stage> {
  @rosters[first - 1..last].map(roster => roster[who].stage)
}

test "someone who applies on a Saturday is screened on Monday, if they'll wait that long" {
  patient = Season(weekday_plan(patience: 2), [6])
  expect patient.stages(0, 6, 8) == [:waiting(:screening), :waiting(:screening), :in_screening]

  hasty = Season(weekday_plan(patience: 1), [6])
  expect hasty.stages(0, 6, 7) == [:waiting(:screening), :left(:gave_up(:screening))]

  for report in [patient.on(21), hasty.on(21)] {
    expect report.delay == Delay { screening: 2 } and report.bottleneck == :screening
  }
}

test "a plan with no screening days is accepted, and nobody is ever screened" {
  season = Season(Plan { ..weekday_plan(), screening_days: [false; 7] }, [1])
  expect season.reports.all(report => report.pipeline.in_screening == 0)
  expect season.stages(0, 10, 11) == [:waiting(:screening), :left(:gave_up(:screening))]
}

test "a class keeps its trainer and its recruits over the weekend" {
  season = Season(weekday_plan(), [4, 5])
  expect season.stages(0, 5, 8) == List.filled(4, Stage.in_class(0))
  expect season.rosters[4..8].map(roster => roster[0].days_taught) == [1, 1, 1, 2]

  line = Stage.waiting(:class)
  expect season.stages(1, 5, 9) == [:in_screening, line, line, line, :in_class(0)]
  expect season.on(21).delay == Delay { class: 3 }
}

test "a class that ends on Friday is over on Saturday, but the next doesn't start until Monday" {
  var plan = weekday_plan()
  plan.skills[0].supervised_shifts = 0
  season = Season(plan, [3, 4])
  expect season.stages(0, 5, 6) == [:in_class(0), :working_alone]
  expect season.stages(1, 6, 8) == [:waiting(:class), :waiting(:class), :in_class(0)]
}

test "a plan with no teaching days is accepted, and no class ever starts" {
  season = Season(Plan { ..weekday_plan(), teaching_days: [false; 7] }, [1])
  expect season.reports.all(report => report.pipeline.in_class == 0)
  expect season.stages(0, 11, 12) == [:waiting(:class), :left(:gave_up(:class))]
}
