// Runs a warehouse for the tests, and remembers each day. Day 1 is a Monday.

import ./applicants { Applicants }
import ./onboarding { Warehouse }
import ./plan { Plan }
import ./recruit { Mentor, Recruit, Stage }
import ./report { DayReport }

// A warehouse, with each day's report and roster from day 1.
pub type Season {
  warehouse: Warehouse,
  pub readonly reports: List<DayReport> = [],
  pub readonly rosters: List<List<Recruit>> = [],
}

// Runs to the end of day `until`, with one applicant to `crew` for each day that's listed.
pub fn Season.new(plan: Plan, apply_on: [Int] = [], until: Int = 0, crew: Size = 0) -> Season {
  require every day in apply_on { 1 <= day <= until }

  var season = Season { warehouse: Warehouse.new(plan) }
  for today in 1..=until {
    _ = season.hire(u32(apply_on.count(day => day == today)), crew)
  }

  season
}

pub fn Season.run_day(edit self, arrivals: [Applicants] = []) -> DayReport {
  report = @warehouse.run_day(arrivals)
  @reports.push(report)
  @rosters.push(@warehouse.roster())
  report
}

// Runs a day on which `count` apply to `crew`.
pub fn Season.hire(edit self, count: u32, crew: Size = 0) -> DayReport {
  @run_day([Applicants { crew, count }])
}

pub fn Season.run_until(edit self, day: Int) {
  while @reports.size < day { _ = @run_day() }
}

pub fn Season.move(edit self, who: Size, crew: Size) { @warehouse.move_recruit(who, crew) }
pub fn Season.roster(self) -> List<Recruit> { @warehouse.roster() }
pub fn Season.on(self, day: Int) -> DayReport { @reports[day - 1] }

// Returns where everyone is now.
pub fn Season.stages(self) -> List<Stage> { @roster().map(recruit => recruit.stage) }

// Returns where the recruit numbered `who` spent the days from `first` to `last`.
pub fn Season.stages_of(self, who: Size, first: Int, last: Int) -> List<Stage> {
  @rosters[first - 1..last].map(roster => roster[who].stage)
}

// Returns the warehouse's net output on the days from `first` to `last`.
pub fn Season.output(self, first: Int, last: Int) -> List<i128> {
  @reports[first - 1..last].map(report => report.net_output)
}

pub fn Season.output_of(self, shift: Size, first: Int, last: Int) -> List<i128> {
  @reports[first - 1..last].map(report => report.shifts[shift].net_output)
}

pub fn with_mentor(crew: Size = 0, number: Size = 0) -> Stage {
  :supervised(Mentor { crew, number })
}
