// Moves invented warehouse recruits through screening, classes and mentoring, a day at a time.

import ./applicants { Applicants, admit }
import ./booking { book_classes, book_mentors, book_screenings }
import ./delay { Delay }
import ./floor { report_shifts }
import ./plan { BadPlan, CheckedPlan, Plan, check }
import ./recruit { Day, Recruit, finish_day, start_day }
import ./report { DayReport, count_pipeline }
import ./rules {
  accounts_for, fits_the_odds, follows_in_order, has_suitable_mentor, is_a_day_later, is_bottleneck,
  is_new, is_placed_or_held, is_trained_if_alone, join_their_crews, keeps_time,
  keeps_trainee_limits, limits_survive, respects_screening, skill_for,
}

// Some applicants named a crew that isn't in the plan.
pub data UnknownCrew { crew: Size }

UnknownCrew is Shown {
  fn text(self) -> Text { "the plan has no crew {@crew}" }
}

// A warehouse partway through its hiring.
pub type Warehouse {
  plan: CheckedPlan,
  day: Day = 0,
  recruits: List<Recruit> = [],
  delay: Delay = Delay {},
}
  claim every recruit in @recruits { is_trained_if_alone(recruit, @plan) }
  claim every recruit in @recruits { has_suitable_mentor(recruit, @plan) }
  claim every recruit in @recruits { fits_the_odds(recruit, @plan) }
  claim every recruit in @recruits { respects_screening(recruit) }
  claim every recruit in @recruits {
    recruit.crew < @plan.crews.size and keeps_time(recruit, skill_for(recruit, @plan), @day)
  }
  claim keeps_trainee_limits(@recruits, @plan)
  claim every method { @plan == old @plan }

// Returns a warehouse that has its experienced workers, and no applicants yet.
export fn Warehouse.new(plan: Plan) -> Warehouse fails BadPlan {
  claim if succeeds {
    result.plan == plan and result.day == 0 and result.recruits.is_empty()
  }

  Warehouse { plan: check(plan) }
}

// Runs the next day, on which `arrivals` apply. If it fails, the day hasn't been run.
export fn Warehouse.run_day(edit self, arrivals: [Applicants]) -> DayReport fails UnknownCrew {
  claim fails == arrivals.any(applicants => applicants.crew >= @plan.crews.size)
  claim if fails { identical(self, old self) } else { @day == old @day + 1 }

  // Every applicant gets a record, and keeps it.
  claim if succeeds {
    @recruits.size == (old @recruits).size + arrivals.sum(applicants => applicants.count)
      and (every at, before in old @recruits { is_a_day_later(before, @recruits[at]) })
      and every at in (old @recruits).size..@recruits.size { is_new(@recruits[at], @day) }
  }

  claim if succeeds {
    join_their_crews(@recruits[(old @recruits).size..], arrivals)
  }

  // Everyone goes through the stages in order, and leaves only for the reason that's recorded.
  claim if succeeds {
    every at, before in old @recruits {
      follows_in_order(before, @recruits[at], skill_for(before, @plan), @day)
    }
  }

  claim if succeeds {
    every at in (old @recruits).size..@recruits.size {
      is_placed_or_held(@recruits[at], :screening, @day, @day)
    }
  }

  claim if succeeds {
    accounts_for(result.pipeline, @recruits) and is_bottleneck(result.bottleneck, result.delay)
  }

  if arrivals.first_where(applicants => applicants.crew >= @plan.crews.size) is some(lost) {
    fail UnknownCrew { crew: lost.crew }
  }

  @day += 1
  start_day(edit @recruits, @plan, @day)
  admit(edit @recruits, @plan, arrivals, @day)
  book_screenings(edit @recruits, @plan, @day)
  book_classes(edit @recruits, @plan, @day)
  proof limits_survive(old @recruits, @recruits, @plan)
  book_mentors(edit @recruits, @plan, @day)
  spec booked = @recruits
  @delay.add_day(@recruits)
  finish_day(edit @recruits, @day)
  proof limits_survive(booked, @recruits, @plan)

  shifts = report_shifts(@recruits, @plan)
  DayReport {
    day: @day,
    pipeline: count_pipeline(@recruits),
    net_output: shifts.sum(shift => shift.net_output),
    shifts,
    delay: @delay,
    bottleneck: @delay.bottleneck(),
  }
}

// Returns everyone who has applied, in that order, with where they spent the latest day.
export fn Warehouse.roster(self) -> List<Recruit> {
  claim result == @recruits

  @recruits
}
