// A warehouse that closes at weekends. Day 1 is a Monday, so days 6 and 7 are the first weekend.

import /applicants { Applicants }
import /crews { CrewReport }
import /delay { Delay }
import /floor { ShiftReport }
import /needs { NeedReport }
import /plan { Crew, Need, Plan }
import /recruit { Stage }
import /report { Pipeline }
import /samples { small_plan, wednesday_to_sunday, weekday_plan }
import /season { Season, with_mentor }

// Adds a crew with no mentors, which covers the weekend, and a need that both crews serve.
fn two_crew_plan() -> Plan {
  var plan = weekday_plan()
  plan.crews.push(Crew {
    shift: 0,
    skill: 0,
    experienced: 2,
    mentors: 0,
    working_days: wednesday_to_sunday,
  })

  plan.needs = [Need { shift: 0, skill: 0, wanted: [5, 5, 5, 5, 5, 5, 1] }]
  plan
}

const mentored = with_mentor()

test "someone who applies on a Saturday is screened on Monday, if they'll wait that long" {
  patient = Season(weekday_plan(patience: 2), [6], until: 21)
  expect patient.stages_of(0, 6, 8) == [:waiting(:screening), :waiting(:screening), :in_screening]

  hasty = Season(weekday_plan(patience: 1), [6], until: 21)
  expect hasty.stages_of(0, 6, 7) == [:waiting(:screening), :left(:gave_up(:screening))]

  for report in [patient.on(21), hasty.on(21)] {
    expect report.delay == Delay { screening: 2 } and report.bottleneck == :screening
    expect report.closed_delay == report.delay
  }
}

test "a plan with no screening days is accepted, and nobody is ever screened" {
  season = Season(Plan { ..weekday_plan(), screening_days: [false; 7] }, [1], until: 21)
  expect season.reports.all(report => report.pipeline.in_screening == 0)
  expect season.stages_of(0, 10, 11) == [:waiting(:screening), :left(:gave_up(:screening))]
}

test "a class keeps its trainer and its recruits over the weekend" {
  season = Season(weekday_plan(), [4, 5], until: 21)
  expect season.stages_of(0, 5, 8) == List.filled(4, Stage.in_class(0))
  expect season.rosters[4..8].map(roster => roster[0].days_taught) == [1, 1, 1, 2]

  line = Stage.waiting(:class)
  expect season.stages_of(1, 5, 9) == [:in_screening, line, line, line, :in_class(0)]
  expect season.on(21).delay == Delay { class: 3 }
  expect season.on(21).closed_delay == Delay { class: 2 }
}

test "a class that ends on Friday is over on Saturday, but the next doesn't start until Monday" {
  var plan = weekday_plan()
  plan.skills[0].supervised_shifts = 0
  season = Season(plan, [3, 4], until: 21)
  expect season.stages_of(0, 5, 6) == [:in_class(0), :working_alone]
  expect season.stages_of(1, 6, 8) == [:waiting(:class), :waiting(:class), :in_class(0)]
}

test "a plan with no teaching days is accepted, and no class ever starts" {
  season = Season(Plan { ..weekday_plan(), teaching_days: [false; 7] }, [1], until: 21)
  expect season.reports.all(report => report.pipeline.in_class == 0)
  expect season.stages_of(0, 11, 12) == [:waiting(:class), :left(:gave_up(:class))]
}

test "a crew makes nothing and gains no practice on its days off" {
  season = Season(weekday_plan(), [4], until: 21)
  class = Stage.in_class(0)
  expect season.stages_of(0, 4, 11)
    == [:in_screening, class, class, class, class, mentored, mentored, :working_alone]
  expect season.output(5, 15) == [400, 0, 0, 400, 380, 390, 460, 480, 0, 0, 490]
  expect season.on(21).delay == Delay {}
  expect season.on(12).shifts[0].capable == 5 and season.on(13).shifts == [ShiftReport {}]
  for day in [12, 13] { expect season.on(day).crews[0].capable_recruits == 1 }
}

test "a trainee keeps their mentor over the weekend, and earns no shift" {
  season = Season(weekday_plan(), [2], until: 21)
  expect season.stages_of(0, 5, 9) == [mentored, mentored, mentored, mentored, :working_alone]
  expect season.rosters[3..9].map(roster => roster[0].supervised_shifts) == [0, 1, 1, 1, 2, 2]
  for day in [6, 7] {
    expect season.on(day).pipeline.supervised == 1 and season.on(day).shifts == [ShiftReport {}]
  }
}

test "a mentor whose trainees finish on Friday takes the next on Monday" {
  season = Season(weekday_plan(), [1, 1, 1], until: 21)
  for who in [0, 1] {
    expect season.stages_of(who, 4, 6) == [mentored, mentored, :working_alone]
  }

  expect season.stages_of(2, 4, 8) == List.filled(4, Stage.waiting(:mentoring)) + [mentored]
  expect season.output(4, 10) == [360, 380, 0, 0, 500, 550, 640]
  expect season.on(21).delay == Delay { mentoring: 4 }
  expect season.on(21).closed_delay == Delay { mentoring: 2 }
}

test "a recruit is taught on their crew's days off, and never gets another crew's mentor" {
  season = Season(two_crew_plan(), [1], until: 21, crew: 1)
  expect season.stages_of(0, 1, 3) == [:in_screening, :in_class(0), :in_class(0)]
  expect season.stages_of(0, 4, 13) == List.filled(10, Stage.waiting(:mentoring))
  expect season.stages_of(0, 14, 14) == [:left(:gave_up(:mentoring))]
  expect season.on(21).delay == Delay { mentoring: 11 }
  expect season.on(21).closed_delay == Delay { mentoring: 2 }
  expect season.output(1, 7) == [400, 400, 600, 600, 600, 200, 200]
}

test "on one day, mentoring can be closed to one crew and open to another" {
  var plan = two_crew_plan()
  plan.crews[0].mentors = 0
  var season = Season(plan)
  _ = season.run_day([Applicants { crew: 0, count: 1 }, Applicants { crew: 1, count: 2 }])
  days_2_to_10 = List.filled_by(9, _ => season.run_day())
  expect days_2_to_10.map(day => day.delay.mentoring) == [0, 0, 3, 6, 9, 12, 15, 18, 21]
  expect days_2_to_10.map(day => day.closed_delay.mentoring) == [0, 0, 0, 0, 1, 2, 4, 6, 6]
}

test "on a day off, a recruit is judged by what they would have made" {
  var plan = weekday_plan()
  expect Season(plan, [1, 1, 1], until: 21).on(6).crews[0].capable_recruits == 0

  plan.skills[0].capable_rate = 60
  expect Season(plan, [1, 1, 1], until: 21).on(6).crews == [
    CrewReport {
      worked: false,
      pipeline: Pipeline { working_alone: 2, waiting_for_mentor: 1 },
      capable_recruits: 2,
    },
  ]
}

test "so is one who has yet to work a shift, even if their curve then dips" {
  var plan = weekday_plan()
  plan.skills[0].supervised_shifts = 0
  plan.skills[0].learning_curve = [90, 10]
  days_5_to_9 = Season(plan, [3], until: 21).reports[4..9]
  expect days_5_to_9.map(day => day.crews[0].capable_recruits) == [0, 1, 1, 1, 0]
}

test "someone who gives up is in their own crew's headcounts alone" {
  season = Season(two_crew_plan(), [1], until: 21, crew: 1)
  expect season.on(14).pipeline == Pipeline { gave_up: 1 }
  expect season.on(14).crews == [
    CrewReport { worked: false },
    CrewReport { worked: true, pipeline: Pipeline { gave_up: 1 } },
  ]
}

test "a need is met by whichever of its crews are at work" {
  week = Season(two_crew_plan(), [1], until: 21, crew: 1).reports[..7]
  expect week.map(day => day.needs[0].capable) == [4, 4, 6, 6, 6, 2, 2]
  expect week.map(day => day.needs[0].shortfall) == [1, 1, 0, 0, 0, 3, 0]
}

test "a recruit helps to meet a need once they're capable, and only when they're at work" {
  days_11_to_15 = Season(two_crew_plan(), [4], until: 21).reports[10..15]
  expect days_11_to_15.map(day => day.needs[0].capable) == [6, 7, 2, 2, 5]
}

test "a need that no crew serves is wholly short, however many work in other skills and shifts" {
  most = u32.max_value()
  needs: List<Need> = [
    Need { shift: 1, skill: 0, wanted: [most; 7] },
    Need { shift: 0, skill: 0, wanted: [0; 7] },
    Need { shift: 0, skill: 1, wanted: [3; 7] },
  ]

  expect Season(Plan { ..small_plan(), needs }, [], until: 21).on(1).needs == [
    NeedReport { capable: 0, shortfall: most },
    NeedReport { capable: 4, shortfall: 0 },
    NeedReport { capable: 0, shortfall: 3 },
  ]
}
