import ./floor { ShiftReport }
import ./plan { Crew, Patience }
import ./recruit { Stage }
import ./report { Pipeline }
import ./samples { exactly, small_plan, wednesday_to_sunday, weekday_plan }
import ./season { Season, with_mentor }

test "the earliest applicants are screened first, and a screening takes a day" {
  var season = Season(Plan { ..small_plan(), screenings_per_day: 2, trainers: 0 })
  expect season.hire(3).pipeline == Pipeline { in_screening: 2, waiting_for_screening: 1 }
  expect season.hire(2).day == 2
  expect season.stages()
    == [:waiting(:class), :waiting(:class), :in_screening, :in_screening, :waiting(:screening)]
}

test "someone who fails the screening leaves the next morning" {
  var season = Season(Plan { ..small_plan(), pass_percent: 0 })
  _ = season.hire(1)
  expect season.hire(0).pipeline == Pipeline { failed_screening: 1 }
  expect season.roster()[0].since == 2
}

test "an applicant waits as long as their patience, and gets one last chance of a place" {
  plan = Plan { ..small_plan(), screenings_per_day: 1, patience: exactly(2) }
  var season = Season(plan)
  _ = season.hire(4)
  expect season.hire(0).pipeline.gave_up == 0
  expect season.hire(0).pipeline.gave_up == 1
  expect season.stages()[2..] == [:in_screening, :left(:gave_up(:screening))]
}

test "patience starts again at each step" {
  plan = Plan { ..small_plan(), screenings_per_day: 1, trainers: 0, patience: exactly(1) }
  var season = Season(plan)
  _ = season.hire(2)
  _ = season.hire(0)
  _ = season.hire(0)
  expect season.stages() == [:left(:gave_up(:class)), :waiting(:class)]
}

test "a day with an unknown crew isn't run" {
  var season = Season(small_plan())
  arrivals = [Applicants { crew: 0, count: 2 }, Applicants { crew: 1, count: 0 }]
  expect season.run_day(arrivals) fails UnknownCrew { crew: 1 }
  expect season.hire(0).day == 1 and season.roster().is_empty()
}

test "of several unknown crews, the first that's listed is named, even if nobody applies to it" {
  var plan = weekday_plan()
  plan.crews.push(Crew { ..plan.crews[0], working_days: wednesday_to_sunday })
  var season = Season(plan)
  arrivals = [
    Applicants { crew: 0, count: 3 },
    Applicants { crew: 9, count: 0 },
    Applicants { crew: 5, count: 1 },
  ]

  expect season.run_day(arrivals) fails UnknownCrew { crew: 9 }
  expect UnknownCrew { crew: 9 }.text() == "the plan has no crew 9"
  expect season.roster().is_empty() and season.run_day().day == 1
}

test "an empty plan is accepted, and has nothing to report and no crew to apply to" {
  var season = Season(Plan { ..small_plan(), shifts: [], skills: [], crews: [] })
  report = season.run_day()
  expect report.day == 1 and report.net_output == 0 and report.bottleneck is none
  expect report.shifts.is_empty() and report.crews.is_empty() and report.needs.is_empty()
  expect season.hire(0) fails UnknownCrew { crew: 0 }
}

test "the invented applicants follow the plan's odds, and its seed" {
  plan = Plan { ..small_plan(), pass_percent: 80, patience: Patience { min_days: 3, max_days: 5 } }
  var surge = Season(plan), waves = Season(plan)
  var reseeded = Season(Plan { ..plan, seed: 2 })
  _ = surge.hire(2000)
  _ = reseeded.hire(2000)
  for _ in 0..4 { _ = waves.hire(500) }

  expect 1540 <= surge.roster().count(recruit => recruit.passes_screening) <= 1660
  expect Set.of(surge.roster().map(recruit => recruit.patience)) == Set.of([3, 4, 5])
  expect traits(surge) == traits(waves) and traits(surge) != traits(reseeded)
}

test "the share who pass is the plan's, to within half a percent" {
  pass_percent: u8 = each(0, 1, 50, 80, 99, 100)
  var season = Season(Plan { ..small_plan(), pass_percent })
  _ = season.hire(200_000)

  // Half a percent is over four standard deviations.
  passes = season.roster().count(recruit => recruit.passes_screening)
  slack = if pass_percent is 0 | 100 { 0 } else { 1000 }
  expect (passes - 2000 * Int(pass_percent)).abs() <= slack
}

test "each patience in the range is as likely, for those who pass and those who fail" {
  plan = Plan { ..small_plan(), pass_percent: 50, patience: Patience { min_days: 4, max_days: 43 } }
  var season = Season(plan)
  _ = season.hire(80_000)

  var people = Map<(u32, Bool), Int>()
  for person in traits(season) { people.increment(person) }
  expect people.size == 80 and people.all((_, count) => 860 <= count <= 1140)
}

test "applicants are the same people, however late they come and whichever crew they join" {
  var plan = Plan {
    ..small_plan(),
    pass_percent: 50,
    patience: Patience { min_days: 0, max_days: 30 },
  }

  plan.crews.push(Crew { shift: 1, skill: 1, experienced: 1, mentors: 1 })
  var surge = Season(plan), trickle = Season(plan)
  _ = surge.hire(800)
  for _ in 0..400 { _ = trickle.hire(2, crew: 1) }
  expect traits(surge) == traits(trickle)
}

fn traits(season: Season) -> List<(u32, Bool)> {
  season.roster().map(recruit => (recruit.patience, recruit.passes_screening))
}

test "the crew that's listed first doesn't take all the places" {
  var plan = Plan { ..small_plan(), screenings_per_day: 200 }
  plan.crews.push(Crew { shift: 1, skill: 0, experienced: 1, mentors: 1 })
  var season = Season(plan)
  _ = season.run_day([Applicants { crew: 0, count: 600 }, Applicants { crew: 1, count: 200 }])

  night = season.roster().filter(recruit => recruit.crew == 1)
  expect night.size == 200 and 35 <= night.count(recruit => recruit.stage is :in_screening) <= 65
}

test "a class has only so many seats, and keeps its trainer until it ends" {
  var season = Season(small_plan())
  _ = season.hire(4)
  for _ in 0..2 {
    expect season.hire(0).pipeline == Pipeline { in_class: 3, waiting_for_class: 1 }
  }

  expect season.hire(0).pipeline.in_class == 1
  expect season.stages()[3] == :in_class(0)
}

test "nobody joins a class after its first day" {
  var plan = Plan { ..small_plan(), trainers: 2 }
  plan.skills[0].class_days = 9
  var season = Season(plan)
  for _ in 0..4 { _ = season.hire(1) }
  expect season.stages() == [:in_class(0), :in_class(1), :waiting(:class), :in_screening]
}

test "a class mixes shifts, but not skills" {
  var plan = small_plan()
  plan.crews.push(Crew { shift: 0, skill: 1, experienced: 1, mentors: 1 })
  plan.crews.push(Crew { shift: 1, skill: 0, experienced: 1, mentors: 1 })
  plan.trainers = u32.max_value()
  var season = Season(plan)
  _ = season.run_day([0, 1, 2].map(crew => Applicants { crew, count: 1 }))
  _ = season.hire(0)

  by_crew = season.roster().sorted_by(recruit => recruit.crew).map(recruit => recruit.stage)
  expect by_crew.all(stage => stage is :in_class(0 | 1))
  expect by_crew[0] == by_crew[2] and by_crew[0] != by_crew[1]
}

test "a recruit who never waits goes through each stage in turn" {
  var season = Season(small_plan())
  _ = season.hire(1)
  mentored = with_mentor()
  days: [Stage; 6] = [:in_screening, :in_class(0), :in_class(0), mentored, mentored, :working_alone]
  for at, stage in days {
    season.run_until(at + 1)
    expect season.stages() == [stage]
  }

  expect season.roster()[0] is Recruit { since: 6, supervised_shifts: 2, solo_shifts: 1, .. }
}

test "a full mentor takes the next trainee on the day that a place frees" {
  var season = Season(small_plan())
  _ = season.hire(3)
  season.run_until(5)
  expect season.stages() == [with_mentor(), with_mentor(), :waiting(:mentoring)]
  expect season.roster()[2].supervised_shifts == 0

  season.run_until(6)
  expect season.stages() == [:working_alone, :working_alone, with_mentor()]
}

test "one mentor is filled before the next is used" {
  var plan = small_plan()
  plan.crews[0].mentors = 4
  var season = Season(plan)
  _ = season.hire(3)
  season.run_until(4)
  expect season.stages() == [with_mentor(), with_mentor(), with_mentor(number: 1)]
}

test "a trainee goes to the first mentor with a free place, even if a later one is only part full" {
  var plan = Plan { ..small_plan(), trainers: 3 }
  plan.crews[0].mentors = 2
  var season = Season(plan)
  for count in [u32(2), 1, 1] { _ = season.hire(count) }
  season.run_until(5)
  expect season.hire(0).shifts[0].busy_mentors == 2
  expect season.stages() == [:working_alone, :working_alone, with_mentor(number: 1), with_mentor()]
}

test "free mentors on another shift, or with another skill, are no help" {
  var plan = Plan { ..small_plan(), patience: exactly(3) }
  plan.crews.push(Crew { shift: 1, skill: 1, experienced: 5, mentors: 0 })
  plan.crews.push(Crew { shift: 1, skill: 0, experienced: 5, mentors: 5 })
  plan.crews.push(Crew { shift: 0, skill: 1, experienced: 5, mentors: 5 })
  var season = Season(plan)
  _ = season.hire(1, crew: 1)
  season.run_until(20)
  expect season.stages() == [:left(:gave_up(:mentoring))]
}

test "a skill with no supervised shifts needs no mentor" {
  var plan = small_plan()
  plan.skills[0].supervised_shifts = 0
  plan.skills[0].trainee_limit = 0
  var season = Season(plan)
  _ = season.hire(1)
  season.run_until(4)
  expect season.stages() == [:working_alone]
}

test "hiring first lowers output, and then practice raises it" {
  var season = Season(small_plan())
  days = List.filled_by(10, at => season.hire(if at == 0 { 2 } else { 0 }))
  expect days.map(day => day.net_output) == [400, 400, 400, 360, 380, 520, 560, 580, 580, 580]
  expect days.map(day => day.shifts[0].capable) == [4, 4, 4, 4, 4, 4, 6, 6, 6, 6]
  expect days.map(day => day.shifts[0].learning) == [0, 0, 0, 0, 0, 2, 0, 0, 0, 0]
}

test "each shift has its own staff and output" {
  var plan = small_plan()
  plan.skills[1].experienced_rate = 70
  plan.crews.push(Crew { shift: 1, skill: 0, experienced: 2, mentors: 2 })
  plan.crews.push(Crew { shift: 1, skill: 1, experienced: 3, mentors: 0 })
  var season = Season(plan)
  _ = season.hire(3, crew: 1)
  season.run_until(3)

  report = season.hire(0)
  expect report.net_output == 750
  expect report.shifts[0] == ShiftReport { capable: 4, baseline_output: 400, net_output: 400 }
  expect report.shifts[1] == ShiftReport {
    capable: 5,
    trainees: 3,
    busy_mentors: 2,
    baseline_output: 410,
    lost_to_mentoring: 90,
    recruit_output: 30,
    net_output: 350,
  }
}

test "the largest crew at the highest rate doesn't overflow" {
  most = u32.max_value()
  var plan = small_plan()
  plan.skills[0].experienced_rate = most
  plan.crews[0] = Crew { shift: 0, skill: 0, experienced: most, mentors: most }
  var season = Season(plan)
  expect season.hire(1).net_output == 18_446_744_065_119_617_025
}

test "the bottleneck moves to whichever step has cost the most days so far" {
  var season = Season(Plan { ..small_plan(), screenings_per_day: 3 })
  expect season.hire(0).bottleneck is none
  expect season.hire(4).bottleneck == :screening
  season.run_until(5)

  report = season.hire(0)
  expect report.delay == Delay { screening: 1, class: 1, mentoring: 2 }
  expect report.bottleneck == :mentoring
}

test "a step that loses everyone at once is still the bottleneck" {
  var season = Season(Plan { ..small_plan(), trainers: 0, patience: exactly(0) })
  _ = season.hire(5)
  report = season.hire(0)
  expect report.pipeline == Pipeline { gave_up: 5 }
  expect report.delay == Delay { class: 5 } and report.bottleneck == :class
}

test "mentors who may take no trainees don't slow the day down, however many there are" {
  most = u32.max_value()
  var plan = Plan { ..small_plan(), patience: exactly(3) }
  plan.skills[0].trainee_limit = 0
  plan.crews[0] = Crew { shift: 0, skill: 0, experienced: most, mentors: most }
  var season = Season(plan)
  _ = season.hire(1)
  season.run_until(7)
  expect season.stages() == [:left(:gave_up(:mentoring))]
}
