// Moving recruits between an early crew, Monday to Friday, and a night crew, Wednesday to Sunday.
// Day 1 is a Monday.

import /delay { Delay }
import /plan { Crew, Need, Plan, Skill }
import /recruit { Recruit, Stage }
import /report { Pipeline }
import /samples { picking, wednesday_to_sunday, weekday_plan }
import /season { Season, with_mentor }
import /week { every_day }

// Each is the position of a crew, and of its shift.
const early = 0
const night = 1

fn two_shift_plan(patience: u32 = 10) -> Plan {
  var plan = weekday_plan(patience)
  plan.shifts = ["early", "night"]
  plan.crews.push(Crew {
    shift: night,
    skill: 0,
    experienced: 2,
    mentors: 1,
    working_days: wednesday_to_sunday,
  })

  plan.needs = [Need { shift: night, skill: 0, wanted: [3; 7] }]
  plan
}

// Adds crew 2, in another skill.
fn two_skill_plan() -> Plan {
  var plan = two_shift_plan()
  plan.skills.push(Skill { ..picking(), name: "packing" })
  plan.crews.push(Crew { shift: early, skill: 1, experienced: 2, mentors: 1 })
  plan
}

// People finish their classes at the weekend too, and then wait for the early crew's mentor.
fn daily_class_plan(trainee_limit: u32, patience: u32 = 10) -> Plan {
  var plan = two_shift_plan(patience)
  plan.skills[0].trainee_limit = trainee_limit
  Plan { ..plan, trainers: 2, screening_days: every_day, teaching_days: every_day }
}

fn expect_the_same_from_here(take season: Season, take untouched: Season) {
  expect season.roster() == untouched.roster()
  season.run_until(21)
  untouched.run_until(21)
  expect season.reports == untouched.reports and season.rosters == untouched.rosters
}

test "someone who works alone keeps their practice, and counts in the new crew from the next day" {
  var season = Season(two_shift_plan(), [1], until: 9)
  expect season.on(9).shifts[early].recruit_output == 80
  season.move(0, night)
  expect season.roster() == [Recruit { ..season.rosters[8][0], crew: night }]

  season.run_until(15)
  expect season.output_of(night, 10, 15) == [290, 290, 290, 290, 290, 0]
  expect season.reports[9..].map(report => report.needs[0].shortfall) == [0, 0, 0, 0, 0, 3]
  expect season.output_of(early, 10, 15) == [400, 400, 400, 0, 0, 400]
  for report in season.reports[9..] {
    expect report.crews.map(crew => crew.capable_recruits) == [0, 1]
  }
}

test "someone in a class finishes it, and is mentored in the new crew" {
  var season = Season(two_shift_plan(), [1], until: 2)
  season.move(0, night)
  season.run_until(21)
  expect season.stages_of(0, 2, 6)
    == [:in_class(0), :in_class(0), with_mentor(night), with_mentor(night), :working_alone]
  expect season.output_of(night, 4, 7) == [180, 190, 260, 280]
  expect season.on(21).delay == Delay {}
}

test "someone who waits for a mentor gets the new crew's on the next day" {
  var season = Season(two_shift_plan(), [1, 1, 1], until: 4)
  season.move(2, night)
  expect season.roster()[2].stage == :waiting(:mentoring)

  season.run_until(21)
  expect season.stages_of(2, 4, 7)
    == [:waiting(:mentoring), with_mentor(night), with_mentor(night), :working_alone]
  expect season.on(21).delay == Delay { mentoring: 1 }
}

test "patience doesn't start again, and someone who has left can't be moved" {
  var plan = two_shift_plan(patience: 2)
  plan.crews[night].mentors = 0
  var season = Season(plan, [1, 1, 1], until: 4)
  season.move(2, night)
  season.run_until(6)
  expect season.stages_of(2, 5, 6) == [:waiting(:mentoring), :left(:gave_up(:mentoring))]
  expect season.on(6).crews.map(crew => crew.pipeline)
    == [Pipeline { working_alone: 2 }, Pipeline { gave_up: 1 }]
  expect season.move(2, early) fails :has_left(2)

  season.run_until(21)
  expect season.on(21).delay == Delay { mentoring: 3 } and season.on(21).closed_delay == Delay {}
}

test "someone in a line keeps their rank by when they applied" {
  var plan = two_shift_plan()
  plan.crews[early].mentors = 0
  var season = Season(plan, [1], until: 1)
  _ = season.hire(2, night)
  season.run_until(5)
  season.move(0, night)
  season.run_until(21)

  waiting = Stage.waiting(:mentoring)
  expect season.stages_of(0, 4, 6) == [waiting, waiting, with_mentor(night)]
  expect season.stages_of(1, 6, 6) == [with_mentor(night)]
  expect season.stages_of(2, 6, 10) == [waiting, waiting, waiting, waiting, with_mentor(night)]
  expect season.on(21).delay.mentoring == 6 and season.on(21).closed_delay.mentoring == 2
}

test "moving there, back, and to the same crew again is as good as no move" {
  untouched = Season(two_shift_plan(), [1], until: 9)
  var season = untouched
  for crew in [night, early, early] { season.move(0, crew) }
  expect_the_same_from_here(season, untouched)
}

test "a refused move says why, and changes nothing" {
  untouched = Season(two_skill_plan(), [1], until: 9)
  var season = untouched
  expect season.move(1, 3) fails :unknown_recruit(1)
  expect season.move(0, 3) fails :unknown_crew(3)
  expect season.move(0, 2) fails :another_skill(2)
  expect_the_same_from_here(season, untouched)
}

test "having left comes after an unknown crew, and before another skill or their own crew" {
  var season = Season(Plan { ..two_skill_plan(), pass_percent: 0 }, [1], until: 2)
  expect season.move(0, 3) fails :unknown_crew(3)
  expect season.move(0, 2) fails :has_left(0)
  expect season.move(0, early) fails :has_left(0)
}

test "before the first day, there's nobody to move" {
  var season = Season(two_shift_plan())
  expect season.move(0, night) fails :unknown_recruit(0)
}

test "a trainee keeps their shifts with the new crew's mentor, and frees their old place" {
  var season = Season(two_shift_plan(), [1, 1, 1], until: 4)
  season.move(0, night)
  expect season.roster()[0]
    == Recruit { ..season.rosters[3][0], crew: night, stage: with_mentor(night) }

  season.run_until(7)
  expect season.stages_of(0, 4, 6) == [with_mentor(early), with_mentor(night), :working_alone]
  expect season.stages_of(2, 4, 5) == [:waiting(:mentoring), with_mentor(early)]
  expect season.output_of(night, 4, 7) == [200, 190, 260, 280]
}

test "a trainee who is moved before the new crew's days off earns no shift on them" {
  var plan = two_shift_plan()
  plan.skills[0].supervised_shifts = 3
  var season = Season(plan, [1], until: 7)
  season.move(0, night)
  season.run_until(11)
  expect season.rosters[6..].map(roster => roster[0].supervised_shifts) == [2, 2, 2, 3, 3]
  expect season.stages_of(0, 10, 11) == [with_mentor(night), :working_alone]
  expect season.output_of(night, 8, 11) == [0, 0, 230, 280]
}

test "moved trainees fill the new crew's mentors in order, and then are refused" {
  var plan = two_shift_plan()
  plan.skills[0].class_size = 5
  plan.crews[early].mentors = 3
  plan.crews[night].mentors = 2
  var season = Season(plan, [1, 1, 1, 1, 1], until: 4)
  for who in reverse 1..5 { season.move(who, night) }
  expect season.stages()[1..]
    == [with_mentor(night, 1), with_mentor(night, 1), with_mentor(night), with_mentor(night)]

  untouched = season
  expect season.move(0, night) fails :no_mentor_with_room(night)
  expect_the_same_from_here(season, untouched)
}

test "a trainee can't go to a crew with no mentors until they've worked their last shift with one" {
  var plan = Plan { ..two_shift_plan(), trainers: 2 }
  plan.crews[night].mentors = 0
  var season = Season(plan, [1], until: 4)
  expect season.move(0, night) fails :no_mentor_with_room(night)

  season.run_until(5)
  season.move(0, night)
  expect season.roster()
    == [Recruit { ..season.rosters[4][0], crew: night, stage: :working_alone, since: 6 }]

  season.run_until(7)
  expect season.output_of(night, 6, 7) == [260, 280]
}

test "finished trainees fill no place, and only one has to make way for a moved trainee" {
  var season = Season(Plan { ..two_shift_plan(), trainers: 2 })
  _ = season.hire(2, night)
  _ = season.hire(1, early)
  season.run_until(5)
  season.move(2, night)
  expect season.roster().map(recruit => (recruit.stage, recruit.since))
    == [(:working_alone, 6), (with_mentor(night), 4), (with_mentor(night), 5)]

  season.run_until(7)
  expect season.stages_of(2, 6, 7) == [with_mentor(night), :working_alone]
  expect season.roster().map(recruit => (recruit.stage, recruit.since))
    == [(:working_alone, 6), (:working_alone, 6), (:working_alone, 7)]
  expect season.output_of(night, 6, 7) == [310, 420]
}

test "a finished trainee stays with their mentor until morning if no move needs them to go" {
  var plan = Plan { ..two_shift_plan(), trainers: 2 }
  plan.crews[night].mentors = 2
  var season = Season(plan)
  _ = season.hire(1, night)
  _ = season.hire(2, early)
  season.run_until(5)
  season.move(0, night)
  season.move(1, night)
  expect season.roster()[0] == season.rosters[4][0]

  // The first mentor still has a free place, so the second isn't used.
  season.move(2, night)
  expect season.stages() == [:working_alone, with_mentor(night), with_mentor(night)]
}

test "a trainee who is moved to their own crew keeps their mentor, full or not" {
  var plan = two_shift_plan()
  plan.crews[early].mentors = 2
  var season = Season(plan, [1, 1, 1], until: 4)
  season.move(0, early)
  expect season.roster() == season.rosters[3]

  // This leaves room with an earlier mentor than theirs.
  season.move(0, night)
  season.move(2, early)
  expect season.roster()[2].stage == with_mentor(early, 1)
}

// One applies on day 3 and one on day 4, and the season runs to the end of the first Sunday.
fn two_by_sunday(plan: Plan, first_crew: Size, second_crew: Size) -> Season {
  var season = Season(plan, [3], until: 3, crew: first_crew)
  _ = season.hire(1, second_crew)
  season.run_until(7)
  season
}

test "a trainee can't take the place that an earlier applicant has waited all weekend for" {
  var season = two_by_sunday(daily_class_plan(trainee_limit: 1, patience: 2), early, night)
  untouched = season
  expect season.move(1, early) fails :no_mentor_with_room(early)
  expect_the_same_from_here(season, untouched)

  season.run_until(11)
  expect season.stages_of(0, 7, 10)
    == [:waiting(:mentoring), with_mentor(early), with_mentor(early), :working_alone]
  expect season.roster()[1] is Recruit { crew: 1, stage: :working_alone, since: 11, .. }
  expect season.on(11).pipeline == Pipeline { working_alone: 2 }
}

test "a trainee may join a crew that has a place for them and for each earlier applicant" {
  var season = two_by_sunday(daily_class_plan(trainee_limit: 2, patience: 2), early, night)
  season.move(1, early)
  season.run_until(10)
  expect season.rosters[7].map(recruit => recruit.stage) == [with_mentor(early), with_mentor(early)]
  expect season.output_of(early, 8, 10) == [370, 450, 540]
}

test "a later applicant in the line doesn't stop a move" {
  var plan = daily_class_plan(trainee_limit: 1)
  plan.skills[0].supervised_shifts = 3
  var season = two_by_sunday(plan, night, early)
  expect season.roster()[1].stage == :waiting(:mentoring)
  season.move(0, early)
  season.run_until(21)
  expect season.stages_of(0, 8, 9) == [with_mentor(early), :working_alone]
  expect season.stages_of(1, 8, 9) == [:waiting(:mentoring), with_mentor(early)]
  expect season.on(21).delay.mentoring == 2
}

test "an earlier applicant's place is kept for them even if the crew is off the next day" {
  var plan = two_shift_plan()
  plan.skills[0].trainee_limit = 1
  plan.crews[night].working_days = [false, false, false, true, false, false, true]
  var season = Season(plan, [1, 1, 1], until: 3)
  season.move(2, night)

  // On Saturday the first goes solo, and the second has to wait until Monday for that place.
  season.run_until(6)
  expect season.move(2, early) fails :no_mentor_with_room(early)
  expect season.stages() == [:working_alone, :waiting(:mentoring), with_mentor(night)]
}

test "two trainees can't swap between full crews" {
  var season = Season(daily_class_plan(trainee_limit: 1))
  _ = season.hire(2, early)
  season.move(1, night)
  season.run_until(4)
  expect season.move(0, night) fails :no_mentor_with_room(night)
  expect season.move(1, early) fails :no_mentor_with_room(early)
}

test "each move is judged alone, so the order of two can decide whether both are accepted" {
  var plan = daily_class_plan(trainee_limit: 2)
  plan.skills[0].supervised_shifts = 4
  var season = Season(plan, until: 1)
  for crew in [night, early, night] { _ = season.hire(1, crew) }
  season.run_until(7)
  var other_order = copy season

  season.move(2, early)
  season.move(0, early)
  season.run_until(9)
  expect season.stages_of(1, 8, 9) == [:waiting(:mentoring), with_mentor(early)]

  other_order.move(0, early)
  expect other_order.move(2, early) fails :no_mentor_with_room(early)
  other_order.run_until(8)
  expect other_order.stages_of(1, 7, 8) == [:waiting(:mentoring), with_mentor(early)]
}

test "an earlier applicant's place is kept even if they'll give up before the crew next works" {
  var season = Season(daily_class_plan(trainee_limit: 1, patience: 1), [3, 3], until: 3)
  season.move(1, night)
  season.run_until(6)
  expect season.move(1, early) fails :no_mentor_with_room(early)

  season.run_until(7)
  expect season.stages_of(0, 6, 7) == [:waiting(:mentoring), :left(:gave_up(:mentoring))]
}

test "a trainee who is moved away and back gets the first mentor with a free place" {
  var plan = Plan { ..two_shift_plan(), trainers: 2 }
  plan.crews[early].mentors = 2
  var season = Season(plan, [1, 1, 1], until: 4)
  expect season.stages()[2] == with_mentor(early, 1)

  season.move(0, night)
  for crew in [night, early] { season.move(2, crew) }
  expect season.stages()[2] == with_mentor(early, 0) and season.roster()[2].since == 4
}

test "a finished trainee who is moved away and back is shown alone, and changes no report" {
  var untouched = Season(Plan { ..two_shift_plan(), trainers: 2 }, [1], until: 5)
  var season = copy untouched
  for crew in [night, early] { season.move(0, crew) }
  expect season.roster() == [Recruit { ..untouched.roster()[0], stage: :working_alone, since: 6 }]

  season.run_until(8)
  untouched.run_until(8)
  expect season.reports == untouched.reports
}

test "a crew with the most mentors and the highest limit has room" {
  most = u32.max_value()
  var plan = two_shift_plan()
  plan.skills[0] = Skill { ..picking(), trainee_limit: most, mentoring_cost: 0 }
  plan.crews[night] = Crew { ..plan.crews[night], experienced: most, mentors: most }
  var season = Season(plan, [1], until: 4)
  season.move(0, night)
  expect season.roster()[0].stage == with_mentor(night)
}
