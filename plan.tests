import ./samples { monday_to_friday, picking, small_plan, wednesday_to_sunday, weekday_plan }

fn with_crew(crew: Crew) -> Plan {
  var plan = small_plan()
  plan.crews.push(crew)
  plan
}

test "a crew needs a shift and a skill of the plan's, which no crew with its days has both of" {
  crew = Crew { shift: 1, skill: 1, experienced: 2, mentors: 2 }
  expect check(with_crew(crew)) succeeds
  expect check(with_crew(Crew { ..crew, shift: 0 })) succeeds
  expect check(with_crew(Crew { ..crew, skill: 0 })) succeeds
  expect check(with_crew(Crew { ..crew, shift: 2 })) fails :unknown_shift(1)
  expect check(with_crew(Crew { ..crew, skill: 2 })) fails :unknown_skill(1)
  expect check(with_crew(Crew { ..crew, shift: 0, skill: 0 })) fails :duplicate_crew(1)
}

test "two crews may share a shift and a skill only if their working days differ" {
  var plan = small_plan()
  plan.crews[0].working_days = monday_to_friday
  plan.crews.push(Crew { ..plan.crews[0], working_days: each(wednesday_to_sunday, every_day) })
  expect check(plan) succeeds

  plan.crews[1] = Crew { ..plan.crews[0], experienced: 2, mentors: 0 }
  expect check(plan) fails :duplicate_crew(1)
}

test "a crew needs a working day, which may be any one" {
  var crew = Crew { shift: 1, skill: 1, experienced: 2, mentors: 2, working_days: [false; 7] }
  expect check(with_crew(crew)) fails :no_working_day(1)

  crew.working_days[each(0..7)] = true
  expect check(with_crew(crew)) succeeds
}

test "a mentor is one of the experienced workers" {
  crew = Crew { shift: 1, skill: 1, experienced: 2, mentors: 3 }
  expect check(with_crew(crew)) fails :more_mentors_than_workers(1)
}

test "trainees may take up all of a mentor's shift, but no more" {
  var plan = small_plan()
  plan.skills[1] = Skill { ..picking(), mentoring_cost: 50 }
  expect check(plan) succeeds

  plan.skills[1].mentoring_cost = each(51, u32.max_value())
  expect check(plan) fails :mentoring_exceeds_shift(1)
}

fn refusal(plan: Plan) -> Text {
  _ = check(plan) catch fault { return fault.text() }
  "accepted"
}

test "of several faults, a skill's is given first, and then the earliest crew's" {
  var plan = Plan { ..weekday_plan(), shifts: ["early", "night"] }
  plan.skills[0].mentoring_cost = 51
  plan.crews[0].skill = 1
  plan.crews.push(Crew {
    shift: 2,
    skill: 0,
    experienced: 2,
    mentors: 1,
    working_days: wednesday_to_sunday,
  })

  expect refusal(plan)
    == "in skill 0, a full set of trainees would cost more than their mentor makes"

  plan.skills[0].mentoring_cost = 30
  expect refusal(plan) == "crew 0 has a skill that isn't in the plan"

  plan.crews[0].skill = 0
  expect refusal(plan) == "crew 1 has a shift that isn't in the plan"
}

fn with_need(shift: Size, skill: Size) -> Plan {
  need = Need { shift: 0, skill: 0, wanted: [5, 5, 5, 5, 5, 5, 1] }
  Plan { ..small_plan(), needs: [need, Need { ..need, shift, skill }] }
}

test "a need has a shift and a skill of the plan's, which no other need has both of" {
  expect check(with_need(0, 1)) succeeds
  expect check(with_need(1, 0)) succeeds
  expect check(with_need(2, 0)) fails :need_has_unknown_shift(1)
  expect check(with_need(0, 2)) fails :need_has_unknown_skill(1)
  expect check(with_need(0, 0)) fails :duplicate_need(1)
  expect check(Plan { ..with_need(0, 1), skills: [picking()] }) fails :need_has_unknown_skill(1)
}
