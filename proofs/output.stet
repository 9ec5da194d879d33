// Why mentoring can't cost a shift more than it makes: each crew has only so many trainees.

part of rules

pub proof fn floor_is_believable(
  reports: [ShiftReport],
  recruits: [Recruit],
  plan: CheckedPlan,
  today: Int,
) {
  require is_sound(plan), keeps_trainee_limits(recruits, plan)
  require every recruit in recruits { has_suitable_mentor(recruit, plan) }
  require describes_the_floor(reports, recruits, plan, today)
  claim every shift, report in reports { is_believable(report, shift, plan, today) } by {
    crews_cover_their_cost(shift, plan.crews.size, recruits, plan, today)
  }
}

// This is about the first `crews` of the plan's crews.
proof fn crews_cover_their_cost(
  shift: Int,
  crews: Int,
  recruits: [Recruit],
  plan: CheckedPlan,
  today: Int,
) {
  require 0 <= crews <= plan.crews.size, is_sound(plan), keeps_trainee_limits(recruits, plan)
  require every recruit in recruits { has_suitable_mentor(recruit, plan) }
  claim recruits.sum(each => if each.crew < crews and their_crew_is_on(shift, each, plan, today) {
    cost_of(each, plan)
  } else {
    0
  }) <= baseline_on(shift, plan.crews[..crews], plan, today)

  if crews > 0 {
    last = crews - 1
    crews_cover_their_cost(shift, last, recruits, plan, today)
    crew_covers_its_cost(last, recruits, plan)
  }
}

proof fn crew_covers_its_cost(crew: Size, recruits: [Recruit], plan: CheckedPlan) {
  require crew < plan.crews.size, is_sound(plan), keeps_trainee_limits(recruits, plan)
  require every recruit in recruits { has_suitable_mentor(recruit, plan) }
  claim recruits.sum(each => if each.crew == crew { cost_of(each, plan) } else { 0 })
    <= baseline_of(plan.crews[crew], plan)

  skill = plan.skills[plan.crews[crew].skill]
  mentors = plan.crews[crew].mentors
  trainees = recruits.count(each => is_with_first_mentors(mentors, crew, each))
  trainees_fit_the_places(mentors, crew, recruits, plan)
  each_costs_the_same(
    recruits,
    each => if each.crew == crew { cost_of(each, plan) } else { 0 },
    each => is_with_first_mentors(mentors, crew, each),
    skill.mentoring_cost,
  )
  prove trainees * skill.mentoring_cost <= mentors * (skill.trainee_limit * skill.mentoring_cost)
}

// The crew's first `mentors` mentors have no more trainees between them than they have places.
proof fn trainees_fit_the_places(
  mentors: Size,
  crew: Size,
  recruits: [Recruit],
  plan: CheckedPlan,
) {
  require crew < plan.crews.size, keeps_trainee_limits(recruits, plan)
  claim recruits.count(each => is_with_first_mentors(mentors, crew, each))
    <= mentors * plan.skills[plan.crews[crew].skill].trainee_limit

  if mentors > 0 {
    number = mentors - 1
    trainees_fit_the_places(number, crew, recruits, plan)
    prove recruits.count(each => is_with_first_mentors(mentors, crew, each))
      == recruits.count(each => is_with_first_mentors(number, crew, each))
        + trainee_count(recruits, Mentor { crew, number })
  }
}

proof fn each_costs_the_same(
  recruits: [Recruit],
  cost: fn(Recruit) -> Int,
  pays: fn(Recruit) -> Bool,
  price: Int,
) {
  require every recruit in recruits {
    cost(recruit) == if pays(recruit) { price } else { 0 }
  }

  claim recruits.sum(cost) == recruits.count(pays) * price

  if recruits.size > 0 {
    each_costs_the_same(recruits[..recruits.size - 1], cost, pays, price)
  }
}
