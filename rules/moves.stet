// When a recruit may be moved to another crew, and what a move may change.

part of rules

// Returns the first reason why the recruit at position `who` can't be moved to `crew`.
pub spec fn reason_to_refuse(
  recruits: [Recruit],
  plan: CheckedPlan,
  who: Size,
  crew: Size,
) -> BadMove? {
  if who >= recruits.size { return :unknown_recruit(who) }
  if crew >= plan.crews.size { return :unknown_crew(crew) }

  recruit = recruits[who]
  if recruit.stage is :left(_) { return :has_left(who) }
  if skill_number(recruit, plan) != plan.crews[crew].skill { return :another_skill(crew) }
  if needs_new_mentor(recruit, crew) and mentors_are_full(crew, recruits, plan) {
    return :no_mentor_with_room(crew)
  }

  none
}

spec fn needs_new_mentor(recruit: Recruit, crew: Size) -> Bool {
  recruit.stage is :supervised(_) and recruit.crew != crew
}

pub spec fn mentors_are_full(crew: Size, recruits: [Recruit], plan: CheckedPlan) -> Bool {
  require crew < plan.crews.size

  every mentor: Mentor {
    if mentor.crew == crew and mentor.number < plan.crews[crew].mentors {
      trainee_count(recruits, mentor) >= plan.skills[plan.crews[crew].skill].trainee_limit
    }
  }
}

// `after` is `before` in `crew`. Nothing else is different, but for the mentor of a trainee who has
// changed crew.
pub spec fn carries_on_in(crew: Size, before: Recruit, after: Recruit) -> Bool {
  after == Recruit { ..before, crew, stage: after.stage }
    and if needs_new_mentor(before, crew) {
      after.stage is :supervised(_)
    } else {
      after.stage == before.stage
    }
}

// They've lost no training or practice, and it's still in the skill that they work in.
pub spec fn keeps_training(before: Recruit, after: Recruit, plan: CheckedPlan) -> Bool {
  skill_number(after, plan) == skill_number(before, plan)
    and after.days_taught == before.days_taught
    and after.supervised_shifts == before.supervised_shifts
    and after.solo_shifts == before.solo_shifts
}
