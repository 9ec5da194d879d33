// When a recruit may be moved to another crew, and what a move may change.

part of rules

// Returns the first reason why the recruit at position `who` can't be moved to `crew`.
pub spec fn reason_to_refuse(
  recruits: [Recruit],
  plan: CheckedPlan,
  who: Size,
  crew: Size,
) -> BadMove? {
  if who >= recruits.size { return :unknown_recruit(who) }
  if crew >= plan.crews.size { return :unknown_crew(crew) }

  recruit = recruits[who]
  if recruit.stage is :left(_) { return :has_left(who) }
  if skill_number(recruit, plan) != plan.crews[crew].skill { return :another_skill(crew) }
  if needs_new_mentor(recruit, crew, plan)
      and free_places(crew, recruits, plan) <= waiting_in(crew, recruits[..who]) {
    return :no_mentor_with_room(crew)
  }

  none
}

pub spec fn needs_new_mentor(recruit: Recruit, crew: Size, plan: CheckedPlan) -> Bool {
  fills_a_place(recruit, plan) and recruit.crew != crew
}

// `after` is `before` in `crew`. Nothing else is different, unless they're a trainee who has
// changed crew. Then they have a new mentor, or if they've finished, work alone from tomorrow.
pub spec fn carries_on_in(
  crew: Size,
  before: Recruit,
  after: Recruit,
  plan: CheckedPlan,
  today: Int,
) -> Bool {
  in_crew = Recruit { ..before, crew }
  if needs_new_mentor(before, crew, plan) {
    after.stage is :supervised(_) and after == Recruit { ..in_crew, stage: after.stage }
  } else if has_finished(before, plan) and before.crew != crew {
    goes_solo_tomorrow(in_crew, after, today)
  } else {
    after == in_crew
  }
}

// The recruit at position `at` had finished, and has left the mentor that the one at `who` was
// moved to. That mentor would have been over the limit otherwise.
pub spec fn makes_way(
  at: Size,
  who: Size,
  before: [Recruit],
  after: [Recruit],
  plan: CheckedPlan,
  today: Int,
) -> Bool {
  require at < before.size, who < before.size, after.size == before.size

  has_finished(before[at], plan)
    and goes_solo_tomorrow(before[at], after[at], today)
    and after[who].crew != before[who].crew
    and after[who].stage == before[at].stage
    and after[who].stage is :supervised(mentor)
    and trainee_count(after, mentor) == skill_for(before[at], plan).trainee_limit
}

spec fn goes_solo_tomorrow(before: Recruit, after: Recruit, today: Int) -> Bool {
  after.since == today + 1
    and after == Recruit { ..before, stage: :working_alone, since: after.since }
}

// They've lost no training or practice, and it's still in the skill that they work in.
pub spec fn keeps_training(before: Recruit, after: Recruit, plan: CheckedPlan) -> Bool {
  skill_number(after, plan) == skill_number(before, plan)
    and after.days_taught == before.days_taught
    and after.supervised_shifts == before.supervised_shifts
    and after.solo_shifts == before.solo_shifts
}
