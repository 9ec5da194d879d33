// The way through the stages: what may follow what, and what a record has to show.

part of rules

// Nobody works alone, or ever has, without the supervised shifts that their skill requires.
pub spec fn is_trained_if_alone(recruit: Recruit, plan: CheckedPlan) -> Bool {
  recruit.crew < plan.crews.size
    and if recruit.stage is :working_alone or recruit.solo_shifts > 0 {
      recruit.supervised_shifts >= plan.skills[plan.crews[recruit.crew].skill].supervised_shifts
    }
}

// `after` is the same person as `before`, a day later. They're credited with a day's teaching or a
// shift exactly if they had one, and if they had left, their record stands.
pub spec fn is_a_day_later(before: Recruit, after: Recruit, plan: CheckedPlan, today: Int) -> Bool {
  was_taught = after.stage is :in_class(_) and is_open(plan.teaching_days, today)
  worked = their_crew_works(after, plan, today)
  after.crew == before.crew
    and after.applied_on == before.applied_on
    and after.patience == before.patience
    and after.passes_screening == before.passes_screening
    and after.days_taught == before.days_taught + Int(was_taught)
    and after.supervised_shifts
      == before.supervised_shifts + Int(worked and after.stage is :supervised(_))
    and after.solo_shifts == before.solo_shifts + Int(worked and after.stage is :working_alone)
    and if before.stage is :left(_) { after == before }
}

// `after` is where `before` has to be on the next day, which is `today`. All that's left open is
// whether someone who is ready for a step gets a place in it, and which.
pub spec fn follows_in_order(before: Recruit, after: Recruit, skill: Skill, today: Int) -> Bool {
  opaque
  stays = after.stage == before.stage and after.since == before.since
  goes_solo = after.stage is :working_alone and after.since == today
  match before.stage {
    :waiting(step) => is_placed_or_held(after, step, before.since, today)
    :in_screening => if before.passes_screening {
      is_placed_or_held(after, :class, today, today)
    } else {
      after.stage is :left(:failed_screening) and after.since == today
    }
    :in_class(_) => if before.days_taught < skill.class_days {
      stays
    } else if skill.supervised_shifts > 0 {
      is_placed_or_held(after, :mentoring, today, today)
    } else {
      goes_solo
    }
    :supervised(_) => if before.supervised_shifts < skill.supervised_shifts {
      stays
    } else {
      goes_solo
    }
    :working_alone | :left(_) => stays
  }
}

// Someone who has been ready for `step` since `ready_on` starts it today, or is still in its line,
// or leaves that line on the very day that their patience runs out.
pub spec fn is_placed_or_held(recruit: Recruit, step: Step, ready_on: Int, today: Int) -> Bool {
  last_chance = ready_on + recruit.patience
  match recruit.stage {
    :in_screening => step is :screening and recruit.since == today
    :in_class(_) => step is :class and recruit.since == today
    :supervised(_) => step is :mentoring and recruit.since == today
    :waiting(line) => line == step and recruit.since == ready_on and today < last_chance
    :left(:gave_up(line)) => line == step and recruit.since == today and today == last_chance
    :working_alone | :left(:failed_screening) => false
  }
}

// Only someone who passed the screening gets beyond it, and nobody who passed is said to have
// failed.
pub spec fn respects_screening(recruit: Recruit) -> Bool {
  match recruit.stage {
    :waiting(:screening) | :in_screening | :left(:gave_up(:screening)) => true
    :left(:failed_screening) => not recruit.passes_screening
    :waiting(_) | :in_class(_) | :supervised(_) | :working_alone | :left(:gave_up(_)) =>
      recruit.passes_screening
  }
}

// Nobody has come further than the days since they applied allow, or been kept in a stage too long
// or in a line for a mentor that they don't need. Their shifts may have been on several crews'
// rotas, so it's `is_a_day_later` that says which days count.
pub spec fn keeps_time(recruit: Recruit, plan: CheckedPlan, today: Int) -> Bool {
  require recruit.crew < plan.crews.size

  skill = skill_for(recruit, plan)
  days_before = recruit.since - recruit.applied_on
  days_in_stage = today - recruit.since + 1
  shifts = recruit.supervised_shifts + recruit.solo_shifts
  is_possible = match recruit.stage {
    :waiting(step) => shifts == 0
      and days_before >= days_to_reach(step, skill)
      and days_in_stage <= recruit.patience
    :in_screening => shifts == 0 and days_before >= 0 and days_in_stage == 1
    :in_class(_) => shifts == 0
      and days_before >= 1
      and recruit.days_taught == open_days(plan.teaching_days, recruit.since, today)
      and recruit.days_taught <= skill.class_days
    :supervised(_) => days_before >= 1 + skill.class_days
      and recruit.solo_shifts == 0
      and recruit.supervised_shifts <= days_in_stage
      and recruit.supervised_shifts <= skill.supervised_shifts
    :working_alone => days_before >= 1 + skill.class_days + skill.supervised_shifts
      and recruit.supervised_shifts == skill.supervised_shifts
      and recruit.solo_shifts <= days_in_stage
    :left(:failed_screening) => shifts == 0 and days_before >= 1
    :left(:gave_up(step)) =>
      shifts == 0 and days_before >= days_to_reach(step, skill) + recruit.patience
  }

  waited_for_mentor = recruit.stage is :waiting(:mentoring) | :left(:gave_up(:mentoring))
  finished_class = waited_for_mentor or recruit.stage is :supervised(_) | :working_alone

  // After a move, a finished trainee's first day alone may be tomorrow.
  days_in_stage >= (if recruit.stage is :working_alone { 0 } else { 1 })
    and is_possible
    and (if waited_for_mentor { skill.supervised_shifts > 0 })
    and if recruit.stage is not :in_class(_) {
      recruit.days_taught == if finished_class { skill.class_days } else { 0 }
    }
}

// The fewest days from applying to being ready for a step.
spec fn days_to_reach(step: Step, skill: Skill) -> Int {
  match step {
    :screening => 0
    :class => 1
    :mentoring => 1 + skill.class_days
  }
}
