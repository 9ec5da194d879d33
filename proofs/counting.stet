// Lemmas that carry a headcount from one part of the day to another.

part of rules

// A change that leaves a step's people where they were leaves its places as full as they were.
pub proof fn screenings_stay_filled(
  before: [Recruit],
  after: [Recruit],
  plan: CheckedPlan,
  today: Int,
) {
  require before.size == after.size, fills_screenings(before, plan, today)
  require every at, recruit in after {
    (recruit.stage is :in_screening) == (before[at].stage is :in_screening)
      and went_without(recruit, :screening, today) == went_without(before[at], :screening, today)
  }

  claim fills_screenings(after, plan, today)
}

pub proof fn mentors_stay_filled(
  before: [Recruit],
  after: [Recruit],
  plan: CheckedPlan,
  today: Int,
) {
  require before.size == after.size, fills_mentors(before, plan, today)
  require every at, recruit in after {
    recruit.crew == before[at].crew
      and (if recruit.stage is :supervised(_) or before[at].stage is :supervised(_) {
        recruit.stage == before[at].stage
      })
      and went_without(recruit, :mentoring, today) == went_without(before[at], :mentoring, today)
  }

  claim fills_mentors(after, plan, today)
}

pub proof fn classes_stay_filled(
  before: [Recruit],
  after: [Recruit],
  plan: CheckedPlan,
  today: Int,
) {
  require before.size == after.size, fills_classes(before, plan, today)
  require packs_classes(before, plan, today), opens_classes_in_order(before, today)
  require every at, recruit in after {
    recruit.crew == before[at].crew
      and (if recruit.stage is :in_class(_) or before[at].stage is :in_class(_) {
        recruit.stage == before[at].stage and recruit.since == before[at].since
      })
      and went_without(recruit, :class, today) == went_without(before[at], :class, today)
  }

  claim fills_classes(after, plan, today)
  claim packs_classes(after, plan, today) and opens_classes_in_order(after, today)
}

// A change that puts nobody new in a class can't break its limits.
pub proof fn class_limits_survive(before: [Recruit], after: [Recruit], plan: CheckedPlan) {
  require keeps_class_limits(before, plan)
  require every at, recruit in after {
    if recruit.stage is :in_class(_) {
      at < before.size
        and before[at].crew == recruit.crew
        and before[at].stage == recruit.stage
        and before[at].since == recruit.since
    }
  }

  claim keeps_class_limits(after, plan)

  prove every trainer: Size {
    student_count(after, trainer) <= student_count(before, trainer)
  } by {
    no_more_in(:in_class(trainer), before, after)
  }
}

// A change that gives nobody a new mentor can't break a trainee limit.
pub proof fn trainee_limits_survive(before: [Recruit], after: [Recruit], plan: CheckedPlan) {
  require keeps_trainee_limits(before, plan), no_new_mentors(before, after)
  claim keeps_trainee_limits(after, plan)

  prove every mentor: Mentor {
    trainee_count(after, mentor) <= trainee_count(before, mentor)
  } by {
    no_more_in(:supervised(mentor), before, after)
  }
}

pub spec fn no_new_mentors(before: [Recruit], after: [Recruit]) -> Bool {
  every at, recruit in after {
    if recruit.stage is :supervised(_) { at < before.size and before[at].stage == recruit.stage }
  }
}

proof fn no_more_in(stage: Stage, before: [Recruit], after: [Recruit]) {
  require every at, recruit in after {
    if recruit.stage == stage { at < before.size and before[at].stage == stage }
  }

  claim after.count(each => each.stage == stage) <= before.count(each => each.stage == stage)

  if after.size > 0 {
    last = after.size - 1
    no_more_in(stage, before[..min(last, before.size)], after[..last])
  }
}
