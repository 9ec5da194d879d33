// Lemmas that carry a headcount from one part of the day to another.

part of rules

// If each person passes `now` afterward exactly if they passed `was` before, the counts agree.
pub proof fn same_count(
  before: [Recruit],
  was: fn(Recruit) -> Bool,
  after: [Recruit],
  now: fn(Recruit) -> Bool,
) {
  require before.size == after.size, every at, recruit in after { now(recruit) == was(before[at]) }
  claim after.count(now) == before.count(was)

  if after.size > 0 {
    last = after.size - 1
    same_count(before[..last], was, after[..last], now)
  }
}

// A change that leaves a step's people where they were leaves its places as full as they were.
pub proof fn screenings_stay_filled(
  before: [Recruit],
  after: [Recruit],
  plan: CheckedPlan,
  today: Int,
) {
  require before.size == after.size, fills_screenings(before, plan, today)
  require every at, recruit in after {
    (recruit.stage is :in_screening) == (before[at].stage is :in_screening)
      and went_without(recruit, :screening, today) == went_without(before[at], :screening, today)
  }

  claim fills_screenings(after, plan, today)

  same_count(
    before,
    each => each.stage is :in_screening,
    after,
    each => each.stage is :in_screening,
  )
}

pub proof fn mentors_stay_filled(
  before: [Recruit],
  after: [Recruit],
  plan: CheckedPlan,
  today: Int,
) {
  require before.size == after.size, fills_mentors(before, plan, today)
  require every at, recruit in after {
    recruit.crew == before[at].crew
      and (if recruit.stage is :supervised(_) or before[at].stage is :supervised(_) {
        recruit.stage == before[at].stage
      })
      and went_without(recruit, :mentoring, today) == went_without(before[at], :mentoring, today)
  }

  claim fills_mentors(after, plan, today)

  prove every mentor: Mentor {
    trainee_count(after, mentor) == trainee_count(before, mentor)
  } by {
    same_count(
      before,
      each => each.stage == :supervised(mentor),
      after,
      each => each.stage == :supervised(mentor),
    )
  }
}
