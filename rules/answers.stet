// The answers that a planner acts on, in terms of the roster and the plan.

part of rules

// They were ready for `step` today and got no place. That may be the day on which they gave up.
pub spec fn went_without(recruit: Recruit, step: Step, today: Int) -> Bool {
  recruit.stage == :waiting(step)
    or (recruit.stage == :left(:gave_up(step)) and recruit.since == today)
}

pub spec fn delay_at(step: Step, delay: Delay) -> Int {
  match step {
    :screening => delay.screening
    :class => delay.class
    :mentoring => delay.mentoring
  }
}

// Each step's delay grows by a day for everyone who went without it today.
pub spec fn adds_todays_delay(
  before: Delay,
  after: Delay,
  recruits: [Recruit],
  today: Int,
) -> Bool {
  every step: Step {
    delay_at(step, after)
      == delay_at(step, before) + recruits.count(each => went_without(each, step, today))
  }
}
