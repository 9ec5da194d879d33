// Who has been held up, and which step is the bottleneck.

part of rules

// They were ready for `step` today and got no place. That may be the day on which they gave up.
pub spec fn went_without(recruit: Recruit, step: Step, today: Int) -> Bool {
  recruit.stage == :waiting(step)
    or (recruit.stage == :left(:gave_up(step)) and recruit.since == today)
}

pub spec fn delay_at(step: Step, delay: Delay) -> Int {
  match step {
    :screening => delay.screening
    :class => delay.class
    :mentoring => delay.mentoring
  }
}

// Each step's delay grows by a day for everyone who went without it today.
pub spec fn adds_todays_delay(
  before: Delay,
  after: Delay,
  recruits: [Recruit],
  today: Int,
) -> Bool {
  every step: Step {
    delay_at(step, after)
      == delay_at(step, before) + recruits.count(each => went_without(each, step, today))
  }
}

// The part of it that fell on closed days grows by those to whom the step was closed.
pub spec fn adds_todays_closed_delay(
  before: Delay,
  after: Delay,
  recruits: [Recruit],
  plan: CheckedPlan,
  today: Int,
) -> Bool {
  every step: Step {
    delay_at(step, after)
      == delay_at(step, before) + recruits.count(
        each => went_without(each, step, today) and is_closed_to(each, step, plan, today)
      )
  }
}

// No step has more delay than the bottleneck, and there's one whenever there's any delay.
pub spec fn is_bottleneck(step: Step?, delay: Delay) -> Bool {
  most = match step {
    none => 0
    some(:screening) => delay.screening
    some(:class) => delay.class
    some(:mentoring) => delay.mentoring
  }

  most >= delay.screening
    and most >= delay.class
    and most >= delay.mentoring
    and (step is none) == (most == 0)
}
