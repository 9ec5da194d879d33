// Finds the step that holds people up the most.

import ./plan { CheckedPlan }
import ./recruit { Day, Recruit, Step }
import ./rules { delay_at, is_closed_to }

// For each step, the days on which someone was ready for it and got no place, added up over
// everyone. That includes the day on which they gave up.
pub data Delay {
  // Person-days in the line for a screening.
  screening: Size = 0,
  // Person-days in the line for a class.
  class: Size = 0,
  // Person-days in the line for a mentor.
  mentoring: Size = 0,
}

// Adds a day to `delay` for everyone who is waiting, and to `closed` if their step is closed to
// them.
pub fn add_delay(
  edit delay: Delay,
  edit closed: Delay,
  recruits: [Recruit],
  plan: CheckedPlan,
  today: Day,
) {
  proved require every recruit in recruits { recruit.crew < plan.crews.size }
  claim every step: Step {
    delay_at(step, delay)
      == delay_at(step, old delay) + recruits.count(each => each.stage == :waiting(step))
  }

  claim every step: Step {
    delay_at(step, closed)
      == delay_at(step, old closed) + recruits.count(
        each => each.stage == :waiting(step) and is_closed_to(each, step, plan, today)
      )
  }

  for recruit in recruits {
    :waiting(step) = recruit.stage else continue
    delay.add_one(step)
    if not plan.is_open(recruit.line_for(step), today) { closed.add_one(step) }
  }
}

fn Delay.add_one(edit self, step: Step) {
  match step {
    :screening => @screening += 1
    :class => @class += 1
    :mentoring => @mentoring += 1
  }
}

// Returns the step with the most delay, or the earliest of those that tie.
pub fn Delay.bottleneck(self) -> Step? {
  most = max(@screening, max(@class, @mentoring))
  if most == 0 { return none }
  if @screening == most { :screening } else if @class == most { :class } else { :mentoring }
}
