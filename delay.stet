// Finds the step that holds people up the most.

import ./recruit { Recruit, Step }
import ./rules { delay_at }

// For each step, the days on which someone was ready for it and got no place, added up over
// everyone. That includes the day on which they gave up.
pub data Delay { screening: Size = 0, class: Size = 0, mentoring: Size = 0 }

// Adds a day for everyone who is waiting.
pub fn Delay.add_day(edit self, recruits: [Recruit]) {
  claim every step: Step {
    delay_at(step, self)
      == delay_at(step, old self) + recruits.count(each => each.stage == :waiting(step))
  }

  for recruit in recruits {
    :waiting(step) = recruit.stage else continue
    match step {
      :screening => @screening += 1
      :class => @class += 1
      :mentoring => @mentoring += 1
    }
  }
}

// Returns the step with the most delay, or the earliest of those that tie.
pub fn Delay.bottleneck(self) -> Step? {
  most = max(@screening, max(@class, @mentoring))
  if most == 0 { return none }
  if @screening == most { :screening } else if @class == most { :class } else { :mentoring }
}
