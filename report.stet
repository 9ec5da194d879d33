// What a day's report holds.

import ./crews { CrewReport }
import ./delay { Delay }
import ./floor { ShiftReport }
import ./needs { NeedReport }
import ./recruit { Day, Stage, Step }
import ./rules { has_one_more }

// How many of all the applicants so far are in each stage, or have left for each reason.
pub data Pipeline {
  waiting_for_screening: Size = 0,
  in_screening: Size = 0,
  waiting_for_class: Size = 0,
  in_class: Size = 0,
  waiting_for_mentor: Size = 0,
  supervised: Size = 0,
  working_alone: Size = 0,
  failed_screening: Size = 0,
  gave_up: Size = 0,
}

pub data DayReport {
  day: Day,
  // Counts everyone, at work or not.
  pipeline: Pipeline,
  // In the order of the plan's `shifts`.
  shifts: List<ShiftReport>,
  // In the order of the plan's `crews`.
  crews: List<CrewReport>,
  // In the order of the plan's `needs`.
  needs: List<NeedReport>,
  // What all the shifts made, after the cost of mentoring.
  net_output: i128,
  // All the waiting from day 1 to this day.
  delay: Delay,
  // The part of that delay that fell on days when the step was closed to whoever was waiting.
  closed_delay: Delay,
  // The step with the most `delay`, or none if nobody has had to wait.
  bottleneck: Step?,
}

// Counts one more person.
pub fn Pipeline.add(edit self, stage: Stage) {
  claim has_one_more(old self, self, stage)

  match stage {
    :waiting(:screening) => @waiting_for_screening += 1
    :in_screening => @in_screening += 1
    :waiting(:class) => @waiting_for_class += 1
    :in_class(_) => @in_class += 1
    :waiting(:mentoring) => @waiting_for_mentor += 1
    :supervised(_) => @supervised += 1
    :working_alone => @working_alone += 1
    :left(:failed_screening) => @failed_screening += 1
    :left(:gave_up(_)) => @gave_up += 1
  }
}
