// Adds up a day from where each recruit spent it.

import ./delay { Delay }
import ./floor { ShiftReport }
import ./recruit { Day, Recruit, Step }
import ./rules { accounts_for }

// How many of all the applicants so far are in each stage, or have left for each reason.
pub data Pipeline {
  waiting_for_screening: Size = 0,
  in_screening: Size = 0,
  waiting_for_class: Size = 0,
  in_class: Size = 0,
  waiting_for_mentor: Size = 0,
  supervised: Size = 0,
  working_alone: Size = 0,
  failed_screening: Size = 0,
  gave_up: Size = 0,
}

pub data DayReport {
  day: Day,
  pipeline: Pipeline,
  // In the order of the plan's `shifts`.
  shifts: List<ShiftReport>,
  // What all the shifts made, after the cost of mentoring.
  net_output: i128,
  // All the waiting from day 1 to this day.
  delay: Delay,
  // The part of that delay that fell on days when the step was closed to whoever was waiting.
  closed_delay: Delay,
  // The step with the most `delay`, or none if nobody has had to wait.
  bottleneck: Step?,
}

pub fn count_pipeline(recruits: [Recruit]) -> Pipeline {
  claim accounts_for(result, recruits)

  var pipeline = Pipeline {}
  for at, recruit in recruits {
    invariant accounts_for(pipeline, recruits[..at])

    match recruit.stage {
      :waiting(:screening) => pipeline.waiting_for_screening += 1
      :in_screening => pipeline.in_screening += 1
      :waiting(:class) => pipeline.waiting_for_class += 1
      :in_class(_) => pipeline.in_class += 1
      :waiting(:mentoring) => pipeline.waiting_for_mentor += 1
      :supervised(_) => pipeline.supervised += 1
      :working_alone => pipeline.working_alone += 1
      :left(:failed_screening) => pipeline.failed_screening += 1
      :left(:gave_up(_)) => pipeline.gave_up += 1
    }
  }

  pipeline
}
