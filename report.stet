// A day's report: what it holds, and how it's put together.

import ./crews { CrewReport, report_crews }
import ./delay { Delay }
import ./floor { ShiftReport, can_be_on_the_floor, report_shifts }
import ./needs { NeedReport, report_needs }
import ./plan { CheckedPlan }
import ./recruit { Day, Recruit, Stage, Step }
import ./rules {
  describes_the_day, floor_is_believable, has_one_more, is_sound, keeps_trainee_limits,
}

// How many of all the applicants so far are in each stage, or have left for each reason.
pub data Pipeline {
  // Those in the line for a screening.
  waiting_for_screening: Size = 0,
  // Those who were screened on this day.
  in_screening: Size = 0,
  // Those who have passed the screening, and are in the line for a class.
  waiting_for_class: Size = 0,
  // Those in a class, whether or not it was taught on this day.
  in_class: Size = 0,
  // Those who have finished their class, and are in the line for a mentor.
  waiting_for_mentor: Size = 0,
  // Trainees who have a mentor, at work or not.
  supervised: Size = 0,
  // Recruits who work without a mentor, whether or not they're capable or at work.
  working_alone: Size = 0,
  // Those who have left because they failed the screening.
  failed_screening: Size = 0,
  // Those who have left a line, at any step, because their patience ran out.
  gave_up: Size = 0,
}

pub data DayReport {
  // The day that was run. The first is day 1, which is a Monday.
  day: Day,
  // Counts everyone, at work or not.
  pipeline: Pipeline,
  // In the order of the plan's `shifts`.
  shifts: List<ShiftReport>,
  // In the order of the plan's `crews`.
  crews: List<CrewReport>,
  // In the order of the plan's `needs`.
  needs: List<NeedReport>,
  // What all the shifts made, after the cost of mentoring.
  net_output: i128,
  // All the waiting from day 1 to this day.
  delay: Delay,
  // The part of that delay that fell on days when the step was closed to whoever was waiting.
  closed_delay: Delay,
  // The step with the most `delay`, or none if nobody has had to wait.
  bottleneck: Step?,
}

// Returns the day's report, once the recruits have spent the day.
pub fn report_day(
  recruits: [Recruit],
  plan: CheckedPlan,
  today: Day,
  delay: Delay,
  closed_delay: Delay,
) -> DayReport {
  proved require is_sound(plan), keeps_trainee_limits(recruits, plan)
  proved require every recruit in recruits { can_be_on_the_floor(recruit, plan, today) }
  claim describes_the_day(result, recruits, plan, today, delay, closed_delay)

  shifts = report_shifts(recruits, plan, today)
  proof floor_is_believable(shifts, recruits, plan, today)

  // No shift makes less than nothing, so the running total stays within the bound on the whole.
  prove every shift in shifts { shift.net_output >= 0 }
  (crews, pipeline) = report_crews(recruits, plan, today)
  DayReport {
    day: today,
    pipeline,
    net_output: shifts.sum(shift => shift.net_output),
    shifts,
    needs: report_needs(crews, plan, today),
    crews,
    delay,
    closed_delay,
    bottleneck: delay.bottleneck(),
  }
}

// Counts one more person.
pub fn Pipeline.add(edit self, stage: Stage) {
  claim has_one_more(old self, self, stage)

  match stage {
    :waiting(:screening) => @waiting_for_screening += 1
    :in_screening => @in_screening += 1
    :waiting(:class) => @waiting_for_class += 1
    :in_class(_) => @in_class += 1
    :waiting(:mentoring) => @waiting_for_mentor += 1
    :supervised(_) => @supervised += 1
    :working_alone => @working_alone += 1
    :left(:failed_screening) => @failed_screening += 1
    :left(:gave_up(_)) => @gave_up += 1
  }
}
