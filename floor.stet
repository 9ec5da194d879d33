// Adds up a day on the warehouse floor: who was there, and what they made.

import ./plan { CheckedPlan, Skill, Units }
import ./recruit { Mentor, Recruit }
import ./rules {
  baseline_of, baseline_on, describes_the_floor, experienced_on, tallies, total_output,
  trainee_count,
}

// One shift's day. Output is in the plan's units. It and `capable` are wide enough for any plan.
pub data ShiftReport {
  // Experienced workers, and recruits who work alone at the skill's capable rate or better.
  capable: i128 = 0,
  // Recruits who work alone, but below the capable rate.
  learning: Size = 0,
  // Recruits who work with a mentor.
  trainees: Size = 0,
  // Experienced workers who have at least one trainee. They still count as capable.
  busy_mentors: Size = 0,
  // What the experienced workers would make if nobody were hired.
  baseline_output: i128 = 0,
  lost_to_mentoring: i128 = 0,
  // What the recruits made, with a mentor or alone.
  recruit_output: i128 = 0,
  // The baseline, less what mentoring cost, plus what the recruits made.
  net_output: i128 = 0,
}

// Returns a report for each of the plan's shifts, once the recruits have spent the day.
pub fn report_shifts(recruits: [Recruit], plan: CheckedPlan) -> List<ShiftReport> {
  proved require every recruit in recruits { can_be_on_the_floor(recruit, plan) }
  claim describes_the_floor(result, recruits, plan)
  claim result.sum(shift => shift.net_output) == total_output(recruits, plan)

  // So the caller can add them up in an i128.
  claim result.sum(shift => shift.net_output) <= 1 << 121

  var shifts = List.filled(plan.shifts.size, ShiftReport {})
  for at, crew in plan.crews {
    invariant every number, shift in shifts {
      shift.capable == experienced_on(number, plan.crews[..at])
        and shift.baseline_output == baseline_on(number, plan.crews[..at], plan)
    }

    invariant shifts.sum(gross_less_cost) == plan.crews[..at].sum(each => baseline_of(each, plan))

    // A crew makes less than 2^64, and there are at most 2^56 crews.
    invariant every shift in shifts { shift.baseline_output <= at * (1 << 64) }
    invariant shifts.sum(gross_less_cost) <= at * (1 << 64)

    edit shift = shifts[crew.shift]
    shift.capable += crew.experienced
    shift.baseline_output += i128(crew.experienced) * plan.skills[crew.skill].experienced_rate
  }

  var busy = Set<Mentor>()
  for at, recruit in recruits {
    invariant every mentor: Mentor {
      busy.has(mentor) == (trainee_count(recruits[..at], mentor) > 0)
    }

    invariant every number, shift in shifts { tallies(shift, number, recruits[..at], plan) }
    invariant shifts.sum(gross_less_cost) == total_output(recruits[..at], plan)

    // A recruit makes less than 2^32, and costs less than that.
    invariant shifts.sum(gross_less_cost) <= (1 << 120) + at * (1 << 32)
    invariant every shift in shifts {
      0 <= shift.baseline_output <= 1 << 120
        and 0 <= shift.lost_to_mentoring <= at * (1 << 32)
        and 0 <= shift.recruit_output <= at * (1 << 32)
    }

    skill = plan.skill_of(recruit.crew)
    edit shift = shifts[plan.crews[recruit.crew].shift]
    match recruit.stage {
      :supervised(mentor) => {
        shift.trainees += 1
        shift.lost_to_mentoring += skill.mentoring_cost
        shift.recruit_output += latest_output(recruit, skill)
        if not busy.has(mentor) { shift.busy_mentors += 1 }
        busy.add(mentor)
      }
      :working_alone => {
        output = latest_output(recruit, skill)
        if output >= skill.capable_rate { shift.capable += 1 } else { shift.learning += 1 }
        shift.recruit_output += output
      }
      :waiting(_) | :in_screening | :in_class(_) | :left(_) => {}
    }
  }

  for edit shift in shifts {
    shift.net_output = shift.baseline_output - shift.lost_to_mentoring + shift.recruit_output
  }

  shifts
}

// Returns what a recruit made on the last shift that they worked.
fn latest_output(recruit: Recruit, skill: Skill) -> Units {
  proved require recruit.supervised_shifts + recruit.solo_shifts >= 1

  shifts_worked = recruit.supervised_shifts + recruit.solo_shifts
  skill.learning_curve[min(shifts_worked, skill.learning_curve.size) - 1]
}

// Their crew is the plan's, and if they worked today, they've been credited with it.
spec fn can_be_on_the_floor(recruit: Recruit, plan: CheckedPlan) -> Bool {
  recruit.crew < plan.crews.size
    and if recruit.stage is :supervised(_) | :working_alone {
      recruit.supervised_shifts + recruit.solo_shifts >= 1
    }
}

spec fn gross_less_cost(shift: ShiftReport) -> Int {
  shift.baseline_output - shift.lost_to_mentoring + shift.recruit_output
}
