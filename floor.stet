// Adds up a day on the warehouse floor: who was there, and what they made.

import ./plan { CheckedPlan, Skill, Units }
import ./recruit { Day, Mentor, Recruit }
import ./rules {
  baseline_on, describes_the_floor, experienced_on, has_suitable_mentor, is_at_work, tallies,
  total_baseline, total_output, trainee_count,
}

// One shift's day, which counts only the crews at work. Output is in the plan's units. It and
// `capable` are wide enough for any plan.
pub data ShiftReport {
  // Experienced workers, and recruits who work alone at the skill's capable rate or better.
  capable: i128 = 0,
  // Recruits who work alone, but below the capable rate.
  learning: Size = 0,
  // Recruits who work with a mentor.
  trainees: Size = 0,
  // Experienced workers who have at least one trainee. They still count as capable.
  busy_mentors: Size = 0,
  // What the experienced workers would make if nobody were hired.
  baseline_output: i128 = 0,
  // What the mentors didn't make: the skill's `mentoring_cost` for each trainee at work.
  lost_to_mentoring: i128 = 0,
  // What the recruits made, with a mentor or alone.
  recruit_output: i128 = 0,
  // The baseline, less what mentoring cost, plus what the recruits made.
  net_output: i128 = 0,
}

// Returns a report for each of the plan's shifts, once the recruits have spent the day.
pub fn report_shifts(recruits: [Recruit], plan: CheckedPlan, today: Day) -> List<ShiftReport> {
  proved require every recruit in recruits { can_be_on_the_floor(recruit, plan, today) }
  claim describes_the_floor(result, recruits, plan, today)
  claim result.sum(shift => shift.net_output) == total_output(recruits, plan, today)

  // So the caller can add them up in an i128.
  claim result.sum(shift => shift.net_output) <= 1 << 121

  var shifts = List.filled(plan.shifts.size, ShiftReport {})
  for at, crew in plan.crews {
    invariant every number, shift in shifts {
      shift.capable == experienced_on(number, plan.crews[..at], today)
        and shift.baseline_output == baseline_on(number, plan.crews[..at], plan, today)
    }

    invariant shifts.sum(gross_less_cost) == total_baseline(plan.crews[..at], plan, today)

    // A crew makes less than 2^64, and there are at most 2^56 crews.
    invariant every shift in shifts { shift.baseline_output <= at * (1 << 64) }
    invariant shifts.sum(gross_less_cost) <= at * (1 << 64)

    if not crew.works_on(today) { continue }

    edit shift = shifts[crew.shift]
    shift.capable += crew.experienced
    shift.baseline_output += i128(crew.experienced) * plan.skills[crew.skill].experienced_rate
  }

  var busy = Set<Mentor>()
  for at, recruit in recruits {
    invariant every mentor: Mentor {
      if mentor.crew < plan.crews.size and plan.crews[mentor.crew].works_on(today) {
        busy.has(mentor) == (trainee_count(recruits[..at], mentor) > 0)
      }
    }

    invariant every number, shift in shifts { tallies(shift, number, recruits[..at], plan, today) }
    invariant shifts.sum(gross_less_cost) == total_output(recruits[..at], plan, today)

    // A recruit makes less than 2^32, and costs less than that.
    invariant shifts.sum(gross_less_cost) <= (1 << 120) + at * (1 << 32)
    invariant every shift in shifts {
      0 <= shift.baseline_output <= 1 << 120
        and 0 <= shift.lost_to_mentoring <= at * (1 << 32)
        and 0 <= shift.recruit_output <= at * (1 << 32)
    }

    if recruit.stage is not :supervised(_) | :working_alone { continue }

    crew = plan.crews[recruit.crew]
    if not crew.works_on(today) { continue }

    skill = plan.skill_of(recruit.crew)
    edit shift = shifts[crew.shift]
    output = days_output(recruit, skill, worked: true)
    shift.recruit_output += output
    if recruit.stage is :supervised(mentor) {
      shift.trainees += 1
      shift.lost_to_mentoring += skill.mentoring_cost
      if not busy.has(mentor) { shift.busy_mentors += 1 }
      busy.add(mentor)
    } else if output >= skill.capable_rate {
      shift.capable += 1
    } else {
      shift.learning += 1
    }
  }

  for edit shift in shifts {
    shift.net_output = shift.baseline_output - shift.lost_to_mentoring + shift.recruit_output
  }

  shifts
}

// Returns what a recruit made today, or on a day off, what they would have made.
pub fn days_output(recruit: Recruit, skill: Skill, worked: Bool) -> Units {
  proved require if worked { recruit.supervised_shifts + recruit.solo_shifts >= 1 }

  // If they worked, today's shift is already in their record.
  earlier_shifts = recruit.supervised_shifts + recruit.solo_shifts - Int(worked)
  skill.learning_curve[min(earlier_shifts, skill.learning_curve.size - 1)]
}

// Their crew and any mentor are the plan's, and if they worked today, they've been credited with
// it.
pub spec fn can_be_on_the_floor(recruit: Recruit, plan: CheckedPlan, today: Day) -> Bool {
  recruit.crew < plan.crews.size
    and has_suitable_mentor(recruit, plan)
    and if is_at_work(recruit, plan, today) and recruit.stage is :supervised(_) | :working_alone {
      recruit.supervised_shifts + recruit.solo_shifts >= 1
    }
}

spec fn gross_less_cost(shift: ShiftReport) -> Int {
  shift.baseline_output - shift.lost_to_mentoring + shift.recruit_output
}
