// Adds up a day on the warehouse floor: who was there, and what they made.

import ./plan { CheckedPlan, Skill, Units }
import ./recruit { Day, Mentor, Recruit }
import ./rules {
  baseline_on, describes_the_floor, experienced_on, has_suitable_mentor, tallies, their_crew_works,
  total_baseline, total_output, trainee_count,
}

// One shift's day, which counts only the crews at work. Output is in the plan's units. It and
// `capable` are wide enough for any plan.
pub data ShiftReport {
  // Experienced workers, and recruits who work alone at the skill's capable rate or better.
  capable: i128 = 0,
  // Recruits who work alone, but below the capable rate.
  learning: Size = 0,
  // Recruits who work with a mentor.
  trainees: Size = 0,
  // Experienced workers who have at least one trainee. They still count as capable.
  busy_mentors: Size = 0,
  // What the experienced workers would make if nobody were hired.
  baseline_output: i128 = 0,
  // What the mentors didn't make: the skill's `mentoring_cost` for each trainee at work.
  lost_to_mentoring: i128 = 0,
  // What the recruits made, with a mentor or alone.
  recruit_output: i128 = 0,
  // The baseline, less what mentoring cost, plus what the recruits made.
  net_output: i128 = 0,
}

// Returns a report for each of the plan's shifts, once the recruits have spent the day.
pub fn report_shifts(recruits: [Recruit], plan: CheckedPlan, today: Day) -> List<ShiftReport> {
  proved require every recruit in recruits { can_be_on_the_floor(recruit, plan, today) }
  claim describes_the_floor(result, recruits, plan, today)
  claim result.sum(shift => shift.net_output) == total_output(recruits, plan, today)

  // So the caller can add them up in an i128.
  claim result.sum(shift => shift.net_output) <= 1 << 121

  var shifts = count_experienced_workers(plan, today)
  add_recruits(edit shifts, recruits, plan, today)
  for edit shift in shifts { shift.work_out_net_output() }
  shifts
}

// Returns each shift's figures as they would be with no recruits, apart from the net output.
fn count_experienced_workers(plan: CheckedPlan, today: Day) -> List<ShiftReport> {
  claim has_tallied(result, [], plan, today)
  claim result.size == plan.shifts.size and every shift in result {
    0 <= shift.baseline_output <= 1 << 120
      and shift.lost_to_mentoring == 0
      and shift.recruit_output == 0
  }

  var shifts = List.filled(plan.shifts.size, ShiftReport {})
  for at, crew in plan.crews {
    invariant every number, shift in shifts {
      shift.capable == experienced_on(number, plan.crews[..at], today)
        and shift.baseline_output == baseline_on(number, plan.crews[..at], plan, today)
    }

    invariant shifts.sum(gross_less_cost) == total_baseline(plan.crews[..at], plan, today)

    // A crew makes less than 2^64, and there are at most 2^56 crews.
    invariant every shift in shifts { shift.baseline_output <= at * (1 << 64) }
    invariant shifts.sum(gross_less_cost) <= at * (1 << 64)

    if not crew.works_on(today) { continue }

    edit shift = shifts[crew.shift]
    shift.capable += crew.experienced
    shift.baseline_output += i128(crew.experienced) * plan.skills[crew.skill].experienced_rate
  }

  shifts
}

// Adds the recruits who were at work to their shifts' figures. It's inline so that its sums are
// known to start at 0, and need no test for overflow.
inline fn add_recruits(
  edit shifts: [ShiftReport],
  recruits: [Recruit],
  plan: CheckedPlan,
  today: Day,
) {
  proved require every recruit in recruits { can_be_on_the_floor(recruit, plan, today) }
  proved require has_tallied(shifts, [], plan, today)
  claim has_tallied(shifts, recruits, plan, today)

  var busy = Set<Mentor>()
  for at, recruit in recruits {
    invariant every mentor: Mentor {
      if mentor.crew < plan.crews.size and plan.crews[mentor.crew].works_on(today) {
        busy.has(mentor) == (trainee_count(recruits[..at], mentor) > 0)
      }
    }

    invariant has_tallied(shifts, recruits[..at], plan, today)

    // A recruit makes less than 2^32, and costs less than that.
    invariant every shift in shifts {
      0 <= shift.baseline_output <= 1 << 120
        and 0 <= shift.lost_to_mentoring <= at * (1 << 32)
        and 0 <= shift.recruit_output <= at * (1 << 32)
    }

    if recruit.stage is not :supervised(_) | :working_alone { continue }

    crew = plan.crews[recruit.crew]
    if not crew.works_on(today) { continue }

    skill = plan.skill_of(recruit.crew)
    work = days_work(recruit, skill, worked: true)
    edit shift = shifts[crew.shift]
    shift.recruit_output += work.output
    if recruit.stage is :supervised(mentor) {
      shift.trainees += 1
      shift.lost_to_mentoring += skill.mentoring_cost
      if not busy.has(mentor) {
        busy.add(mentor)
        shift.busy_mentors += 1
      }
    } else if work.is_capable {
      shift.capable += 1
    } else {
      shift.learning += 1
    }
  }
}

inline fn ShiftReport.work_out_net_output(edit self) {
  @net_output = @baseline_output - @lost_to_mentoring + @recruit_output
}

// A recruit's day on the floor. They're capable if they work alone, at the capable rate or better.
pub data Work { output: Units, is_capable: Bool }

// Returns what a recruit did today, or on a day off, what they would have done.
pub fn days_work(recruit: Recruit, skill: Skill, worked: Bool) -> Work {
  proved require if worked { recruit.supervised_shifts + recruit.solo_shifts >= 1 }

  // If they worked, today's shift is already in their record.
  earlier_shifts = recruit.supervised_shifts + recruit.solo_shifts - Int(worked)
  output = skill.learning_curve[min(earlier_shifts, skill.learning_curve.size - 1)]
  Work { output, is_capable: recruit.stage is :working_alone and output >= skill.capable_rate }
}

// Their crew and any mentor are the plan's, and if they worked today, they've been credited with
// it.
pub spec fn can_be_on_the_floor(recruit: Recruit, plan: CheckedPlan, today: Day) -> Bool {
  recruit.crew < plan.crews.size
    and has_suitable_mentor(recruit, plan)
    and if their_crew_works(recruit, plan, today)
        and recruit.stage is :supervised(_) | :working_alone {
          recruit.supervised_shifts + recruit.solo_shifts >= 1
        }
}

// The figures are right for the experienced workers and for `recruits`, and their sum fits.
spec fn has_tallied(
  shifts: [ShiftReport],
  recruits: [Recruit],
  plan: CheckedPlan,
  today: Day,
) -> Bool {
  shifts.size == plan.shifts.size
    and (every number, shift in shifts { tallies(shift, number, recruits, plan, today) })
    and shifts.sum(gross_less_cost) == total_output(recruits, plan, today)
    and shifts.sum(gross_less_cost) <= (1 << 120) + recruits.size * (1 << 32)
}

spec fn gross_less_cost(shift: ShiftReport) -> Int {
  shift.baseline_output - shift.lost_to_mentoring + shift.recruit_output
}
