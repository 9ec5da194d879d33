// Invents the people behind the planner's applicant counts.

import random
import ./plan { CheckedPlan, Plan }
import ./recruit { Day, Recruit }
import ./rules {
  applicants_to, class_limits_survive, fits_the_odds, is_new, is_ready_for_booking,
  join_their_crews,
}

// Some of a day's applicants.
pub data Applicants {
  // The crew that they apply to, as a position in the plan's `crews`.
  crew: Size,
  // How many apply. If a crew is listed more than once, its counts add up.
  count: u32,
}

// Adds the day's applicants to `recruits`, in the order that they walk in.
pub fn admit(edit recruits: List<Recruit>, plan: CheckedPlan, arrivals: [Applicants], today: Day) {
  require every applicants in arrivals { applicants.crew < plan.crews.size }
  proved require is_ready_for_booking(recruits, plan, today)
  claim recruits.size == (old recruits).size + arrivals.sum(applicants => applicants.count)
  claim every at, before in old recruits { recruits[at] == before }
  claim every at in (old recruits).size..recruits.size {
    is_new(recruits[at], today)
      and recruits[at].stage is :waiting(:screening)
      and recruits[at].since == today
      and recruits[at].crew < plan.crews.size
      and fits_the_odds(recruits[at], plan)
  }

  claim join_their_crews(recruits[(old recruits).size..], arrivals)
  claim is_ready_for_booking(recruits, plan, today)

  crews = line_up(plan, arrivals, today)
  for at, crew in crews {
    invariant every wanted: Size {
      recruits[(old recruits).size..].count(each => each.crew == wanted)
        == crews[..at].count_of(wanted)
    }

    recruits.push(invent(plan, recruits.size, crew, today))
  }

  proof class_limits_survive(old recruits, recruits, plan)
}

// Returns each applicant's crew.
fn line_up(plan: Plan, arrivals: [Applicants], today: Day) -> List<Size> {
  require every applicants in arrivals { applicants.crew < plan.crews.size }
  claim result.size == arrivals.sum(applicants => applicants.count)
  claim every crew in result { crew < plan.crews.size }
  claim every crew: Size { result.count_of(crew) == applicants_to(crew, arrivals) }

  var crews = in_crew_order(arrivals)

  // Without this, the crew that's listed first would take every place during a surge. The streams
  // from 0 up belong to the applicants.
  var rng = random.stream(plan.seed, -today)
  rng.shuffle(edit crews)
  crews
}

// Returns each applicant's crew, lowest first, so that the shuffle always starts from one order.
fn in_crew_order(arrivals: [Applicants]) -> List<Size> {
  claim result.size == arrivals.sum(applicants => applicants.count)
  claim every crew: Size { result.count_of(crew) == applicants_to(crew, arrivals) }
  claim result.is_sorted()

  groups = arrivals.sorted_by(applicants => applicants.crew)
  proof permutation_sum(groups, arrivals, applicants => applicants.count)
  var crews = List<Size>()
  for at, applicants in groups {
    invariant every crew: Size { crews.count_of(crew) == applicants_to(crew, groups[..at]) }

    crews.grow_by(applicants.count, applicants.crew)
  }

  crews
}

// The order that people walk in depends on each crew's total, and not on how the list gives them.
pub proof fn only_totals_matter(plan: Plan, one: [Applicants], other: [Applicants], today: Day) {
  require every applicants in one { applicants.crew < plan.crews.size }
  require every applicants in other { applicants.crew < plan.crews.size }
  require every crew: Size { applicants_to(crew, one) == applicants_to(crew, other) }
  claim line_up(plan, one, today) == line_up(plan, other, today)

  permutation_sorted(in_crew_order(one), in_crew_order(other), (a, b) => a < b)
}

// Each applicant has their own stream, so two schedules are compared on the same people.
fn invent(plan: Plan, number: Size, crew: Size, today: Day) -> Recruit {
  var rng = random.stream(plan.seed, number)
  passes_screening = rng.below(100) < plan.pass_percent
  patience = u32(rng.between(plan.patience.min_days, plan.patience.max_days))
  Recruit {
    crew,
    applied_on: today,
    patience,
    passes_screening,
    stage: :waiting(:screening),
    since: today,
  }
}
