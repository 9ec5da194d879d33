// Invents the people behind the planner's applicant counts.

import random
import ./plan { Plan }
import ./recruit { Day, Recruit }

// Some of a day's applicants.
pub data Applicants {
  // The crew that they apply to, as a position in the plan's `crews`.
  crew: Size,
  count: u32,
}

// Adds the day's applicants to `recruits`, in the order that they walk in.
pub fn admit(edit recruits: List<Recruit>, plan: Plan, arrivals: [Applicants], today: Day) {
  var crews = List<Size>()
  for applicants in arrivals { crews.grow_by(applicants.count, applicants.crew) }

  // Without this, the crew that's listed first would take every place during a surge. The streams
  // from 0 up belong to the applicants.
  var rng = random.stream(plan.seed, -today)
  rng.shuffle(edit crews)

  for crew in crews { recruits.push(invent(plan, recruits.size, crew, today)) }
}

// Each applicant has their own stream, so two schedules are compared on the same people.
fn invent(plan: Plan, number: Size, crew: Size, today: Day) -> Recruit {
  var rng = random.stream(plan.seed, number)
  passes_screening = rng.below(100) < plan.pass_percent
  patience = u32(rng.between(plan.patience.min_days, plan.patience.max_days))
  Recruit {
    crew,
    applied_on: today,
    patience,
    passes_screening,
    stage: :waiting(:screening),
    since: today,
  }
}
