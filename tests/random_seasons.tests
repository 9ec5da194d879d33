// Draws plans and applicants for the tests that run random seasons.

import random
import /applicants { Applicants }
import /plan { Crew, Need, Patience, Plan, Skill }
import /week { Weekdays }

fn draw(edit rng: random.Rng, low: Int, high: Int) -> u32 { u32(rng.between(low, high)) }

// How large a random season may be. Apart from `days`, each is the most that's drawn.
pub data Scale {
  days: Size,
  // Applicants in one group, of which a day has up to three.
  applicants: Int,
  screenings: Int,
  trainers: Int,
  class_size: Int,
  class_days: Int,
  mentors: Int,
  supervised_shifts: Int,
  curve_shifts: Int,
  patience: Int,
  // What a recruit makes in a shift.
  rate: Int,
}

// Everything is scarce, so that each step has a queue.
pub const cramped = Scale {
  days: 25,
  applicants: 5,
  screenings: 8,
  trainers: 4,
  class_size: 4,
  class_days: 3,
  mentors: 3,
  supervised_shifts: 4,
  curve_shifts: 7,
  patience: 4,
  rate: 9,
}

// A real season, with hundreds of people.
pub const full_size = Scale {
  days: 90,
  applicants: 12,
  screenings: 30,
  trainers: 8,
  class_size: 25,
  class_days: 10,
  mentors: 20,
  supervised_shifts: 15,
  curve_shifts: 60,
  patience: 14,
  rate: 600,
}

// A trickle of patient people, through stages that last for weeks.
pub const drawn_out = Scale {
  days: 400,
  applicants: 1,
  screenings: 2,
  trainers: 4,
  class_size: 10,
  class_days: 40,
  mentors: 4,
  supervised_shifts: 60,
  curve_shifts: 300,
  patience: 60,
  rate: 1_000_000_000,
}

fn random_skill(edit rng: random.Rng, scale: Scale) -> Skill {
  Skill {
    name: "",
    class_size: draw(edit rng, 1, scale.class_size),
    class_days: draw(edit rng, 1, scale.class_days),
    supervised_shifts: draw(edit rng, 0, scale.supervised_shifts),
    trainee_limit: draw(edit rng, 0, 3),
    mentoring_cost: draw(edit rng, 0, scale.rate / 3),
    experienced_rate: draw(edit rng, scale.rate, scale.rate * 4 / 3),
    capable_rate: draw(edit rng, 0, scale.rate),
    learning_curve: List.filled_by(rng.between(1, scale.curve_shifts), _ => {
      draw(edit rng, 0, scale.rate)
    }),
  }
}

pub fn random_plan(edit rng: random.Rng, scale: Scale) -> Plan {
  var crews = List<Crew>()
  for at in 0..6 {
    mentors = draw(edit rng, 0, scale.mentors)
    experienced = mentors + draw(edit rng, 0, 2)
    crews.push(Crew { shift: at / 2, skill: at % 2, experienced, mentors })
  }

  rng.shuffle(edit crews)
  crews.truncate(rng.between(1, 6))
  min_days = draw(edit rng, 0, scale.patience)
  Plan {
    shifts: ["early", "late", "night"],
    skills: [random_skill(edit rng, scale), random_skill(edit rng, scale)],
    crews,
    screenings_per_day: draw(edit rng, 0, scale.screenings),
    pass_percent: u8(rng.between(50, 100)),
    trainers: draw(edit rng, 0, scale.trainers),
    patience: Patience { min_days, max_days: min_days + draw(edit rng, 0, scale.patience * 3 / 2) },
    seed: rng.next(),
  }
}

// Most weeks have a few days off, and some have none or seven.
fn random_days(edit rng: random.Rng) -> Weekdays {
  odds = rng.between(2, 8)
  var days = [false; 7]
  for edit is_open in days { is_open = rng.below(8) < odds }
  days
}

pub fn add_rotas(edit plan: Plan, edit rng: random.Rng, scale: Scale) {
  plan.screening_days = random_days(edit rng)
  plan.teaching_days = random_days(edit rng)

  // Each crew becomes one or two, with different working days.
  for crew in replace(edit plan.crews, []) {
    var rotas = List<Weekdays>()
    wanted = rng.between(1, 2)
    while rotas.size < wanted {
      days = random_days(edit rng)
      if days.has(true) { rotas.push_unique(days) }
    }

    for working_days in rotas { plan.crews.push(Crew { ..crew, working_days }) }
  }

  for at in 0..6 {
    var need = Need { shift: at / 2, skill: at % 2, wanted: [0; 7] }
    for edit people in need.wanted { people = draw(edit rng, 0, 3 * scale.mentors) }
    plan.needs.push(need)
  }

  rng.shuffle(edit plan.needs)
  plan.needs.truncate(rng.between(0, 6))
}

pub fn random_arrivals(edit rng: random.Rng, plan: Plan, scale: Scale) -> List<Applicants> {
  List.filled_by(rng.below(4), _ => {
    Applicants { crew: rng.below(plan.crews.size), count: draw(edit rng, 0, scale.applicants) }
  })
}
