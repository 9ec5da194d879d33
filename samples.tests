// Small plans for the tests to vary.

import ./plan { Crew, Patience, Plan, Skill }
import ./week { Weekdays }

pub const monday_to_friday: Weekdays = [true, true, true, true, true, false, false]
pub const wednesday_to_sunday: Weekdays = [false, false, true, true, true, true, true]

pub fn exactly(days: u32) -> Patience { Patience { min_days: days, max_days: days } }

pub fn picking() -> Skill {
  Skill {
    name: "picking",
    class_size: 3,
    class_days: 2,
    supervised_shifts: 2,
    trainee_limit: 2,
    mentoring_cost: 30,
    experienced_rate: 100,
    capable_rate: 80,
    learning_curve: [10, 20, 60, 80, 90],
  }
}

// One crew of four pickers, of whom one is a mentor. Everyone passes, and is very patient.
pub fn small_plan() -> Plan {
  Plan {
    shifts: ["day", "night"],
    skills: [picking(), Skill { ..picking(), name: "packing" }],
    crews: [Crew { shift: 0, skill: 0, experienced: 4, mentors: 1 }],
    screenings_per_day: 10,
    pass_percent: 100,
    trainers: 1,
    patience: exactly(99),
    seed: 1,
  }
}

// That crew alone, in a warehouse that closes at weekends.
pub fn weekday_plan(patience: u32 = 10) -> Plan {
  Plan {
    ..small_plan(),
    shifts: ["day"],
    skills: [picking()],
    crews: [Crew { ..small_plan().crews[0], working_days: monday_to_friday }],
    screening_days: monday_to_friday,
    teaching_days: monday_to_friday,
    patience: exactly(patience),
  }
}
