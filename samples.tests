// Small plans for the tests to vary.

import ./plan { Crew, Patience, Plan, Skill }
import ./week { Weekdays }

pub const monday_to_friday: Weekdays = [true, true, true, true, true, false, false]
pub const wednesday_to_sunday: Weekdays = [false, false, true, true, true, true, true]

pub fn picking() -> Skill {
  Skill {
    name: "picking",
    class_size: 3,
    class_days: 2,
    supervised_shifts: 2,
    trainee_limit: 2,
    mentoring_cost: 30,
    experienced_rate: 100,
    capable_rate: 80,
    learning_curve: [10, 20, 60, 80, 90],
  }
}

// One crew of four pickers, of whom one is a mentor. Everyone passes, and is very patient.
pub fn small_plan() -> Plan {
  Plan {
    shifts: ["day", "night"],
    skills: [picking(), Skill { ..picking(), name: "packing" }],
    crews: [Crew { shift: 0, skill: 0, experienced: 4, mentors: 1 }],
    screenings_per_day: 10,
    pass_percent: 100,
    trainers: 1,
    patience: Patience { min_days: 99, max_days: 99 },
    seed: 1,
  }
}
