//! Plans the hiring for an invented warehouse's peak season.
use stet_onboarding::{Crew, Patience, Plan, Skill};

const EARLY: usize = 0;
const LATE: usize = 1;
const NIGHT: usize = 2;

const PICKING: usize = 0;
const PACKING: usize = 1;
const FORKLIFT: usize = 2;

/// A learning curve that starts at `first`, and closes a tenth of the gap to `best` each shift.
fn learning_curve(first: u32, best: u32) -> Vec<u32> {
    let next = |&rate: &u32| (rate < best).then(|| rate + (best - rate).div_ceil(10));
    std::iter::successors(Some(first), next).collect()
}

/// A warehouse with 900 experienced workers, of whom one in five can mentor.
pub fn warehouse_plan() -> Plan {
    let crew =
        |shift, skill, experienced| Crew { shift, skill, experienced, mentors: experienced / 5 };
    Plan {
        shifts: vec!["early".into(), "late".into(), "night".into()],
        skills: vec![
            Skill {
                name: "picking".into(),
                class_size: 20,
                class_days: 3,
                supervised_shifts: 8,
                trainee_limit: 2,
                mentoring_cost: 280,
                experienced_rate: 600,
                capable_rate: 480,
                learning_curve: learning_curve(30, 600),
            },
            Skill {
                name: "packing".into(),
                class_size: 20,
                class_days: 2,
                supervised_shifts: 6,
                trainee_limit: 2,
                mentoring_cost: 180,
                experienced_rate: 400,
                capable_rate: 320,
                learning_curve: learning_curve(20, 400),
            },
            Skill {
                name: "forklift".into(),
                class_size: 8,
                class_days: 5,
                supervised_shifts: 12,
                trainee_limit: 1,
                mentoring_cost: 450,
                experienced_rate: 500,
                capable_rate: 400,
                learning_curve: learning_curve(0, 500),
            },
        ],
        crews: vec![
            crew(EARLY, PICKING, 200),
            crew(EARLY, PACKING, 120),
            crew(EARLY, FORKLIFT, 40),
            crew(LATE, PICKING, 200),
            crew(LATE, PACKING, 120),
            crew(LATE, FORKLIFT, 40),
            crew(NIGHT, PICKING, 100),
            crew(NIGHT, PACKING, 60),
            crew(NIGHT, FORKLIFT, 20),
        ],
        screenings_per_day: 120,
        pass_percent: 80,
        trainers: 6,
        patience: Patience { min_days: 4, max_days: 14 },
        seed: 2027,
    }
}
