//! Plans the hiring for an invented warehouse's peak season.
use std::error::Error;
use stet_onboarding::{Applicants, Crew, DayReport, Need, Patience, Plan, Skill, Warehouse};

/// How many more capable people the warehouse needs.
pub const TARGET: usize = 600;
/// The day by which it needs them.
pub const PEAK_DAY: u32 = 90;
/// The first of the seven days that end on `PEAK_DAY`.
pub const PEAK_WEEK_START: u32 = PEAK_DAY - 6;
/// The day of the week that `PEAK_DAY` falls on. Day 1 is a Monday.
pub const PEAK_WEEKDAY: &str = WEEKDAYS[(PEAK_DAY as usize - 1) % 7];

const WEEKDAYS: [&str; 7] =
    ["Monday", "Tuesday", "Wednesday", "Thursday", "Friday", "Saturday", "Sunday"];

const EARLY: usize = 0;
const LATE: usize = 1;
const NIGHT: usize = 2;

const PICKING: usize = 0;
const PACKING: usize = 1;
const FORKLIFT: usize = 2;

const EVERY_DAY: [bool; 7] = [true; 7];
const MONDAY_TO_FRIDAY: [bool; 7] = [true, true, true, true, true, false, false];
const WEDNESDAY_TO_SUNDAY: [bool; 7] = [false, false, true, true, true, true, true];

/// A learning curve that starts at `first`, and closes a tenth of the gap to `best` each shift.
fn learning_curve(first: u32, best: u32) -> Vec<u32> {
    let next = |&rate: &u32| (rate < best).then(|| rate + (best - rate).div_ceil(10));
    std::iter::successors(Some(first), next).collect()
}

/// A warehouse with 900 experienced workers, of whom one in five can mentor.
pub fn warehouse_plan() -> Plan {
    let crew = |shift, skill, experienced| Crew {
        shift,
        skill,
        experienced,
        mentors: experienced / 5,
        working_days: EVERY_DAY,
    };
    Plan {
        shifts: vec!["early".into(), "late".into(), "night".into()],
        skills: vec![
            Skill {
                name: "picking".into(),
                class_size: 20,
                class_days: 3,
                supervised_shifts: 8,
                trainee_limit: 2,
                mentoring_cost: 280,
                experienced_rate: 600,
                capable_rate: 480,
                learning_curve: learning_curve(30, 600),
            },
            Skill {
                name: "packing".into(),
                class_size: 20,
                class_days: 2,
                supervised_shifts: 6,
                trainee_limit: 2,
                mentoring_cost: 180,
                experienced_rate: 400,
                capable_rate: 320,
                learning_curve: learning_curve(20, 400),
            },
            Skill {
                name: "forklift".into(),
                class_size: 8,
                class_days: 5,
                supervised_shifts: 12,
                trainee_limit: 1,
                mentoring_cost: 450,
                experienced_rate: 500,
                capable_rate: 400,
                learning_curve: learning_curve(0, 500),
            },
        ],
        crews: vec![
            crew(EARLY, PICKING, 200),
            crew(EARLY, PACKING, 120),
            crew(EARLY, FORKLIFT, 40),
            crew(LATE, PICKING, 200),
            crew(LATE, PACKING, 120),
            crew(LATE, FORKLIFT, 40),
            crew(NIGHT, PICKING, 100),
            crew(NIGHT, PACKING, 60),
            crew(NIGHT, FORKLIFT, 20),
        ],
        needs: vec![],
        screenings_per_day: 120,
        screening_days: EVERY_DAY,
        pass_percent: 80,
        trainers: 6,
        teaching_days: EVERY_DAY,
        patience: Patience { min_days: 4, max_days: 14 },
        seed: 2027,
    }
}

/// The same warehouse on five-day weeks, with each crew split in two so that every day is covered.
pub fn rota_plan() -> Plan {
    let plan = warehouse_plan();
    let halves = |crew: &Crew| {
        [MONDAY_TO_FRIDAY, WEDNESDAY_TO_SUNDAY].map(|working_days| Crew {
            experienced: crew.experienced / 2,
            mentors: crew.mentors / 2,
            working_days,
            ..*crew
        })
    };
    let need = |crew: &Crew| Need {
        shift: crew.shift,
        skill: crew.skill,
        wanted: [crew.experienced * 4 / 5; 7],
    };
    Plan {
        crews: plan.crews.iter().flat_map(halves).collect(),
        needs: plan.crews.iter().map(need).collect(),
        screening_days: MONDAY_TO_FRIDAY,
        teaching_days: MONDAY_TO_FRIDAY,
        ..plan
    }
}

/// A hiring campaign, whose applicants arrive evenly over its first `days`.
#[derive(Clone, Copy, Debug)]
pub struct Campaign {
    pub applicants: u32,
    pub days: u32,
}

/// The campaigns that the planner compares unless it's given one.
pub const ALL_AT_ONCE: Campaign = Campaign { applicants: 800, days: 1 };
pub const RUSHED: Campaign = Campaign { applicants: 800, days: 10 };
pub const STEADY: Campaign = Campaign { applicants: 800, days: 40 };

impl Campaign {
    /// Returns who applies on `day`. Crews get applicants in proportion to their size.
    pub fn arrivals(self, plan: &Plan, day: u32) -> Vec<Applicants> {
        // The day's total comes first. Crews that were paced apart would round up on the same days.
        let totals = self.crew_totals(plan);
        let by_day = |day: u32| {
            deal(share(self.applicants.into(), day.into(), self.days.into()), &totals).into_iter()
        };
        let counts = by_day(day).zip(by_day(day - 1)).map(|(now, before)| (now - before) as u32);
        counts.enumerate().map(|(crew, count)| Applicants { crew, count }).collect()
    }

    /// Returns how many apply to each crew over the whole campaign.
    fn crew_totals(self, plan: &Plan) -> Vec<u64> {
        // Rounding running totals, and not each share, means that nobody is rounded away.
        let staff = plan.crews.iter().map(|crew| u64::from(crew.experienced)).sum();
        let mut staff_so_far = 0;
        let mut totals = Vec::new();
        for crew in &plan.crews {
            let before = share(self.applicants.into(), staff_so_far, staff);
            staff_so_far += u64::from(crew.experienced);
            totals.push(share(self.applicants.into(), staff_so_far, staff) - before);
        }
        totals
    }
}

fn share(total: u64, part: u64, whole: u64) -> u64 {
    total * part.min(whole) / whole
}

/// Splits the first `people` of a campaign among the crews, in proportion to the crews' `totals`.
/// Each crew takes its part of whoever is left, so more people never means fewer for any crew.
fn deal(mut people: u64, totals: &[u64]) -> Vec<u64> {
    let mut rest: u64 = totals.iter().sum();
    let mut counts = Vec::new();
    for &total in totals {
        let count = if total == 0 { 0 } else { (people * total + rest / 2) / rest };
        counts.push(count);
        people -= count;
        rest -= total;
    }
    counts
}

/// The reports from day 1 to the peak.
pub struct Season {
    pub days: Vec<DayReport>,
}

impl Season {
    pub fn run(plan: &Plan, campaign: Campaign) -> Result<Season, Box<dyn Error>> {
        let mut warehouse = Warehouse::new(plan)?;
        let days = (1..=PEAK_DAY).map(|day| warehouse.run_day(&campaign.arrivals(plan, day)));
        Ok(Season { days: days.collect::<Result<_, _>>()? })
    }

    pub fn peak(&self) -> &DayReport {
        self.days.last().expect("a season has days")
    }

    /// Goes by percent, since the day with the least output may just have the fewest crews at work.
    pub fn worst_day(&self) -> &DayReport {
        let worst = self.days.iter().min_by(|a, b| output_change(a).total_cmp(&output_change(b)));
        worst.expect("a season has days")
    }

    /// Returns a need's largest shortfall from `PEAK_WEEK_START` on.
    pub fn peak_shortfall(&self, need: usize) -> u32 {
        let week = self.days.iter().filter(|day| day.day >= PEAK_WEEK_START.into());
        week.map(|day| day.needs[need].shortfall).max().expect("a season runs to the peak")
    }

    /// Returns the first day on which `TARGET` recruits were capable.
    pub fn target_day(&self) -> Option<i64> {
        self.days.iter().find(|day| capable_recruits(day) >= TARGET).map(|day| day.day)
    }
}

/// Counts those who have the day off too.
pub fn capable_recruits(day: &DayReport) -> usize {
    day.crews.iter().map(|crew| crew.capable_recruits).sum()
}

/// Returns how far a day's output is above what it would be with no hiring, in percent.
pub fn output_change(day: &DayReport) -> f64 {
    let baseline: i128 = day.shifts.iter().map(|shift| shift.baseline_output).sum();
    100.0 * (day.net_output - baseline) as f64 / baseline as f64
}

/// Has `cargo test` run README.md's example.
#[cfg(doctest)]
#[doc = include_str!("../../../README.md")]
struct Readme;
