//! Audits the built library from outside, by what its daily rosters show.
use planner::{capable_recruits, warehouse_plan, Campaign, ALL_AT_ONCE, PEAK_DAY, RUSHED, STEADY};
use std::collections::HashMap;
use stet_onboarding::{DayReport, Plan, Reason, Recruit, Stage, Step, Warehouse};

fn audit(plan: &Plan, campaign: Campaign) {
    let mut warehouse = Warehouse::new(plan).unwrap();
    let mut applied = 0;
    // The audit keeps its own count, and doesn't rely on the one in the roster.
    let mut days_with_mentor = Vec::new();
    let mut delay = [0; 3];
    for day in 1..=PEAK_DAY {
        let arrivals = campaign.arrivals(plan, day);
        applied += arrivals.iter().map(|applicants| applicants.count as usize).sum::<usize>();
        let report = warehouse.run_day(&arrivals).unwrap();
        let people = &report.pipeline;
        let roster = warehouse.roster().unwrap();

        let waiting =
            people.waiting_for_screening + people.waiting_for_class + people.waiting_for_mentor;
        let placed = people.in_screening + people.in_class + people.supervised;
        let left = people.failed_screening + people.gave_up;
        assert_eq!(waiting + placed + people.working_alone + left, applied);
        assert_eq!(roster.len(), applied);
        assert!(people.in_screening <= plan.screenings_per_day as usize);

        days_with_mentor.resize(applied, 0);
        audit_roster(plan, &roster, &mut days_with_mentor);
        audit_delay(&roster, &report, &mut delay);
        audit_floor(plan, &roster, &report);
    }
}

fn audit_roster(plan: &Plan, roster: &[Recruit], days_with_mentor: &mut [u32]) {
    let mut trainees = HashMap::new();
    let mut classes = HashMap::new();
    for (recruit, days) in roster.iter().zip(days_with_mentor) {
        let crew = &plan.crews[recruit.crew];
        let skill = &plan.skills[crew.skill];
        match &recruit.stage {
            Stage::InClass { trainer } => {
                let class = (crew.skill, recruit.since);
                let (taught, students) = classes.entry(trainer).or_insert((class, 0));
                *students += 1;
                assert!(*taught == class && *students <= skill.class_size);
                assert!(*trainer < plan.trainers as usize);
            }
            Stage::Supervised(mentor) => {
                let own = &plan.crews[mentor.crew];
                assert_eq!((own.shift, own.skill), (crew.shift, crew.skill));
                assert!(mentor.number < own.mentors as usize);
                let count = trainees.entry((mentor.crew, mentor.number)).or_insert(0);
                *count += 1;
                assert!(*count <= skill.trainee_limit);
                *days += 1;
            }
            Stage::WorkingAlone => assert_eq!(*days, skill.supervised_shifts),
            Stage::Left(Reason::FailedScreening) => assert!(!recruit.passes_screening),
            Stage::Left(Reason::GaveUp(step)) => {
                assert!(recruit.since - recruit.applied_on >= recruit.patience.into());
                assert!(*step == Step::Screening || recruit.passes_screening);
            }
            Stage::Waiting(_) | Stage::InScreening => {}
        }
    }
}

fn audit_delay(roster: &[Recruit], report: &DayReport, delay: &mut [usize; 3]) {
    for recruit in roster {
        let step = match &recruit.stage {
            Stage::Waiting(step) => step,
            Stage::Left(Reason::GaveUp(step)) if recruit.since == report.day => step,
            _ => continue,
        };
        delay[match step {
            Step::Screening => 0,
            Step::Class => 1,
            Step::Mentoring => 2,
        }] += 1;
    }
    assert_eq!([report.delay.screening, report.delay.class, report.delay.mentoring], *delay);
}

fn audit_floor(plan: &Plan, roster: &[Recruit], report: &DayReport) {
    let mut capable = vec![0; plan.shifts.len()];
    let mut output = 0;
    for crew in &plan.crews {
        capable[crew.shift] += i128::from(crew.experienced);
        output += i128::from(crew.experienced * plan.skills[crew.skill].experienced_rate);
    }

    let experienced: i128 = capable.iter().sum();
    for recruit in roster {
        let crew = &plan.crews[recruit.crew];
        let skill = &plan.skills[crew.skill];
        let shifts = recruit.supervised_shifts + recruit.solo_shifts;
        let Some(&made) = skill.learning_curve.iter().take(shifts).last() else { continue };
        output += i128::from(made);
        if matches!(recruit.stage, Stage::Supervised(_)) {
            output -= i128::from(skill.mentoring_cost);
        } else if made >= skill.capable_rate {
            capable[crew.shift] += 1;
        }
    }
    assert_eq!(report.net_output, output);
    assert_eq!(report.shifts.iter().map(|shift| shift.capable).collect::<Vec<_>>(), capable);
    assert_eq!(capable_recruits(report) as i128, capable.iter().sum::<i128>() - experienced);
}

#[test]
fn the_rules_hold_on_every_day_of_each_campaign() {
    for campaign in [ALL_AT_ONCE, RUSHED, STEADY] {
        audit(&warehouse_plan(), campaign);
    }
}

#[test]
fn the_rules_hold_in_a_warehouse_a_hundred_times_the_size() {
    let mut plan = warehouse_plan();
    plan.screenings_per_day *= 100;
    plan.trainers *= 100;
    for crew in &mut plan.crews {
        crew.experienced *= 100;
        crew.mentors *= 100;
    }
    audit(&plan, Campaign { applicants: 80_000, days: 3 });
}
