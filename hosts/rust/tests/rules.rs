//! Audits the built library from outside, by what its daily rosters show.
use planner::{capable_recruits, rota_plan, warehouse_plan, Campaign};
use planner::{ALL_AT_ONCE, PEAK_DAY, RUSHED, STEADY};
use std::collections::HashMap;
use stet_onboarding::{stet, BadMove};
use stet_onboarding::{DayReport, Pipeline, Plan, Reason, Recruit, Stage, Step, Warehouse};

fn audit(plan: &Plan, campaign: Campaign) {
    audit_with(plan, campaign, |_, _| {});
}

fn audit_with(plan: &Plan, campaign: Campaign, mut between_days: impl FnMut(&mut Warehouse, i64)) {
    let mut warehouse = Warehouse::new(plan).unwrap();
    let mut applied = 0;
    // The audit keeps its own count, and doesn't rely on the one in the roster.
    let mut days_with_mentor = Vec::new();
    let (mut delay, mut closed_delay) = ([0; 3], [0; 3]);
    for (day, weekday) in (1..=PEAK_DAY).zip((0..7).cycle()) {
        let arrivals = campaign.arrivals(plan, day);
        applied += arrivals.iter().map(|applicants| applicants.count as usize).sum::<usize>();
        let report = warehouse.run_day(&arrivals).unwrap();
        let people = &report.pipeline;
        let roster = warehouse.roster().unwrap();

        let waiting =
            people.waiting_for_screening + people.waiting_for_class + people.waiting_for_mentor;
        let placed = people.in_screening + people.in_class + people.supervised;
        let left = people.failed_screening + people.gave_up;
        assert_eq!(waiting + placed + people.working_alone + left, applied);
        assert_eq!(roster.len(), applied);
        assert!(people.in_screening <= plan.screenings_per_day as usize);
        assert!(people.in_screening == 0 || plan.screening_days[weekday]);

        days_with_mentor.resize(applied, 0);
        audit_roster(plan, weekday, &roster, &mut days_with_mentor);
        audit_delay(plan, weekday, &roster, &report, &mut delay, &mut closed_delay);
        audit_floor(plan, weekday, &roster, &report);
        audit_headcounts(&report);
        between_days(&mut warehouse, report.day);
    }
}

fn audit_roster(plan: &Plan, weekday: usize, roster: &[Recruit], days_with_mentor: &mut [u32]) {
    let mut trainees = HashMap::new();
    let mut classes = HashMap::new();
    for (recruit, days) in roster.iter().zip(days_with_mentor) {
        let crew = &plan.crews[recruit.crew];
        let skill = &plan.skills[crew.skill];
        match &recruit.stage {
            Stage::InClass { trainer } => {
                let class = (crew.skill, recruit.since);
                let (taught, students) = classes.entry(trainer).or_insert((class, 0));
                *students += 1;
                assert!(*taught == class && *students <= skill.class_size);
                assert!(*trainer < plan.trainers as usize);
            }
            Stage::Supervised(mentor) => {
                assert_eq!(mentor.crew, recruit.crew);
                assert!(mentor.number < crew.mentors as usize);
                let count = trainees.entry((mentor.crew, mentor.number)).or_insert(0);
                *count += 1;
                assert!(*count <= skill.trainee_limit);
                *days += u32::from(crew.working_days[weekday]);
            }
            Stage::WorkingAlone => assert_eq!(*days, skill.supervised_shifts),
            Stage::Left(Reason::FailedScreening) => assert!(!recruit.passes_screening),
            Stage::Left(Reason::GaveUp(step)) => {
                assert!(recruit.since - recruit.applied_on >= recruit.patience.into());
                assert!(*step == Step::Screening || recruit.passes_screening);
            }
            Stage::Waiting(_) | Stage::InScreening => {}
        }
    }
}

fn audit_delay(
    plan: &Plan,
    weekday: usize,
    roster: &[Recruit],
    report: &DayReport,
    delay: &mut [usize; 3],
    closed_delay: &mut [usize; 3],
) {
    for recruit in roster {
        let step = match &recruit.stage {
            Stage::Waiting(step) => step,
            Stage::Left(Reason::GaveUp(step)) if recruit.since == report.day => step,
            _ => continue,
        };
        let (at, open_days) = match step {
            Step::Screening => (0, plan.screening_days),
            Step::Class => (1, plan.teaching_days),
            Step::Mentoring => (2, plan.crews[recruit.crew].working_days),
        };
        delay[at] += 1;
        closed_delay[at] += usize::from(!open_days[weekday]);
    }
    assert_eq!([report.delay.screening, report.delay.class, report.delay.mentoring], *delay);
    let closed = report.closed_delay;
    assert_eq!([closed.screening, closed.class, closed.mentoring], *closed_delay);
}

fn audit_floor(plan: &Plan, weekday: usize, roster: &[Recruit], report: &DayReport) {
    // Those at work, by shift and then by skill.
    let mut capable = vec![vec![0; plan.skills.len()]; plan.shifts.len()];
    let mut output = 0;
    for crew in plan.crews.iter().filter(|crew| crew.working_days[weekday]) {
        capable[crew.shift][crew.skill] += i128::from(crew.experienced);
        output += i128::from(crew.experienced * plan.skills[crew.skill].experienced_rate);
    }

    let mut recruits = 0;
    for recruit in roster {
        let crew = &plan.crews[recruit.crew];
        let skill = &plan.skills[crew.skill];
        let shifts = recruit.supervised_shifts + recruit.solo_shifts;
        if !crew.working_days[weekday] {
            let would_make = *skill.learning_curve.iter().take(shifts + 1).last().unwrap();
            let is_alone = recruit.stage == Stage::WorkingAlone;
            recruits += usize::from(is_alone && would_make >= skill.capable_rate);
            continue;
        }

        let Some(&made) = skill.learning_curve.iter().take(shifts).last() else { continue };
        output += i128::from(made);
        if matches!(recruit.stage, Stage::Supervised(_)) {
            output -= i128::from(skill.mentoring_cost);
        } else if made >= skill.capable_rate {
            capable[crew.shift][crew.skill] += 1;
            recruits += 1;
        }
    }
    assert_eq!(report.net_output, output);
    let by_shift: Vec<i128> = capable.iter().map(|skills| skills.iter().sum()).collect();
    assert_eq!(report.shifts.iter().map(|shift| shift.capable).collect::<Vec<_>>(), by_shift);
    assert_eq!(capable_recruits(report), recruits);

    assert_eq!(report.needs.len(), plan.needs.len());
    for (need, met) in plan.needs.iter().zip(&report.needs) {
        assert_eq!(met.capable, capable[need.shift][need.skill]);
        let missing = i128::from(need.wanted[weekday]) - met.capable;
        assert_eq!(i128::from(met.shortfall), missing.max(0));
    }
}

fn audit_headcounts(report: &DayReport) {
    let headcounts: [fn(&Pipeline) -> usize; 9] = [
        |people| people.waiting_for_screening,
        |people| people.in_screening,
        |people| people.waiting_for_class,
        |people| people.in_class,
        |people| people.waiting_for_mentor,
        |people| people.supervised,
        |people| people.working_alone,
        |people| people.failed_screening,
        |people| people.gave_up,
    ];
    for count in headcounts {
        let in_crews: usize = report.crews.iter().map(|crew| count(&crew.pipeline)).sum();
        assert_eq!(in_crews, count(&report.pipeline));
    }
}

#[test]
fn the_rules_hold_on_every_day_of_each_campaign() {
    for campaign in [ALL_AT_ONCE, RUSHED, STEADY] {
        audit(&warehouse_plan(), campaign);
        audit(&rota_plan(), campaign);
    }
}

#[test]
fn they_hold_when_recruits_are_moved_every_day() {
    let plan = rota_plan();
    let (mut asked, mut trainees_moved, mut trainees_refused) = (0, 0, 0);
    let (mut finished_moved, mut made_way) = (0, 0);
    audit_with(&plan, RUSHED, |warehouse, day| {
        let go_solo = |recruit: &mut Recruit| {
            (recruit.stage, recruit.since) = (Stage::WorkingAlone, day + 1);
        };
        for _ in 0..60 {
            asked += 1;
            let mut expected = warehouse.roster().unwrap();
            let (who, crew) = (asked * 37 % expected.len(), asked % 19);
            let outcome = warehouse.move_recruit(who, crew);
            let roster = warehouse.roster().unwrap();
            match outcome {
                Ok(()) if expected[who].crew != crew => {
                    expected[who].crew = crew;
                    let skill = &plan.skills[plan.crews[crew].skill];
                    let is_finished = |recruit: &Recruit| {
                        matches!(recruit.stage, Stage::Supervised(_))
                            && recruit.supervised_shifts == skill.supervised_shifts as usize
                    };
                    if is_finished(&expected[who]) {
                        go_solo(&mut expected[who]);
                        finished_moved += 1;
                    } else if let (Stage::Supervised(mentor), Stage::Supervised(now)) =
                        (&mut expected[who].stage, &roster[who].stage)
                    {
                        (mentor.crew, mentor.number) = (crew, now.number);
                        trainees_moved += 1;

                        let shares_mentor = |other: &Recruit| other.stage == roster[who].stage;
                        let trainees = expected.iter().filter(|other| shares_mentor(other)).count();
                        if trainees > skill.trainee_limit as usize {
                            let mut others = expected.iter_mut();
                            go_solo(
                                others.find(|it| shares_mentor(it) && is_finished(it)).unwrap(),
                            );
                            made_way += 1;
                        }
                    }
                }
                Err(stet::Error::Failed(BadMove::NoMentorWithRoom { .. })) => trainees_refused += 1,
                Ok(()) | Err(stet::Error::Failed(_)) => {}
                Err(error) => panic!("{error}"),
            }
            assert_eq!(roster, expected);
        }
    });
    let counts = [trainees_moved, trainees_refused, finished_moved, made_way];
    assert!(!counts.contains(&0), "{counts:?}");
}

#[test]
fn the_rules_hold_in_a_warehouse_a_hundred_times_the_size() {
    audit_at_a_hundred_times(warehouse_plan());
}

#[test]
fn they_hold_there_with_rotas_too() {
    audit_at_a_hundred_times(rota_plan());
}

fn audit_at_a_hundred_times(mut plan: Plan) {
    plan.screenings_per_day *= 100;
    plan.trainers *= 100;
    for crew in &mut plan.crews {
        crew.experienced *= 100;
        crew.mentors *= 100;
    }
    for need in &mut plan.needs {
        need.wanted = need.wanted.map(|people| people * 100);
    }
    audit(&plan, Campaign { applicants: 80_000, days: 3 });
}
