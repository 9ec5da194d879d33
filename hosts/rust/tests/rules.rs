//! Audits the built library from outside, by what its daily rosters show.
use planner::{capable_recruits, rota_plan, warehouse_plan, Campaign};
use planner::{ALL_AT_ONCE, PEAK_DAY, RUSHED, STEADY};
use std::collections::{HashMap, HashSet};
use stet_onboarding::{stet, BadMove};
use stet_onboarding::{DayReport, Pipeline, Plan, Reason, Recruit, Skill, Stage, Step, Warehouse};

fn audit(plan: &Plan, campaign: Campaign) {
    audit_with(plan, campaign, |_, _| {});
}

fn audit_with(plan: &Plan, campaign: Campaign, mut between_days: impl FnMut(&mut Warehouse, i64)) {
    let mut warehouse = Warehouse::new(plan).unwrap();
    let mut applied = 0;
    // The audit keeps its own count, and doesn't rely on the one in the roster.
    let mut days_with_mentor = Vec::new();
    let (mut delay, mut closed_delay) = ([0; 3], [0; 3]);
    for (day, weekday) in (1..=PEAK_DAY).zip((0..7).cycle()) {
        let arrivals = campaign.arrivals(plan, day);
        applied += arrivals.iter().map(|applicants| applicants.count as usize).sum::<usize>();
        let report = warehouse.run_day(&arrivals).unwrap();
        let people = &report.pipeline;
        let roster = warehouse.roster().unwrap();

        let waiting =
            people.waiting_for_screening + people.waiting_for_class + people.waiting_for_mentor;
        let placed = people.in_screening + people.in_class + people.supervised;
        let left = people.failed_screening + people.gave_up;
        assert_eq!(waiting + placed + people.working_alone + left, applied);
        assert_eq!(roster.len(), applied);
        assert!(people.in_screening <= plan.screenings_per_day as usize);
        assert!(people.in_screening == 0 || plan.screening_days[weekday]);

        days_with_mentor.resize(applied, 0);
        audit_roster(plan, weekday, &roster, &mut days_with_mentor);
        audit_delay(plan, weekday, &roster, &report, &mut delay, &mut closed_delay);
        audit_floor(plan, weekday, &roster, &report);
        audit_headcounts(&report);
        between_days(&mut warehouse, report.day);
    }
}

fn audit_roster(plan: &Plan, weekday: usize, roster: &[Recruit], days_with_mentor: &mut [u32]) {
    let mut trainees = HashMap::new();
    let mut classes = HashMap::new();
    for (recruit, days) in roster.iter().zip(days_with_mentor) {
        let crew = &plan.crews[recruit.crew];
        let skill = &plan.skills[crew.skill];
        match &recruit.stage {
            Stage::InClass { trainer } => {
                let class = (crew.skill, recruit.since);
                let (taught, students) = classes.entry(trainer).or_insert((class, 0));
                *students += 1;
                assert!(*taught == class && *students <= skill.class_size);
                assert!(*trainer < plan.trainers as usize);
            }
            Stage::Supervised(mentor) => {
                assert_eq!(mentor.crew, recruit.crew);
                assert!(mentor.number < crew.mentors as usize);
                let count = trainees.entry((mentor.crew, mentor.number)).or_insert(0);
                *count += 1;
                assert!(*count <= skill.trainee_limit);
                *days += u32::from(crew.working_days[weekday]);
            }
            Stage::WorkingAlone => assert_eq!(*days, skill.supervised_shifts),
            Stage::Left(Reason::FailedScreening) => assert!(!recruit.passes_screening),
            Stage::Left(Reason::GaveUp(step)) => {
                assert!(recruit.since - recruit.applied_on >= recruit.patience.into());
                assert!(*step == Step::Screening || recruit.passes_screening);
            }
            Stage::Waiting(_) | Stage::InScreening => {}
        }
    }
}

fn audit_delay(
    plan: &Plan,
    weekday: usize,
    roster: &[Recruit],
    report: &DayReport,
    delay: &mut [usize; 3],
    closed_delay: &mut [usize; 3],
) {
    for recruit in roster {
        let step = match &recruit.stage {
            Stage::Waiting(step) => step,
            Stage::Left(Reason::GaveUp(step)) if recruit.since == report.day => step,
            _ => continue,
        };
        let (at, open_days) = match step {
            Step::Screening => (0, plan.screening_days),
            Step::Class => (1, plan.teaching_days),
            Step::Mentoring => (2, plan.crews[recruit.crew].working_days),
        };
        delay[at] += 1;
        closed_delay[at] += usize::from(!open_days[weekday]);
    }
    assert_eq!([report.delay.screening, report.delay.class, report.delay.mentoring], *delay);
    let closed = report.closed_delay;
    assert_eq!([closed.screening, closed.class, closed.mentoring], *closed_delay);
}

fn audit_floor(plan: &Plan, weekday: usize, roster: &[Recruit], report: &DayReport) {
    // Those at work, by shift and then by skill.
    let mut capable = vec![vec![0; plan.skills.len()]; plan.shifts.len()];
    let mut output = 0;
    for crew in plan.crews.iter().filter(|crew| crew.working_days[weekday]) {
        capable[crew.shift][crew.skill] += i128::from(crew.experienced);
        output += i128::from(crew.experienced * plan.skills[crew.skill].experienced_rate);
    }

    let mut recruits = 0;
    for recruit in roster {
        let crew = &plan.crews[recruit.crew];
        let skill = &plan.skills[crew.skill];
        let shifts = recruit.supervised_shifts + recruit.solo_shifts;
        if !crew.working_days[weekday] {
            let would_make = *skill.learning_curve.iter().take(shifts + 1).last().unwrap();
            let is_alone = recruit.stage == Stage::WorkingAlone;
            recruits += usize::from(is_alone && would_make >= skill.capable_rate);
            continue;
        }

        let Some(&made) = skill.learning_curve.iter().take(shifts).last() else { continue };
        output += i128::from(made);
        if matches!(recruit.stage, Stage::Supervised(_)) {
            output -= i128::from(skill.mentoring_cost);
        } else if made >= skill.capable_rate {
            capable[crew.shift][crew.skill] += 1;
            recruits += 1;
        }
    }
    assert_eq!(report.net_output, output);
    let by_shift: Vec<i128> = capable.iter().map(|skills| skills.iter().sum()).collect();
    assert_eq!(report.shifts.iter().map(|shift| shift.capable).collect::<Vec<_>>(), by_shift);
    assert_eq!(capable_recruits(report), recruits);

    assert_eq!(report.needs.len(), plan.needs.len());
    for (need, met) in plan.needs.iter().zip(&report.needs) {
        assert_eq!(met.capable, capable[need.shift][need.skill]);
        let missing = i128::from(need.wanted[weekday]) - met.capable;
        assert_eq!(i128::from(met.shortfall), missing.max(0));
    }
}

fn audit_headcounts(report: &DayReport) {
    let headcounts: [fn(&Pipeline) -> usize; 9] = [
        |people| people.waiting_for_screening,
        |people| people.in_screening,
        |people| people.waiting_for_class,
        |people| people.in_class,
        |people| people.waiting_for_mentor,
        |people| people.supervised,
        |people| people.working_alone,
        |people| people.failed_screening,
        |people| people.gave_up,
    ];
    for count in headcounts {
        let in_crews: usize = report.crews.iter().map(|crew| count(&crew.pipeline)).sum();
        assert_eq!(in_crews, count(&report.pipeline));
    }
}

#[test]
fn the_rules_hold_on_every_day_of_each_campaign() {
    for campaign in [ALL_AT_ONCE, RUSHED, STEADY] {
        audit(&warehouse_plan(), campaign);
        audit(&rota_plan(), campaign);
    }
}

#[test]
fn they_hold_when_recruits_are_moved_every_day() {
    let plan = rota_plan();
    let mut asked = 0;
    let mut seen = HashSet::new();
    audit_with(&plan, RUSHED, |warehouse, day| {
        for _ in 0..60 {
            asked += 1;
            let who = asked * 37 % warehouse.roster().unwrap().len();
            seen.insert(audit_move(&plan, warehouse, who, asked % 19, day + 1));
        }
    });
    for kind in [Move::Trainee, Move::TraineeGivenWay, Move::FinishedTrainee, Move::NoRoom] {
        assert!(seen.contains(&kind), "no move was a {kind:?}");
    }
}

/// What came of asking for a move.
#[derive(Debug, PartialEq, Eq, Hash)]
enum Move {
    Trainee,
    /// A trainee was moved, and a finished one made way for them.
    TraineeGivenWay,
    FinishedTrainee,
    NoRoom,
    Other,
}

/// Asks for a move, and checks that the roster changes just as it should.
fn audit_move(
    plan: &Plan,
    warehouse: &mut Warehouse,
    who: usize,
    crew: usize,
    tomorrow: i64,
) -> Move {
    let mut expected = warehouse.roster().unwrap();
    let outcome = warehouse.move_recruit(who, crew);
    let roster = warehouse.roster().unwrap();
    let kind = match outcome {
        Ok(()) if expected[who].crew != crew => {
            expected[who].crew = crew;
            carry_on(plan, &mut expected, who, &roster[who].stage, tomorrow)
        }
        Err(stet::Error::Failed(BadMove::NoMentorWithRoom { .. })) => Move::NoRoom,
        Ok(()) | Err(stet::Error::Failed(_)) => Move::Other,
        Err(error) => panic!("{error}"),
    };
    assert_eq!(roster, expected);
    kind
}

/// Makes the changes to `roster` that have to follow when `who` changes crew. Only the number of a
/// new mentor is taken from `given`, the stage that the library gave them.
fn carry_on(plan: &Plan, roster: &mut [Recruit], who: usize, given: &Stage, tomorrow: i64) -> Move {
    let crew = roster[who].crew;
    let skill = &plan.skills[plan.crews[crew].skill];
    if is_finished(&roster[who], skill) {
        go_solo(&mut roster[who], tomorrow);
        return Move::FinishedTrainee;
    }

    let (Stage::Supervised(mentor), Stage::Supervised(new)) = (&mut roster[who].stage, given)
    else {
        return Move::Other;
    };
    (mentor.crew, mentor.number) = (crew, new.number);

    let trainees: Vec<_> = roster.iter_mut().filter(|other| other.stage == *given).collect();
    if trainees.len() <= skill.trainee_limit as usize {
        return Move::Trainee;
    }
    go_solo(trainees.into_iter().find(|other| is_finished(other, skill)).unwrap(), tomorrow);
    Move::TraineeGivenWay
}

fn is_finished(recruit: &Recruit, skill: &Skill) -> bool {
    matches!(recruit.stage, Stage::Supervised(_))
        && recruit.supervised_shifts == skill.supervised_shifts as usize
}

fn go_solo(recruit: &mut Recruit, tomorrow: i64) {
    (recruit.stage, recruit.since) = (Stage::WorkingAlone, tomorrow);
}

#[test]
fn the_rules_hold_in_a_warehouse_a_hundred_times_the_size() {
    audit_at_a_hundred_times(warehouse_plan());
}

#[test]
fn they_hold_there_with_rotas_too() {
    audit_at_a_hundred_times(rota_plan());
}

fn audit_at_a_hundred_times(mut plan: Plan) {
    plan.screenings_per_day *= 100;
    plan.trainers *= 100;
    for crew in &mut plan.crews {
        crew.experienced *= 100;
        crew.mentors *= 100;
    }
    for need in &mut plan.needs {
        need.wanted = need.wanted.map(|people| people * 100);
    }
    audit(&plan, Campaign { applicants: 80_000, days: 3 });
}
