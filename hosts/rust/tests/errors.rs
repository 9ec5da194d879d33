//! How the library's refusals reach Rust.
use planner::warehouse_plan;
use stet_onboarding::{stet, BadMove, BadPlan, UnknownCrew};
use stet_onboarding::{Applicants, Crew, Need, Plan, Warehouse};

#[test]
fn a_bad_plan_is_refused_with_its_reason() {
    let mut plan = warehouse_plan();
    assert!(Warehouse::new(&plan).is_ok());

    plan.crews[4].mentors = 121;
    let error = Warehouse::new(&plan).unwrap_err();
    assert!(matches!(error, stet::Error::Failed(BadPlan::MoreMentorsThanWorkers { crew: 4 })));
    assert_eq!(error.to_string(), "crew 4 has more mentors than experienced workers");
}

#[test]
fn a_refusal_says_which_crew_or_need_is_at_fault() {
    let refusal = |mistake: fn(&mut Plan)| {
        let mut plan = warehouse_plan();
        plan.needs = (0..3).map(|skill| Need { shift: 0, skill, wanted: [1; 7] }).collect();
        mistake(&mut plan);
        Warehouse::new(&plan).unwrap_err().to_string()
    };
    assert_eq!(
        refusal(|plan| plan.crews[3].working_days = [false; 7]),
        "crew 3 has no working day"
    );
    assert_eq!(
        refusal(|plan| plan.crews[3].shift = 0),
        "crew 3 has the same shift, skill and working days as an earlier crew"
    );
    assert_eq!(
        refusal(|plan| plan.needs[1].shift = 3),
        "need 1 has a shift that isn't in the plan"
    );
    assert_eq!(
        refusal(|plan| plan.needs[1].skill = 3),
        "need 1 has a skill that isn't in the plan"
    );
    assert_eq!(
        refusal(|plan| plan.needs[2].skill = 0),
        "need 2 has the same shift and skill as an earlier need"
    );
}

#[test]
fn a_value_outside_its_range_is_rejected() {
    let mistakes: [fn(&mut Plan); 5] = [
        |plan| plan.pass_percent = 101,
        |plan| plan.patience.min_days = plan.patience.max_days + 1,
        |plan| plan.skills[0].class_size = 0,
        |plan| plan.skills[0].class_days = 0,
        |plan| plan.skills[0].learning_curve.clear(),
    ];
    for mistake in mistakes {
        let mut plan = warehouse_plan();
        mistake(&mut plan);
        let Err(stet::Error::Call(error)) = Warehouse::new(&plan) else {
            panic!("accepted {plan:?}")
        };
        assert_eq!(error.kind, stet::ErrorKind::InvalidArgument);
    }
}

#[test]
fn a_refused_day_can_be_run_again() {
    let mut warehouse = Warehouse::new(&warehouse_plan()).unwrap();
    let error = warehouse.run_day(&[Applicants { crew: 9, count: 5 }]).unwrap_err();
    assert!(matches!(error, stet::Error::Failed(UnknownCrew { crew: 9 })));
    assert_eq!(error.to_string(), "the plan has no crew 9");

    let report = warehouse.run_day(&[Applicants { crew: 8, count: 5 }]).unwrap();
    assert_eq!((report.day, report.pipeline.in_screening), (1, 5));
}

#[test]
fn a_refused_move_says_why() {
    let mut plan = warehouse_plan();
    (plan.pass_percent, plan.screenings_per_day) = (100, 1);
    (plan.patience.min_days, plan.patience.max_days) = (0, 0);
    plan.skills[0].class_days = 1;
    plan.crews[3].mentors = 0;
    let mut warehouse = Warehouse::new(&plan).unwrap();

    // By day 3 the first has a mentor, and the second has given up.
    for count in [2, 0, 0] {
        warehouse.run_day(&[Applicants { crew: 0, count }]).unwrap();
    }
    let error = warehouse.move_recruit(2, 9).unwrap_err();
    assert!(matches!(error, stet::Error::Failed(BadMove::UnknownRecruit { recruit: 2 })));
    for (recruit, crew, message) in [
        (2, 9, "the roster has no recruit 2"),
        (1, 9, "the plan has no crew 9"),
        (1, 1, "recruit 1 has left"),
        (0, 1, "crew 1 is in another skill"),
        (0, 3, "crew 3 has no mentor with room for another trainee"),
    ] {
        assert_eq!(warehouse.move_recruit(recruit, crew).unwrap_err().to_string(), message);
    }

    // No list can be this long, so the position is outside its type's range.
    let error = warehouse.move_recruit(usize::MAX, 6).unwrap_err();
    assert!(matches!(error, stet::Error::Call(e) if e.kind == stet::ErrorKind::InvalidArgument));

    warehouse.move_recruit(0, 6).unwrap();
    assert_eq!(warehouse.roster().unwrap()[0].crew, 6);
}

#[test]
fn a_memory_limit_stops_an_absurd_number_of_applicants_and_closes_the_warehouse() {
    let mut warehouse = Warehouse::new(&warehouse_plan()).unwrap();
    let flood = [Applicants { crew: 0, count: u32::MAX }];
    let result = stet::Limits::new().memory(64 << 20).run(|| warehouse.run_day(&flood));
    let Err(stet::Error::Call(error)) = result else { panic!("got {result:?}") };
    assert_eq!(error.kind, stet::ErrorKind::TooLarge);
    assert_eq!(warehouse.roster().unwrap_err().kind, stet::ErrorKind::HandleClosed);
}

#[test]
fn a_day_whose_report_is_over_the_memory_limit_has_still_been_run() {
    let mut plan = warehouse_plan();
    plan.skills.truncate(1);
    plan.shifts = (0..2000).map(|shift| shift.to_string()).collect();
    plan.crews = (0..2000).map(|shift| Crew { shift, ..plan.crews[0] }).collect();
    let mut warehouse = Warehouse::new(&plan).unwrap();
    let three = [Applicants { crew: 0, count: 3 }];
    warehouse.run_day(&three).unwrap();

    let result = stet::Limits::new().memory(10_000).run(|| warehouse.run_day(&three));
    let Err(stet::Error::Call(error)) = result else { panic!("got {result:?}") };
    assert_eq!(error.kind, stet::ErrorKind::AnswerLost);
    assert_eq!(warehouse.roster().unwrap().len(), 6);
    assert_eq!(warehouse.run_day(&[]).unwrap().day, 3);
}
