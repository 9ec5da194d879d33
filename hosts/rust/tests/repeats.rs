//! The same seed and the same counts give the same season.
use planner::{capable_recruits, warehouse_plan, ALL_AT_ONCE, PEAK_DAY};
use stet_onboarding::{Applicants, DayReport, Recruit, Warehouse};

/// Returns each day's report and roster, when everyone applies on day 1.
fn season(first_day: &[Applicants]) -> Vec<(DayReport, Vec<Recruit>)> {
    let mut warehouse = Warehouse::new(&warehouse_plan()).unwrap();
    let days = (1..=PEAK_DAY).map(|day| {
        let report = warehouse.run_day(if day == 1 { first_day } else { &[] }).unwrap();
        (report, warehouse.roster().unwrap())
    });
    days.collect()
}

#[test]
fn a_list_that_is_reversed_or_split_gives_the_same_season_as_the_planners_own() {
    let own = ALL_AT_ONCE.arrivals(&warehouse_plan(), 1);
    let reversed = own.iter().rev().copied().collect();
    let mut split = own.clone();
    split[0].count -= 50;
    split.push(Applicants { crew: 0, count: 50 });

    for list in [reversed, split] {
        let days = season(&list);
        assert_eq!(capable_recruits(&days.last().unwrap().0), 521);
        assert!(days == season(&own), "{list:?}");
    }
}
