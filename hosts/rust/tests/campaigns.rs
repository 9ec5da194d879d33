//! What the planner finds out about its campaigns.
use planner::{capable_recruits, output_change, warehouse_plan, Campaign, Season};
use planner::{ALL_AT_ONCE, PEAK_DAY, STEADY, TARGET};
use std::process::{Command, Output};
use stet_onboarding::Step;

fn season(campaign: Campaign) -> Season {
    Season::run(&warehouse_plan(), campaign).unwrap()
}

fn planner(args: &[&str]) -> Output {
    Command::new(env!("CARGO_BIN_EXE_planner")).args(args).output().unwrap()
}

#[test]
fn a_surge_lowers_output_before_it_raises_it() {
    let surge = season(ALL_AT_ONCE);
    assert_eq!(output_change(&surge.days[0]), 0.0);
    assert!(output_change(surge.worst_day()) < -4.0 && surge.worst_day().day < 15);
    assert!(output_change(surge.peak()) > 50.0);
    assert!(surge.worst_day().net_output < season(STEADY).worst_day().net_output);
}

#[test]
fn hiring_all_at_once_swamps_the_trainers_and_misses_the_target() {
    let surge = season(ALL_AT_ONCE);
    assert_eq!(surge.peak().bottleneck, Some(Step::Class));
    assert!(surge.peak().pipeline.gave_up > 100);
    assert_eq!(surge.target_day(), None);
}

#[test]
fn steady_hiring_reaches_the_target_and_loses_nobody_to_waiting() {
    let steady = season(STEADY);
    assert!(capable_recruits(steady.peak()) >= TARGET);
    assert_eq!(steady.peak().pipeline.gave_up, 0);
}

#[test]
fn a_campaign_brings_all_its_applicants_within_its_days() {
    let plan = warehouse_plan();
    for (applicants, days) in [(0, 1), (1, 7), (799, 13), (u32::MAX, PEAK_DAY - 1)] {
        let campaign = Campaign { applicants, days };
        let on_day = |day| campaign.arrivals(&plan, day).iter().map(|a| a.count).sum::<u32>();
        assert_eq!((1..=days).map(on_day).sum::<u32>(), applicants);
        assert_eq!(on_day(days + 1), 0);
    }
}

#[test]
fn ninety_applicants_over_ninety_days_come_one_a_day() {
    let (plan, campaign) = (warehouse_plan(), Campaign { applicants: 90, days: 90 });
    let on_day = |day| campaign.arrivals(&plan, day).iter().map(|a| a.count).sum::<u32>();
    assert_eq!((1..=90).map(on_day).collect::<Vec<_>>(), [1; 90]);
}

#[test]
fn the_command_compares_its_campaigns_or_runs_the_one_it_is_given() {
    let all = String::from_utf8(planner(&[]).stdout).unwrap();
    assert!(all.contains("79 short on day 90.") && all.contains("capable on day 58."), "{all}");

    let none = String::from_utf8(planner(&["0", "5"]).stdout).unwrap();
    assert!(none.starts_with("0 applicants over 5 days") && none.contains("Nobody had to wait."));

    for args in [&["800"][..], &["800", "0"], &["-1", "5"]] {
        assert_eq!(planner(args).status.code(), Some(2));
    }
}
