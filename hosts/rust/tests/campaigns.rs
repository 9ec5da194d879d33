//! What the planner finds out about its campaigns.
mod command;

use command::{planner, printed};
use planner::{capable_recruits, output_change, rota_plan, warehouse_plan, Campaign, Season};
use planner::{ALL_AT_ONCE, PEAK_DAY, STEADY, TARGET};
use std::{ffi::OsStr, os::unix::ffi::OsStrExt};
use stet_onboarding::{Plan, Step};

const WARNING: &str = "Each season is one random draw. \
    A campaign that only just meets the target may miss it on another.\n";

fn season(campaign: Campaign) -> Season {
    Season::run(&warehouse_plan(), campaign).unwrap()
}

#[test]
fn a_surge_lowers_output_before_it_raises_it() {
    let surge = season(ALL_AT_ONCE);
    assert_eq!(output_change(&surge.days[0]), 0.0);
    assert!(output_change(surge.worst_day()) < -4.0 && surge.worst_day().day < 15);
    assert!(output_change(surge.peak()) > 50.0);
    assert!(surge.worst_day().net_output < season(STEADY).worst_day().net_output);
}

#[test]
fn hiring_all_at_once_swamps_the_trainers_and_misses_the_target() {
    let surge = season(ALL_AT_ONCE);
    assert_eq!(surge.peak().bottleneck, Some(Step::Class));
    assert!(surge.peak().pipeline.gave_up > 100);
    assert_eq!(surge.target_day(), None);
}

#[test]
fn steady_hiring_reaches_the_target_and_loses_nobody_to_waiting() {
    let steady = season(STEADY);
    assert!(capable_recruits(steady.peak()) >= TARGET);
    assert_eq!(steady.peak().pipeline.gave_up, 0);
}

#[test]
fn a_campaign_brings_all_its_applicants_within_its_days() {
    let plan = warehouse_plan();
    for (applicants, days) in [(0, 1), (1, 7), (799, 13), (u32::MAX, PEAK_DAY - 1)] {
        let campaign = Campaign { applicants, days };
        let on_day = |day| campaign.arrivals(&plan, day).iter().map(|a| a.count).sum::<u32>();
        assert_eq!((1..=days).map(on_day).sum::<u32>(), applicants);
        assert_eq!(on_day(days + 1), 0);
    }
}

#[test]
fn ninety_applicants_over_ninety_days_come_one_a_day() {
    let (plan, campaign) = (warehouse_plan(), Campaign { applicants: 90, days: 90 });
    let on_day = |day| campaign.arrivals(&plan, day).iter().map(|a| a.count).sum::<u32>();
    assert_eq!((1..=90).map(on_day).collect::<Vec<_>>(), [1; 90]);
}

/// Campaigns with fewer applicants than days or crews, real ones, and the largest, with and
/// without rotas.
fn many_campaigns() -> impl Iterator<Item = (Plan, Campaign)> {
    let sizes = (0..=120).chain([799, 800, 900, 80_000, u32::MAX]);
    let campaigns = sizes.flat_map(|applicants| {
        [1, 2, 3, 7, 10, 25, 40, 90, 200].map(|days| Campaign { applicants, days })
    });
    campaigns.flat_map(|campaign| [(warehouse_plan(), campaign), (rota_plan(), campaign)])
}

#[test]
fn every_campaign_keeps_an_even_pace() {
    for (plan, campaign) in many_campaigns() {
        let pace = f64::from(campaign.applicants) / f64::from(campaign.days);
        let mut so_far = 0.0;
        for day in 1..=campaign.days {
            let today: f64 = campaign.arrivals(&plan, day).iter().map(|a| f64::from(a.count)).sum();
            so_far += today;
            assert!((today - pace).abs() < 1.0, "{campaign:?} has {today} on day {day}");
            let due = pace * f64::from(day);
            assert!((so_far - due).abs() < 1.0, "{campaign:?} has {so_far} by day {day}");
        }
    }
}

#[test]
fn every_crew_gets_its_share_throughout_a_campaign() {
    for (plan, campaign) in many_campaigns() {
        let staff: f64 = plan.crews.iter().map(|crew| f64::from(crew.experienced)).sum();
        let mut so_far = vec![0.0; plan.crews.len()];
        for day in 1..=campaign.days {
            for applicants in campaign.arrivals(&plan, day) {
                so_far[applicants.crew] += f64::from(applicants.count);
            }

            // A crew's total is rounded to a whole person, and so is its part of that so far.
            let slack = if day == campaign.days { 1.0 } else { 2.0 };
            let due = f64::from(campaign.applicants) * f64::from(day) / f64::from(campaign.days);
            for (crew, got) in plan.crews.iter().zip(&so_far) {
                let share = due * f64::from(crew.experienced) / staff;
                assert!((got - share).abs() < slack, "{campaign:?} gives {so_far:?} by day {day}");
            }
        }
    }
}

#[test]
fn the_command_compares_its_campaigns_or_runs_the_one_it_is_given() {
    let all = printed(&[]);
    assert!(all.contains("79 short on day 90.") && all.contains("capable on day 58."), "{all}");

    let none = printed(&["0", "5"]);
    assert!(none.starts_with("0 applicants over 5 days") && none.contains("Nobody had to wait."));

    for args in [&["800"][..], &["800", "0"], &["-1", "5"]] {
        assert_eq!(planner(args).status.code(), Some(2));
    }
}

#[test]
fn a_campaign_that_only_just_meets_the_target_comes_with_a_warning() {
    let text = printed(&["750", "40"]);
    assert!(text.contains("  600 recruits are capable on day 66.\n"), "{text}");
    assert!(text.ends_with(&format!(" person-days.\n\n{WARNING}")), "{text}");

    // README.md gives this figure.
    let campaign = Campaign { applicants: 750, days: 40 };
    let seasons = (0..200).map(|seed| Season::run(&Plan { seed, ..warehouse_plan() }, campaign));
    let target_days = seasons.map(|season| season.unwrap().target_day());
    assert_eq!(target_days.filter(Option::is_none).count(), 79);
}

#[test]
fn whatever_campaigns_are_printed_the_warning_comes_once_at_the_end() {
    let mut campaigns = vec![vec![]];
    for applicants in ["0", "1", "750", "800", "5000"] {
        campaigns.extend(["1", "40", "200"].map(|days| vec![applicants, days]));
    }
    for numbers in campaigns {
        for args in [numbers.clone(), [vec!["--rotas"], numbers].concat()] {
            let text = printed(&args);
            let (seasons, ending) = text.rsplit_once("\n\n").unwrap();
            assert_eq!(ending, WARNING, "{args:?}");
            assert!(!seasons.contains(WARNING.trim_end()), "{args:?}");
        }
    }
}

#[test]
fn the_usage_comes_alone() {
    let output = planner(&["750"]);
    let usage = "usage: planner [--rotas] [APPLICANTS DAYS], where DAYS is at least 1\n";
    assert_eq!((&output.stdout[..], &output.stderr[..]), (&b""[..], usage.as_bytes()));
}

#[test]
fn the_printout_for_a_seven_day_warehouse_is_pinned() {
    assert_eq!(printed(&[]), include_str!("seven_days.txt"));
}

#[test]
fn the_readme_shows_what_its_command_prints() {
    let shown = format!("-- 800 1\n```\n\n```text\n{}```", printed(&["800", "1"]));
    assert!(include_str!("../../../README.md").contains(&shown), "{shown}");
}

#[test]
fn an_argument_that_is_not_text_gets_the_usage() {
    let args = [OsStr::from_bytes(b"800\xa0"), OsStr::new("5")];
    let output = planner(&args);
    assert_eq!(output.status.code(), Some(2));
    assert!(output.stderr.starts_with(b"usage:"));
}
