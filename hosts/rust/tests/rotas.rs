//! What the planner does with `--rotas`.
mod command;

use command::{planner, printed};
use planner::{capable_recruits, output_change, rota_plan, warehouse_plan};
use planner::{Campaign, Season, ALL_AT_ONCE, STEADY};
use stet_onboarding::Step;

/// Returns what's printed before the warning on the last line.
fn seasons(args: &[&str]) -> String {
    let text = printed(args);
    let lines: Vec<_> = text.split_inclusive('\n').collect();
    lines[..lines.len() - 1].concat()
}

#[test]
fn each_crew_is_split_equally_between_the_two_rotas() {
    let (whole, split) = (warehouse_plan(), rota_plan());
    let (weekdays, late_week) = ([1, 1, 1, 1, 1, 0, 0], [0, 0, 1, 1, 1, 1, 1]);
    assert_eq!(split.screening_days.map(u8::from), weekdays);
    assert_eq!(split.teaching_days.map(u8::from), weekdays);
    assert_eq!(split.crews.len(), 2 * whole.crews.len());
    for (crew, halves) in whole.crews.iter().zip(split.crews.chunks(2)) {
        for (half, days) in halves.iter().zip([weekdays, late_week]) {
            assert_eq!((half.shift, half.skill), (crew.shift, crew.skill));
            assert_eq!((2 * half.experienced, 2 * half.mentors), (crew.experienced, crew.mentors));
            assert_eq!(half.working_days.map(u8::from), days);
        }
    }
}

#[test]
fn with_no_hiring_every_need_is_short() {
    let text = seasons(&["--rotas", "0", "1"]);
    let ending = "  600 short on day 90.
  Capable staff at work on day 90, a Saturday: early 180, late 180, night 90.
  Largest shortfalls over days 84 to 90:
    early: picking 60, packing 36, forklift 12
    late: picking 60, packing 36, forklift 12
    night: picking 30, packing 18, forklift 6
  0 failed the screening, and 0 gave up waiting.
  Nobody had to wait.

";
    assert!(text.ends_with(ending), "{text}");
}

#[test]
fn without_the_flag_the_staff_are_those_at_the_peak() {
    let text = printed(&["0", "1"]);
    assert!(text.contains("  Capable staff at the peak: early 360, late 360, night 180.\n"));
}

#[test]
fn the_largest_shortfall_is_of_days_84_to_90() {
    let mut season = Season::run(&rota_plan(), Campaign { applicants: 0, days: 1 }).unwrap();
    season.days[83 - 1].needs[0].shortfall = 300;
    season.days[84 - 1].needs[0].shortfall = 200;
    season.days[90 - 1].needs[1].shortfall = 100;
    assert_eq!([0, 1, 2].map(|need| season.peak_shortfall(need)), [200, 100, 12]);
}

#[test]
fn the_worst_day_is_the_lowest_in_percent_and_not_in_output() {
    let steady = Season::run(&rota_plan(), STEADY).unwrap();
    let worst = steady.worst_day();
    assert!(steady.days.iter().all(|day| output_change(day) >= output_change(worst)));
    assert!(steady.days.iter().any(|day| day.net_output < worst.net_output));
}

#[test]
fn capable_recruits_count_on_their_days_off_and_learners_do_not() {
    let surge = Season::run(&rota_plan(), ALL_AT_ONCE).unwrap();
    assert!(surge
        .days
        .windows(2)
        .all(|two| capable_recruits(&two[0]) <= capable_recruits(&two[1])));
    assert_eq!(capable_recruits(surge.peak()), surge.peak().pipeline.working_alone);

    let first_weekend_alone = &surge.days[20 - 1];
    assert!(first_weekend_alone.pipeline.working_alone > 0);
    assert_eq!(capable_recruits(first_weekend_alone), 0);
}

#[test]
fn the_bottleneck_is_printed_with_its_own_delay_on_closed_days() {
    for (applicants, days, step, name) in [
        (90, 90, Step::Screening, "screening"),
        (800, 1, Step::Class, "classes"),
        (100, 1, Step::Mentoring, "mentoring"),
    ] {
        let season = Season::run(&rota_plan(), Campaign { applicants, days }).unwrap();
        let peak = season.peak();
        assert_eq!(peak.bottleneck, Some(step));
        let [all, closed] = [peak.delay, peak.closed_delay].map(|delay| match step {
            Step::Screening => delay.screening,
            Step::Class => delay.class,
            Step::Mentoring => delay.mentoring,
        });
        let line = format!("{name}, {all} person-days, of which {closed} fell on closed days.");
        let text = printed(&["--rotas", &applicants.to_string(), &days.to_string()]);
        assert!(text.contains(&line), "{text}");
    }
}

#[test]
fn the_flag_comes_alone_or_before_the_two_numbers() {
    let one_by_one = ["1", "10", "40"].map(|days| seasons(&["--rotas", "800", days])).concat();
    assert_eq!(seasons(&["--rotas"]), one_by_one);
    assert!(one_by_one.contains("160 short on day 90.") && one_by_one.contains("on day 67."));

    for args in [&["--rotas", "800"][..], &["800", "5", "--rotas"], &["--rotas", "--rotas"]] {
        assert_eq!(planner(args).status.code(), Some(2));
    }
}

#[test]
fn the_printout_with_rotas_is_pinned() {
    assert_eq!(printed(&["--rotas"]), include_str!("rotas.txt"));
}
