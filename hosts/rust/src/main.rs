//! Prints how each hiring campaign would go. Usage: planner [APPLICANTS DAYS]
use planner::{capable_recruits, output_change, warehouse_plan, Campaign, Season};
use planner::{ALL_AT_ONCE, PEAK_DAY, RUSHED, STEADY, TARGET};
use std::{error::Error, io::Write, process::ExitCode};
use stet_onboarding::{DayReport, Plan, Step};

fn main() -> ExitCode {
    let args = std::env::args_os().skip(1);
    let args: Vec<String> = args.map(|arg| arg.to_string_lossy().into_owned()).collect();
    let Some(campaigns) = parse_campaigns(&args) else {
        eprintln!("usage: planner [APPLICANTS DAYS], where DAYS is at least 1");
        return ExitCode::from(2);
    };

    let plan = warehouse_plan();
    let mut out = std::io::stdout().lock();
    match campaigns.into_iter().try_for_each(|campaign| describe(&mut out, &plan, campaign)) {
        Ok(()) => ExitCode::SUCCESS,
        Err(error) => {
            eprintln!("planner: {error}");
            ExitCode::FAILURE
        }
    }
}

fn parse_campaigns(args: &[String]) -> Option<Vec<Campaign>> {
    match args {
        [] => Some(vec![ALL_AT_ONCE, RUSHED, STEADY]),
        [applicants, days] => {
            let days = days.parse().ok().filter(|&days| days >= 1)?;
            Some(vec![Campaign { applicants: applicants.parse().ok()?, days }])
        }
        _ => None,
    }
}

fn describe(out: &mut impl Write, plan: &Plan, campaign: Campaign) -> Result<(), Box<dyn Error>> {
    let season = Season::run(plan, campaign)?;
    let (worst, peak) = (season.worst_day(), season.peak());
    let period = if campaign.days == 1 { "day" } else { "days" };
    writeln!(out, "{} applicants over {} {period}", campaign.applicants, campaign.days)?;
    writeln!(out, "  day  waiting  mentors  capable  output")?;
    for day in &season.days {
        if day.day % 10 == 0 || day.day == worst.day {
            writeln!(out, "{}", row(day))?;
        }
    }

    match season.target_day() {
        Some(day) => writeln!(out, "  {TARGET} recruits are capable on day {day}.")?,
        None => writeln!(out, "  {} short on day {PEAK_DAY}.", TARGET - capable_recruits(peak))?,
    }
    let staff = plan.shifts.iter().zip(&peak.shifts);
    let staff: Vec<_> = staff.map(|(name, shift)| format!("{name} {}", shift.capable)).collect();
    writeln!(out, "  Capable staff at the peak: {}.", staff.join(", "))?;
    let (failed, gave_up) = (peak.pipeline.failed_screening, peak.pipeline.gave_up);
    writeln!(out, "  {failed} failed the screening, and {gave_up} gave up waiting.")?;
    Ok(writeln!(out, "  {}\n", bottleneck(peak))?)
}

fn row(day: &DayReport) -> String {
    let people = &day.pipeline;
    let waiting =
        people.waiting_for_screening + people.waiting_for_class + people.waiting_for_mentor;
    let mentors: usize = day.shifts.iter().map(|shift| shift.busy_mentors).sum();
    let change = output_change(day);

    // Each mark is two percent, with losses to the left of the line.
    let marks = "#".repeat((change.abs() / 2.0).round() as usize);
    let (loss, gain) = if change < 0.0 { (marks.as_str(), "") } else { ("", marks.as_str()) };
    let (number, capable) = (day.day, capable_recruits(day));
    format!("{number:5}{waiting:9}{mentors:9}{capable:9}{change:+7.1}% {loss:>8}|{gain}")
}

fn bottleneck(day: &DayReport) -> String {
    let (step, days) = match day.bottleneck {
        None => return "Nobody had to wait.".into(),
        Some(Step::Screening) => ("screening", day.delay.screening),
        Some(Step::Class) => ("classes", day.delay.class),
        Some(Step::Mentoring) => ("mentoring", day.delay.mentoring),
    };
    format!("Most delay: {step}, {days} person-days.")
}
