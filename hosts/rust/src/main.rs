//! Prints how each hiring campaign would go. Usage: planner [--rotas] [APPLICANTS DAYS]
use planner::{capable_recruits, output_change, rota_plan, warehouse_plan, Campaign, Season};
use planner::{ALL_AT_ONCE, PEAK_DAY, PEAK_WEEK_START, RUSHED, STEADY, TARGET};
use std::{error::Error, io::Write, process::ExitCode};
use stet_onboarding::{DayReport, Plan, Step};

fn main() -> ExitCode {
    let args = std::env::args_os().skip(1);
    let args: Vec<String> = args.map(|arg| arg.to_string_lossy().into_owned()).collect();
    let has_rotas = args.first().is_some_and(|arg| arg == "--rotas");
    let Some(campaigns) = parse_campaigns(&args[usize::from(has_rotas)..]) else {
        eprintln!("usage: planner [--rotas] [APPLICANTS DAYS], where DAYS is at least 1");
        return ExitCode::from(2);
    };

    let plan = if has_rotas { rota_plan() } else { warehouse_plan() };
    match describe_all(&mut std::io::stdout().lock(), &plan, &campaigns, has_rotas) {
        Ok(()) => ExitCode::SUCCESS,
        Err(error) => {
            eprintln!("planner: {error}");
            ExitCode::FAILURE
        }
    }
}

fn parse_campaigns(args: &[String]) -> Option<Vec<Campaign>> {
    match args {
        [] => Some(vec![ALL_AT_ONCE, RUSHED, STEADY]),
        [applicants, days] => {
            let days = days.parse().ok().filter(|&days| days >= 1)?;
            Some(vec![Campaign { applicants: applicants.parse().ok()?, days }])
        }
        _ => None,
    }
}

fn describe_all(
    out: &mut impl Write,
    plan: &Plan,
    campaigns: &[Campaign],
    has_rotas: bool,
) -> Result<(), Box<dyn Error>> {
    for &campaign in campaigns {
        describe(out, plan, campaign, has_rotas)?;
    }
    Ok(writeln!(
        out,
        "Each season is one random draw. \
        A campaign that only just meets the target may miss it on another."
    )?)
}

fn describe(
    out: &mut impl Write,
    plan: &Plan,
    campaign: Campaign,
    has_rotas: bool,
) -> Result<(), Box<dyn Error>> {
    let season = Season::run(plan, campaign)?;
    let (worst, peak) = (season.worst_day(), season.peak());
    let period = if campaign.days == 1 { "day" } else { "days" };
    writeln!(out, "{} applicants over {} {period}", campaign.applicants, campaign.days)?;
    writeln!(out, "  day  waiting  mentors  capable  output")?;
    for day in &season.days {
        if day.day % 10 == 0 || day.day == worst.day {
            writeln!(out, "{}", row(day))?;
        }
    }

    match season.target_day() {
        Some(day) => writeln!(out, "  {TARGET} recruits are capable on day {day}.")?,
        None => writeln!(out, "  {} short on day {PEAK_DAY}.", TARGET - capable_recruits(peak))?,
    }
    let staff = plan.shifts.iter().zip(&peak.shifts);
    let staff: Vec<_> = staff.map(|(name, shift)| format!("{name} {}", shift.capable)).collect();
    let staff = staff.join(", ");
    if has_rotas {
        writeln!(out, "  Capable staff at work on day {PEAK_DAY}, a Saturday: {staff}.")?;
        writeln!(out, "  Largest shortfalls over days {PEAK_WEEK_START} to {PEAK_DAY}:")?;
        for (shift, name) in plan.shifts.iter().enumerate() {
            writeln!(out, "    {name}: {}", shortfalls(plan, &season, shift))?;
        }
    } else {
        writeln!(out, "  Capable staff at the peak: {staff}.")?;
    }
    let (failed, gave_up) = (peak.pipeline.failed_screening, peak.pipeline.gave_up);
    writeln!(out, "  {failed} failed the screening, and {gave_up} gave up waiting.")?;
    Ok(writeln!(out, "  {}\n", bottleneck(peak, has_rotas))?)
}

fn row(day: &DayReport) -> String {
    let people = &day.pipeline;
    let waiting =
        people.waiting_for_screening + people.waiting_for_class + people.waiting_for_mentor;
    let mentors: usize = day.shifts.iter().map(|shift| shift.busy_mentors).sum();
    let change = output_change(day);

    // Each mark is two percent, with losses to the left of the line.
    let marks = "#".repeat((change.abs() / 2.0).round() as usize);
    let (loss, gain) = if change < 0.0 { (marks.as_str(), "") } else { ("", marks.as_str()) };
    let (number, capable) = (day.day, capable_recruits(day));
    format!("{number:5}{waiting:9}{mentors:9}{capable:9}{change:+7.1}% {loss:>8}|{gain}")
}

fn shortfalls(plan: &Plan, season: &Season, shift: usize) -> String {
    let needs = plan.needs.iter().enumerate().filter(|(_, need)| need.shift == shift);
    let by_skill = needs.map(|(at, need)| {
        format!("{} {}", plan.skills[need.skill].name, season.peak_shortfall(at))
    });
    by_skill.collect::<Vec<_>>().join(", ")
}

fn bottleneck(day: &DayReport, has_rotas: bool) -> String {
    let (step, days, closed) = match day.bottleneck {
        None => return "Nobody had to wait.".into(),
        Some(Step::Screening) => ("screening", day.delay.screening, day.closed_delay.screening),
        Some(Step::Class) => ("classes", day.delay.class, day.closed_delay.class),
        Some(Step::Mentoring) => ("mentoring", day.delay.mentoring, day.closed_delay.mentoring),
    };
    if has_rotas {
        format!("Most delay: {step}, {days} person-days, of which {closed} fell on closed days.")
    } else {
        format!("Most delay: {step}, {days} person-days.")
    }
}
