//! Words a season for a reader. What's worth saying follows from the plan: days off and closed days
//! are mentioned only if it has some, and shortfalls only if it has needs.
use planner::{capable_recruits, output_change, Campaign, Season};
use planner::{PEAK_DAY, PEAK_WEEKDAY, PEAK_WEEK_START, TARGET};
use std::io::{self, Write};
use stet_onboarding::{DayReport, Plan, Step};

pub const WARNING: &str = "Each season is one random draw. \
    A campaign that only just meets the target may miss it on another.";

pub fn write_season(
    out: &mut impl Write,
    plan: &Plan,
    campaign: Campaign,
    season: &Season,
) -> io::Result<()> {
    let period = if campaign.days == 1 { "day" } else { "days" };
    writeln!(out, "{} applicants over {} {period}", campaign.applicants, campaign.days)?;
    write_table(out, season)?;

    let peak = season.peak();
    writeln!(out, "  {}", progress(season))?;
    writeln!(out, "  {}", staff(plan, peak))?;
    write_shortfalls(out, plan, season)?;
    writeln!(out, "  {}", losses(peak))?;
    writeln!(out, "  {}\n", bottleneck(plan, peak))
}

/// Has a row for every tenth day, and for the worst.
fn write_table(out: &mut impl Write, season: &Season) -> io::Result<()> {
    let worst = season.worst_day();
    writeln!(out, "  day  waiting  mentors  capable  output")?;
    for day in &season.days {
        if day.day % 10 == 0 || day.day == worst.day {
            writeln!(out, "{}", row(day))?;
        }
    }
    Ok(())
}

fn row(day: &DayReport) -> String {
    let people = &day.pipeline;
    let waiting =
        people.waiting_for_screening + people.waiting_for_class + people.waiting_for_mentor;
    let mentors: usize = day.shifts.iter().map(|shift| shift.busy_mentors).sum();
    let change = output_change(day);

    // Each mark is two percent, with losses to the left of the line.
    let marks = "#".repeat((change.abs() / 2.0).round() as usize);
    let (loss, gain) = if change < 0.0 { (marks.as_str(), "") } else { ("", marks.as_str()) };
    let (number, capable) = (day.day, capable_recruits(day));
    format!("{number:5}{waiting:9}{mentors:9}{capable:9}{change:+7.1}% {loss:>8}|{gain}")
}

fn progress(season: &Season) -> String {
    match season.target_day() {
        Some(day) => format!("{TARGET} recruits are capable on day {day}."),
        None => format!("{} short on day {PEAK_DAY}.", TARGET - capable_recruits(season.peak())),
    }
}

fn staff(plan: &Plan, peak: &DayReport) -> String {
    let staff = plan.shifts.iter().zip(&peak.shifts);
    let staff: Vec<_> = staff.map(|(name, shift)| format!("{name} {}", shift.capable)).collect();
    let staff = staff.join(", ");
    if has_days_off(plan) {
        format!("Capable staff at work on day {PEAK_DAY}, a {PEAK_WEEKDAY}: {staff}.")
    } else {
        format!("Capable staff at the peak: {staff}.")
    }
}

fn write_shortfalls(out: &mut impl Write, plan: &Plan, season: &Season) -> io::Result<()> {
    if plan.needs.is_empty() {
        return Ok(());
    }
    writeln!(out, "  Largest shortfalls over days {PEAK_WEEK_START} to {PEAK_DAY}:")?;
    for (shift, name) in plan.shifts.iter().enumerate() {
        writeln!(out, "    {name}: {}", shortfalls(plan, season, shift))?;
    }
    Ok(())
}

fn shortfalls(plan: &Plan, season: &Season, shift: usize) -> String {
    let needs = plan.needs.iter().enumerate().filter(|(_, need)| need.shift == shift);
    let by_skill = needs.map(|(at, need)| {
        format!("{} {}", plan.skills[need.skill].name, season.peak_shortfall(at))
    });
    by_skill.collect::<Vec<_>>().join(", ")
}

fn losses(peak: &DayReport) -> String {
    let (failed, gave_up) = (peak.pipeline.failed_screening, peak.pipeline.gave_up);
    format!("{failed} failed the screening, and {gave_up} gave up waiting.")
}

fn bottleneck(plan: &Plan, day: &DayReport) -> String {
    let (step, days, closed) = match day.bottleneck {
        None => return "Nobody had to wait.".into(),
        Some(Step::Screening) => ("screening", day.delay.screening, day.closed_delay.screening),
        Some(Step::Class) => ("classes", day.delay.class, day.closed_delay.class),
        Some(Step::Mentoring) => ("mentoring", day.delay.mentoring, day.closed_delay.mentoring),
    };
    if has_closed_days(plan) {
        format!("Most delay: {step}, {days} person-days, of which {closed} fell on closed days.")
    } else {
        format!("Most delay: {step}, {days} person-days.")
    }
}

fn has_days_off(plan: &Plan) -> bool {
    plan.crews.iter().any(|crew| crew.working_days.contains(&false))
}

fn has_closed_days(plan: &Plan) -> bool {
    plan.screening_days.contains(&false)
        || plan.teaching_days.contains(&false)
        || has_days_off(plan)
}
