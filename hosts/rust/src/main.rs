//! Prints how each hiring campaign would go. Usage: planner [--rotas] [APPLICANTS DAYS]
mod printout;

use planner::{rota_plan, warehouse_plan, Campaign, Season, ALL_AT_ONCE, RUSHED, STEADY};
use std::{error::Error, io::Write, process::ExitCode};
use stet_onboarding::Plan;

fn main() -> ExitCode {
    let args = std::env::args_os().skip(1);
    let args: Vec<String> = args.map(|arg| arg.to_string_lossy().into_owned()).collect();
    let (plan, numbers) = match args.split_first() {
        Some((flag, rest)) if flag == "--rotas" => (rota_plan(), rest),
        _ => (warehouse_plan(), &args[..]),
    };
    let Some(campaigns) = parse_campaigns(numbers) else {
        eprintln!("usage: planner [--rotas] [APPLICANTS DAYS], where DAYS is at least 1");
        return ExitCode::from(2);
    };

    match compare(&mut std::io::stdout().lock(), &plan, &campaigns) {
        Ok(()) => ExitCode::SUCCESS,
        Err(error) => {
            eprintln!("planner: {error}");
            ExitCode::FAILURE
        }
    }
}

fn parse_campaigns(args: &[String]) -> Option<Vec<Campaign>> {
    match args {
        [] => Some(vec![ALL_AT_ONCE, RUSHED, STEADY]),
        [applicants, days] => {
            let days = days.parse().ok().filter(|&days| days >= 1)?;
            Some(vec![Campaign { applicants: applicants.parse().ok()?, days }])
        }
        _ => None,
    }
}

/// Runs a season for each campaign, and prints how it went.
fn compare(
    out: &mut impl Write,
    plan: &Plan,
    campaigns: &[Campaign],
) -> Result<(), Box<dyn Error>> {
    for &campaign in campaigns {
        let season = Season::run(plan, campaign)?;
        printout::write_season(out, plan, campaign, &season)?;
    }
    Ok(writeln!(out, "{}", printout::WARNING)?)
}
