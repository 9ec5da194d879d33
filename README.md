# From Applicants to Trained Shifts
A library, written in Stet and called from Rust, that moves invented warehouse recruits through screening, classes and mentoring, a day at a time. It shows how a hiring surge first lowers output by tying up experienced workers. It takes only headcounts and rates, and invents the applicants from a seed.

## Try it
    stet release onboarding.stet --lib rust -o dist/rust
    cargo run --manifest-path hosts/rust/Cargo.toml              # compares three campaigns
    cargo run --manifest-path hosts/rust/Cargo.toml -- 900 25    # 900 applicants over 25 days
    cargo run --manifest-path hosts/rust/Cargo.toml -- --rotas   # on five-day weeks, and takes the numbers too

The planner in hosts/rust needs 600 more capable people by day 90. With 800 applicants on one day, output drops by 4.8% and the trainers are swamped. The same 800 over 40 days reach the target on day 58. Here's part of the first report:

    800 applicants over 1 day
      day  waiting  mentors  capable  output
        8      366       89        0   -4.8%       ##|
       10      275      111        0   -4.4%       ##|
       20       19      119       75  +18.3%         |#########
       90        0        0      521  +57.6%         |#############################
      79 short on day 90.
      Capable staff at the peak: early 563, late 569, night 289.
      149 failed the screening, and 130 gave up waiting.
      Most delay: classes, 3072 person-days.

That warehouse works seven days a week. `--rotas` splits each crew equally between Monday to Friday and Wednesday to Sunday, and screens and teaches Monday to Friday. Each shift and skill then needs, daily, four fifths of the unsplit crew's experienced workers. The 800 over 40 days reach the target on day 67, and the surge ends like this:

      160 short on day 90.
      Capable staff at work on day 90, a Saturday: early 270, late 273, night 138.
      Largest shortfalls over days 84 to 90:
        early: picking 14, packing 5, forklift 6
        late: picking 15, packing 7, forklift 4
        night: picking 6, packing 4, forklift 2
      147 failed the screening, and 213 gave up waiting.
      Most delay: classes, 3462 person-days, of which 1062 fell on closed days.

The 600 and the `capable` column count recruits at work or not.

Each season is one random draw, so a campaign that only just meets the target may miss it on another, and the planner's last line says so. Given `750 40`, it reports that 600 recruits are capable on day 66. With the seeds 0 to 199 in place of its own, that campaign misses the target 79 times.

## Call it
Add `stet_onboarding = { path = "dist/rust" }` to your dependencies. `cargo doc` explains each field.

```rust
use stet_onboarding::{Applicants, Crew, Need, Patience, Plan, Skill, Warehouse};

fn main() -> Result<(), Box<dyn std::error::Error>> {
    let picking = Skill {
        name: "picking".into(),
        class_size: 3,
        class_days: 2,
        supervised_shifts: 2,
        trainee_limit: 2,
        mentoring_cost: 30,
        experienced_rate: 100,
        capable_rate: 80,
        learning_curve: vec![10, 20, 60, 80, 90],
    };
    let weekdays = [true, true, true, true, true, false, false]; // Day 1 is a Monday.
    let mut warehouse = Warehouse::new(&Plan {
        shifts: vec!["day".into()],
        skills: vec![picking],
        crews: vec![Crew { shift: 0, skill: 0, experienced: 4, mentors: 1, working_days: weekdays }],
        needs: vec![Need { shift: 0, skill: 0, wanted: [5, 5, 5, 5, 5, 0, 0] }],
        screenings_per_day: 10,
        screening_days: weekdays,
        pass_percent: 100,
        trainers: 1,
        teaching_days: weekdays,
        patience: Patience { min_days: 5, max_days: 9 },
        seed: 1,
    })?;

    warehouse.run_day(&[Applicants { crew: 0, count: 3 }])?;
    for _ in 0..9 {
        // Output falls from 400 to 360 on day 4, is 0 at the weekend, and reaches 640 on day 10.
        let day = warehouse.run_day(&[])?;
        println!("{} {} {:?} {:?}", day.day, day.net_output, day.needs[0], day.bottleneck);
    }
    println!("{:#?}", warehouse.roster()?); // Each applicant's stage, or why they left.
    Ok(())
}
```

Each call of `run_day` does this:
1. Whoever finished a stage yesterday moves on, and the new applicants join the line for screening, in an order that the seed shuffles. Only each crew's total for the day matters, however it's listed.
2. Screenings, class seats and mentors go to whoever applied first, if that step is open to them today.
3. Everyone with no place adds a day to that step's delay, and leaves if they've now waited longer than their patience.
4. Classes are taught, if it's a teaching day.
5. In the crews at work, recruits on the floor make what their learning curve says, and each trainee takes `mentoring_cost` off their mentor's output.

A learning curve's first value is for a recruit's first shift on the floor, and supervised shifts count, so don't start it at the first shift alone. After its end, its last value holds.

The report has the day's figures for each shift, each crew and each need. The bottleneck is the step with the most delay since day 1, and `closed_delay` is the part of each step's delay that fell on days when it was closed. That isn't what opening would save, since the step might have been full too.

Between days, `warehouse.move_recruit(recruit, crew)` moves someone to another crew in their skill, by their position in the roster and the crew's in the plan. The roster shows it at once, and the reports do from the next day. A move is refused with a `BadMove` for an unknown recruit, an unknown crew, someone who has left, a crew in another skill, or an unfinished trainee for whom the new crew has no mentor with room. The planner makes no moves.

People carry on in the same stage, so a trainee goes to the new crew's lowest-numbered mentor with a free place, even on that crew's day off. The crew has room only if it has more free places than it has earlier applicants waiting for a mentor. But a trainee who has worked their last supervised shift is *finished*, and needs no mentor and fills no place. If they change crew, or a moved trainee needs their place, the roster shows them as working alone at once, dated from the next day.

The planner's 90 days take about 3 ms, and took 21 s and 350 MB with 4 million applicants. Each day goes through everyone who has ever applied, so a steady flow for twice as long takes four times as long to run. Moving an unfinished trainee goes through everyone too, and other moves don't.

Neither the library nor the planner limits applicants, and each takes about 90 bytes, so if the counts aren't your own, cap their running total. `stet::Limits::new().memory(…)` isn't enough alone: it limits what one day adds and not what the warehouse holds, and a day that it cuts short closes the warehouse, whose season is then lost. If the limit is only too small for the report, the call returns `AnswerLost`, the warehouse stays open, and the day has been run. Don't try that day again, or its applicants are added twice.

## What's proved
These hold for each day that's run, with any plan, any flow of applicants and any moves between days. Someone "goes without" if they're in a step's line and get no place that day. Of those who apply on the same day, the earlier is the one who is first in the roster. The claims are in onboarding.stet, and their terms are in rules.stet and rules/.

**People**
- Every applicant has one record, in the crew that they applied to or were last moved to, with one stage or a reason for leaving. The record never changes once they've left.
- Everyone goes through screening, class, supervised shifts and working alone, in that order, and each stage lasts exactly as long as it should: a class for its taught days, and mentoring for its shifts. Mentoring is skipped only in a skill that has no supervised shifts.
- Only those who pass the screening go further, and only those who fail it are recorded as failing. Someone gives up on exactly the day that their patience runs out with no place, and the record names the step that they were waiting for.
- Nobody works alone, or ever has, without their skill's supervised shifts. A supervised shift is credited exactly when one of the crew's working days was spent with a mentor.
- Each applicant's patience is in the plan's range. Nobody passes at 0%, and everyone does at 100%. The odds in between are only tested.
- Two lists with the same total for each crew line up a day's applicants in the same order. That every report and the roster are then the same is only tested.

**The week**
- Nobody is screened except on a screening day. Nobody starts a class, or is credited with a day's teaching, except on a teaching day, and the class keeps its trainer in between.
- On their crew's day off, nobody in the line is given a mentor, and nobody makes anything, costs any mentoring or earns a shift.

**Places**
- A trainee's mentor is one that the plan provides in the trainee's own crew, and stays the same unless the trainee is moved. No mentor has more trainees than the limit.
- No more people are screened in a day than the plan allows. Each class has one of the plan's trainers, one skill and one first day, and is within its size.
- If a step is open to someone, they go without only when it's full. For screening, all that day's places are taken. For a class, every trainer is teaching, and any class that started that day in their skill is full. For mentoring, every mentor in their crew is at the limit.
- Of the classes that start on one day in one skill, at most one has a free seat.
- Each line is served in order. Nobody in it gets a place while an earlier applicant goes without. There's one line for screening, one for each skill's classes and one for each crew's mentors.
- No skill is passed over. If someone goes without a class, every class that starts that day has an earlier applicant in it.

**Moves**
- A move never costs anyone any training or practice. It changes that recruit's crew. A trainee who changes crew gets a new mentor, or if they've finished, works alone from the next day.
- The only other change that a move can make is that one of the new mentor's finished trainees works alone from the next day, and only if that mentor would otherwise be over the limit.
- Straight after a move, nobody is alone without their supervised shifts, and each trainee's mentor is still from their own crew, and within the limit.
- A moved trainee leaves the new crew a free place for each earlier applicant who is waiting there for a mentor. That those people then get a mentor on the day that they would have without the move is only tested.

A moved trainee doesn't join a line, so they may go ahead of later applicants, who can then give up. Each move is judged alone, by who is waiting at that moment.

**The report**
- The headcounts match the records, and add up to everyone who has applied. Each crew's match its own records, and the crews' add up to the warehouse's.
- Each shift's capable staff, learners, trainees and busy mentors are what the plan and the records give, for the crews at work that day. So are its output and the warehouse's: what the experienced workers make, less the cost of each trainee, plus the learning curve's value for each recruit on the floor.
- Whether a crew worked is what its rota says. Its capable recruits are those who work alone and made the capable rate that day, or would have but for a day off.
- Each need counts the experienced workers and capable recruits of the crews at work in its shift and skill. Its shortfall is that weekday's number less those, or 0 if there are enough.
- Mentoring never costs a shift more than its experienced workers make, so output is never negative.
- A step's delay starts at 0, and grows each day by the number who went without it, including those who gave up that day. Its delay on closed days counts just those to whom it was closed, and is never more than the whole.
- No step has more delay than the bottleneck, and there's a bottleneck whenever there's any delay.

**Refusals**
- A plan is refused exactly when it has one of these faults:
  - A crew or a need names an unknown shift or skill.
  - A crew has no working day, or more mentors than experienced workers.
  - Two crews have the same shift, skill and working days, or two needs have the same shift and skill.
  - A full set of trainees would cost more than their mentor makes.
- A day is refused exactly when its applicants name an unknown crew, and then nothing changes.
- A move is refused exactly when the recruit is unknown, the crew is unknown, the recruit has left, the crew is in another skill, or an unfinished trainee's new crew has no more free places than earlier applicants waiting for a mentor. Finished trainees don't fill a place. The first of those reasons is given, and nothing changes.
- The fault that a refusal names is really there, in the crew, skill or need that it names.

The proofs end where the answers are handed to Rust. They don't cover a call that's rejected for a value out of range, or stopped by a limit (see "What's checked at run time").

## What's only tested
- The share who pass the screening, the spread of patience, the shuffling of a day's applicants, and that a seed invents the same people under any schedule.
- Which free trainer or mentor is used, on a day or in a move, and which of a mentor's finished trainees makes way.
- Which step is the bottleneck in a tie, and the wording of a refusal.
- That a plan with all seven days open and worked gives the figures that it did before there were rotas. The examples from then still run, and the planner's output is pinned.
- That a season with no moves gives the figures that it did before there were moves. The planner's output with `--rotas` is pinned too.
- That the answers reach Rust unchanged, that each field has a comment there, and the Rust planner.

Besides the examples, each day of many seasons is compared with a plain model (tests/model.tests). There are small ones, full-size ones of 90 days, slow ones of 400 days, and a surge of 1,600 applicants. All but the surge are run without rotas, with random rotas, and with random moves as well. The model is told who applied, so it doesn't check the odds. Other random seasons are run on with and without each trainee's move, to compare who is mentored next, and run again with each day's list split and shuffled (tests/fairness.tests). The built crate is audited from Rust, with and without rotas, with moves, and with up to 80,000 applicants (test/hosts.sh).

## What's checked at run time
The ranges in a plan are checked as it's passed in, and a position over 2^56 is rejected as an invalid argument, and not as an unknown recruit or crew. The library's own indexes and sums are proved safe, apart from running totals that grow by one person or one day, which have room for at least 2^56. Those are checked at run time. A failure there ends the call with an error and closes the warehouse.
