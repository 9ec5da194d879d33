# From Applicants to Trained Shifts
A library, written in Stet and called from Rust, that moves invented warehouse recruits through screening, classes and mentoring, a day at a time. It shows how a hiring surge first lowers output by tying up experienced workers. It takes only headcounts and rates, and invents the applicants from a seed.

## Try it
    stet release onboarding.stet --lib rust -o dist/rust
    cargo run --manifest-path hosts/rust/Cargo.toml              # compares three campaigns
    cargo run --manifest-path hosts/rust/Cargo.toml -- 900 25    # 900 applicants over 25 days

The planner in hosts/rust needs 600 more capable people by day 90. With 800 applicants on one day, output drops by 4.8% and the trainers are swamped. The same 800 over 40 days reach the target on day 58. Here's part of the first report:

    800 applicants over 1 day
      day  waiting  mentors  capable  output
        8      366       89        0   -4.8%       ##|
       10      275      111        0   -4.4%       ##|
       20       19      119       75  +18.3%         |#########
       90        0        0      521  +57.6%         |#############################
      79 short on day 90.
      Capable staff at the peak: early 563, late 569, night 289.
      149 failed the screening, and 130 gave up waiting.
      Most delay: classes, 3072 person-days.

## Call it
Add `stet_onboarding = { path = "dist/rust" }` to your dependencies. `cargo doc` explains each field.

```rust
use stet_onboarding::{Applicants, Crew, Patience, Plan, Skill, Warehouse};

fn main() -> Result<(), Box<dyn std::error::Error>> {
    let picking = Skill {
        name: "picking".into(),
        class_size: 3,
        class_days: 2,
        supervised_shifts: 2,
        trainee_limit: 2,
        mentoring_cost: 30,
        experienced_rate: 100,
        capable_rate: 80,
        learning_curve: vec![10, 20, 60, 80, 90],
    };
    let mut warehouse = Warehouse::new(&Plan {
        shifts: vec!["day".into()],
        skills: vec![picking],
        crews: vec![Crew { shift: 0, skill: 0, experienced: 4, mentors: 1 }],
        screenings_per_day: 10,
        pass_percent: 100,
        trainers: 1,
        patience: Patience { min_days: 3, max_days: 7 },
        seed: 1,
    })?;

    warehouse.run_day(&[Applicants { crew: 0, count: 3 }])?;
    for _ in 0..9 {
        // Output falls from 400 to 360 on day 4, and reaches 660 on day 9.
        let day = warehouse.run_day(&[])?;
        println!("{} {} {} {:?}", day.day, day.shifts[0].capable, day.net_output, day.bottleneck);
    }
    println!("{:#?}", warehouse.roster()?); // Each applicant's stage, or why they left.
    Ok(())
}
```

Each call of `run_day` does this:
1. Whoever finished a stage yesterday moves on, and the new applicants join the line for screening.
2. Screenings, class seats and mentors go to whoever applied first.
3. Everyone with no place adds a day to that step's delay, and leaves if they've now waited longer than their patience.
4. Recruits on the floor make what their learning curve says, and each trainee takes `mentoring_cost` off their mentor's output.

The bottleneck is the step with the most delay since day 1.

The planner's 90 days take about 3 ms, and took 38 s and 340 MB with 4 million applicants. The library sets no limit on applicants, so if the counts aren't your own, call it inside `stet::Limits::new().memory(…)`.

## What's proved
For every plan and every flow of applicants, after each day:
- Nobody works alone, or ever has, without their skill's supervised shifts. A supervised shift is credited exactly when the day was spent with a mentor.
- A trainee's mentor is one that the plan provides, with the trainee's shift and skill. No mentor has more trainees than the limit.
- Every applicant has one record, with one stage or a reason for leaving, and it never changes once they've left. The report's headcounts match the records, and add up to everyone who has applied.
- No step has more of the reported delay than the bottleneck. Adding up that delay is only tested.
- A day is refused exactly when its applicants name an unknown crew, and then nothing changes.

## What's only tested
Random seasons are compared with a plain model (tests/model.tests), and the built crate is audited from Rust (test/hosts.sh). With the example tests, they cover:
- that people do move on, in order, to the crew that they applied to, and never wait while there's a place
- the limits on screenings, trainers and class sizes
- when people give up, and that the recorded reason is the true one
- capable staff, output and delay
- the invented applicants' odds, which plans are refused, and the Rust planner

The ranges in a plan are checked as it's passed in. Indexes and sums that aren't proved safe are checked at run time, where a failure would end the call with an error.
