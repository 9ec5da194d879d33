# From Applicants to Trained Shifts
This library helps a warehouse plan its hiring for a peak season. You describe your crews, classes, mentors and learning curves, and say how many people apply each day. It takes those people through screening, classes and mentoring, and reports each day's capable staff, net output and worst bottleneck. That shows how a hiring surge first lowers output, by tying up experienced workers. The applicants are invented from a seed, so it needs no personnel data.

The library is written in Stet and called from Rust. It comes with a small Rust program, the planner, in hosts/rust.

## Run the planner
The planner's warehouse needs 600 more capable people by day 90. From this folder, build the library, and then try 800 applicants over 1 day:

```sh
stet release onboarding.stet --lib rust -o dist/rust
cargo run --quiet --manifest-path hosts/rust/Cargo.toml -- 800 1
```

```text
800 applicants over 1 day
  day  waiting  mentors  capable  output
    8      366       89        0   -4.8%       ##|
   10      275      111        0   -4.4%       ##|
   20       19      119       75  +18.3%         |#########
   30       10       20      355  +45.7%         |#######################
   40        0       10      510  +53.5%         |###########################
   50        0        0      521  +56.8%         |############################
   60        0        0      521  +57.5%         |#############################
   70        0        0      521  +57.6%         |#############################
   80        0        0      521  +57.6%         |#############################
   90        0        0      521  +57.6%         |#############################
  79 short on day 90.
  Capable staff at the peak: early 563, late 569, night 289.
  149 failed the screening, and 130 gave up waiting.
  Most delay: classes, 3072 person-days.

Each season is one random draw. A campaign that only just meets the target may miss it on another.
```

The columns show the people who are waiting, the busy mentors, the capable recruits (at work or not), and the change in output from hiring nobody. This surge swamps the trainers and misses the target, while `800 40` reaches it on day 58. Take the last line seriously: `750 40` reaches the target on day 66, but misses it with 79 of the seeds 0 to 199.

With no numbers, the planner compares 800 applicants over 1, 10 and 40 days. Its warehouse works seven days a week, unless you put `--rotas` first. That splits each crew equally between Monday to Friday and Wednesday to Sunday, and holds screenings and classes from Monday to Friday. It also reports how far each shift and skill falls short of four fifths of its experienced workers.

## Call the library
Build it as above, and add `stet_onboarding = { path = "dist/rust" }` to your dependencies. `cargo doc` explains each field.

```rust
use stet_onboarding::{Applicants, Crew, Need, Patience, Plan, Skill, Warehouse};

fn main() -> Result<(), Box<dyn std::error::Error>> {
    let picking = Skill {
        name: "picking".into(),
        class_size: 3,
        class_days: 2,
        supervised_shifts: 2,
        trainee_limit: 2,
        mentoring_cost: 30,
        experienced_rate: 100,
        capable_rate: 80,
        learning_curve: vec![10, 20, 60, 80, 90],
    };
    let weekdays = [true, true, true, true, true, false, false]; // Day 1 is a Monday.
    let mut warehouse = Warehouse::new(&Plan {
        shifts: vec!["day".into()],
        skills: vec![picking],
        crews: vec![Crew { shift: 0, skill: 0, experienced: 4, mentors: 1, working_days: weekdays }],
        needs: vec![Need { shift: 0, skill: 0, wanted: [5, 5, 5, 5, 5, 0, 0] }],
        screenings_per_day: 10,
        screening_days: weekdays,
        pass_percent: 100,
        trainers: 1,
        teaching_days: weekdays,
        patience: Patience { min_days: 5, max_days: 9 },
        seed: 1,
    })?;

    // Three apply on day 1. Output dips when mentoring starts, and is 0 at the weekend.
    let mut output = vec![warehouse.run_day(&[Applicants { crew: 0, count: 3 }])?.net_output];
    for _ in 2..=10 {
        output.push(warehouse.run_day(&[])?.net_output);
    }
    assert_eq!(output, [400, 400, 400, 360, 380, 0, 0, 500, 550, 640]);

    println!("{:#?}", warehouse.roster()?); // Each applicant's stage, or why they left.
    Ok(())
}
```

### A day
Each call of `run_day` does this:
1. Whoever finished a stage yesterday moves on.
2. The new applicants join the roster and the line for screening, in an order that the seed shuffles. Only each crew's total matters, however it's listed.
3. Screenings, class seats and mentors go to whoever is first in the roster, if that step is open to them. Screening is open on screening days, classes on teaching days, and mentoring on the working days of the recruit's crew.
4. Everyone who goes without a place adds a day to that step's delay.
5. Those whose patience has run out leave, classes are taught if it's a teaching day, and each crew works if it's one of its working days.

### The report
A shift's figures and a need's count only the crews at work. *Net output* is what the experienced workers make, less `mentoring_cost` for each trainee, plus what the recruits make by their learning curve. A curve starts at a recruit's first shift on the floor, supervised or not, and after its end its last value holds. *Capable* staff are the experienced workers, and the recruits who work alone and make at least `capable_rate`. A need's *shortfall* is how many more of them it wanted that day.

The *bottleneck* is the step with the most delay since day 1. `closed_delay` is the part of each step's delay that fell on days when it was closed. That isn't what opening would save, since the step might have been full too.

### Moves
Between days, `warehouse.move_recruit(recruit, crew)` moves someone to another crew in their skill, by their position in the roster and the crew's in the plan. They carry on in the same stage, with all their training and practice. The roster shows the move at once, and the reports do from the next day.

A trainee gets one of the new crew's mentors, so that crew has to have *room*: more free places with its mentors than it has earlier applicants waiting for one. Each move is judged alone, by who is waiting at that moment. A moved trainee doesn't join a line, so they may go ahead of later applicants, who can then give up.

A trainee who has worked their last supervised shift is *finished*, and needs no mentor and fills no place. If they change crew, the roster shows them as working alone at once, dated from the next day. One of a mentor's finished trainees makes way like that too, if a moved trainee would put the mentor over the limit in the roster. A move changes nobody else.

### Refusals
A refusal changes nothing, and says what's at fault.
- A plan is refused if a crew or a need names an unknown shift or skill, a crew has no working day or more mentors than experienced workers, two crews have the same shift, skill and working days, two needs have the same shift and skill, or a full set of trainees would cost more than their mentor makes.
- A day is refused if its applicants name an unknown crew.
- A move is refused for the first of these that applies: an unknown recruit, an unknown crew, someone who has left, a crew in another skill, or no room for an unfinished trainee.

A value outside its range, such as a class size of 0 or a position over 2^56, is rejected as `InvalidArgument` before the call begins.

### Time and memory
The planner's 90 days take about 3 ms, and took 20 to 40 s and 350 MB with 4 million applicants. Each day, and each move of an unfinished trainee, goes through everyone who has ever applied.

Nothing limits the number of applicants, and each takes about 90 bytes, so if the counts aren't your own, cap their running total. `stet::Limits::new().memory(…)` isn't enough alone, since it limits what one day adds and not what the warehouse holds. A day that goes over that limit ends in one of two ways:
- With `TooLarge`, a day that had begun is cut short and the warehouse is closed, so its season is lost.
- With `AnswerLost`, the limit was only too small for the report. The day has been run, and the warehouse stays open. **Don't try that day again,** or its applicants are added twice.

## What's proved
These hold with any plan, any flow of applicants and any moves. The claims are in onboarding.stet, their terms are in rules/, and `stet prove --thorough` checks them.
- **Records.** Every applicant has one record, in the crew that they applied to or were last moved to, with one stage or the true reason why they left. It never changes after they leave. Only those who pass the screening go further, and people give up on exactly the day that their patience runs out.
- **Training.** Everyone goes through the stages in order, and each lasts exactly as long as it should. Nobody works alone without their skill's supervised shifts, which count only if they were worked with a mentor, and mentoring is skipped only in a skill that has none.
- **Mentors.** A trainee's mentor is one of their own crew's, and stays the same unless the trainee is moved. No mentor has more trainees than the limit.
- **Classes.** Each has one of the plan's trainers, one skill and one first day, and keeps its trainer to the end. Of those that start together in one skill, at most one has a free seat. If someone goes without a class, each class that starts that day has an earlier applicant in it.
- **Lines.** No step takes more people than the plan allows, and someone goes without only if it's full or closed to them. Nobody gets a place while an earlier applicant goes without one in the same line. There's one line for screening, one for each skill's classes and one for each crew's mentors.
- **Closed days.** Nobody in a line gets a place while that step is closed to them. Nobody is taught except on a teaching day, or works on their day off.
- **Reports.** Every figure is what the plan and the records give, and the crews' headcounts add up to the warehouse's. Mentoring never costs a shift more than its experienced workers make.
- **Moves and refusals.** A move does just what "Moves" says. A plan, a day or a move is refused in exactly the cases under "Refusals", and the fault that's named is really there.
- **Applicants.** Each one's patience is in the plan's range. Nobody passes at 0%, and everyone does at 100%. Two lists with the same total for each crew line up a day's applicants in the same order.

The library's indexes and sums are proved safe too, apart from running totals that have room for at least 2^56. Those are checked at run time, where a failure would close the warehouse. The proofs end where the answers are handed to Rust, and don't cover a call that's rejected or stopped by a limit.

## What's only tested
- Tests check the share who pass the screening, the spread of patience and the shuffle. They check that a seed invents the same people under any schedule, and that the order of a day's list changes no report or roster.
- They check the choices that the proofs leave open: which free trainer or mentor is used, which finished trainee makes way, which step is the bottleneck in a tie, which of several faults in a plan or a day's list is named, and the wording of a refusal.
- A moved trainee is proved to leave a place for each earlier applicant who is waiting. That they then get a mentor on the same day as without the move is only tested.
- Tests in Rust cover the planner, the memory limits, the fields' comments, and that the answers arrive unchanged. The planner's output is pinned, with and without `--rotas`.

`stet test --thorough --scripts` runs all the tests, including this page's two examples. They compare each day of many random seasons with a plain model (tests/model.tests), with and without rotas and moves. The model is told who applied, so it doesn't check the odds. They also audit the built crate from Rust, with up to 80,000 applicants (hosts/rust/tests/rules.rs).
