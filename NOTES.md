# Notes

## Rules that must always hold
1. Nobody works alone before finishing the required supervised shifts, even straight after a move. A shift counts as supervised only if it was worked with a mentor.
2. A mentor is from the trainee's own crew, and so has the same shift and skill, and never has more trainees than the limit, even straight after a move.
3. Every applicant is in exactly one stage, or has left for a recorded reason that's the true one. People go through the stages in order, and only those who passed the screening go further. Nobody vanishes, and nobody who left comes back.
4. No more people are screened or taught than the plan allows, and nobody waits while a step is open to them and has a place for them.
5. Nobody is screened, taught or given a mentor from the line on a day when that step is closed to them, or works or earns a shift on their day off.
6. A day's report tells the truth about that day: its staff, its output, its shortfalls, its delays, and its crews' headcounts, which add up to the warehouse's.
7. Mentoring never costs a shift more than its experienced workers make.
8. A move never costs a recruit any training or practice, and never takes a place that an earlier applicant waiting in that crew would have had next. A refused move changes nothing.
9. The order of a day's list of applicants never changes a report or the roster.

## Other rules
README.md gives the rest.

### The plan
- Every week is the same. There are no holidays or absences, and nobody leaves except by failing the screening or giving up in a line.
- Trainers are classroom staff who make nothing, and recruits never become mentors.
- Output adds up across skills, so the plan has to give them all in one unit.
- A plan is accepted even if it's empty, has no screening days or no teaching days, or has a need that no crew serves, which is then wholly short.
- If a plan has several faults, the refusal gives the first, going through the skills, then the crews and then the needs.

### A day
- If a day's list names unknown crews, the refusal gives the first that's listed, even if its count is 0.
- The nth applicant has the same patience and screening result under any schedule, if the seed and the odds are the same.
- People apply, move on from a finished stage, use up patience and give up on any day, closed or not.
- Patience starts again at each step. Someone whose patience is n days can still get a place on day n + 1 of their wait.
- A screening takes one day, and someone who fails it leaves the next morning.
- A class takes recruits from any shift, whatever their working days, and only teaching days count towards its length. It starts as soon as a trainer is free, however few are waiting, and nobody joins after its first day.
- A trainee goes to their crew's lowest-numbered mentor who has a free place. So more mentors can be busy than the trainees need, which doesn't change output.

### The report
- Headcounts by stage, and a crew's capable recruits, count everyone, at work or not. On a day off, a recruit is judged by what they would have made that day.
- A learning curve may dip, so a recruit who was capable on one day may not be on the next.
- Time in a screening, a class or mentoring isn't delay. Of steps that tie for the most delay, the earliest is the bottleneck.
- A step that's open with no places isn't closed, and one that's closed counts as closed even if it would have had no place.

### Moves
- A recruit may be moved any number of times. They keep their position in the roster, and unless they're a finished trainee, the day that their stage began, and so their rank in a line and what's left of their patience. Delay so far stays as it was.
- A move to the recruit's own crew is accepted and changes nothing, unless they've left.
- Earlier applicants in the new crew's line count against a trainee's move even if the crew is off the next day, or if they'll give up before it next works.
- Two unfinished trainees can't swap between full crews.
- An unfinished trainee who is moved goes to the new crew's lowest-numbered mentor with a free place, even on that crew's day off. So one who is moved back may not get the mentor that they had.
- When a finished trainee has to make way, it's that mentor's earliest in the roster. The others stay with the mentor until the next day is run.

### The planner
- It spreads a campaign evenly, so no two of its days differ by more than one applicant. Of a campaign that runs past the peak, it reports only on those who have applied by then.
- With `--rotas`, applicants still come on all seven days, and the two halves of a crew get equal shares of them, apart from rounding.
- It runs each campaign once, with one fixed seed, and makes no moves. Whenever it prints campaigns, it ends with one warning that a season is a random draw, however far they are from the target.
- Its 600 counts capable recruits at work or not, but its staff at the peak are those at work on day 90, which is a Saturday.
- Its table has every tenth day and the worst one. That's the lowest in percent against that day's output without hiring, or the earliest of those that tie.
