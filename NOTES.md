# Notes

## Open questions
- **Should a run of moves be judged as a whole?** Each move is judged alone, by who is waiting at that moment. Say that a crew has two free places, and recruit 1 is waiting there. Moving trainee 2 in and then trainee 0 is accepted both times, and recruit 1 goes without. In the other order, trainee 2 is refused.

## Rules that must always hold
1. Nobody works alone before finishing the required supervised shifts, and a shift counts as supervised only if it was worked with a mentor.
2. A mentor is from the trainee's own crew, and so has the same shift and skill.
3. No mentor has more trainees than the limit.
4. Every applicant is in exactly one stage, or has a recorded reason for leaving. Nobody vanishes, and nobody who left comes back.
5. No more people are screened or taught than the plan has room for, and nobody waits while a step is open to them and has a place for them.
6. A day's report tells the truth about that day: its staff, its output, its shortfalls and its delays.
7. People go through the stages in order, only those who passed the screening go further, and a recorded reason for leaving is the true one.
8. Mentoring never costs a shift more than its experienced workers make.
9. Nobody is screened, taught or given a mentor on a day when that step is closed to them, or works or earns a shift on their day off.
10. The crews' headcounts add up to the warehouse's.
11. With all seven days open and worked, every figure is what it was before there were rotas.
12. A move never costs a recruit any training or practice.
13. A refused move changes nothing.
14. A season with no moves has the figures that it had before there were moves.
15. Rules 1 to 3 hold in the roster even straight after a move.
16. A moved trainee never takes a place that an earlier applicant waiting in that crew would have had next.
17. The order of a day's list of applicants never changes a report or the roster.

## Other rules
- Day 1 is a Monday, and every week is the same. There are no holidays or absences, and nobody leaves except by failing the screening or giving up in a line.
- Screening is closed except on screening days, classes except on teaching days, and mentoring except on the working days of the recruit's crew. A step that's open with no places isn't closed.
- People apply, move on from a finished stage, use up patience and give up on any day, closed or not.
- A class is taught on teaching days, whatever its recruits' working days, and only those count towards its length. In between, it keeps its trainer and its recruits.
- Trainers are classroom staff who make nothing, and recruits never become mentors.
- "Capable" means an experienced worker, or a recruit who works alone and makes at least the skill's `capable_rate`. On a day off, a recruit is judged by what they would have made that day.
- A shift's figures and a need's count only the crews at work that day. Headcounts by stage, and a crew's capable recruits, count everyone.
- There's no limit on applicants.
- An applicant applies to one crew, and stays in it unless they're moved. A day's applicants are put in the plan's order of crews, and then shuffled by the seed, so only each crew's total matters.
- If a day's list names several unknown crews, the refusal gives the first that's listed.
- Between days, a recruit may be moved to another crew in their skill, any number of times. They keep their position in the roster, and unless they're a finished trainee, their stage and the day that it began, and so their rank in a line and what's left of their patience. Delay so far stays as it was.
- A trainee is finished once they've worked their last supervised shift. They then fill no place, and need no mentor to move. If they change crew, the roster shows them as working alone at once, dated from the next day.
- If a moved trainee would put their new mentor over the limit in the roster, the earliest of that mentor's finished trainees is shown as working alone in the same way. The others stay with the mentor until the next day is run.
- A move is refused for the first of these that applies: an unknown recruit, an unknown crew, someone who has left, a crew in another skill, and an unfinished trainee for whom the new crew has no mentor with room.
- A crew has room for an unfinished trainee only if it has more free places than it has applicants who are earlier in the roster and waiting for a mentor. They count even if the crew is off the next day, or if they'll give up before it next works. Later applicants don't count.
- Two unfinished trainees can't swap between full crews.
- A move to the recruit's own crew is accepted and changes nothing, unless they've left.
- The nth applicant has the same patience and screening result under any schedule, if the seed and the odds are the same.
- A screening takes one day, and someone who fails it leaves the next morning.
- Patience starts again at each step. Someone whose patience is n days can still get a place on day n + 1 of their wait.
- A class teaches one skill, to recruits from any shift. It starts as soon as a trainer is free, however few are waiting, and nobody joins after its first day.
- A trainee goes to their crew's lowest-numbered mentor who has room, and keeps that mentor unless they're moved, days off included. So more mentors can be busy than the trainees need, which doesn't change output.
- An unfinished trainee who is moved goes at once to the new crew's lowest-numbered mentor with a free place, so one who is moved back may not get the mentor that they had. That happens between days, so rule 9 allows it whatever the crew's working days are.
- In a skill with no supervised shifts, recruits work alone straight after class.
- A learning curve may dip, so a recruit who was capable on one day may not be on the next.
- Time in a screening, a class or mentoring isn't delay. Of steps that tie for the most delay, the earliest is the bottleneck.
- Delay falls on a closed day if the step was closed to that person, even if it would have had no place for them had it been open.
- Output adds up across skills, so the planner has to give them all in one unit.
- The planner spreads a campaign evenly, so no two of its days differ by more than one applicant. Of a campaign that runs past the peak, it reports only on those who have applied by then.
- With `--rotas`, applicants still come on all seven days, and the two halves of a crew get equal shares of them, apart from rounding.
- The planner runs each campaign once, with one fixed seed. Whenever it prints campaigns, it ends with one warning that a season is a random draw, however far they are from the target.
- The planner makes no moves. Its staff at the peak are those at work on day 90, which is a Saturday.
- The planner's 600 counts capable recruits at work or not. Its worst day is the lowest in percent against that day's output without hiring, or the earliest of those that tie.
- A plan is refused if two crews have the same shift, skill and working days, a crew has no working day or more mentors than workers, a full set of trainees would cost more than their mentor makes, or two needs have the same shift and skill. One with no screening days or no teaching days is accepted, and so is a need that no crew serves, which is wholly short.
