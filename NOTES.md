# Notes

## Open questions
- **Do trainers come off the floor?** The spec says that a surge ties up experienced workers, and that it swamps the trainers. Here the trainers are classroom staff who make nothing, so only mentoring costs output. If the planner's six were pickers, a day on which they all teach would cost another 0.8%.
- **May a recruit become a mentor?** Here they never do, however long the run. That understates mentoring capacity once the first recruits are seasoned. It matters little in the planner's campaigns: even with five times the mentors, at most 17 more recruits are capable at the peak.
- **What is "capable"?** Here it's an experienced worker, or a recruit who works alone and makes at least the skill's `capable_rate`. A rate of 0 counts all who work alone, and the steady campaign then reaches its target on day 50 and not day 58. A shift's count adds up its skills, so it can hide a shortage in one of them.
- **Should there be a limit on applicants?** Here there's none. Each takes about 80 bytes, so a mistyped count can use up the machine's memory and end the caller. The alternative is a limit in the plan, with a day that would pass it refused.

## Rules that must always hold
1. Nobody works alone before finishing the required supervised shifts, and a shift counts as supervised only if it was worked with a mentor.
2. A mentor has the same shift and skill as the trainee.
3. No mentor has more trainees than the limit.
4. Every applicant is in exactly one stage, or has a recorded reason for leaving. Nobody vanishes, and nobody who left comes back.
5. No more people are screened or taught than the plan has room for, and nobody waits while there's a place for them.
6. A day's report tells the truth about that day: its staff, its output and its delays.
7. People go through the stages in order, only those who passed the screening go further, and a recorded reason for leaving is the true one.
8. Mentoring never costs a shift more than its experienced workers make.

## Other rules
- Every day is a working day. There are no weekends or absences, and nobody leaves except by failing the screening or giving up in a line.
- An applicant applies to one crew, and never changes it. A day's applicants are lined up in an order that the seed shuffles.
- The nth applicant has the same patience and screening result under any schedule, if the seed and the odds are the same.
- A screening takes one day, and someone who fails it leaves the next morning.
- Patience starts again at each step. Someone whose patience is n days can still get a place on day n + 1 of their wait.
- A class teaches one skill, to recruits from any shift. It starts as soon as a trainer is free, however few are waiting, and nobody joins after its first day.
- A trainee goes to their crew's lowest-numbered mentor who has room, and keeps that mentor throughout. So more mentors can be busy than the trainees need, which doesn't change output.
- In a skill with no supervised shifts, recruits work alone straight after class.
- A learning curve may dip, so a recruit who was capable on one day may not be on the next.
- Time in a screening, a class or mentoring isn't delay. Of steps that tie for the most delay, the earliest is the bottleneck.
- Output adds up across skills, so the planner has to give them all in one unit.
- The planner spreads a campaign evenly, so no two of its days differ by more than one applicant. Of a campaign that runs past the peak, it reports only on those who have applied by then.
- A plan is refused if two crews have the same shift and skill, a crew has more mentors than workers, or a full set of trainees would cost more than their mentor makes.
