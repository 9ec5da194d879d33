# Notes

## Open questions
- **Do trainers come off the floor?** The spec says that a surge ties up experienced workers, and that it swamps the trainers. Here the trainers are classroom staff who make nothing, so only mentoring costs output.
- **May a recruit become a mentor?** Here they never do, however long the run. That understates mentoring capacity once the first recruits are seasoned.
- **What is "capable"?** Here it's an experienced worker, or a recruit who works alone and makes at least the skill's `capable_rate`. A rate of 0 counts all who work alone.

## Rules that must always hold
1. Nobody works alone before finishing the required supervised shifts, and a shift counts as supervised only if it was worked with a mentor.
2. A mentor has the same shift and skill as the trainee.
3. No mentor has more trainees than the limit.
4. Every applicant is in exactly one stage, or has a recorded reason for leaving. Nobody vanishes, and nobody who left comes back.
5. No more people are screened or taught than the plan has room for, and nobody waits while there's a place for them.
6. A day's report tells the truth about that day: its staff, its output and its delays.
