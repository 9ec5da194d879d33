# Reviews

## 2027-01-07, at 2c665e6
**No bug found.**

### What I tried
All of it was from Rust, and gave the same answers on a plain build and on a release.
- 34,000 random seasons of 40 days against a model of my own, comparing every report, roster and refusal. They had random rotas, 4.8 million attempted moves, refused days, and limits and rates from 0 to `u32::MAX`. Another 5,700 faulty plans were all refused.
- An empty plan, odd and repeated names, README.md's example, and eight seasons at once on threads.
- The odds, the spread of patience and the shuffle, on 200,000 applicants for each of five seeds, and that a seed invents the same people under another schedule.
- Times with 20,000 crews, a learning curve of a million values, `u32::MAX` mentors and trainers, and 400,000 applicants. None took much over a second for 20 days.
- The planner with bad arguments, with 0, 1 and 4 million applicants (the last on the plain build only), and with campaigns that run past the peak. Its pacing was even, and lost nobody, in 18,000 campaigns.

### For the owner to decide
NOTES.md or README.md names each of these, so I don't count them as bugs, but each could hurt a user. Plans are the one under "Cases" in the ticket on moves, with the changes given.

1. **A moved trainee can cost an earlier applicant their job.** Allow 1 trainee to a mentor, 2 trainers and 2 days' patience, and screen and teach every day. One applies to the early crew on day 3, and one to nights on day 4. With no move, the first waits over the weekend, gets the early mentor on day 8, and works alone from day 10. If the second is moved to the early crew after day 7, the move is accepted, they take that mentor, and the first gives up on day 8. Should those who are waiting come first?
2. **A move is refused for want of a mentor whom nobody needs any more.** The ticket asks for moves "whatever stage they've reached".
   - Give the night crew no mentors. One applies to the early crew on day 1, and works their last supervised shift on day 5, a Friday. Moving them to nights then is refused with `NoMentorWithRoom`, though they'd work alone from day 6. A day later it's accepted, and Saturday's shift has been lost.
   - Allow 2 trainers. Two apply to nights on day 1, and one to the early crew on day 2. After day 5 both night trainees have finished, but moving the third to nights is refused. That mentor then has no trainees on days 6 and 7.
   - It isn't rare. With the planner's rotas and 800 applicants over 40 days, I tried each trainee in each other crew of their skill after each day. Of 3,840 refusals, 214 were of the first kind and 572 of the second.
3. **Two trainees can't swap crews if both crews' mentors are full.** Allow 1 trainee to a mentor, and have one apply to each crew on day 1. After day 4, moving either to the other's crew is refused, though the swap would keep every limit.
4. **One mistaken count can lose a season.** Under a memory limit of 64 MiB, a day with 5 million applicants closed the warehouse, and `roster` then failed too. There's no way to save or copy a warehouse first. Should the library refuse such a day instead?
