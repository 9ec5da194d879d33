# Reviews

## 2027-01-07, at 2c665e6
**No bug found.**

### What I tried
All of it was from Rust, and gave the same answers on a plain build and on a release.
- 34,000 random seasons of 40 days against a model of my own, comparing every report, roster and refusal. They had random rotas, 4.8 million attempted moves, refused days, and limits and rates from 0 to `u32::MAX`. Another 5,700 faulty plans were all refused.
- An empty plan, odd and repeated names, README.md's example, and eight seasons at once on threads.
- The odds, the spread of patience and the shuffle, on 200,000 applicants for each of five seeds, and that a seed invents the same people under another schedule.
- Times with 20,000 crews, a learning curve of a million values, `u32::MAX` mentors and trainers, and 400,000 applicants. None took much over a second for 20 days.
- The planner with bad arguments, with 0, 1 and 4 million applicants (the last on the plain build only), and with campaigns that run past the peak. Its pacing was even, and lost nobody, in 18,000 campaigns.

### For the owner to decide
NOTES.md or README.md names each of these, so I don't count them as bugs, but each could hurt a user. Plans are the one under "Cases" in the ticket on moves, with the changes given.

1. **A moved trainee can cost an earlier applicant their job.** Allow 1 trainee to a mentor, 2 trainers and 2 days' patience, and screen and teach every day. One applies to the early crew on day 3, and one to nights on day 4. With no move, the first waits over the weekend, gets the early mentor on day 8, and works alone from day 10. If the second is moved to the early crew after day 7, the move is accepted, they take that mentor, and the first gives up on day 8. Should those who are waiting come first?
2. **A move is refused for want of a mentor whom nobody needs any more.** The ticket asks for moves "whatever stage they've reached".
   - Give the night crew no mentors. One applies to the early crew on day 1, and works their last supervised shift on day 5, a Friday. Moving them to nights then is refused with `NoMentorWithRoom`, though they'd work alone from day 6. A day later it's accepted, and Saturday's shift has been lost.
   - Allow 2 trainers. Two apply to nights on day 1, and one to the early crew on day 2. After day 5 both night trainees have finished, but moving the third to nights is refused. That mentor then has no trainees on days 6 and 7.
   - It isn't rare. With the planner's rotas and 800 applicants over 40 days, I tried each trainee in each other crew of their skill after each day. Of 3,840 refusals, 214 were of the first kind and 572 of the second.
3. **Two trainees can't swap crews if both crews' mentors are full.** Allow 1 trainee to a mentor, and have one apply to each crew on day 1. After day 4, moving either to the other's crew is refused, though the swap would keep every limit.
4. **One mistaken count can lose a season.** Under a memory limit of 64 MiB, a day with 5 million applicants closed the warehouse, and `roster` then failed too. There's no way to save or copy a warehouse first. Should the library refuse such a day instead?

## 2027-01-07, at 5536023
**No bug found.** The code is the same as in the review above, so I looked where that one didn't.

### What I tried
All of it was from Rust, on a release.
- 10,000 random plans, each run again with a change that shouldn't matter: its crews, shifts, skills and needs in reverse, the week turned round, rates 20 million times as large, and each count split into ones. The reports matched.
- 600 of the planner's printouts, with and without `--rotas`, against figures that I worked out from the rosters alone. Also a full disk for its output, and README.md's commands in a new clone.
- That seeds which are neighbours, or differ by one high bit, invent unrelated people, and that passing the screening says nothing about patience.
- 20,000 seasons in a row, a season of 1,000 years, 3 million refusals, and 50,000 warehouses at once. Nothing leaked or drifted.
- A warehouse handed to a new thread each day, one read by three threads and compacted between days, and small stacks.
- About 1,900 small memory limits on each of a day, a move, the roster, and a refused day or move. None left a warehouse half changed.
- Moving every trainee on one day. That took under 1 ms in the planner's warehouse, and 5 s in one a hundred times its size.

### For the owner to decide
None of these is a wrong answer on input that a real user would have, but each could mislead one. The numbers carry on from the review above.

5. **The planner says that the target is met when it's a toss-up.** Given `750 40`, it prints "600 recruits are capable on day 66." With the seeds 0 to 999 in place of its own, that campaign misses the target 482 times. `--rotas 758 40` prints day 81, and misses 670 times. The printout doesn't say that it's one draw, and there's no argument for the seed. README.md's 800 over 40 days are safe: they miss once, or 6 times with rotas. Should the planner try several seeds?
6. **Widening the bottleneck can lose recruits.** Take the planner's seven-day plan, and 800 applicants on one day. With 80 screenings a day, the bottleneck is screening, and 549 recruits are capable on day 90. With 120 a day there are 521, and with 800 there are 435. The mean of 200 seeds falls as far. Patience starts again at each step, as NOTES.md says, so people who wait in two lines last longer than those who wait in one. Should patience cover the whole wait?
7. **The order of a day's list changes the season, even with the same seed.** In the planner's seven-day plan, its 800 applicants on one day give 521 capable recruits. The same counts, listed from the last crew to the first, give 509. Both are fair draws, but a caller who builds the list from a `HashMap` can't repeat a run, and nothing warns them. Should the order be ignored?
8. **A day can return an error and still have been run.** Under a memory limit that's too small for the report, `run_day` can return `AnswerLost`, with the warehouse open and that day's applicants in it. Trying again would add them twice. README.md says only that a day which goes over the limit closes the warehouse. I saw it only with tiny limits: 100 bytes or so on the planner's rota plan, and up to 40 KB with 2,000 crews and shifts. Should README.md say not to try such a day again?
9. **A Rust caller isn't told how a learning curve is read.** README.md says that `cargo doc` explains each field, but 30 of the 78 have no comment there. Most are plain from their names, and `learning_curve` isn't. Only the Stet source says that it starts with the first supervised shift, and that its last value holds from then on. A curve that's written from the first shift alone would make recruits capable too early.
