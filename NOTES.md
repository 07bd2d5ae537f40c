# Notes

## Open questions about the spec
- **What if no plan is found, and no stretch is overloaded?** Minimum lengths make planning a packing
  problem, so this can happen. The spec allows "impossible" only with an overloaded stretch, so this is a
  third answer, "No plan found", with its own exit code. That includes a week whose gaps are all too short
  for a task, where the answer shows the stretch and the gap length that's lacking.
- **Is warm-up part of a stretch's required work?** It is here, but only the warm-ups that a task would
  pay even with the longest gaps to itself. The report shows them separately.
- **How long is "the week"?** The plan runs to the last deadline, so that a large task due next Monday
  isn't overlooked. `--days` sets how far ahead a deadline counts.
- **Which calendar format?** The spec names none, so it's plain text. iCalendar files aren't read.

## Rules that must always hold
1. A planned task gets exactly the minutes that I estimated. Warm-up is extra, and is charged each time
   that the task resumes.
2. I'm never booked during a meeting, outside my working hours, or on two things at once.
3. No block has less work in it than its task's minimum length.
4. Every deadline holds, with the wait for review included, and nothing starts before what it waits for.
5. My week is called impossible only with a stretch whose required work exceeds its free time, and never
   when a plan exists.
6. I'm only told to skip optional meetings, and skipping the ones named really gives me a plan.

## Other rules
- Times are on the local wall clock, in whole minutes. A change to or from daylight saving time inside
  working hours isn't allowed for.
- A task's first block has no warm-up, and warm-up doesn't count toward a block's minimum.
- A review's wait runs during working hours, meetings and all-day events included, and takes none of
  your time.
- Focus work goes ahead of anything that can still meet its deadline. In a tight week, that preference
  gives way to finding a plan at all.
- Otherwise the most urgent task goes first, and among equals the largest that fits without a split.
- A block may stop short of its gap's end, to leave a rest that the later gaps can hold in blocks of
  at least the minimum.
- An overdue task makes the week impossible, until its deadline is moved or its line is removed.
- Names are unique, and `after` has to name a task in the file, so remove it along with a finished task.
- An optional meeting is kept in every plan, and is only ever suggested for skipping.
- The advice favors fewer meetings, and then fewer minutes. It's always enough, but may not be the
  smallest set, most of all when a plan covers many months.
- If several separate stretches are overloaded, each is shown. Mending them can uncover another.
- The same files and start always give the same answer.
