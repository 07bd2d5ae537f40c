# Notes

## Open questions about the spec
- **What if no plan is found, and no stretch is overloaded?** Minimum lengths make planning a packing
  problem, so this can happen. The spec allows "impossible" only with an overloaded stretch, so this is a
  third answer, "No plan found", with its own exit code.

## Rules that must always hold
1. A planned task gets exactly the minutes that I estimated. Warm-up is extra, and is charged each time
   that the task resumes.
2. I'm never booked during a meeting, outside my working hours, or on two things at once.
3. No block has less work in it than its task's minimum length.
4. Every deadline holds, with the wait for review included, and nothing starts before what it waits for.
5. My week is called impossible only with a stretch whose required work exceeds its free time, and never
   when a plan exists.
6. I'm only told to skip optional meetings, and skipping the ones named really gives me a plan.
