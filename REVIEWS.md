# Reviews

## 2027-01-08, at 17ab75c
One bug was found. No printed plan broke a rule.

### What I tried
- About 48,000 drawn inputs that use every task field, with a judge of my own for the printed plans. Taking
  the advice always gave a valid plan, and writing in the moves of `--slip` always gave the same one.
- 60,000 weeks and months built from a known plan. A plan was found for each.
- About 3,000 inputs that have a plan, with one task then made overdue, so that one move is known to do.
- 3,000 inputs with no `done`, or `done 0m`, against the build from before that field. All answers matched.
- Years of 60 to 1,000 started tasks, with chains, reviews and overdue tasks. The slowest took 17 s, with
  four running at once.
- Odd lengths for `done`, names that look like fields, control characters, repeated lines, a file cut
  short, swapped files, the output as input, years 0 and 9999, work through midnight, time zones and a
  full disk.

### Bug: `--slip` gives up, although moving one overdue task to today gives a plan
tasks.txt:

    A | 30m | due 2027-01-08
    B | 305m | due 2027-01-15 | done 1h
    C | 35m | due 2027-01-14 | after I
    D | 190m | due 2027-01-15 | done 1h
    E | 330m | due 2027-01-15 | done 135m
    F | 170m | due 2027-01-12 | done 1h
    G | 220m | due 2027-01-14 | done 1h
    H | 210m | due 2027-01-14
    I | 200m | due 2027-01-13 | done 135m
    J | 90m | due 2027-01-14 | done 1h
    K | 3h | due 2027-01-14
    L | 3h | due 2027-01-14 | focus
    M | 1h | due 2027-01-14
    N | 30m | due 2027-01-14
    O | 3h | due 2027-01-15
    P | 30m | due 2027-01-12 | focus
    Q | 45m | due 2027-01-12

calendar.txt:

    Lunch | mon 12:30-13:30
    Sync | mon 10:15-10:45
    Demo | tue 09:15-10:45
    Panel | wed 10:30-11:30
    Call | wed 13:45-14:15
    Chat | wed 14:30-14:45
    Review | thu 13:00-13:30
    Retro | fri 14:15-14:45

Run `focus tasks.txt calendar.txt --from 2027-01-11 --days 5 --slip`.

**The right answer** is to move A to Mon 2027-01-11, print the plan and exit with 5. README.md says that
`--slip` "moves deadlines until there's one". That move is allowed, and it's the least that A could move.
With it written in the file, the program itself finds a plan, as it does with Tuesday or Wednesday.

**The program** says "Impossible" and "No plan was found by moving deadlines, either.", and exits with 1,
after about one second. README.md allows that the search can miss a plan, but here it doesn't miss it.

- It also happens without `--days`, if A has `latest 2027-01-15` and all of the others are `firm`. Tighten
  that to `latest 2027-01-13`, and it moves A to Monday. So allowing more delay loses the plan.
- It happened in 7 of the 3,000 inputs above, which were 94% to 98% full.
- It happens in a year that's 84% full, with no `firm`, `latest` or `--days`. Use the calendar in
  test/effort.sh, `--from 2027-01-11 --slip`, and the tasks that this Python prints. It exits with 1, but
  with X due on 2027-01-11 there's a plan.

      import datetime, random
      r = random.Random(1)
      for i in range(1000):
          rest = int(64 * r.uniform(0.5, 1.5))
          done, warm_up = r.randint(1, rest), r.randint(1, 25)
          days = min(364, (5 if i % 5 else 12) + i * 360 // 1000)
          due = datetime.date(2027, 1, 11) + datetime.timedelta(days)
          own = f" | warm-up {warm_up}m" if i % 5 else ""
          print(f"t{i} | {rest + done}m | due {due} | done {done}m{own}")
      print("X | 30m | due 2027-01-08")

### Known gaps, for the owner to decide
README.md or NOTES.md names each of these, and I saw each.
1. **Recording progress can get the whole file refused.** `P | 4h | due 2027-01-13 | min 1h | done 3h30m`
   exits with 2, even if P is only listed for later. With `min 4h`, any `done` over 0m does. The ticket
   doesn't list that refusal, though the message says what to change. Should the last block be allowed to
   be shorter than `min`?
2. **A later deadline can lose a plan.** In the week above, which is 97% full, there's a plan with A due on
   Wednesday, and "No plan found" with A due on Thursday, or with every task due on Friday. That answer
   then suggests "a later deadline".
3. **`--slip` can move deadlines that could all have stayed.** In 18 of the 3,000 inputs, it moved more
   than the one that would do. In 16 of those it moved two, with no warning, and the smallest had 16 tasks.
   The worst was a fortnight of 37 tasks, 93% full, where it moved 12 and said that some may move more than
   needed. A user could ask for extensions that they don't need.
4. **A chore can go ahead of a task that focus work waits for.** It's rare in drawn weeks, but takes only
   six focus tasks that can't start yet. With an empty calendar, `--from 2027-01-11` and the tasks below,
   Chore gets 09:00 and Access 16:00. Without F6, it's the other way around. Every deadline holds.

       F1 | 2h | due 2027-01-15 | focus | from 2027-01-11 10:00
       (the same for F2 to F6)
       Access | 1h | due 2027-01-22
       Design | 2h | due 2027-01-22 | focus | after Access
       Chore | 1h | due 2027-01-14

### What's called proved
README.md called it proved that `--slip` plans "the same tasks and calendar with just the deadlines
changed". The claims rest on `deadlines.week_with`, which the code shares and which has no claim of its own.
In a scratch copy where it used an empty calendar, all 118 claims were still proved. The program as
committed does keep the calendar, so only README.md needs correcting.

## 2027-01-08, at cfef5ff
A second review of the same code, of what the first left out. Two bugs were found. Both need tasks that can
only start later in a gap.

### What I tried
- Small daily tasks with a time in `from`, beside large ones, over 1 to 50 weeks, and with the lines swapped.
- 6,000 inputs of 1 to 8 weeks, built from a known plan, with `from` times all through the day. A plan was
  found for each.
- 2,000 fortnights of reviews and the tasks that wait for them, looking for hours left empty.
- The advice for 30 drawn weeks, against every smaller set of optional meetings. Taking it always gave a plan.
- A calendar of 3,000 dated meetings, a break every half hour, a chain of 5,000 tasks, one task after 1,000
  others, hours around the clock, and `--days` in the millions. The slowest took 15 s, with three running at
  once.
- UTF-16 and Latin-1 files, links, pipes, a folder, one file given as both, and calendar lines that are nearly
  right.

### Bug 1: "No plan found" with days to spare, when two small tasks come at the end of each day
The calendar is empty, and tasks.txt is what this prints:

    for d in 11 12 13 14 15 18 19 20 21 22 25 26 27 28 29; do
      echo "Handoff $d | 30m | due 2027-01-$d | from 2027-01-$d 16:30"
      echo "Triage $d | 30m | due 2027-01-$d | from 2027-01-$d 16:00"
    done
    echo "Project | 80h | due 2027-01-29"

Run `focus tasks.txt calendar.txt --from 2027-01-11`.

**The right answer** is a plan, with exit code 0. Project gets 09:00 to 16:00 each day, and is done on Tue
2027-01-26, three days early. The program prints just that if the two `echo` lines in the loop are swapped.
README.md allows a miss when a plan "uses almost every minute", or rarely with "an awkward fit". This is 79%
full, and Project needs only 30m at a time, with seven free hours in a row every day.

**The program** says "No plan found", exits with 3, and suggests a smaller min or a later deadline for
Project. `min 1m` doesn't help.

- It happens in emptier calendars too. With those two tasks on every weekday, and Project due on the last,
  it misses 82h in 4 weeks (64% full), 120h in 12 weeks (38%) and 80h in 50 weeks (17%). Each has a plan
  with the lines swapped.
- `--slip` then moves a deadline that could stay, with no warning. Above, it moves Triage 14 to the next
  day, and leaves 09:00 to 16:00 empty on the first three days. With 240h in 12 weeks (62% full), it moves
  Project by 40 days, from 2027-04-02 to 2027-05-12.
- The advice names a meeting that could stay. With Project at 77h and `Talk | tue 10:00-11:00 | optional`,
  it says to skip the talk on 2027-01-26. With the file's lines reversed, there's a plan that keeps it.

### Bug 2: the longest gap is left empty, while focus work that's ready is cut into short ones
tasks.txt:

    A | 90m | due 2027-01-12 | focus | from 2027-01-11 15:30
    B | 90m | due 2027-01-13 | focus | from 2027-01-11 14:00
    Design | 4h30m | due 2027-01-15 | focus

calendar.txt:

    Sync | tue-fri 10:30-11:00
    Lunch | tue-fri 12:45-13:15
    Call | tue-fri 15:00-15:15

Run it with `--from 2027-01-11`.

**The right answer** has Design on Monday from 09:00 to 13:30, in one block with no warm-up. Nothing else can
use that time, and A and B stay where they are. SPEC.md saves long gaps for work that needs concentration,
and README.md gives it "first call" on them.

**The program** books nothing on Monday until 14:00. It cuts Design into three blocks of 1h30m on Tuesday,
with 20m of warm-up. Every deadline holds. With Design at 5h, it does use Monday morning.

Ordinary tasks lose hours in the same way, and it takes no `from`. With an empty calendar and these tasks,
Monday is empty from 10:00 to 16:00, and Parser, which would fit there whole, waits until Tuesday:

    Fix | 30m | due 2027-01-12 | review 7h
    Docs | 30m | due 2027-01-12 | review 6h
    Ship fix | 30m | due 2027-01-12 | after Fix
    Ship docs | 30m | due 2027-01-13 | after Docs
    Parser | 5h | due 2027-01-15

Each of the 2,000 fortnights had two to five such pairs, and one task of 20h that was ready throughout. In
376, two hours or more in a row were left empty before that task was done.

### Known gaps, for the owner to decide
NOTES.md names the first two. I saw each.
1. **The advice can name more meetings than would do.** In 3 of the 30 weeks, it named one more than the
   smallest set that gives a plan, with no warning. In one, it named two of 15m where one of 1h would do.
2. **A short `--days` can hide an overload that has already begun.** With `--from 2027-01-11 --days 5`,
   `Big | 100h | due 2027-01-18` is only listed, as "due too far ahead", and the exit code is 0.
3. **Working hours with no break for months can use up the memory.** I don't count it as a bug, since no
   person works so. With `hours mon-sun 00:00-24:00`, `--from 2027-01-11`, five tasks of 1400h due on
   2027-12-31, and the two below, which clash, I stopped it at 2 GB after 2 s. With slightly different
   lengths and no limit, it reached 16 GB and was killed. With weekends or nights off, no input of that kind
   took over 50 MB.

       a | 61m | due 2027-03-01 12:00 | from 2027-03-01 10:30 | min 61m
       b | 29m | due 2027-03-01 11:40 | from 2027-03-01 11:00
