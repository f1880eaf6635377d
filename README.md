# level

Shifts and splits a project's tasks until nobody is overbooked, delaying those with the most room to
spare. It prints a bar chart, each task's dates, the cause of each delay, and the chain of work and
people that fixes the finish date.

    stet build -o tmp/level

    tmp/level examples/relaunch.plan                # the report
    tmp/level examples/relaunch.plan --why review   # the chain behind any task, such as a late one
    tmp/level examples/relaunch.plan --daily        # each person's bookings, day by day
    tmp/level --width 40 < examples/relaunch.plan   # narrower bars (72 by default)

It exits with 0, or with 1 if a deadline is missed, 2 for bad input and 3 if output was lost
(141 for a closed pipe). The whole report is in [examples/relaunch.out](examples/relaunch.out). It
begins and ends like this:

    Website relaunch
    Finishes Fri 2027-01-15 16:00.
    If people could be overbooked, it would finish Thu 2027-01-14 17:00.

                   |2027-01-04          |2027-01-11
                   Mo Tu We Th Fr Sa Su Mo Tu We Th Fr
    database  ann  ===
    design    bob  ######
    docs      ann  ...===...======------===
    api       ann     =========
    pages     bob     #########---------------###
    review    bob           ...---------------######
    deploy    ann                                ###
    live                                            *

              ann  @@@@@@@@@@@@@@@------ooo______ooo___
              bob  @@@@@@@@@@@@---------------@@@ooo---

    Tasks   # work that fixes the finish  = other work  . held up  - day off  * milestone
    People  @ fully booked  o partly booked  _ free  - day off
    ...
    What fixes the finish date, latest first
      live (milestone)
        Thu 2027-01-14 16:00 to Fri 2027-01-15 16:00  waits out the 1d lag after deploy
        waited for its prerequisite deploy
      deploy (ann)
        Thu 2027-01-14 11:00 to Thu 2027-01-14 16:00  gets 4h of work
        waited for its prerequisite review
      review (bob)
        Wed 2027-01-13 13:00 to Thu 2027-01-14 11:00  gets 6h of work
        waited for bob to finish pages
      pages (bob)
        Tue 2027-01-05 13:00 to Wed 2027-01-13 13:00  gets 24h of work; stretched by bob's calendar: skiing 2027-01-11..2027-01-12
        waited for its prerequisite design
      design (bob)
        Mon 2027-01-04 09:00 to Tue 2027-01-05 13:00  gets 12h of work
        Mon 2027-01-04 00:00 to Mon 2027-01-04 09:00  waits for bob's calendar: outside working hours
        goes back to the start of the project

The chain traces every wait, so speeding up a task that's on it may gain nothing. If a prerequisite
finishes during the next person's leave, both waits are named, and the chain goes on through that
prerequisite and marks it `#`, though they'd be back no sooner.

The list of delays is kept short. If a task has more than five "who is busy with" lines, they become
one, from the first of them, or the too-short gap before it, to the end of the last:

    ... waits for ann, who is busy with call1, call2, call3, 2 others and call6; can't be split, and no gap is long enough
    ... waits for ann, who is busy with call1, call2, call3, 2 others and call6; gets 35h of work in between

A line with more than five tasks, or more than five holidays, leaves and special days, names the first
three and the last, and counts the rest. The chain and `--why` are never shortened.

## The project file

    project Garden shed                  # optional
    start 2027-01-04
    holiday 2027-01-06 Epiphany          # for everyone: a date or FIRST..LAST, and a reason if you like

    person ann                           # with no `works` line, mon-fri 9:00-17:00
    person bob
      works mon-thu 8:00-12:00 13:00-17:00
      works sat 10:00-12:00
      off 2027-01-11..2027-01-12 skiing
      on 2027-01-09 9:00-17:00           # that day's hours, even on a holiday or during a leave

    task build
      who bob
      effort 20h                         # or 7.5h, 90m, 1h30m
      not-before 2027-01-05 13:00
    task paint
      who ann
      effort 6h
      after build
      interruptible                      # may be split around ann's other tasks
    milestone done                       # takes no time, and nobody's
      after build, paint +2d             # a lag is on the wall clock: 2d is 48 hours
      deadline 2027-01-22

A name is one word, and may be used before it's defined. `start`, `not-before` and `deadline` may have
a time of day. Without one, a deadline is the end of its day. Indentation is optional.

A task has one person, so write shared work as a task for each, with a milestone after them. A deadline
is a goal, and a schedule that misses one is still printed.

The clock has 24 hours. The shifts on a `works` or an `on` line have to be listed earliest first, so
`9:00-12:00 1:00-5:00` is bad input. Nothing else is guessed: `1:00-5:00 9:00-12:00` is accepted, and
like `1:00-5:00` alone, it books work from one in the morning.

A person does one task at a time, and a task can start in the minute that its prerequisite finishes.
A task that isn't interruptible still pauses for nights and days off, but never for other work.
Leveling uses rules of thumb, so a schedule with an earlier finish or fewer missed deadlines may exist.

The calendar ends with the year 9999. If a project wouldn't be done by then even if people could be
overbooked, you're told that a task "can't be finished". But only four orders of the tasks are tried,
and when someone leaves for good, they may all run out of time where another wouldn't. Then nothing is
printed but this, with exit code 2, and a deadline on that task may help:

    level: found no schedule with time for icons (bob), though one may exist

## Urgent tasks

An `urgent` line, once under a task or a milestone and with nothing after it, makes it jump the queue:

    start 2027-01-04
    person ann
    task report
      who ann
      effort 16h
      deadline 2027-01-05
    task hotfix
      who ann
      effort 4h
      urgent

All that it depends on, directly or not, is urgent too. Urgent tasks are booked first, by the usual
rules among themselves, and the rest fit into the time that's left. That holds even if a deadline is
missed for it, the project finishes later, or someone who leaves for good runs out of time. The summary
names those that have the line themselves:

    Finishes Wed 2027-01-06 13:00.
    If people could be overbooked, it would finish Tue 2027-01-05 17:00.
    Urgent: hotfix.
    Misses 1 deadline: report.

In a replan, the line has no effect on what's done. A begun task that isn't interruptible still carries
on ahead of an urgent one, so mark it `interruptible` if it may be put aside.

## Replanning

Record progress in the same file, and the rest is leveled from today:

    project Sensor board
    start 2027-01-04
    today 2027-01-11                     # with no time of day, 00:00

    person ann
    person bob

    task design
      who ann
      effort 16h
      done 2027-01-06 12:00              # with no time of day, the end of that day
    milestone order                      # done, if it falls no later than today
      after design
      deadline 2027-01-06
    task firmware
      who bob
      effort 16h
      after design
      left 20h                           # it has begun, and needs this much more
    task jig
      who ann
      effort 6h
    task bringup
      who ann
      effort 8h
      after order +7d
    task demo
      who bob
      effort 4h
      after bringup, firmware

A task that's done or begun needs its `who` and `effort` lines like any other. The table lists every
task. The chart, the delays and the chain begin at today and leave out what's done, and aren't printed
if everything is.

    Sensor board
    As of Mon 2027-01-11 00:00, with 38h of work left.
    Finishes Thu 2027-01-14 16:00.
    ...
    Task      Who    Effort  Start                 Finish                Deadline
    design    ann      done                        Wed 2027-01-06 12:00
    order              done                        Wed 2027-01-06 12:00  Wed 2027-01-06 24:00 met
    jig       ann        6h  Mon 2027-01-11 09:00  Mon 2027-01-11 15:00
    firmware  bob  20h left  Mon 2027-01-11 09:00  Wed 2027-01-13 13:00
    bringup   ann        8h  Wed 2027-01-13 12:00  Thu 2027-01-14 12:00
    demo      bob        4h  Thu 2027-01-14 12:00  Thu 2027-01-14 16:00
    ...
    What fixes the finish date, latest first
      demo (bob)
        Thu 2027-01-14 12:00 to Thu 2027-01-14 16:00  gets 4h of work
        waited for its prerequisite bringup
      bringup (ann)
        Wed 2027-01-13 12:00 to Thu 2027-01-14 12:00  gets 8h of work
        Mon 2027-01-11 00:00 to Wed 2027-01-13 12:00  waits out the 7d lag after order
        goes back to today

A begun task that isn't interruptible carries on in its person's first working minute, even if a
deadline is missed or an urgent task waits for it. An interruptible one competes like any other. A task
that was done late still gives exit code 1, and `--why` only says when it was done.

Past work isn't checked against efforts or calendars, but these are bad input:
- `today` before the start, or `done` or `left` on a milestone or with no `today`.
- `done` later than today, or both `done` and `left`. For work that was finished earlier today, give
  both `done` and `today` a time of day.
- A task that's done or begun while a prerequisite isn't done, or before it was allowed to start.
- Two begun tasks of one person, where neither is interruptible.

## Limits

- A leave or a holiday is always whole days, and words after its dates never change them.
  `off 2027-01-04 2pm-4pm` and `off 2027-01-04 until Friday` each take just that whole day. To give
  someone part of a day, write an `on` line with the hours that they do work.
- `done` with no time of day means 24:00, so it misses a deadline of 17:00 that day.
- A milestone at 00:00 meets a deadline of the day before, since that day ends at the same moment.
- Time grows with the number of days off that tasks wait through. If 10,000 tasks wait through 10,000
  separate days off, the report takes about four seconds.

## What's proved, and what's tested

The proofs cover the schedule and the causes of its waits. Reading the file and printing the report are
only tested. Tasks are placed in the schedule one at a time, and one that's placed earlier has first
pick of its person's time.

Proved, of the schedule, whatever order the tasks are placed in:
- Each task that isn't done gets exactly its effort, or what's left if it has begun. All of that is
  within its person's stated hours, and between its start and its finish.
- Only an interruptible task is split around other work.
- Nobody is booked before today. A done task keeps its stated finish, and gets no work.
- Two tasks of the same person never share a minute, and a person is booked for nothing else.
- No task starts before the project, its not-before date, or a prerequisite's finish plus its lag.
- No task could be worked on sooner without moving one that was placed before it.
- The project's finish is the latest of all the tasks' finishes.
- `--daily` cuts each booking into times of day that are within that day's stated shifts, don't
  overlap, and add up to the booking.

Proved, of the delays and the chain, from today or else the start of the project:
- Every minute until a task's finish is put down to its work, to one true wait, or to a line that joins
  several. A stretch of work, or a wait for a person, includes the nights and days off within it.
- A wait for a prerequisite names the one whose finish, plus its lag, comes last. The lag that's named
  is the whole one, even if it began before today.
- A wait for a person names just the tasks that took that time, and each was placed before the task
  that waits. A gap that's called too short is shorter than the task.
- A line that joins several waits names just the tasks that took any of its time before the task had its
  pick. An interruptible task got all the rest, which is the work "in between". One that can't be split
  would have fit in none of the gaps.
- A wait for a calendar has no working minute in it.
- A holiday, a leave or a special day is named only if it's in the person's calendar, and took some of
  their usual working time. Special hours within a holiday or a leave are never blamed.
- If usual working time is lost on a day with no `on` line, a holiday or a leave is named for it.
- If a stretch of work or a wait for a person has none of these named, then by its last minute, it has
  had at least as much working time as the usual hours would have given it.
- The chain leads back from a task's finish with no holes. Each link waited for the next, and none is
  done.

Proved, of a refusal: if a task "can't be finished", then the project has no schedule, whatever order
its tasks are placed in.

Checked on every run, and not proved:
- Every task gets placed.
- A done task finished between when it was allowed to start and today.
- A begun task that isn't interruptible gets its person's first working minute from today. Given that,
  it's proved that they do nothing else until it's finished.
- Urgent tasks are placed before all other work, apart from such a begun task. Given that, it's proved
  that the other work is never why an urgent task waits for its person. It may still fill a gap that
  was already too short for the urgent task.

Only tested:
- Reading the file, including dates, weekdays and who gets which holidays, taking `left` for the
  effort, and which progress is refused.
- Which task is delayed: room, ties, giving way and the choice among the four orders.
- Which tasks count as urgent, and which of them the summary names.
- Whether a deadline is missed, the exit code, which task a refusal names, and that a project that
  overbooking wouldn't finish is always told so.
- Which tasks and milestones count as done, and so are left out of the chart, the delays and the chain.
- The finish if people could be overbooked, and the totals of hours in the summary and in `--daily`.
- Just which `on` days are named. Hours that are only moved are named if they put off the end of a
  line on that day. On an earlier day of the line, they cost nothing and aren't named.
- That each line looks for days off in the right person's calendar and dates, and which of several
  overlapping absences it names.
- Which waits are joined, the order of their tasks before the last, and that an entry stays short.
- All that's printed: the words, days and times, the waits and names that the list of delays leaves out,
  and the chart.

On generated projects of up to 12 tasks, which may start at any minute, be replans and have urgent
tasks, the order, the bookings, the summary, the table, the chart, the delays and every task's chain are
compared with a minute-by-minute model. So are the choice between the two refusals for lack of time, and
whether a prerequisite allows a task to be done or begun. Other refusals and the exit codes have fixed
examples.

10,000 tasks take up to about two seconds, and tests hold random projects, and those that are crowded
with appointments or days off, to four. Some times for 10,000 tasks:

| Project                                                      | Time  |
|--------------------------------------------------------------|------:|
| 50 people, with up to two prerequisites for each task        | 0.7 s |
| 5 people, each with a daily call and a 4h job for 1,000 days | 0.2 s |
| One person, with a daily call and an 8h job for 5,000 days   | 0.9 s |
| One person, with 1,200 short `on` days                       | 1.3 s |
| One person, with 4,000 separate days off                     | 2.0 s |

At worst, time
grows with the square of the number of tasks: 20,000 for 100 people take 2 s, and 80,000 for 400 take
30 s. A replan takes no longer to level, and with half the tasks done it takes less than half the time.
