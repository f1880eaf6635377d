# level

`level` is a command that schedules a project so that nobody is overbooked. You give it a text file of
tasks, people and working hours. It delays the tasks with the most room to spare, and then tells you
when the project finishes, what held up each task, and which chain of work fixes the finish date.

## A first project

The file [examples/first.plan](examples/first.plan) has two people, who work from 9:00 to 17:00 on
weekdays. Both of ann's tasks could start on Monday, but she has time for only one.

    start 2027-01-04
    person ann
    person bob

    task manual
      who ann
      effort 8h
    task design
      who ann
      effort 8h
    task build
      who bob
      effort 16h
      after design

Build the command, and run it on that file:

    stet build -o tmp/level
    tmp/level examples/first.plan

The second command prints this report:

    Finishes Wed 2027-01-06 17:00.

                 |2027-01-04
                 Mo Tu We
    design  ann  ###
    manual  ann  ...===
    build   bob     ######

            ann  @@@@@@___
            bob  ___@@@@@@

    Tasks   # work that fixes the finish  = other work  . held up  - day off  * milestone
    People  @ fully booked  o partly booked  _ free  - day off

    Task    Who  Effort  Start                 Finish                Deadline
    design  ann      8h  Mon 2027-01-04 09:00  Mon 2027-01-04 17:00
    manual  ann      8h  Tue 2027-01-05 09:00  Tue 2027-01-05 17:00
    build   bob     16h  Tue 2027-01-05 09:00  Wed 2027-01-06 17:00

    Delays
      manual (ann)
        Mon 2027-01-04 09:00 to Mon 2027-01-04 17:00  waits for ann, who is busy with design
        Tue 2027-01-05 09:00 to Tue 2027-01-05 17:00  gets 8h of work
      build (bob)
        Mon 2027-01-04 00:00 to Mon 2027-01-04 17:00  waits for design (ann) to finish
        Tue 2027-01-05 09:00 to Wed 2027-01-06 17:00  gets 16h of work

    What fixes the finish date, latest first
      build (bob)
        Tue 2027-01-05 09:00 to Wed 2027-01-06 17:00  gets 16h of work
        Mon 2027-01-04 17:00 to Tue 2027-01-05 09:00  waits for bob's calendar: outside working hours
        waited for its prerequisite design
      design (ann)
        Mon 2027-01-04 09:00 to Mon 2027-01-04 17:00  gets 8h of work
        Mon 2027-01-04 00:00 to Mon 2027-01-04 09:00  waits for ann's calendar: outside working hours
        goes back to the start of the project

The design goes first because bob is waiting for it, while the manual has room to spare. For a larger
project, see [examples/relaunch.plan](examples/relaunch.plan) and [its report](examples/relaunch.out).

## Running it

The command reads the file that you name, or else standard input. It has three options:

    tmp/level examples/relaunch.plan --why review   # the chain behind any task, such as a late one
    tmp/level examples/relaunch.plan --daily        # each person's bookings, day by day
    tmp/level --width 40 < examples/relaunch.plan   # narrower bars (72 by default)

It exits with 0, or with 1 if a deadline is missed, 2 for bad input and 3 if output was lost
(141 for a closed pipe).

## The project file

This file shows the lines that most projects need:

    project Garden shed                  # optional
    start 2027-01-04
    holiday 2027-01-06 Epiphany          # for everyone: a date or FIRST..LAST, and a reason if you like

    person ann                           # with no `works` line, mon-fri 9:00-17:00
    person bob
      works mon-thu 8:00-12:00 13:00-17:00
      works sat 10:00-12:00
      off 2027-01-11..2027-01-12 skiing
      on 2027-01-09 9:00-17:00           # that day's hours, even on a holiday or during a leave

    task build
      who bob
      effort 20h                         # or 7.5h, 90m, 1h30m
      not-before 2027-01-05 13:00
    task paint
      who ann
      effort 6h
      after build
      interruptible                      # may be split around ann's other tasks
    milestone done                       # takes no time, and nobody's
      after build, paint +2d             # a lag is on the wall clock: 2d is 48 hours
      deadline 2027-01-22

A name is one word, and may be used before it's defined. `start`, `not-before` and `deadline` may have
a time of day. Without one, a deadline is the end of its day. Indentation is optional.

A task has one person, so write shared work as a task for each, with a milestone after them. A deadline
is a goal, and a schedule that misses one is still printed.

The clock has 24 hours. The shifts on a `works` or an `on` line have to be listed earliest first, so
`9:00-12:00 1:00-5:00` is bad input. Nothing else is guessed: `1:00-5:00 9:00-12:00` is accepted, and
like `1:00-5:00` alone, it books work from one in the morning.

A person does one task at a time, and a task can start in the minute that its prerequisite finishes.
A task that isn't interruptible still pauses for nights and days off, but never for other work.
Leveling uses rules of thumb, so a schedule with an earlier finish or fewer missed deadlines may exist.

The calendar ends with the year 9999. If a project wouldn't be done by then even if people could be
overbooked, you're told that a task "can't be finished". But only four orders of the tasks are tried,
and when someone leaves for good, they may all run out of time where another wouldn't. Then nothing is
printed but this, with exit code 2, and a deadline on that task may help:

    level: found no schedule with time for icons (bob), though one may exist

## Reading the delays and the chain

A line for work, or for a wait for a person, includes the nights and days off within it. A line for a
lag gives the whole lag, even if it began before today.

The chain traces every wait, so speeding up a task that's on it may gain nothing. If a prerequisite
finishes during the next person's leave, both waits are named, and the chain goes on through that
prerequisite and marks it `#`, though they'd be back no sooner.

The list of delays is kept short. If a task has more than five "who is busy with" lines, they're joined
into one, from the first of them, or the too-short gap before it, to the end of the last:

    ... waits for ann, who is busy with call1, call2, call3, 2 others and call6; can't be split, and no gap is long enough
    ... waits for ann, who is busy with call1, call2, call3, 2 others and call6; gets 35h of work in between

A line with more than five tasks, or more than five holidays, leaves and special days, names the first
three and the last, and counts the rest. The chain and `--why` are never shortened.

## Urgent tasks

An `urgent` line, once under a task or a milestone and with nothing after it, makes it jump the queue:

    start 2027-01-04
    person ann
    task report
      who ann
      effort 16h
      deadline 2027-01-05
    task hotfix
      who ann
      effort 4h
      urgent

All that it depends on, directly or not, is urgent too. Urgent tasks are booked first, by the usual
rules among themselves, and the rest fit into the time that's left. That holds even if a deadline is
missed for it, the project finishes later, or someone who leaves for good runs out of time. The summary
names those that have the line themselves:

    Finishes Wed 2027-01-06 13:00.
    If people could be overbooked, it would finish Tue 2027-01-05 17:00.
    Urgent: hotfix.
    Misses 1 deadline: report.

In a replan, the line has no effect on what's done. A begun task that isn't interruptible still carries
on ahead of an urgent one, so mark it `interruptible` if it may be put aside.

## Replanning

Record progress in the same file, and the rest is leveled from today:

    project Sensor board
    start 2027-01-04
    today 2027-01-11                     # with no time of day, 00:00

    person ann
    person bob

    task design
      who ann
      effort 16h
      done 2027-01-06 12:00              # with no time of day, the end of that day
    milestone order                      # done, if it falls no later than today
      after design
      deadline 2027-01-06
    task firmware
      who bob
      effort 16h
      after design
      left 20h                           # it has begun, and needs this much more
    task jig
      who ann
      effort 6h
    task bringup
      who ann
      effort 8h
      after order +7d
    task demo
      who bob
      effort 4h
      after bringup, firmware

A task that's done or begun needs its `who` and `effort` lines like any other. The table lists every
task. The chart, the delays and the chain begin at today and leave out what's done, and aren't printed
if everything is.

    Sensor board
    As of Mon 2027-01-11 00:00, with 38h of work left.
    Finishes Thu 2027-01-14 16:00.
    ...
    Task      Who    Effort  Start                 Finish                Deadline
    design    ann      done                        Wed 2027-01-06 12:00
    order              done                        Wed 2027-01-06 12:00  Wed 2027-01-06 24:00 met
    jig       ann        6h  Mon 2027-01-11 09:00  Mon 2027-01-11 15:00
    firmware  bob  20h left  Mon 2027-01-11 09:00  Wed 2027-01-13 13:00
    bringup   ann        8h  Wed 2027-01-13 12:00  Thu 2027-01-14 12:00
    demo      bob        4h  Thu 2027-01-14 12:00  Thu 2027-01-14 16:00
    ...
    What fixes the finish date, latest first
      demo (bob)
        Thu 2027-01-14 12:00 to Thu 2027-01-14 16:00  gets 4h of work
        waited for its prerequisite bringup
      bringup (ann)
        Wed 2027-01-13 12:00 to Thu 2027-01-14 12:00  gets 8h of work
        Mon 2027-01-11 00:00 to Wed 2027-01-13 12:00  waits out the 7d lag after order
        goes back to today

A begun task that isn't interruptible carries on in its person's first working minute, even if a
deadline is missed or an urgent task waits for it. An interruptible one competes like any other. A task
that was done late still gives exit code 1, and `--why` only says when it was done.

Past work isn't checked against efforts or calendars, but these are bad input:
- `today` before the start, or `done` or `left` on a milestone or with no `today`.
- `done` later than today, or both `done` and `left`. For work that was finished earlier today, give
  both `done` and `today` a time of day.
- A task that's done or begun while a prerequisite isn't done, or before it was allowed to start.
- Two begun tasks of one person, where neither is interruptible.

## Limits

- A leave or a holiday is always whole days, and words after its dates never change them.
  `off 2027-01-04 2pm-4pm` and `off 2027-01-04 until Friday` each take just that whole day. To give
  someone part of a day, write an `on` line with the hours that they do work.
- `done` with no time of day means 24:00, so it misses a deadline of 17:00 that day.
- A milestone at 00:00 meets a deadline of the day before, since that day ends at the same moment.
- Time grows with the number of days off that tasks wait through. If 10,000 tasks wait through 10,000
  separate days off, the report takes about four seconds.

## What's proved, and what's tested

The program makes four promises, and each is proved of the schedule that it works out. Reading your
file and printing the report are only tested.

1. **Nobody is booked beyond their hours on any day.** All work falls within its person's stated
   hours, and nobody is booked for two things at once.
2. **Each task receives exactly its stated effort,** or exactly what's left if it has begun. Only an
   interruptible task is split around other work.
3. **No task starts before its prerequisites allow.** That includes their lags, the task's not-before
   date and the project's start.
4. **Every delay names the task, calendar or person that actually caused it.** Every minute until a
   task's finish is put down to its own work or to a true cause:
   - A wait for a prerequisite names the one that ends last, counting its lag.
   - A wait for a person names just the tasks that were booked earlier and took that time. A gap
     that's called too short really is, and the hours of work "in between" are right.
   - A wait for a calendar has no working time in it. A holiday, a leave or an `on` day is named only
     if it took usual working time, and time that's lost to a whole day off is always put down to one.
     That the report looks for these in the right calendar and dates is only tested, and so is which
     names a long line leaves out.

These are proved too:
- The project's finish is the latest of its tasks' finishes.
- A chain leads back from its task's finish with no holes, to the project's start or to today.
- No task could be worked on sooner without moving one that was booked before it.
- Nobody is booked before today, and a done task keeps its stated finish and gets no work.
- `--daily` cuts each booking into times that are within that day's shifts and add up to the booking.
- Hours that are added during a holiday or a leave are never blamed for a delay.
- If a task "can't be finished", then no order of the tasks would give a schedule.

These are checked on every run, and not proved:
- Every task gets its dates, and a done task finished between when it was allowed to start and today.
- A begun task that isn't interruptible gets its person's first working minute from today. Given that,
  it's proved that they do nothing else until it's finished.
- Urgent tasks are booked before all other work, apart from such a begun task. Given that, it's proved
  that the other work is never why an urgent task waits for its person. It may still fill a gap that
  was already too short for the urgent task.

These are only tested:
- The file is read correctly, and bad input is refused.
- The right task is delayed, and the best of the four orders is chosen.
- The right tasks count as urgent, as done or as late, and the exit code and any refusal are right.
- The totals of hours are right, and so is the finish if people could be overbooked.
- The right `on` days are named, and the right absence where several overlap.
- The list of delays stays short, and the report's words, dates and chart are right.

Besides fixed examples, the tests generate projects of up to 12 tasks, and compare their reports with
those of a slow, separate model that works a minute at a time.

## Speed

Most projects of 10,000 tasks take up to about two seconds, depending on the machine. Tests hold random
projects, and those that are crowded with appointments or days off, to four. These are some times for
10,000 tasks:

| Project                                                      | Time  |
|--------------------------------------------------------------|------:|
| 50 people, with up to two prerequisites for each task        | 0.7 s |
| 5 people, each with a daily call and a 4h job for 1,000 days | 0.2 s |
| One person, with a daily call and an 8h job for 5,000 days   | 0.9 s |
| One person, with 1,200 short `on` days                       | 1.3 s |
| One person, with 4,000 separate days off                     | 2.0 s |

At worst, time grows with the square of the number of tasks: 20,000 for 100 people take 2 s, and 80,000
for 400 take 30 s. A replan takes no longer to level, and with half the tasks done it takes less than
half the time.

## Working on it

[NOTES.md](NOTES.md) has the rules that must always hold, and the finer ones that this page leaves out.
To check a change, run `stet prove --thorough` and then `stet test --thorough --scripts`. Each module's
tests are beside it in src/. The tests of the whole command are in src/cases/, by subject, and the
scripts in test/ run the built program, mostly on large projects.
