# level

Shifts and splits a project's tasks until nobody is overbooked, delaying those with the most room to
spare. It prints a bar chart, each task's dates, the cause of each delay, and the chain of work and
people that fixes the finish date.

    stet build -o tmp/level

    tmp/level examples/relaunch.plan                # the report
    tmp/level examples/relaunch.plan --why review   # the chain behind any task, such as a late one
    tmp/level examples/relaunch.plan --daily        # each person's bookings, day by day
    tmp/level --width 40 < examples/relaunch.plan   # narrower bars (72 by default)

It exits with 0, or with 1 if a deadline is missed, 2 for bad input and 3 if output was lost. The
whole report is in [examples/relaunch.out](examples/relaunch.out). It begins and ends like this:

    Website relaunch
    Finishes Fri 2027-01-15 16:00.
    If people could be overbooked, it would finish Thu 2027-01-14 17:00.

                   |2027-01-04          |2027-01-11
                   Mo Tu We Th Fr Sa Su Mo Tu We Th Fr
    database  ann  ===
    design    bob  ######
    docs      ann  ...===...======------===
    api       ann     =========
    pages     bob     #########---------------###
    review    bob           ...---------------######
    deploy    ann                                ###
    live                                            *

              ann  @@@@@@@@@@@@@@@------ooo______ooo___
              bob  @@@@@@@@@@@@---------------@@@ooo---

    Tasks   # work that fixes the finish  = other work  . held up  - day off  * milestone
    People  @ fully booked  o partly booked  _ free  - day off
    ...
    What fixes the finish date, latest first
      live (milestone)
        Thu 2027-01-14 16:00 to Fri 2027-01-15 16:00  waits out the 1d lag after deploy
        waited for its prerequisite deploy
      deploy (ann)
        Thu 2027-01-14 11:00 to Thu 2027-01-14 16:00  gets 4h of work
        waited for its prerequisite review
      review (bob)
        Wed 2027-01-13 13:00 to Thu 2027-01-14 11:00  gets 6h of work
        waited for bob to finish pages
      pages (bob)
        Tue 2027-01-05 13:00 to Wed 2027-01-13 13:00  gets 24h of work; stretched by bob's calendar: skiing 2027-01-11..2027-01-12
        waited for its prerequisite design
      design (bob)
        Mon 2027-01-04 09:00 to Tue 2027-01-05 13:00  gets 12h of work
        Mon 2027-01-04 00:00 to Mon 2027-01-04 09:00  waits for bob's calendar: outside working hours
        goes back to the start of the project

## The project file

    project Garden shed                  # optional
    start 2027-01-04
    holiday 2027-01-06 Epiphany          # for everyone: a date or FIRST..LAST, and any reason

    person ann                           # with no `works` line, mon-fri 9:00-17:00
    person bob
      works mon-thu 8:00-12:00 13:00-17:00
      works sat 10:00-12:00
      off 2027-01-11..2027-01-12 skiing
      on 2027-01-09 9:00-17:00           # that day's hours, even on a holiday or during a leave

    task build
      who bob
      effort 20h                         # or 7.5h, 90m, 1h30m
      not-before 2027-01-05 13:00
    task paint
      who ann
      effort 6h
      after build
      interruptible                      # may be split around ann's other tasks
    milestone done                       # takes no time, and nobody's
      after build, paint +2d             # a lag is on the wall clock: 2d is 48 hours
      deadline 2027-01-22

A name is one word, and may be used before it's defined. `start`, `not-before` and `deadline` may have
a time of day. Without one, a deadline is the end of its day. Indentation is optional.

A person does one task at a time, and a task can start in the minute that its prerequisite finishes.
A task that isn't interruptible still pauses for nights and days off, but never for other work.
Leveling uses rules of thumb, so a schedule with an earlier finish or fewer missed deadlines may exist.

## What's proved, and what's tested

Proved, of the tasks in any schedule, whatever order they're placed in:
- Each task is booked for exactly its effort, and in one piece unless it's interruptible.
- Two tasks of the same person never share a working minute.
- No task starts before the project, its not-before date, or a prerequisite's finish plus its lag.
  All its booked minutes lie between its start and its finish, as its person's calendar counts them.

Work is booked by the numbers of a person's working minutes. That a calendar gives numbers to just the
right minutes, so that nobody works beyond their hours, is only tested. That every task gets placed is
checked on every run.

Also only tested: reading the file, which task is delayed, the causes of delays, the chain, and all
that's printed. The bookings and the causes are compared with an hour-by-hour model on generated
projects. 10,000 tasks take about a second. Time grows with the square of one person's tasks.
