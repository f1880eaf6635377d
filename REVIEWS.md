# Reviews

## 2027-01-06, at 3f82637

One bug, in the time and size of the report. I found no wrong schedule, false cause or panic.

### What I tried
- 8,000 random projects of up to 300 tasks, with shifts, leaves, `on` days, lags, replans and urgent
  tasks. A checker of my own compared `--daily`, the table, the finish, the missed deadlines, the
  `Urgent` line, the delays and the chain with the input. It found nothing. It didn't judge the choice
  by room, the chart, or which holiday is named.
- The 22 given cases, which pass.
- Odd lengths, dates, times, names and widths, both ends of the calendar, CRLF, a BOM and UTF-16.
- The example cut short at every byte, reached through a link and piped into itself. A file given
  twice over, a folder, and a full disk.
- Projects of up to 11,000 tasks: one long chain, a cycle, a million prerequisites, hundreds of
  holidays, rotas of `on` days, and work between fixed appointments.

### Bug: work between appointments makes the report huge and slow
Each person has an hour's call at noon on every working day, and as many 4h jobs. This prints such a
project, given the numbers of people and days:

    import sys, datetime as d
    people, days = map(int, sys.argv[1:])
    print("start 2027-01-04")
    for p in range(people):
        print(f"person p{p}")
        for i in range(days):
            day = d.date(2027, 1, 4) + d.timedelta(i // 5 * 7 + i % 5)
            print(f"task call{p}-{i}\nwho p{p}\neffort 1h\nnot-before {day} 12:00\ndeadline {day} 13:00")
            print(f"task job{p}-{i}\nwho p{p}\neffort 4h")

The right answer is a report within about two seconds. README.md says that "10,000 tasks take up to
about two seconds", and NOTES.md says that the list of delays shortens a long queue. The program did
this, in one run each:

| People | Days  | Tasks  | Time  | Memory | Report   | With `--daily` |
|-------:|------:|-------:|------:|-------:|---------:|---------------:|
|     20 |   250 | 10,000 | 2.2 s | 280 MB |   144 MB |          0.1 s |
|      5 | 1,000 | 10,000 | 9.5 s | 1.1 GB |   565 MB |          0.2 s |
|      1 | 5,000 | 10,000 |  51 s | 5.4 GB | 2,843 MB |          0.4 s |

The last row is far-fetched, but the trouble starts with small files. One person's year, 500 tasks,
gives 71,148 lines, and the delays of `job0-249` alone take 550.

Two other shapes, each of 10,000 tasks for one person, also miss the two seconds:
- Efforts of 1 to 900 minutes, with one task in ten `urgent` and given a `not-before` date at random in
  the next 9,000 days: 26 s, and a report of 833 MB.
- Efforts of 2h, 4h or 8h, with `on DATE 9:00-13:00` for half of the first 2,500 working days: 13 s, and
  a report of 300 MB.

### For the owner to decide
README.md or NOTES.md allows each of these, but each could hurt. I ran them all with `start 2027-01-04`
and the usual hours.

1. **An urgent task waits for a begun one that can't be split.** With `today 2027-01-11`, and ann on a
   task with `left 80h`, her urgent 1h fix starts on 01-25. The ticket says that an urgent task never
   waits for one that isn't. The delay names the cause, but the summary just says `Urgent: fix.` This is
   the open question in NOTES.md.
2. **A leave whose end is in words books the person during it.** `off 2027-01-04 until Jan 15` gives
   one day off, and ann is booked for 8h on 01-05, with no warning. `to 15`, `for 2 weeks` and `+4d` are
   taken as the reason too.
3. **Moved hours can cost a deadline without being named.** Give ann `on 2027-01-05 13:00-21:00` and one
   16h task with `deadline 2027-01-05 17:00`. It's missed by 4h, only because of that line. But there's
   no list of delays, and the chain says "gets 16h of work". The spec says that every delay names the
   calendar that caused it.
4. **One `urgent` line can leave no report at all.** bob has `off 2027-01-06..9999-12-31`, a 10h task
   `icons`, and a 1h task with `not-before 2027-01-04 16:00`. Both fit. Mark the second urgent, and the
   answer is "found no schedule with time for icons (bob), though one may exist". It doesn't mention
   urgency, and the deadline that README.md suggests doesn't help.

## 2027-01-06, second review, at 6974eca

Two small bugs, one in a printed date and one in reading a length. I found no wrong schedule,
false cause or panic. The bug above is still there, since the code hasn't changed.

### What I tried
- What the first review's checker didn't judge. I wrote a model of the rules in NOTES.md, and ran 6,000
  random projects of up to 400 tasks, on whole hours, with replans and urgent tasks. The program agreed
  with it on every start and finish (so on room, ties and giving way), the order that was chosen, the
  overbooked finish, the chart's bars and dates at five widths, and which holiday, leave or special day
  each line names. `--why` led back with no holes, for up to three tasks in each project.
- The same projects with no `urgent` line, against a build from before that ticket (de40cb0). Every
  report was the same. Marking every task urgent added only the `Urgent` line.
- 30,000 projects of three to six tasks, with one task marked urgent. It never finished later for that.
- 17 shapes of 10,000 tasks, such as trees, phases, short chains and a person for each task. With
  `--daily`, they take about as long as in the older build. Sixteen reports took 2.5 s or less.
- Odd reasons for a leave, names in other scripts, a prerequisite given twice, a misplaced `urgent`,
  repeated options, and closed input and output.

The seventeenth shape is the bug above, and shows that it needs no appointments or dates. One person has
5,000 pairs of tasks of 2h to 24h, with the second of each `after FIRST +2d`. That took 26 s and 1.1 GB
of memory, for a report of 600 MB.

### Bug 1: the overbooked finish is shown on the day before a not-before date

    start 2027-01-04
    person ann
    task a
      who ann
      effort 24h
    task b
      who ann
      effort 24h
    milestone launch
      after a, b
      not-before 2027-01-08

The summary should say "it would finish Fri 2027-01-08 00:00". The launch can't be before Friday, and
NOTES.md says that a milestone that's put at midnight by a not-before date is shown at 00:00 on the day
that begins. With `b` given to a second person, the program does print "Finishes Fri 2027-01-08 00:00."

It printed "If people could be overbooked, it would finish Thu 2027-01-07 24:00." That's the same
moment, but a reader takes it to mean that more people would bring the launch to Thursday.

### Bug 2: a length with three decimal places is accepted if it ends in 0

    start 2027-01-04
    person ann
    task a
      who ann
      effort 1.500h

It should be refused at line 5, since NOTES.md says that a length has at most two decimal places. The
program booked 1h30m, with exit code 0. That only hurts someone who writes fifteen hundred as 1.500.

### For the owner to decide
README.md or NOTES.md allows each of these. I ran them all with `start 2027-01-04`. The first review's
four are still open.

1. **Three tasks are enough to miss a deadline that could be met.** bob has `spec` (4h). ann has `build`
   (16h, after `spec`) and `docs` (8h), both with `deadline 2027-01-06`. She's left idle on Monday
   morning, and `docs` is "MISSED by 13h", with exit code 1. Doing `docs` first meets both deadlines and
   finishes a day sooner, as marking it `urgent` shows. The report doesn't say that a better schedule
   may exist.
2. **Afternoon hours on a 12-hour clock book people at night.** `works mon-fri 9:00-12:00 1:00-5:00` is
   accepted though its shifts are out of order, and work is booked from 01:00 to 05:00.
3. **A two-hour leave takes the whole day.** `off 2027-01-04 2pm-4pm` takes the hours as the reason, so a
   4h task that's due that day is late. `off 2027-01-04 14:00-16:00` is refused.
4. **A milestone meets a deadline that's the day before its not-before date.** With
   `not-before 2027-01-07` and `deadline 2027-01-06`, its row is
   `Thu 2027-01-07 00:00  Wed 2027-01-06 24:00 met`, and the exit code is 0.
5. **Work that's done on the day of its deadline can be called late.** In a replan, `done 2027-01-05`
   with `deadline 2027-01-05 17:00` is "MISSED by 7h", with exit code 1, though ann stops at 17:00.
