# Reviews

## 2027-01-06, at 3f82637

One bug, in the time and size of the report. I found no wrong schedule, false cause or panic.

### What I tried
- 8,000 random projects of up to 300 tasks, with shifts, leaves, `on` days, lags, replans and urgent
  tasks. A checker of my own compared `--daily`, the table, the finish, the missed deadlines, the
  `Urgent` line, the delays and the chain with the input. It found nothing. It didn't judge the choice
  by room, the chart, or which holiday is named.
- The 22 given cases, which pass.
- Odd lengths, dates, times, names and widths, both ends of the calendar, CRLF, a BOM and UTF-16.
- The example cut short at every byte, reached through a link and piped into itself. A file given
  twice over, a folder, and a full disk.
- Projects of up to 11,000 tasks: one long chain, a cycle, a million prerequisites, hundreds of
  holidays, rotas of `on` days, and work between fixed appointments.

### Bug: work between appointments makes the report huge and slow
Each person has an hour's call at noon on every working day, and as many 4h jobs. This prints such a
project, given the numbers of people and days:

    import sys, datetime as d
    people, days = map(int, sys.argv[1:])
    print("start 2027-01-04")
    for p in range(people):
        print(f"person p{p}")
        for i in range(days):
            day = d.date(2027, 1, 4) + d.timedelta(i // 5 * 7 + i % 5)
            print(f"task call{p}-{i}\nwho p{p}\neffort 1h\nnot-before {day} 12:00\ndeadline {day} 13:00")
            print(f"task job{p}-{i}\nwho p{p}\neffort 4h")

The right answer is a report within about two seconds. README.md says that "10,000 tasks take up to
about two seconds", and NOTES.md says that the list of delays shortens a long queue. The program did
this, in one run each:

| People | Days  | Tasks  | Time  | Memory | Report   | With `--daily` |
|-------:|------:|-------:|------:|-------:|---------:|---------------:|
|     20 |   250 | 10,000 | 2.2 s | 280 MB |   144 MB |          0.1 s |
|      5 | 1,000 | 10,000 | 9.5 s | 1.1 GB |   565 MB |          0.2 s |
|      1 | 5,000 | 10,000 |  51 s | 5.4 GB | 2,843 MB |          0.4 s |

The last row is far-fetched, but the trouble starts with small files. One person's year, 500 tasks,
gives 71,148 lines, and the delays of `job0-249` alone take 550.

Two other shapes, each of 10,000 tasks for one person, also miss the two seconds:
- Efforts of 1 to 900 minutes, with one task in ten `urgent` and given a `not-before` date at random in
  the next 9,000 days: 26 s, and a report of 833 MB.
- Efforts of 2h, 4h or 8h, with `on DATE 9:00-13:00` for half of the first 2,500 working days: 13 s, and
  a report of 300 MB.

### For the owner to decide
README.md or NOTES.md allows each of these, but each could hurt. I ran them all with `start 2027-01-04`
and the usual hours.

1. **An urgent task waits for a begun one that can't be split.** With `today 2027-01-11`, and ann on a
   task with `left 80h`, her urgent 1h fix starts on 01-25. The ticket says that an urgent task never
   waits for one that isn't. The delay names the cause, but the summary just says `Urgent: fix.` This is
   the open question in NOTES.md.
2. **A leave whose end is in words books the person during it.** `off 2027-01-04 until Jan 15` gives
   one day off, and ann is booked for 8h on 01-05, with no warning. `to 15`, `for 2 weeks` and `+4d` are
   taken as the reason too.
3. **Moved hours can cost a deadline without being named.** Give ann `on 2027-01-05 13:00-21:00` and one
   16h task with `deadline 2027-01-05 17:00`. It's missed by 4h, only because of that line. But there's
   no list of delays, and the chain says "gets 16h of work". The spec says that every delay names the
   calendar that caused it.
4. **One `urgent` line can leave no report at all.** bob has `off 2027-01-06..9999-12-31`, a 10h task
   `icons`, and a 1h task with `not-before 2027-01-04 16:00`. Both fit. Mark the second urgent, and the
   answer is "found no schedule with time for icons (bob), though one may exist". It doesn't mention
   urgency, and the deadline that README.md suggests doesn't help.
