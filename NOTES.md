# Notes

## Rules that must always hold
1. Nobody is booked beyond their hours on any day, or for two things at once.
2. Each task receives exactly its stated effort, or exactly what's left if it has begun.
3. No task starts before its prerequisites and their lags allow.
4. Only a task that's marked interruptible is split around other work.
5. Every delay names the task, calendar or person that actually caused it.
6. The chain behind the finish date has no holes: each link ends where the next one begins, back to
   the project's start or, in a replan, to today.
7. Hours that someone adds during a holiday or a leave are never named as the cause of a delay.
8. A project is said to be impossible only if it is.
9. The past is never rewritten: nothing is booked before today, and a done task keeps its stated
   finish and gets no work.
10. Unless a begun task is interruptible, its person does nothing else first. Every order books such
    tasks before all other work, as they come in the file, and they never give way.
11. An urgent task never waits for its person to work on one that isn't urgent, except as rule 10
    demands. Every order books it before such a task, and it never gives way to one. All that an urgent
    task or milestone depends on, directly or not, is urgent too.
12. A task's entry in the list of delays stays short, however large the project.

## Other rules

### Which task is delayed
- Within rules 10 and 11, the task with the least room is booked first. A tie goes to the task that's
  due first, and then to the one that comes first in the file.
- A task's room is its person's working time between when it's ready and when it's due, less its
  effort. In a replan, no work is ready before today. It's due in time for every deadline that depends
  on it, and for the finish that the project would have if people could be overbooked.
- A task that turns out to have held up one with less room gives way to it, and the project is leveled
  again, in at most 12 passes. It keeps its place only where prerequisites and other tasks that gave
  way put it first.
- The three other orders are the first of those passes, soonest due first, and work toward deadlines
  first. One of them is used only if it's strictly better, and the summary then says so. The better
  schedule has fewer missed deadlines, then less lateness in all, and then the earlier finish.
- When no order fits, the refusal names the task at which least room first ran out of time.

### What a delay names
- A wait for a person names every task that was booked before the delayed one and took some of the
  wait, even if the delayed task wouldn't have fit there without it. It never names a task that was
  booked later, and so only filled a gap. The chain follows only the last task that's named.
- A holiday, a leave or an `on` day is named only if it took usual working time from that wait or work.
  An `on` day that gives a line as much time as usual counts only if the line has its last working
  minute on it, and the usual hours would have given it as many minutes that day, sooner. Within a
  holiday or a leave, an `on` day is put down to that absence, with its whole range of dates, and once
  in a line. Any other is "special hours".
- Where absences overlap, a day is put down to the one that began first, and in a tie to a holiday, and
  then to the one that's listed first.
- If several prerequisites let go in the same minute, the one that's listed first is named.
- The chain names every task that interrupts a link, but doesn't trace them back, since only their
  length moves the finish.
- The list of delays leaves out usual breaks of less than a day. The chain leaves out no break between
  its links.

### Days and times
- Everyone is on one clock, with no zones or summer time. A night shift is written as two, one on each
  side of midnight.
- A finish at midnight is shown as 24:00 on the day before. But a milestone that's put there by a
  not-before date or the project's start, directly or not, is shown at 00:00 on the day that begins.
  So is a task that was done in the very minute that such a date allowed it to start. The finish if
  people could be overbooked is shown by the same rule.
- The chart and `--daily` count all of a day's hours as the person's, even those before the start or
  before `today`.

### Reading the file
- A comma counts as a space, even in a title, and a word that begins with # starts a comment. Names are
  case-sensitive. Only one mistake is reported, and it needn't be the first.
- Effort can't be given in days, and is never rounded: it has to come to whole minutes. Any length
  has at most two decimal places, even if the rest are zeros, so `1.500h` is bad input.
- The reason for a holiday or a leave is refused if it looks like more dates or hours: if it has two
  numbers with only marks between them (`01/08`, `13:00`), or a number before any word (`1 May`).
- A task may be done in the very minute that it was allowed to start, and may have begun if that's
  the very minute of `today`.
- A mistake in a task's progress is reported at its `done` or `left` line. If it's behind a milestone
  that isn't done, that milestone is named, and not what the milestone waits for.
