# Notes

## Rules that must always hold
1. Nobody is booked beyond their hours on any day, or for two things at once.
2. Each task receives exactly its stated effort, or exactly what's left if it has begun.
3. No task starts before its prerequisites and their lags allow.
4. Only a task that's marked interruptible is split around other work.
5. Every delay names the task, calendar or person that actually caused it.
6. The chain behind the finish date has no holes: each link ends where the next one begins, back to
   the project's start or, in a replan, to today.
7. Hours that someone adds during a holiday or a leave are never named as the cause of a delay.
8. A project is said to be impossible only if it is.
9. The past is never rewritten: nothing is booked before today, and a done task keeps its stated
   finish and gets no work.
10. Unless a begun task is interruptible, its person does nothing else first.
11. An urgent task never waits for its person to work on one that isn't urgent, except as rule 10
    demands. All that an urgent task or milestone depends on, directly or not, is urgent too.
12. A task's entry in the list of delays stays short, however large the project.

## Other rules
- A task has one person. Shared work is written as a task for each, with a milestone after them.
- A deadline is a goal. A schedule that misses one is still printed.
- Urgent tasks are booked before the rest in every order, and never give way to them, even if a
  deadline is missed, the finish is later or no order fits.
- Among the urgent tasks, and then among the rest, the one with the least room is booked first. Three
  other orders are tried too, and no more. One of them is used only if it's strictly better, and the
  summary then says so.
- A task's room is its person's working time between when it's ready and when it's due, less its
  effort. It's due in time for every deadline that depends on it, and for the finish that the project
  would have if people could be overbooked. A tie goes to the task that's due first, and then to the
  one that comes first in the file.
- A task that turns out to have held up one with less room gives way to it, and the project is leveled
  again, in at most 12 passes. It keeps its place only where prerequisites and other tasks that gave
  way put it first. The first pass is one of the other orders.
- Begun tasks that can't be split are booked before all others in every order, even urgent ones, in the
  order of the file, and never give way. In a replan, no work is ready before today, so room counts
  from then.
- Of two schedules, the better has fewer missed deadlines, then less lateness in all, and then the
  earlier finish.
- A wait for a person names every task that had its pick of their time first and took some of the wait,
  even if the delayed task wouldn't have fit there without it. The chain follows only the last of them.
- A delay never blames a task that only filled a gap which the delayed task couldn't use. A gap is
  time that was still free when the delayed task had its pick.
- A holiday, a leave or a special day is named only if it took usual working time from that wait or
  work. Where absences overlap, a day is put down to the one that began first, and in a tie to a
  holiday, and then to the one that's listed first.
- Usual time that's lost on an `on` day within a holiday or a leave is put down to that absence, with
  its whole range of dates, and once in a line. Any other `on` day is "special hours".
- An `on` day that gives a line as much working time as usual is named only if the line has its last
  working minute on it, and the usual hours would have given it as many minutes that day, sooner.
- If several prerequisites let go in the same minute, the one that's listed first is named.
- The chain traces every wait. If a prerequisite finishes during the next person's leave, both waits
  are named, and the chain goes on through that prerequisite and marks it `#`.
- The chain names the tasks that interrupt a link, but doesn't trace them back, since only their
  length moves the finish.
- The list of delays leaves out usual breaks of less than a day. The chain leaves out no break between
  its links, and names every interruption.
- A finish at midnight is shown as 24:00 on the day before. But a milestone that's put there by a
  not-before date or the project's start, directly or not, is shown at 00:00 on the day that begins.
  So is a task that was done in the very minute that such a date allowed it to start. The finish if
  people could be overbooked is shown by the same rule.
- A task may be done in the very minute that it was allowed to start, and may have begun if that's
  the very minute of `today`. A task that's done or begun still needs its `who` and `effort` lines.
- A mistake in a task's progress is reported at its `done` or `left` line. If it's behind a milestone
  that isn't done, that milestone is named, and not what the milestone waits for.
- If today has a time of day, the chart and `--daily` still count all of that day's hours as the
  person's, as they do on the day of the start.
- Everyone is on one clock, with no zones or summer time. A night shift is written as two, one on each
  side of midnight.
- When no order fits, the refusal names the task at which least room first ran out of time.
- Effort can't be given in days, and is never rounded: it has to come to whole minutes. Any length
  has at most two decimal places, even if the rest are zeros, so `1.500h` is bad input.
- The reason for a holiday or a leave is refused if it looks like more dates or hours: if it has two
  numbers with only marks between them (`01/08`, `13:00`), or a number before any word (`1 May`).
  Dates in words, as in `until Friday` or `to 15`, are only a reason.
- In the file, a comma counts as a space, even in a title, and a word that begins with # starts a
  comment. Names are case-sensitive. Only one mistake is reported, and it needn't be the first.
