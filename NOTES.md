# Notes

## Open questions
- **What if delaying the task with the most room does harm?** A one-hour task with two days to spare
  can end up behind a two-week task with none, and miss its deadline. The program books the least
  room first, as SPEC.md says. It also tries two other orders, uses one only if it's strictly better
  for the deadlines or the finish date, and then says so.
- **Can a task have several people?** SPEC.md doesn't say. Each task has one person, so shared work is
  written as a task for each, with a milestone after them.
- **Is a deadline a hard limit?** It's taken as a goal. A schedule that misses one is still printed.

## Rules that must always hold
1. Nobody is booked beyond their hours on any day, or for two things at once.
2. Each task receives exactly its stated effort.
3. No task starts before its prerequisites allow.
4. Only a task that's marked interruptible is split around other work.
5. Every delay names the task, calendar or person that actually caused it.
6. The chain behind the finish date has no holes: each link ends where the next one begins.
