Website relaunch
Finishes Fri 2027-01-15 16:00.
If people could be overbooked, it would finish Thu 2027-01-14 17:00.

               |2027-01-04          |2027-01-11
               Mo Tu We Th Fr Sa Su Mo Tu We Th Fr
database  ann  ===
design    bob  ######
docs      ann  ...===...======------===
api       ann     =========
pages     bob     #########---------------###
review    bob           ...---------------######
deploy    ann                                ###
live                                            *

          ann  @@@@@@@@@@@@@@@------ooo______ooo___
          bob  @@@@@@@@@@@@---------------@@@ooo---

Tasks   # work that fixes the finish  = other work  . held up  - day off  * milestone
People  @ fully booked  o partly booked  _ free  - day off

Task      Who  Effort  Start                 Finish                Deadline
database  ann      8h  Mon 2027-01-04 09:00  Mon 2027-01-04 18:00
design    bob     12h  Mon 2027-01-04 09:00  Tue 2027-01-05 13:00
docs      ann     20h  Tue 2027-01-05 09:00  Mon 2027-01-11 14:00
api       ann     16h  Tue 2027-01-05 13:00  Thu 2027-01-07 12:00
pages     bob     24h  Tue 2027-01-05 13:00  Wed 2027-01-13 13:00
review    bob      6h  Wed 2027-01-13 13:00  Thu 2027-01-14 11:00  Fri 2027-01-15 24:00 met
deploy    ann      4h  Thu 2027-01-14 11:00  Thu 2027-01-14 16:00
live                                         Fri 2027-01-15 16:00  Fri 2027-01-22 24:00 met

Delays
  docs (ann)
    Mon 2027-01-04 09:00 to Mon 2027-01-04 18:00  waits for ann, who is busy with database
    Tue 2027-01-05 09:00 to Tue 2027-01-05 12:00  gets 3h of work
    Tue 2027-01-05 13:00 to Thu 2027-01-07 12:00  waits for ann, who is busy with api
    Thu 2027-01-07 13:00 to Mon 2027-01-11 14:00  gets 17h of work
  api (ann)
    Mon 2027-01-04 00:00 to Tue 2027-01-05 13:00  waits for design (bob) to finish
    Tue 2027-01-05 13:00 to Thu 2027-01-07 12:00  gets 16h of work
  pages (bob)
    Mon 2027-01-04 00:00 to Tue 2027-01-05 13:00  waits for design (bob) to finish
    Tue 2027-01-05 13:00 to Wed 2027-01-13 13:00  gets 24h of work; stretched by bob's calendar: skiing 2027-01-11..2027-01-12
  review (bob)
    Mon 2027-01-04 00:00 to Thu 2027-01-07 12:00  waits for api (ann) to finish
    Thu 2027-01-07 12:00 to Wed 2027-01-13 13:00  waits for bob, who is busy with pages; stretched by bob's calendar: skiing 2027-01-11..2027-01-12
    Wed 2027-01-13 13:00 to Thu 2027-01-14 11:00  gets 6h of work
  deploy (ann)
    Mon 2027-01-04 00:00 to Thu 2027-01-14 11:00  waits for review (bob) to finish
    Thu 2027-01-14 11:00 to Thu 2027-01-14 16:00  gets 4h of work
  live (milestone)
    Mon 2027-01-04 00:00 to Thu 2027-01-14 16:00  waits for deploy (ann) to finish
    Thu 2027-01-14 16:00 to Fri 2027-01-15 16:00  waits out the 1d lag after deploy

What fixes the finish date, latest first
  live (milestone)
    Thu 2027-01-14 16:00 to Fri 2027-01-15 16:00  waits out the 1d lag after deploy
    waited for its prerequisite deploy
  deploy (ann)
    Thu 2027-01-14 11:00 to Thu 2027-01-14 16:00  gets 4h of work
    waited for its prerequisite review
  review (bob)
    Wed 2027-01-13 13:00 to Thu 2027-01-14 11:00  gets 6h of work
    waited for bob to finish pages
  pages (bob)
    Tue 2027-01-05 13:00 to Wed 2027-01-13 13:00  gets 24h of work; stretched by bob's calendar: skiing 2027-01-11..2027-01-12
    waited for its prerequisite design
  design (bob)
    Mon 2027-01-04 09:00 to Tue 2027-01-05 13:00  gets 12h of work
    Mon 2027-01-04 00:00 to Mon 2027-01-04 09:00  waits for bob's calendar: outside working hours
    goes back to the start of the project
