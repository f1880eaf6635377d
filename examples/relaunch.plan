project Website relaunch
start 2027-01-04
holiday 2027-01-18 office closed

person ann
  works mon-fri 9:00-12:00 13:00-18:00
person bob
  works mon-thu 9:00-17:00
  off 2027-01-11..2027-01-12 skiing

task design
  who bob
  effort 12h
task database
  who ann
  effort 8h
task docs
  who ann
  effort 20h
  interruptible
task api
  who ann
  effort 16h
  after design, database
task pages
  who bob
  effort 24h
  after design
task review
  who bob
  effort 6h
  after api
  deadline 2027-01-15
task deploy
  who ann
  effort 4h
  after review, pages
milestone live
  after deploy +1d, docs
  deadline 2027-01-22
