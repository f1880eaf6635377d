start 2027-01-04
person ann
person bob

task manual
  who ann
  effort 8h
task design
  who ann
  effort 8h
task build
  who bob
  effort 16h
  after design
