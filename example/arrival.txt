# One bay. Rows 1 and 2 share a hatch cover, and row 3 stands beside it.
cover 02-C1 max 120000

stack 02-01-H tiers 3 max 90000 cover 1
  container MSKU1000011 short 21000 01-01-H1
  container MSKU1000022 short 19500 03-01-H1
  container PCIU2000033 long 26000 02-01-H2
stack 02-02-H tiers 3 max 90000 cover 1
  container PCIU2000044 long 28000 02-02-H1

stack 02-01-D tiers 4 max 70000 cover 1
  container ONEU3000055 long 14000 02-01-D1
  container ONEU3000066 long 9000 02-01-D2
stack 02-02-D tiers 4 max 70000 cover 1
  container MSKU1000077 short 12000 03-02-D1
stack 02-03-D tiers 4 max 70000
  container ONEU3000088 long 11000 02-03-D1
