# A ship that will call at Singapore, Port Klang and Colombo.
ports SGSIN MYPKG LKCMB

cover 02-C1 max 120000

stack 02-01-H tiers 3 max 90000 cover 1
  container A1 short 20000 01-01-H1 for SGSIN
  container A2 short 18000 03-01-H1 for MYPKG
  container A3 short 15000 01-01-H2 for LKCMB

stack 02-01-D tiers 3 max 70000 cover 1
  container B1 long 14000 02-01-D1 for SGSIN
  container B2 long 8000 02-01-D2 for LKCMB
stack 02-02-D tiers 3 max 70000
  container C1 long 11000 02-02-D1 for MYPKG
