load N1 long 12000 02-02-D2 for LKCMB
