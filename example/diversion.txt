divert C1 LKCMB
