unload MSKU1000011
unload ONEU3000055
load TGHU4000099 short 22000 01-01-H1  # fills the gap below the long one
load TGHU4000100 long 8000 02-03-D2
