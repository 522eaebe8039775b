Unloaded: 2
  ONEU3000055  long   14000 kg  from 02-01-D1
  MSKU1000011  short  21000 kg  from 01-01-H1
Lifted off temporarily: 3
  ONEU3000066  long    9000 kg  from 02-01-D2  back to 02-01-D1  on cover 02-C1
  MSKU1000077  short  12000 kg  from 03-02-D1  back to 03-02-D1  on cover 02-C1
  PCIU2000033  long   26000 kg  from 02-01-H2  back to 02-01-H2  in the way in its stack
Covers opened: 1
  02-C1
Loaded: 2
  TGHU4000099  short  22000 kg  to 01-01-H1
  TGHU4000100  long    8000 kg  to 02-03-D2
Aboard: 8 on arrival, 8 on departure
