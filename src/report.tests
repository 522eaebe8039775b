import ./samples { calls_of, cargo_of, moves_of, ship }

fn lists(
  arriving: Str,
  unload: Str = "",
  load: Str = "",
  shift: Str = "",
  divert: Str = "",
  calls: Str = "",
) -> Text {
  arrival = Plan.new(ship(), cargo_of(arriving), calls_of(calls))
  format(arrival, port_call.apply(arrival, moves_of(unload, load, shift, divert)))
}

// Neither their order here nor their ids give the order of a list.
const jumbled = "A 03-01-H1 9, B 06-01-D1 10, C 02-01-D1, D 02-03-H1 100, E 02-01-H2, F 02-01-D2,"
  + " G 06-01-H1, H 01-01-H1, I 02-04-D1"

test "what's unloaded is listed bay by bay, deck first and from the top" {
  expect lists(jumbled, unload: "G D A B C E F H I") == """
    Unloaded: 9
      F  long     1 kg  from 02-01-D2
      C  long     1 kg  from 02-01-D1
      I  long     1 kg  from 02-04-D1
      E  long     1 kg  from 02-01-H2
      H  short    1 kg  from 01-01-H1
      A  short    9 kg  from 03-01-H1
      D  long   100 kg  from 02-03-H1
      B  long    10 kg  from 06-01-D1
      G  long     1 kg  from 06-01-H1
    Lifted off temporarily: 0
    Covers opened: 3
      02-C1
      02-C2
      06-C1
    Loaded: 0
    Aboard: 9 on arrival, 0 on departure

    """
}

test "what's loaded is listed bay by bay, hold first and from the bottom" {
  expect lists("", load: jumbled) == """
    Unloaded: 0
    Lifted off temporarily: 0
    Covers opened: 3
      02-C1
      02-C2
      06-C1
    Loaded: 9
      H  short    1 kg  to 01-01-H1
      A  short    9 kg  to 03-01-H1
      E  long     1 kg  to 02-01-H2
      D  long   100 kg  to 02-03-H1
      C  long     1 kg  to 02-01-D1
      F  long     1 kg  to 02-01-D2
      I  long     1 kg  to 02-04-D1
      G  long     1 kg  to 06-01-H1
      B  long    10 kg  to 06-01-D1
    Aboard: 0 on arrival, 9 on departure

    """
}

test "what's lifted is listed by where it arrived, with where it goes back and why" {
  arriving = "A 01-01-H1, B 01-01-H2 2, C 01-01-H3 3, D 02-02-D1 4, S 02-02-D2 5, T 05-04-D1 6"
  expect lists(arriving, unload: "A", shift: "T 03-04-D1, S 06-03-H1") == """
    Unloaded: 1
      A  short  1 kg  from 01-01-H1
    Lifted off temporarily: 5
      S  long   5 kg  from 02-02-D2  back to 06-03-H1  shifted
      D  long   4 kg  from 02-02-D1  back to 02-02-D1  on cover 02-C1
      C  short  3 kg  from 01-01-H3  back to 01-01-H2  in the way in its stack
      B  short  2 kg  from 01-01-H2  back to 01-01-H1  in the way in its stack
      T  short  6 kg  from 05-04-D1  back to 03-04-D1  shifted
    Covers opened: 2
      02-C1
      06-C2
    Loaded: 0
    Aboard: 6 on arrival, 5 on departure

    """
}

test "a port is the last column of what's unloaded or loaded, and of nothing else" {
  arriving = "A 02-04-D1 for SGSIN, B 02-04-D2 for SGSIN, C 06-04-D1"
  load = "M 02-01-D1, N 06-01-D1 10 for SGSIN"
  expect lists(arriving, unload: "A C", load: load, calls: "SGSIN") == """
    Unloaded: 2
      A  long  1 kg  from 02-04-D1  for SGSIN
      C  long  1 kg  from 06-04-D1
    Lifted off temporarily: 1
      B  long  1 kg  from 02-04-D2  back to 02-04-D1  in the way in its stack
    Covers opened: 0
    Loaded: 2
      M  long   1 kg  to 02-01-D1
      N  long  10 kg  to 06-01-D1  for SGSIN
    Overstows: 0
    Aboard: 3 on arrival, 3 on departure

    """
}

test "what's diverted is listed by where it departs, with both of its ports" {
  arriving = "A 02-01-H1 for SGSIN, B 01-04-D1 10, C 06-04-D1 for MYPKG, D 05-01-D1 for SGSIN"
  divert = "A MYPKG, B SGSIN, C SGSIN"
  expect lists(arriving, shift: "B 07-01-D1", divert: divert, calls: "SGSIN MYPKG") == """
    Unloaded: 0
    Lifted off temporarily: 1
      B  short  10 kg  from 01-04-D1  back to 07-01-D1  shifted
    Covers opened: 0
    Loaded: 0
    Diverted: 3
      A  long    1 kg  at 02-01-H1  for MYPKG  was SGSIN
      B  short  10 kg  at 07-01-D1  for SGSIN  was none
      C  long    1 kg  at 06-04-D1  for SGSIN  was MYPKG
    Overstows: 0
    Aboard: 4 on arrival, 4 on departure

    """
}
