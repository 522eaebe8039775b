// The ships that the tests of several subjects start from.
import ../main { packed, with_files }

// This one has no ports.
pub const plain_ship = """
  cover 02-C1 max 150000
  stack 02-01-H tiers 3 max 100000 cover 1
    container A short 10000 01-01-H1
    container B short 20000 03-01-H1
    container L long 30000 02-01-H2
  stack 02-01-D tiers 2 max 100000 cover 1
    container D long 40000 02-01-D1

  """

pub const plain_moves = "unload A\nload N short 5000 01-01-H1\n"

// What `apply` prints for those moves.
pub const plain_lists = """
  Unloaded: 1
    A  short  10000 kg  from 01-01-H1
  Lifted off temporarily: 2
    D  long  40000 kg  from 02-01-D1  back to 02-01-D1  on cover 02-C1
    L  long  30000 kg  from 02-01-H2  back to 02-01-H2  in the way in its stack
  Covers opened: 1
    02-C1
  Loaded: 1
    N  short  5000 kg  to 01-01-H1
  Aboard: 4 on arrival, 4 on departure

  """

pub fn with_plain_ship(scene: fn()) {
  with_files(
    [("in.txt", plain_ship), ("in.stow", packed(plain_ship)), ("moves", plain_moves)],
    scene,
  )
}

pub const voyage_ship = """
  ports SGSIN MYPKG LKCMB NLRTM

  cover 02-C1 max 120000
  stack 02-01-H tiers 3 max 90000 cover 1
    container A1 short 20000 01-01-H1 for SGSIN
    container A2 short 18000 03-01-H1 for MYPKG
    container A3 short 15000 01-01-H2 for NLRTM
    container A4 short 9000 03-01-H2 for LKCMB
  stack 02-01-D tiers 3 max 70000 cover 1
    container B1 long 14000 02-01-D1 for SGSIN
    container B2 long 8000 02-01-D2 for MYPKG
  stack 02-02-H tiers 3 max 90000 cover 1
  stack 02-02-D tiers 3 max 70000 cover 1
    container B3 short 7000 03-02-D1
  stack 02-03-D tiers 3 max 70000
    container C1 long 11000 02-03-D1 for LKCMB
    container C2 long 10000 02-03-D2 for NLRTM

  """

// The calls of that ship after Singapore, if it comes back there.
pub const loop_moves = "ports MYPKG LKCMB NLRTM SGSIN\n"

pub fn with_voyage_ship(scene: fn()) {
  with_files([("a.stow", packed(voyage_ship)), ("none.txt", "# no moves\n")], scene)
}

// This one has two bays, and arrives with cover 06-C1 over its limit.
pub const heavy_ship = """
  ports SGSIN MYPKG

  cover 02-C1 max 60000
  stack 02-01-H tiers 3 max 90000 cover 1
    container A1 short 20000 01-01-H1 for SGSIN
    container A2 short 18000 03-01-H1 for MYPKG
    container L1 long 15000 02-01-H2 for MYPKG
  stack 02-01-D tiers 3 max 50000 cover 1

  cover 06-C1 max 25000
  cover 06-C2 max 60000
  stack 06-01-H tiers 2 max 60000 cover 1
    container H1 long 22000 06-01-H1 for MYPKG
  stack 06-01-D tiers 2 max 50000 cover 1
    container D1 long 14000 06-01-D1 for SGSIN
    container D2 long 12000 06-01-D2 for MYPKG
  stack 06-02-H tiers 2 max 60000 cover 2
  stack 06-02-D tiers 2 max 50000 cover 2
    container E1 short 7000 05-02-D1

  """

// These fill the gap that Singapore's cargo leaves below L1, and open a cover in the other bay.
const heavy_moves = "load N1 short 16000 01-01-H1 for MYPKG\nshift E1 07-02-H1\n"

pub fn with_heavy_ship(scene: fn()) {
  with_files([("a.stow", packed(heavy_ship)), ("none.txt", ""), ("work.txt", heavy_moves)], scene)
}
