import ./samples { at, calls_of, cargo_of, ship }

fn faults_of(list: Str, calls: Str = "") -> List<Fault> {
  _ = Plan.new(ship(), cargo_of(list), calls_of(calls)) catch Unsound { faults } { return faults }
  []
}

test "sound stacks are accepted, in any order" {
  list = each(
    "",
    "A 01-01-H1, B 01-01-H2, C 03-01-H1",
    "L 02-01-H2, A 01-01-H1, B 03-01-H1, M 02-01-H3",
    "L 02-01-D1, M 02-01-H1, N 06-01-D1",
  )
  expect faults_of(list) == []
}

test "a long container takes up both short positions" {
  other = each("01-01-H1", "02-01-H1", "03-01-H1")
  expect faults_of("L 02-01-H1, X {other}") == [:shared_position("X", at(other), "L")]
  expect faults_of("X {other}, L 02-01-H1") == [:shared_position("L", at("02-01-H1"), "X")]
}

test "two short containers can't share an end" {
  expect faults_of("A 03-01-H1, B 03-01-H1") == [:shared_position("B", at("03-01-H1"), "A")]
}

test "a long container needs both ends held up" {
  below = each("", "A 01-01-H1", "A 03-01-H1", "A 03-01-H1, B 05-01-H1", "A 02-01-D1")
  expect faults_of("{below}, L 02-01-H2") == [:unsupported("L", at("02-01-H2"))]
}

test "a short container can't stand on a long one, or on the other end" {
  below = each("", "L 02-01-H1", "A 03-01-H1")
  expect faults_of("{below}, X 01-01-H2") == [:unsupported("X", at("01-01-H2"))]
}

test "every fault is listed" {
  expect faults_of("A 02-04-H1, B 02-01-H5") == [
    :no_such_position("A", at("02-04-H1")),
    :no_such_position("B", at("02-01-H5")),
    :unsupported("B", at("02-01-H5")),
  ]
}

test "each container's port has to be among the calls" {
  list = "A 01-01-H1 for SGSIN, B 01-01-H2, C 03-01-H1 for MYPKG"
  expect faults_of(list, "MYPKG LKCMB SGSIN MYPKG") == []
  expect faults_of(list, "SGSIN LKCMB") == [:no_call("C", "MYPKG")]
  expect faults_of(list) == [:no_call("A", "SGSIN"), :no_call("C", "MYPKG")]
}

// Each is its position, and the short positions that it takes up.
const places: List<(Text, List<Text>)> = [
  ("01-01-H1", ["fore"]),
  ("03-01-H1", ["aft"]),
  ("02-01-H1", ["fore", "aft"]),
  ("02-01-D1", ["deck"]),
]

test "those that share a position are all named, and no others, in any order" {
  chosen = List.filled_by(each(2..=5), _ => places[each(0..places.size)])
  list = List.filled_by(chosen.size, number => "C{number} {chosen[number].0}").join(", ")
  var named = Set<Text>(), sharing = Set<Text>()
  for fault in faults_of(list) {
    :shared_position(id, _, other) = fault else panic("nothing else is wrong")
    named.extend([id, other])
  }

  for number, (_, taken) in chosen {
    if taken.any(end => chosen.count(other => other.1.has(end)) > 1) { sharing.add("C{number}") }
  }

  expect named == sharing
}
