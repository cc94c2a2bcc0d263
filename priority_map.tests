// Returns a map in which each id was given these priorities in turn, and a plain copy of it.
fn filled(entries: [(u8, u8)]) -> (PriorityMap<Int>, Map<Int, Int>) {
  var map = PriorityMap<Int>.new(), plain = Map<Int, Int>()
  for (id, priority) in entries {
    map.set(id, priority)
    plain[id] = priority
  }

  (map, plain)
}

test "the least priority comes first, and then the lowest id" (entries: List<(u8, u8)>) {
  var (map, plain) = filled(entries)
  for id in plain.keys().sorted_by(key => (plain[key], key)) {
    expect map.first() == (plain[id], id) and map.get(id) == plain[id]
    map.remove(id)
    expect map.get(id) is none
  }

  expect map.first() is none
}

test "ties can be taken from the highest id down" (entries: List<(u8, u8)>) {
  var (map, plain) = filled(entries)
  for id in plain.keys().sorted_by(key => (plain[key], -key)) {
    expect map.last_of_least() == id
    map.remove(id)
  }

  expect map.last_of_least() is none
}

test "a priority can be replaced or removed" {
  var (map, _) = filled([(1, 10), (2, 20)])
  expect map.first() == (10, 1)
  map.set(1, 30)
  expect map.first() == (20, 2)
  map.remove(2)
  expect map.first() == (30, 1)
  map.remove(1)
  expect map.first() is none
}

test "two ids can have the same priority" {
  var (map, _) = filled([(2, 10), (1, 10)])
  map.remove(1)
  expect map.first() == (10, 2)
}
