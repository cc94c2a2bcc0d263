test "the earliest round goes first, and within it the last child" (asks: List<(u8, u8)>) {
  var turns = Turns.new(), rounds = Map<Int, Int>()
  for (child, round) in asks {
    turns.add(child, round)
    rounds[child] = round
  }

  for expected in rounds.keys().sorted_by(child => (rounds[child], -child)) {
    expect turns.first() == expected
    turns.remove(expected)
  }

  expect turns.first() is none
}
