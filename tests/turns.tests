// Counts how often actuators turn back, which is how the tests tell that one is hunting.

pub type Turns {
  // A move that's smaller than this is only rounding.
  least_move: F64,
  positions: List<F64>,
  directions: List<F64>,
  // There's one for each actuator.
  pub readonly counts: List<Int>,
}

pub fn Turns.new(positions: [F64], least_move: F64) -> Turns {
  Turns {
    least_move,
    positions,
    directions: List.filled(positions.size, 0.0),
    counts: List.filled(positions.size, 0),
  }
}

pub fn Turns.see(edit self, positions: [F64]) {
  for i, position in positions {
    change = position - replace(edit @positions[i], position)
    if change == 0.0 or change.abs() < @least_move { continue }
    if change.sign() == -@directions[i] { @counts[i] += 1 }
    @directions[i] = change.sign()
  }
}

test "a turn is a move against the last one, however long the pause between them" {
  (least_move, count) = each((0.0, 3), (0.5, 1))
  var turns = Turns.new([0.0, 0.0], least_move)
  for i, position in [1.0, 1.0, 2.0, 1.9, 3.0, 3.0, 1.0] { turns.see([position, F64(i)]) }
  expect turns.counts == [count, 0]
}
