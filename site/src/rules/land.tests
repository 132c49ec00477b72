import ./grid { cell_in }

const left_bank = cell_in(10, 19)
const right_bank = cell_in(10, 23)
const middle = cell_in(10, 21)

// A trough of three cells at height 10, between banks of 60 and 40 that each have a drop beyond.
fn trough() -> Land {
  var ground = List.filled(cell_count, i32(90))
  heights: List<i32> = [0, 60, 10, 10, 10, 40, 0]
  for at, height in heights { ground[cell_in(10, 18 + at)] = height }
  Land(ground)
}

test "a pool rises evenly, and keeps the odd units for its next rise" {
  var land = trough()
  expect land.receive(Trickle { cell: middle, units: 11 }).units == 0
  expect land.surface[left_bank..=right_bank] == [60, 13, 13, 13, 40] and land.count_pooled() == 11
  expect land.receive(Trickle { cell: middle - 1, units: 1 }).units == 0
  expect land.surface[left_bank..=right_bank] == [60, 14, 14, 14, 40] and land.count_pooled() == 12
}

test "a pool overflows its lower bank, until stone makes that the higher one" {
  var land = trough()
  rest = land.receive(Trickle { cell: middle, units: 200 })
  expect land.receive(rest) == Trickle { cell: right_bank, units: 110 }

  land.grow(right_bank, 21)
  later = land.receive(Trickle { cell: middle, units: 100 })
  expect land.receive(later) == Trickle { cell: left_bank, units: 40 }
  expect land.count_pooled() == 150
}

test "of two banks that are equally low, the water takes the nearer" {
  var ground = trough().ground
  ground[left_bank] = 40
  var land = Land(ground)
  expect land.receive(Trickle { cell: middle, units: 90 }).units == 0
  expect land.receive(Trickle { cell: middle - 1, units: 7 })
    == Trickle { cell: left_bank, units: 7 }
  expect land.receive(Trickle { cell: middle + 1, units: 7 })
    == Trickle { cell: right_bank, units: 7 }
}

test "the odd units go on with the rest when a pool fills" {
  var land = trough()
  expect land.receive(Trickle { cell: middle, units: 89 }).units == 0
  expect land.receive(Trickle { cell: middle + 1, units: 5 }).units == 4
  expect land.surface[left_bank..=right_bank] == [60, 40, 40, 40, 40] and land.count_pooled() == 90
}

test "a piece raises the banks of a pool, but not even a cell whose water is too little to show" {
  var land = trough()
  units: Units = each(2, 30)
  _ = land.receive(Trickle { cell: middle, units })
  land.lift(land.lifts_from([Piece(:twig, grid.center(middle))]))
  beside = i32(if units == 2 { 1410 } else { 10 })
  expect land.ground[left_bank..=right_bank] == [1460, beside, 10, beside, 1440]
  expect land.count_pooled() == units
}
