import ./grid { cell_in }

// A plateau that's 90 high, with a trench of three cells that's 10 high.
fn trench() -> Field {
  var surface = List.filled(cell_count, i32(90))
  for column in 20..23 { surface[cell_in(10, column)] = 10 }
  surface
}

test "a pool with no way out reports the lowest point of its rim" {
  var surface = trench()
  surface[cell_in(10, 19)] = 60
  surface[cell_in(10, 23)] = 40
  pool = survey(surface, cell_in(10, 20))
  expect pool.cells.size == 3 and pool.outlet == :rim(40)
}

test "a full pool spills at its own lip, and not at another of the same height" {
  var surface = trench()
  surface[cell_in(10, 23)] = 5
  surface[cell_in(10, 18)] = 10
  surface[cell_in(10, 17)] = 0
  expect survey(surface, cell_in(10, 20)).outlet == :lip(cell_in(10, 22))
}

test "a level slope drains at its edge" {
  :lip(lip) = survey(grid.zeros(), cell_in(40, 40)).outlet else panic("it has no lip")
  expect is_edge(lip)
}
