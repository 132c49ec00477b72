test "every cell is found at its own center" {
  for cell in 0..cell_count { expect cell_at(center(cell)) == cell }
}

test "an inner cell's six neighbors are all one step away, so no row wraps round" {
  for cell in 0..cell_count {
    if is_edge(cell) { continue }
    for side in 0..6 {
      expect center(cell).distance_to(center(neighbor(cell, side))).is_near(0.25, 0.001)
      expect neighbor(cell, side) + stride(5 - side) == cell
    }
  }
}

test "a point that's off the slope belongs to the edge" {
  expect is_edge(cell_at(Point { x: each(-3.0, 99.0), y: each(-1.0, 7.0, 7.2, 99.0) }))
}

test "the edges are the cells at the picture's border, and no others" {
  for cell in 0..cell_count {
    place = center(cell)
    from_border = min(min(place.x, width - place.x), min(place.y, length - place.y))
    expect is_edge(cell) == (from_border < 0.2)
  }
}
