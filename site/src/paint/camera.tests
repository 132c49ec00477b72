import ../rules/sites

test "picking where a point is drawn finds that point" {
  ground = sites.bedrock(:ridge)
  place = Point { x: each(1.0, 12.0, 20.0), y: each(0.5, 9.0, 20.0) }
  expect pick(ground, on_surface(ground, place)).distance_to(place) < 0.02
}

test "every site fits in the picture" {
  ground = sites.bedrock(each(sites.Site.all))
  for cell in 0..grid.cell_count {
    spot = on_surface(ground, grid.center(cell))
    expect 0.0 < spot.x < width and 0.0 < spot.y < height
  }
}
