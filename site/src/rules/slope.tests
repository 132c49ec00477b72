import ./grid { cell_in }

const spring = cell_in(6, 48)

// A slope that falls 5 cm a row, with pits and bumps of up to `roughness`.
fn hillside(seed: Int, roughness: Int) -> Field {
  List.filled_by(cell_count, cell => {
    fall = (grid.center(cell).y / grid.row_spacing).round().to_int_clamped(0, 99) * 500
    i32(60_000 - fall + noise.roll(cell, seed) * roughness / 1024)
  })
}

// The level at which each cell's water could leave the slope, found without following any water.
fn spill_levels(ground: Field) -> Field {
  var levels =
    List.filled_by(cell_count, cell => if is_edge(cell) { ground[cell] } else { 999_999 })
  loop {
    before = copy levels
    for cell in reverse 0..cell_count {
      if is_edge(cell) { continue }
      for side in 0..6 {
        levels[cell] = min(levels[cell], max(ground[cell], levels[neighbor(cell, side)]))
      }
    }

    if levels == before { return levels }
  }
}

test "on rough ground the water adds up, and none stands above its lowest way out" {
  var slope = Slope(hillside(each(1..=3), each(0, 900, 6000)), spring)
  for _ in 0..5 { slope.pass_year() }
  expect slope.land.count_pooled() + slope.left == 2_600_000 and slope.left > 0

  levels = spill_levels(slope.land.ground)
  for cell in 0..cell_count { expect slope.land.surface[cell] <= levels[cell] }
}

test "a closed basin keeps all the water, and grows no stone" {
  ground = List.filled_by(cell_count, cell => if is_edge(cell) { i32(9000) } else { 0 })
  var slope = Slope(ground, spring)
  slope.pass_year()
  expect slope.left == 0 and slope.land.count_pooled() == 520_000
  expect slope.land.ground == ground
}

test "a little dam builds its own rim higher, while the floor behind it stays as it was" {
  var ground = hillside(0, 0)
  for column in 40..=56 { ground[cell_in(30, column)] += 1400 }
  for column in [39, 40, 55, 56] { ground[cell_in(29, column)] += 1400 }
  var slope = Slope(ground, spring)
  for _ in 0..60 { slope.pass_year() }

  (rim, floor) = (cell_in(30, 48), cell_in(29, 48))
  expect slope.land.ground[rim] - ground[rim] > 1500
  expect slope.land.ground[floor] - ground[floor] < 100 and slope.land.is_wet(floor)
}

test "water gives up its minerals once it has cooled, and has few left at the foot" {
  expect [6, 18, 30, 70, 95].map(row => minerals(spring, cell_in(row, 48))) == [0, 26, 100, 100, 8]
}

test "a slope that's twice as steep gains several times the stone" {
  gentle = hillside(0, 0)
  [on_gentle, on_steep] = [gentle, gentle.map(height => height * 2)].map(ground => {
    var slope = Slope(ground, spring)
    slope.pass_year()
    slope.land.ground.sum(height => Int(height)) - ground.sum(height => Int(height))
  }) else panic("there are two slopes")

  expect on_gentle > 0 and on_steep > 5 * on_gentle
}

// Steps of 4 cm make many ties, level shelves, and pools that join.
test "on a slope full of ties, with the spring anywhere, each week ends and the water adds up" {
  ground = hillside(7, each(0, 1500, 90_000)).map(height => height / 400 * 400)
  source = each(spring, 0, cell_in(1, 1), cell_in(50, 95), cell_in(94, 48))
  var slope = Slope(ground, source)
  for _ in 0..3 { slope.pass_year() }
  expect slope.land.count_pooled() + slope.left == 1_560_000

  levels = spill_levels(slope.land.ground)
  for cell in 0..cell_count { expect slope.land.surface[cell] <= levels[cell] }
}
