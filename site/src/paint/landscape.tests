import ../rules/piece { Piece }
import ../rules/plan { Plan }
import ../rules/point { Point }

test "a pool is painted blue, its rim white, the bare slope green and the sky not at all" {
  set_time_limit(120s)
  years = history.grow(Plan(:first, [Piece { kind: :twig, x: 1200, y: 950 }]), year: 100)
  pixels = paint(new_painter(), years[0].ground, years[100].value, 1000)
  [pool, rim, turf] = [(12.0, 8.7), (12.0, 9.53), (2.0, 8.7)].map(((x, y)) => {
    spot = camera.on_surface(years[100].surface, Point { x, y })
    at = (spot.y.to_int_clamped(0, 719) * 1000 + spot.x.to_int_clamped(0, 999)) * 4
    rgb(F64(pixels[at]), F64(pixels[at + 1]), F64(pixels[at + 2]))
  }) else panic("there are three colors")

  expect pool.blue > pool.red + 100.0
  expect rim.red > 180.0 and rim.blue > 180.0
  expect turf.green > turf.blue + 25.0 and turf.red < 180.0
  expect pixels[3] == 0
}

test "a pool that the water has left is painted green" {
  set_time_limit(120s)
  years = history.grow(Plan(:first, [Piece { kind: :twig, x: 1200, y: 950 }]), year: 100)
  var now = copy years[100].value
  now.idle_years.fill(40)
  pixels = paint(new_painter(), years[0].ground, now, 1000)
  spot = camera.on_surface(now.surface, Point { x: 12.0, y: 8.7 })
  at = (spot.y.to_int_clamped(0, 719) * 1000 + spot.x.to_int_clamped(0, 999)) * 4
  expect pixels[at + 1] > max(pixels[at], pixels[at + 2]) + 15
}
