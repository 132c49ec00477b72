import ./piece { Piece }

const twig = Piece { kind: :twig, x: 500, y: 900 }
const pebble = Piece { kind: :pebble, x: 900, y: 400 }

fn desk_with(kept: [Piece], linked: [Piece]) -> Desk {
  var desk = Desk(Plan(:stair, kept))
  desk.borrow(Plan(:stair, linked))
  desk
}

test "a link to the pieces that are kept shows one's own work, in any order" {
  desk = desk_with([twig, pebble], [pebble, twig])
  expect desk.shows_own_work() and not desk.hides_own_work()
}

test "a link with more or fewer of the same pieces hides one's own work" {
  linked: List<Piece> = each([twig, pebble], [twig, pebble, pebble], [twig, twig, twig, pebble])
  desk = desk_with([twig, twig, pebble], linked)
  expect not desk.shows_own_work() and desk.hides_own_work()
}

test "the example isn't one's own work in any order, until it's changed" {
  var pieces = copy example(:stair).pieces
  pieces.swap(each(0..3), each(0..3))
  expect not Desk(Plan(:stair, pieces)).shows_own_work()
  expect not desk_with(pieces, [twig]).hides_own_work()
  expect Desk(Plan(:stair, pieces + [pebble])).shows_own_work()
  expect Desk(Plan(:stair, pieces[1..])).shows_own_work()
}

test "the same piece in another year is a different piece" {
  desk = desk_with([twig], [Piece { ..twig, year: 1 }])
  expect not desk.shows_own_work() and desk.hides_own_work()
  expect Desk(Plan(:first, [Piece { ..example(:first).pieces[0], year: 1 }])).shows_own_work()
}
