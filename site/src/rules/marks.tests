import ./piece { Piece }

fn marks_for(years: [LayingYear]) -> List<Mark> {
  of_plan(Plan(:open, years.map(year => Piece { kind: :twig, x: 500, y: 900, year })))
}

test "marks that would overlap go in other rows, and the rest stay by the slider" {
  expect marks_for([115, 0, 101, 100, 100, 200, 114]).map(mark => (mark.year, mark.row))
    == [(100, 0), (101, 1), (114, 2), (115, 0), (200, 0)]
}

test "each year with later pieces has one mark, which no other hides" (pieces: List<Piece>) {
  laid = Plan(:open, pieces)
  found = of_plan(laid)
  for year in 0..=300 {
    expect found.count(mark => mark.year == year)
      == (if year > 0 and laid.pieces.any(other => other.year == year) { 1 } else { 0 })
  }

  for mark in found {
    expect found.count(other => other.row == mark.row and (other.year - mark.year).abs() < 15) == 1
  }
}
