// One way to fill each site's baths, and a showpiece for the open slope.
import ./piece { Across, Angle, Down, Length, Piece }
import ./plan { Plan }
import ./sites { Site }

pub fn example(site: Site) -> Plan {
  pieces: List<Piece> = match site {
    :open => [
      twig(1200, 480, 0, 220),
      twig(900, 820, 15, 280),
      twig(1480, 1000, 170, 300),
      twig(1120, 1300, 0, 380),
      twig(680, 1480, 5, 320),
      twig(1700, 1500, 170, 340),
      twig(1220, 1690, 0, 400),
      Piece { kind: :pebble, x: 1900, y: 1150 },
    ]
    :first => [twig(1200, 950, 0, 300)]
    :stair => [twig(1200, 680, 0, 300), twig(1350, 1080, 0, 300), twig(1100, 1510, 0, 300)]
    :flank => [twig(700, 580, 10, 400), twig(1500, 1210, 0, 300)]
    :ridge => [twig(790, 460, 50, 400), twig(700, 1470, 0, 300), twig(1650, 1210, 0, 300)]
    :thrift => [twig(1200, 700, 0, 400), twig(1050, 1230, 20, 400), twig(1500, 1130, 0, 300)]
  }

  Plan(site, pieces)
}

fn twig(x: Across, y: Down, angle: Angle, length: Length) -> Piece {
  Piece { kind: :twig, x, y, angle, length }
}
