// The site that's open, and what's been laid on it.
import ../rules/piece { Piece }
import ../rules/plan { Plan }

pub var plan = Plan(:open, [
  Piece { kind: :twig, x: 1200, y: 560 },
  Piece { kind: :twig, x: 960, y: 1020, angle: 10, length: 340 },
  Piece { kind: :twig, x: 1460, y: 1180, angle: 170, length: 340 },
  Piece { kind: :twig, x: 1150, y: 1600, length: 400 },
])
