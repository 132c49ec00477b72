// What someone has laid on a site.
import ./grid { Field }
import ./history { last_year }
import ./piece { Across, Angle, Down, Kind, LayingYear, Length, Piece }
import ./sites { Site }

pub type Plan { pub readonly site: Site, pub readonly pieces: List<Piece> = [] }
  // Nobody can lay more than the site allows, even by a link that they've written by hand.
  claim @pieces.count(laid => laid.kind == :twig) <= @site.twigs
  claim @pieces.count(laid => laid.kind == :pebble) <= @site.pebbles
  claim every method { @site == old @site }

spec fn is_allowed(site: Site, pieces: [Piece]) -> Bool {
  pieces.count(laid => laid.kind == :twig) <= site.twigs
    and pieces.count(laid => laid.kind == :pebble) <= site.pebbles
}

// Lays as many of the pieces as the site allows.
pub fn Plan.new(site: Site, pieces: [Piece] = []) -> Plan {
  claim result.site == site
  claim if is_allowed(site, pieces) { result.pieces == pieces }

  var plan = Plan { site }
  for wanted in pieces { plan.lay(wanted) }
  plan
}

pub fn Plan.pieces_left(self, kind: Kind) -> Int {
  match kind {
    :twig => @site.twigs - @pieces.count(laid => laid.kind == :twig)
    :pebble => @site.pebbles - @pieces.count(laid => laid.kind == :pebble)
  }
}

pub fn Plan.lay(edit self, wanted: Piece) -> ignorable Bool {
  claim result == (old @pieces_left(wanted.kind) > 0)
  claim result == is_allowed(@site, old @pieces + [wanted])
  claim @pieces == if result { old @pieces + [wanted] } else { old @pieces }

  if @pieces_left(wanted.kind) <= 0 { return false }
  @pieces.push(wanted)
  true
}

// Puts a piece where `moved` is. It stays the kind that it was, and in its year.
pub fn Plan.shift(edit self, index: Int, moved: Piece) {
  require 0 <= index < @pieces.size
  spec was = old @pieces[index]
  claim @pieces
    == (old @pieces).with_item_at(index, Piece { ..moved, kind: was.kind, year: was.year })

  @pieces[index] = Piece { ..moved, kind: @pieces[index].kind, year: @pieces[index].year }
}

pub fn Plan.pick_up(edit self, index: Int) {
  require 0 <= index < @pieces.size
  claim @pieces == (old @pieces).without(index)

  @pieces.remove(index)
}

// Whether two plans differ at most in the order that their pieces were laid.
pub fn Plan.is_like(self, other: Plan) -> Bool {
  claim result == (@site == other.site and is_permutation(@pieces, other.pieces))

  both = @pieces + other.pieces
  @site == other.site and both.all(laid => @copies_of(laid) == other.copies_of(laid))
}

fn Plan.copies_of(self, wanted: Piece) -> Int { @pieces.count(laid => laid == wanted) }

// One year's pieces, in the order that they were laid.
pub fn Plan.pieces_in(self, year: Int) -> List<Piece> { @pieces.filter(laid => laid.year == year) }

// The earliest year that has a piece of this kind, unless `year` has one itself.
pub fn Plan.year_to_visit(self, kind: Kind, year: Int) -> LayingYear? {
  spec is_here = any laid in @pieces { laid.kind == kind and laid.year == year }
  claim (result is none) == (is_here or every laid in @pieces { laid.kind != kind })
  claim if result is some(first) {
    (any laid in @pieces { laid.kind == kind and laid.year == first })
      and every laid in @pieces { laid.kind != kind or laid.year >= first }
  }

  alike = @pieces.filter(laid => laid.kind == kind)
  if alike.any(laid => laid.year == year) { return none }
  alike.min_by(laid => laid.year)?.year
}

// The earliest year whose pieces aren't the same in both plans.
pub fn Plan.first_change(self, other: Plan) -> LayingYear? {
  claim if result is some(year) { @pieces_in(year) != other.pieces_in(year) }
  claim every year in 0..(result else last_year) { @pieces_in(year) == other.pieces_in(year) }

  for year in 0..last_year {
    if @pieces_in(year) != other.pieces_in(year) { return year }
  }

  none
}

// The ground in year 0.
pub fn Plan.ground(self) -> Field {
  var ground = sites.bedrock(@site)
  seeds = @pieces_in(0)
  for cell in 0..grid.cell_count { ground[cell] += piece.joint_lift(seeds, cell) }

  ground
}

// What's been laid, such as "7 twigs and 1 pebble".
pub fn Plan.in_words(self) -> Text {
  if @pieces.is_empty() { return "the bare slope" }
  var parts = List<Text>()
  for kind in Kind.all {
    count = @pieces.count(laid => laid.kind == kind)
    if count > 0 { parts.push(count.with_noun(kind.name, "{kind.name}s")) }
  }

  parts.join(" and ")
}

// The pieces as a short text for a link, such as "twig-1200-950-0-300_pebble-900-400-0-300-75".
pub fn Plan.code(self) -> Text { @pieces.map(write_piece).join("_") }

// Only a later piece's code ends in its year.
fn write_piece(laid: Piece) -> Text {
  shape = "{laid.kind.name}-{laid.x}-{laid.y}-{laid.angle}-{laid.length}"
  if laid.year == 0 { shape } else { "{shape}-{laid.year}" }
}

// Gives none unless every piece is well formed, and the site allows them all.
pub fn from_code(site: Site, code: Str) -> Plan? {
  var plan = Plan(site)
  if code.is_empty() { return plan }
  for word in code.split('_') {
    if not plan.lay(try read_piece(word)) { return none }
  }

  plan
}

fn read_piece(word: Str) -> Piece? {
  parts = word.split('-').list()
  [kind, x, y, angle, length, ..] = parts else return none
  Piece {
    kind: try Kind.from_name(kind),
    x: try Across.of(try x.to_int()),
    y: try Down.of(try y.to_int()),
    angle: try Angle.of(try angle.to_int()),
    length: try Length.of(try length.to_int()),
    year: try read_year(parts[5..]),
  }
}

fn read_year(ending: [Str]) -> LayingYear? {
  if ending.is_empty() { return 0 }
  year = try ending[0].to_int()
  if ending.size > 1 or year == 0 { none } else { LayingYear.of(year) }
}
