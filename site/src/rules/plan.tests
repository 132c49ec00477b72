import ./point { Point }

const place = Point { x: 12.0, y: 9.0 }
const twig = Piece(:twig, place)

test "twigs and pebbles are counted apart, and one that's picked up can be laid again" {
  var plan = Plan(:first, [twig, twig, twig])
  expect plan.pieces.size == 2 and plan.pieces_left(:twig) == 0 and plan.pieces_left(:pebble) == 1
  plan.pick_up(0)
  expect plan.lay(twig)
}

test "crossed twigs are no higher than one" {
  cell = grid.cell_at(place)
  expect Plan(:open, [twig, twig.turned(90)]).ground()[cell] == sites.bedrock(:open)[cell] + 1400
}

test "a plan is read back from its code" (site: Site, pieces: List<Piece>) {
  plan = Plan(site, pieces)
  expect from_code(site, plan.code()) == plan
}

test "a damaged or greedy code is refused" {
  greedy = "pebble-900-400-0-300_pebble-800-400-0-300"
  code = each("twig-1200-950-0", "log-1200-950-0-300", "twig-1200-950-0-900", "_", greedy)
  expect from_code(:first, code) is none
}

test "a later piece's code ends in its year, and one from year 0 keeps its five parts" {
  expect Plan(:first, [twig, Piece { ..twig, y: 940, year: 100 }]).code()
    == "twig-1200-900-0-300_twig-1200-940-0-300-100"
  expect from_code(:first, "twig-1200-900-0-300-1_twig-900-900-0-300-299")
    == Plan(:first, [Piece { ..twig, year: 1 }, Piece { ..twig, x: 900, year: 299 }])
}

test "a code is refused unless a sixth part is its last, and from 1 to 299" {
  ending = each("0", "00", "300", "1-1", "-1", "", "1-", "soon", "99999999999999999999")
  expect from_code(:first, "twig-1200-950-0-300-{ending}") is none
}

test "the allowance and a plan's words count all years together" {
  code = "twig-1200-950-0-300_twig-900-950-0-300-50"
  expect from_code(:first, code).map(plan => (plan.pieces_left(:twig), plan.in_words()))
    == (0, "2 twigs")
  expect from_code(:first, "{code}_twig-1500-950-0-300-200") is none
}

test "a later piece is no part of the ground in year 0" {
  expect Plan(:open, [Piece { ..twig, year: 1 }]).ground() == sites.bedrock(:open)
}

test "a plan's words account for every piece, twigs first, and name nothing else" (
  kinds: List<Kind>,
) {
  plan = Plan(:open, kinds.map(kind => Piece(kind, place)))
  expect (plan.in_words() == "the bare slope") == kinds.is_empty()
  if kinds.is_empty() { return }

  var named = List<Kind>()
  for part in plan.in_words().split_text(" and ") {
    [number, noun] = part.split(' ').list() else panic("{part} isn't a number and a noun")
    count = number.to_int() else panic("{number} isn't a number")
    kind = Kind.from_name(noun.strip_suffix("s") else noun) else panic("{noun} isn't a piece")
    expect count > 0 and noun.ends_with("s") == (count > 1) and not named.has(kind)
    named.append(List.filled(count, kind))
  }

  expect named == plan.pieces.map(laid => laid.kind).sorted_by(kind => kind != :twig)
}
