// The tool in the person's hand, and what they're doing with it.
import widgets/toasts
import ../paint/camera { Spot }
import ../rules/adjustment { Adjustment }
import ../rules/cut { Cut }
import ../rules/piece { Kind, LayingYear, Piece }
import ../rules/plan { Plan }
import ../rules/point { Point }
import ./clock
import ./cuts
import ./garden
import ./grip

// How many meters a key moves or stretches a piece or the cut.
pub const key_step = 0.25

pub type Tool = lay(Kind) | cut

// A drag remembers the plan, the tool and the open year that it began with, and is void once any
// has changed. `holding` is the position of the piece that it picked up.
type Drag {
  pointer: Int,
  from: Point,
  to: Point,
  holding: Int?,
  plan: Plan,
  tool: Tool,
  year: LayingYear?,
}

var chosen: Tool = :lay(:twig)
var last_drag: Drag? = none
var last_touched: Piece? = none

pub live tool: Tool = if clock.is_tending { @chosen } else { :cut }
pub live selected: Piece? = @selected_index.map(index => garden.plan.pieces[index])

// The plan as it would be if the drag ended now.
pub live preview: Plan = if @drag is some(held) { outcome(held) } else { garden.plan }

// And the cut as it would be.
pub live cut_line: Cut = if @drag is some(held) and held.tool == :cut {
  cut.between(held.from, held.to)
} else {
  cuts.line
}

// The year whose pieces can be changed. There's none until the page has got to it.
live open_year: LayingYear? = if @tool == :cut or clock.is_moving {
  none
} else {
  LayingYear.of(clock.year)
}

live drag = valid_drag()
live selected_index = find_selected()

fn valid_drag() -> Drag? {
  held = try @last_drag
  if held.plan == garden.plan and held.tool == @tool and held.year == @open_year {
    held
  } else {
    none
  }
}

fn find_selected() -> Int? {
  touched = try @last_touched
  if @open_year != touched.year or @drag is not none { return none }
  try garden.plan.pieces.find(touched)
}

pub fn choose(wanted: Tool) {
  if wanted == @tool { return }
  @chosen = wanted
  if wanted != :cut { clock.stop_to_tend() }
}

// Goes to a year with a piece's tool in hand.
pub fn take_up(kind: Kind, year: LayingYear) {
  @chosen = :lay(kind)
  clock.tend(year)
}

pub fn press(pointer: Int, spot: Spot) {
  if @drag is some(held) and held.pointer != pointer { return }
  @last_touched = none
  place = place_at(spot)
  gripped = grip.of_press(garden.plan, clock.now.value, spot, place, @open_year is not none)
  holding: Int? = match gripped {
    :piece(index) => index
    :ground => none
    :off_slope => return
  }

  if holding is none and @tool is :lay(kind) and not check_one_is_left(kind) { return }
  @last_drag = Drag {
    pointer,
    from: place,
    to: place,
    holding,
    plan: garden.plan,
    tool: @tool,
    year: @open_year,
  }
}

pub fn move(pointer: Int, spot: Spot) {
  if edit @last_drag is some(held) and held.pointer == pointer { held.to = place_at(spot) }
}

fn place_at(spot: Spot) -> Point { camera.pick(clock.now.surface, spot) }

pub fn release(pointer: Int) {
  if @last_drag?.pointer != pointer { return }
  ended = valid_drag()
  @last_drag = none
  held = ended else return
  @last_touched = dragged_piece(held)
  match held.tool {
    :lay(_) => garden.adopt(outcome(held))
    :cut => cuts.place(cut.between(held.from, held.to))
  }
}

pub fn let_go() {
  @last_drag = none
  @last_touched = none
}

// The piece that's being laid or moved. A hand that barely moves is taken to have clicked.
fn dragged_piece(held: Drag) -> Piece? {
  :lay(kind) = held.tool else return none
  year = try held.year
  distance = held.from.distance_to(held.to)
  if held.holding is some(index) {
    laid = held.plan.pieces[index]
    if distance < 0.08 { return laid }
    return laid.moved(held.to.x - held.from.x, held.to.y - held.from.y)
  }

  is_drawn = kind == :twig and distance > 0.4
  shaped = if is_drawn { piece.twig_between(held.from, held.to) } else { Piece(kind, held.to) }
  Piece { ..shaped, year }
}

fn outcome(held: Drag) -> Plan {
  var changed = held.plan
  if dragged_piece(held) is some(placed) {
    if held.holding is some(index) { changed.shift(index, placed) } else { changed.lay(placed) }
  }

  changed
}

fn check_one_is_left(kind: Kind) -> Bool {
  if garden.plan.pieces_left(kind) > 0 { return true }
  advice = if garden.plan.year_to_visit(kind, clock.wanted_year) is some(year) {
    "Go to year {year} to move or remove one."
  } else {
    "Drag one that you've laid, or remove it."
  }

  toasts.show("You have no {kind.name}s left. {advice}")
  false
}

// Lays a piece without a pointer, for the arrow keys to move.
pub fn lay_in_middle() {
  :lay(kind) = @tool else return
  year = @open_year else return
  if not check_one_is_left(kind) { return }
  middle = Point { x: 12.0, y: 9.0 + 0.4 * F64(garden.plan.pieces.size) }
  placed = Piece { ..Piece(kind, middle), year }
  garden.adopt(Plan(garden.plan.site, garden.plan.pieces + [placed]))
  @last_touched = placed
}

// Takes hold of each of the year's pieces in turn. Of two that are just alike, the first stands for
// both.
pub fn select_next() {
  pieces = garden.plan.pieces_in(clock.year)
  held = pieces.find_where(laid => @selected == laid) else -1
  for index, laid in pieces {
    if index > held and pieces.find(laid) == index {
      @last_touched = laid
      return
    }
  }

  @last_touched = pieces.first()
}

pub fn adjust(change: Adjustment) {
  match @tool {
    :lay(_) => adjust_selected(change)
    :cut => cuts.place(change.of_cut(@cut_line))
  }
}

fn adjust_selected(change: Adjustment) {
  index = @selected_index else return
  var changed = copy garden.plan
  changed.shift(index, change.of_piece(changed.pieces[index]))
  @last_touched = changed.pieces[index]
  garden.adopt(changed)
}

pub fn remove_selected() {
  index = @selected_index else return
  var changed = copy garden.plan
  changed.pick_up(index)
  @last_touched = none
  garden.adopt(changed)
}
