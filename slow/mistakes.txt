# Each mistake has a title, its file and what has to catch it, the right text, and the wrong text.

# Mistakes that the proofs have to refuse.

water vanishes in the middle of the slope
rules/slope.stet caught by prove
-     if is_edge(cell) {
+     if is_edge(cell) or @runs[cell] > 500 {

a line down the middle counts as an edge
rules/grid.stet caught by prove
- is_row_end = place == 0 or
+ is_row_end = place == 0 or place == 20 or

a run is counted where no water went
rules/slope.stet caught by prove
- @runs[cell] += 1
+ for counted in [cell, 5000] { @runs[counted] += 1 }

water starts away from the spring
rules/slope.stet caught by prove
- Trickle { cell: @spring, units: weekly_water }
+ Trickle { cell: 5000, units: weekly_water }

water goes on from the spring, and not from the lip
rules/slope.stet caught by prove
- trickle = @land.receive(trickle)
+ trickle = Trickle { ..@land.receive(trickle), cell: @spring }

a pool never finishes rising
rules/land.stet caught by prove
- room = rim - @surface[trickle.cell]
+ room = (rim - @surface[trickle.cell]) / 2

a steeper drop is slower
rules/growth.stet caught by prove
- ((Int(drop) - 570) / 9)
+ ((1470 - Int(drop)) / 9)

the speed is that of the gentlest side
rules/slope.stet caught by prove
- surface[neighbor(cell, side)] < surface[lowest]
+ surface[neighbor(cell, side)] > surface[lowest]

a lip doesn't thin the water
rules/slope.stet caught by prove
- max(current.thinness * 3 / 4, thinness_at_lip
+ min(current.thinness * 3 / 4, thinness_at_lip

thinness counts for nothing
rules/growth.stet caught by prove
- const for_thinness = 62
+ const for_thinness = 0

a snapshot's surface leaves out its year's pieces
rules/history.stet caught by prove
- @surface = raised.surface
+ @surface = under.surface

a snapshot doesn't show where the water ran
rules/history.stet caught by prove
- min(Int(runs) * 8, 255)
+ min(Int(runs), 255)

one bath wins a challenge
rules/baths.stet caught by prove
- found.all(bath
+ found.any(bath

a ring is shown away from where its depth is measured
rules/baths.stet caught by prove
- point: ring.point,
+ point: ring.point.moved(0.0, 2.0),

the last pebble that a site allows is refused
rules/plan.stet caught by prove
- :pebble => @site.pebbles -
+ :pebble => @site.pebbles - 1 -

removing a piece lifts the site's limits
rules/plan.stet caught by prove
- @pieces.remove(index)
+ @pieces.remove(index); @site = :open

a plan that's made from a list drops pieces that are allowed
rules/plan.stet caught by prove
- for wanted in pieces { plan.lay(wanted) }
+ for wanted in pieces { if wanted.y < 1800 { plan.lay(wanted) } }

the example is one's own work in another order
rules/desk.stet caught by prove
- laid.is_like(example(laid.site))
+ laid == example(laid.site)

# The build planted mistakes of these kinds, and added tests for them. It didn't keep its own, so
# these were worked out from those tests.

a cut tells of its shallowest pools
rules/dams.stet caught by rules/dams.tests
- dam => -now.depth(dam.deepest)
+ dam => now.depth(dam.deepest)

a cut's rims are out of order
rules/dams.stet caught by rules/dams.tests
- dams.sort_by(dam => dam.step)
+ dams.sort_by(dam => -dam.step)

an undo isn't saved
state/garden.stet caught by state/links.tests
- if @desk.undo() { save_and_regrow() }
+ if @desk.undo() { clock.start_over() }

a gauge's bar has the wrong scale
views/goal.stet caught by views/goal.tests
- bath.depth_cm * 100 / @site.bath_cm
+ bath.depth_cm

every gauge shows the first ring's share of the water
rules/baths.stet caught by views/goal.tests
- percent_fed(years, index)
+ percent_fed(years, min(index, 0))

the layers aren't drawn again when the cut moves
views/layers.stet caught by views/layers.tests
- clock.year, hand.cut_line, @canvas_width
+ clock.year, @canvas_width

the arrow keys move the cut the wrong way
rules/adjustment.stet caught by views/layers.tests
- line.moved(across, down)
+ line.moved(-across, down)

the slope isn't painted again when a piece is laid
views/backdrop.stet caught by views/stage.tests
- (garden.plan, clock.year,
+ (garden.plan.site, clock.year,

# Mistakes in what is worked out from the water and the stone, and in the pieces.

a week counts as feeding a bath if it fed any pool
rules/history.stet caught by rules/history.tests
- inlet => is_in_pool[inlet.cell]
+ inlet => is_in_pool.has(true) and inlet.units > 0

a pool's search misses one side
rules/history.stet caught by rules/history.tests
- for side in 0..6 { waiting.push
+ for side in 0..5 { waiting.push

idle years start again after 255
rules/history.stet caught by rules/history.tests
- min(latest.idle_years[cell], 254) + 1
+ latest.idle_years[cell] +% 1

a stream bed counts as idle
rules/history.stet caught by rules/history.tests
- is_fed[cell] or real.runs[cell] > 0
+ is_fed[cell]

a pool is called a meter deep too soon
rules/chronicle.stet caught by rules/chronicle.tests
- deepest >= 100
+ deepest >= 90

a waterfall is called a meter high too soon
rules/chronicle.stet caught by rules/chronicle.tests
- tallest >= 100
+ tallest >= 90

the loss of a trickle is a turning point
rules/chronicle.stet caught by rules/chronicle.tests
- best_percent >= least_percent
+ best_percent >= least_percent / 10

a ring is told of before a pool covers it
rules/chronicle.stet caught by rules/chronicle.tests
- if bath.depth_cm == 0 { continue }
+ if bath.depth_cm == 0 { covered.push(bath); continue }

a puddle has a rim
rules/dams.stet caught by rules/dams.tests
- now.depth_cm(deepest) < least_depth_cm
+ now.depth_cm(deepest) < 1

a rim on a pebble is said to be on a twig
rules/credit.stet caught by rules/credit.tests
- :on(seed.kind)
+ :on(if seed.x > 0 { :twig } else { seed.kind })

a pebble is too low
rules/piece.stet caught by rules/piece.tests
- :pebble => pebble_height *
+ :pebble => 0.1 * pebble_height *

moving a piece moves another
rules/plan.stet caught by prove
- @pieces[index] = Piece { ..moved, kind: @pieces[index].kind,
+ @pieces[min(index, 0)] = Piece { ..moved, kind: @pieces[0].kind,

removing a piece removes another
rules/plan.stet caught by prove
- @pieces.remove(index)
+ @pieces.remove(min(index, 0))

moving a twig forgets its length
rules/piece.stet caught by rules/piece.tests
- length: @length,
+ length: usual_twig,

a cut can be moved off the slope
rules/cut.stet caught by rules/cut.stet
- grid.covers(from) and grid.covers(to)
+ grid.covers(from)

# Mistakes in the page.

a redo isn't saved
state/garden.stet caught by state/links.tests
- if @desk.redo() { save_and_regrow() }
+ if @desk.redo() { clock.start_over() }

a link's plan gets the years of the kept one
state/garden.stet caught by state/links.tests
- @desk.borrow(linked)
+ @desk.borrow(linked); if not linked.pieces.is_empty() { return }

a link overwrites the kept plan
state/garden.stet caught by state/links.tests
- @desk.borrow(linked)
+ adopt(linked)

a lost challenge is remembered as won
state/garden.stet caught by views/goal.tests
- run while clock.is_won
+ run while clock.year == 300

anyone's pieces earn a tick
state/garden.stet caught by views/goal.tests
- clock.is_won and @is_own_work
+ clock.is_won

laying a piece takes the ticks away
state/notebook.stet caught by state/garden.tests
- it => it.codes[laid.site.name] = laid.code()
+ (edit it) => { it.codes[laid.site.name] = laid.code(); it.won.clear() }

every site gets a tick for one win
state/notebook.stet caught by views/goal.tests
- @notes.value.won.has(site.name)
+ site.name != "" and not @notes.value.won.is_empty()

the gauges show the latest year, and not the slider's
state/clock.stet caught by views/turning_points.tests
- baths.measure(garden.plan.site, @years[..=@year])
+ baths.measure(garden.plan.site, @years)

the rims' stories are of the latest year, and not the slider's
views/layers.stet caught by views/layers.tests
- @cells, garden.plan.pieces, clock.years[..=clock.year])
+ @cells, garden.plan.pieces, clock.years)

the cut draws stone that hasn't grown yet
views/layers.stet caught by views/layers.tests
- @bedrock, garden.plan.pieces, clock.years[..=clock.year])
+ @bedrock, garden.plan.pieces, clock.years)

the cut leaves out this decade's stone
paint/section.stet caught by views/layers.tests
- last.ceil_div(10)
+ last / 10

the slope is painted as it is in the latest year
views/backdrop.stet caught by views/stage.tests
- clock.now.value)
+ clock.years[clock.years.size - 1].value)

the slope is painted with a flow that it doesn't have
paint/relief.stet caught by paint/landscape.tests
- F64(now.flow[cell]) / 255.0
+ F64(now.idle_years[cell]) / 255.0

a pool that the water has left never turns green
paint/relief.stet caught by paint/landscape.tests
- 0.8 * age
+ 0.0 * age

glints stay where the water ran in year 0
views/stage.stet caught by views/stage.tests
- find(clock.now.value)
+ find(clock.years[0].value)

the ledger shows what left as pooled
views/ledger.stet caught by views/ledger.tests
- parts.push((water.elsewhere,
+ parts.push((left,

a turning point's dot is in the wrong place
rules/track.stet caught by views/turning_points.tests
- F64(year) * 100.0 / F64(last_year)
+ F64(year) * 90.0 / F64(last_year)

an old turning point stays in the caption
views/caption.stet caught by views/caption.tests
- const years_fresh = 40
+ const years_fresh = 400

the verdict gives the wrong shortfall
views/goal.stet caught by views/goal.tests
- @site.bath_cm - bath.depth_cm
+ @site.bath_cm + bath.depth_cm

year 0 shows no stream
rules/history.stet caught by views/stage.tests
- trial.runs.map(eighths)
+ start.runs.map(eighths)

a second finger takes over a drag
state/hand.stet caught by app.tests
- if @drag is some(held) and held.pointer != pointer { return }
+ if @drag is some(held) and held.pointer < 0 { return }

a link's plan is saved by Redo
state/garden.stet caught by state/garden.tests
- notebook.note_plan(@desk.kept())
+ notebook.note_plan(@plan)

Undo can erase another tab's pieces
rules/desk.stet caught by state/garden.tests
- self = Desk(saved)
+ @adopt(saved)

another tab's save takes a link's plan off the screen
rules/desk.stet caught by state/garden.tests
- if lent is some(linked) { @borrow(linked) }
+ if lent is some(linked) and linked.pieces.is_empty() { @borrow(linked) }

keys get stuck on two pieces that lie together
state/hand.stet caught by views/help.tests
- index > held and pieces.find(laid) == index
+ index > held

# Mistakes in later pieces.

a later piece raises a cell that holds an odd unit
rules/land.stet caught by prove
- @is_wet(cell) or @odd_units[cell] > 0
+ @is_wet(cell)

a later piece lands a year late
rules/history.stet caught by prove
- @plan.pieces_in(next.year)
+ @plan.pieces_in(latest.year)

a later piece that's changed keeps its old place in its year
rules/history.stet caught by prove
- laid.pieces_in(changed)
+ @plan.pieces_in(changed)

a later piece counts as stone
rules/rims.stet caught by rules/rims.tests
- Int(year.ground[cell]) - lifted
+ Int(year.ground[cell]) - min(lifted, 0)

a later piece that sank is credited with a pool
rules/credit.stet caught by rules/credit.tests
- @years[laid.year].lifts.any((cell, lift) => laid.lift(cell) == lift)
+ @years[laid.year].year > 0

a later piece is a waterfall as it lands
rules/chronicle.stet caught by rules/chronicle.tests
- surface[cell] -= lift
+ surface[cell] -= min(lift, 0)

a later piece stays in hand in another year
state/hand.stet caught by state/hand.tests
- @open_year != touched.year or
+ @open_year is none or

the ledger counts a shared pool once for each ring
rules/ledger.stet caught by prove
- share.rings.has(ring)) { continue }
+ share.rings.has(ring + 9)) { continue }

the ledger gives a figure to a ring whose gauge shows none
rules/ledger.stet caught by prove
- now.depth_cm(ring) > 0
+ now.depth(ring) > 0

the ledger leaves out a pool's odd units
rules/land.stet caught by prove
- @surface[cell] - @ground[cell] + @odd_units[cell])
+ @surface[cell] - @ground[cell])

the ledger stays in the latest year when the slider goes back
state/clock.stet caught by views/ledger.tests
- of_year(@run, @year)
+ of_year(@run, @years.size - 1)

the ledger moves the slope as it wraps
views/ledger.stet caught by views/ledger.tests
- data-longest={longest_line()}
+ data-longest={longest_line().first_bytes(9)}

the advice names the latest year that has a twig
rules/plan.stet caught by prove
- alike.min_by(
+ alike.max_by(

# Mistakes in the rims' stories, and in what a pointer hits.

a wide dam has no rim
rules/dams.stet caught by rules/dams.tests
- width <= narrow_top or not is_bank
+ width <= narrow_top and not is_bank

a pool reaches a piece before that's laid
rules/credit.stet caught by rules/credit.tests
- laid.year <= then.year
+ laid.year <= then.year + 9

the lowest piece on a rim is named
rules/credit.stet caught by rules/credit.tests
- (laid.lift(cell), laid.kind == :twig)
+ (-laid.lift(cell), laid.kind == :twig)

a dot's tooltip reaches past the place where a click goes to its neighbor
rules/track.stet caught by rules/track.tests
- else last_year) / 2.0
+ else last_year) / 1.5

a press holds the piece underneath
state/grip.stet caught by state/grip.tests
- pieces.last_where(
+ pieces.first_where(

a press takes a piece that's out of reach
state/grip.stet caught by state/grip.tests
- const reach = 0.6
+ const reach = 0.7

a rim names the first piece that raised it, and not the last
rules/credit.stet caught by rules/rims.tests
- @years.last_where(
+ @years.first_where(
