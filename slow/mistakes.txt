# Each mistake has a title, its file and what has to catch it, the right text, and the wrong text.

# Mistakes that the proofs have to refuse.

water vanishes in the middle of the slope
rules/slope.stet caught by prove
-     if is_edge(cell) {
+     if is_edge(cell) or @runs[cell] > 500 {

a line down the middle counts as an edge
rules/grid.stet caught by prove
- is_row_end = place == 0 or
+ is_row_end = place == 0 or place == 20 or

a run is counted where no water went
rules/slope.stet caught by prove
- @runs[cell] += 1
+ for counted in [cell, 5000] { @runs[counted] += 1 }

water starts away from the spring
rules/slope.stet caught by prove
- Trickle { cell: @spring, units: weekly_water }
+ Trickle { cell: 5000, units: weekly_water }

water goes on from the spring, and not from the lip
rules/slope.stet caught by prove
- trickle = @land.receive(trickle)
+ trickle = Trickle { ..@land.receive(trickle), cell: @spring }

a pool never finishes rising
rules/land.stet caught by prove
- room = rim - @surface[trickle.cell]
+ room = (rim - @surface[trickle.cell]) / 2

a steeper drop is slower
rules/growth.stet caught by prove
- ((Int(drop) - 570) / 9)
+ ((1470 - Int(drop)) / 9)

the speed is that of the gentlest side
rules/slope.stet caught by prove
- surface[neighbor(cell, side)] < surface[lowest]
+ surface[neighbor(cell, side)] > surface[lowest]

a lip doesn't thin the water
rules/slope.stet caught by prove
- max(current.thinness * 3 / 4, thinness_at_lip
+ min(current.thinness * 3 / 4, thinness_at_lip

thinness counts for nothing
rules/growth.stet caught by prove
- const for_thinness = 62
+ const for_thinness = 0

a snapshot shows last year's water
rules/history.stet caught by prove
- surface: land.surface,
+ surface: latest.surface,

a snapshot doesn't show where the water ran
rules/history.stet caught by prove
- min(Int(runs) * 8, 255)
+ min(Int(runs), 255)

one bath wins a challenge
rules/baths.stet caught by prove
- found.all(bath
+ found.any(bath

# The build planted mistakes of these kinds, and added tests for them. It didn't keep its own, so
# these were worked out from those tests.

a cut tells of its shallowest pools
rules/rims.stet caught by rules/rims.tests
- dam => -now.depth(dam.deepest)
+ dam => now.depth(dam.deepest)

a cut's rims are out of order
rules/rims.stet caught by rules/rims.tests
- dams.sort_by(dam => dam.step)
+ dams.sort_by(dam => -dam.step)

an undo isn't saved
state/garden.stet caught by state/links.tests
- if @steps.undo(edit @plan) { save_and_restart() }
+ if @steps.undo(edit @plan) { clock.start_over() }

a gauge's bar has the wrong scale
views/goal.stet caught by views/goal.tests
- bath.depth_cm * 100 / @site.bath_cm
+ bath.depth_cm

every gauge shows the first ring's share of the water
rules/baths.stet caught by views/goal.tests
- percent_fed(years, index)
+ percent_fed(years, min(index, 0))

the layers aren't drawn again when the cut moves
views/layers.stet caught by views/layers.tests
- clock.year, hand.cut_line, @canvas_width
+ clock.year, @canvas_width

the arrow keys move the cut the wrong way
state/hand.stet caught by views/layers.tests
- @cut_line.moved(across, down)
+ @cut_line.moved(-across, down)

the slope isn't painted again when a piece is laid
views/backdrop.stet caught by views/stage.tests
- (garden.plan, clock.year,
+ (garden.plan.site, clock.year,
