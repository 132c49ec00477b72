# Seeding the Mineral Terraces

Lay a few twigs and pebbles below a hot spring, start the clock, and watch three centuries turn them into dams, pools and waterfalls. There's an open slope to play on, and five challenges that ask for baths at marked spots.

It's a web page written in Stet, and Stet's pages are experimental. It has only been tried in Chromium.

    stet run --watch    # serves it at http://127.0.0.1:8080, with Node 22.15 or later
    stet prove          # proves the claims
    stet test           # runs the tests, some of them in Chromium
    stet release        # writes the site to site/dist

## Using it

- **Lay pieces in year 0.** Click to lay a twig or a pebble, or drag to set a twig's slant and length. Drag a piece to move it. The stream shows where the first year's water will run.
- **A press anywhere on a piece takes hold of it,** with Twig or Pebble in hand in that piece's year, even on a pool or where it sticks out past the slope. Where pieces overlap, it's the one on top. A press that's on none takes the nearest within 60 cm on the ground.
- **Start the clock,** or drag the slider to any year. The dots under it are turning points, such as a pool losing its water. A challenge is won if every ring is under deep enough water in year 300.
- **A dot goes to its year.** Dots may overlap, and then a click, a tap and the tooltip all go by the one whose middle is nearest. Tab reaches each of them.
- **Tend the terraces in any year.** In years 1 to 299, Twig or Pebble pauses the clock and stays in that year, and in year 300 it goes to year 0. A piece belongs to the year that it was laid in, and can be changed only there. A change keeps the page in its year, and later years grow anew with their own pieces. Running the clock, or sliding to any year but 0, takes up Cut again. The allowance is for all years together.
- **A later piece lands at the end of its year,** on top of whatever ground is there, and raises only the cells that hold no water. Pieces of one year don't stack, and those of different years do. Each is a turning point, and its year has a mark above the slider, which goes there ready to change it.
- **The line under the slider counts the water** of the year on show. On a challenge it gives each ring, in the order of their letters, all the water in the pool that covers it, deep enough for a bath or not, and 0 while its gauge shows 0 cm. "Other pools" are those that cover no ring, and are shown even when they hold 0. The Open slope has one figure for all that's pooled. The line never wraps between a figure and its words, and the slope and the slider stay still as it grows.
- **A pool that covers several rings is counted once,** in the place of its first letter, and names all its rings. That holds even if it puts E before D: "… in A and B + … in C and E + … in D".
- **A repair shows as a turning point.** Once half of a bath's water has been stolen, the first year in which its share is nine tenths of its best so far says that it has its water back.
- **Cut through the layers** by clicking or dragging on the slope once the clock has run. The four rims along the cut that hold the deepest water get their stories. A later piece is drawn between the layers where it lay, and isn't counted as stone. A story names the last one that raised its rim, and never one that changed nothing or is yet to be laid.
- **Share** copies a link that grows the same terraces. A later piece's code ends in its year, from 1 to 299, as in `twig-1200-940-0-300-100`. Opening a link leaves your own pieces alone, unless you change the link's, and the page warns you if you do.
- **A win earns its site's tick only with your own pieces.** Those are the ones that the site keeps for you, in any order, unless they're exactly the example's. The same piece in another year is a different piece. So a link's pieces become yours once you change one, and a link to just what the site keeps counts as yours. Any other win is still shown as a win, and its verdict says how to earn the tick, if the site has none yet. Nothing takes a tick away.
- **Your pieces and ticks are kept in the browser,** and are the same in every tab.
- **A site keeps one plan,** and has its own Undo. Undo and Redo go to the earliest year whose pieces they change. An example, Clear, or a change to a link's pieces replaces that plan, in every year, and Undo brings it back only until the page is reloaded or another tab changes that site.
- **Help** lists the keys. They can lay, move, turn and stretch any piece or the cut, in steps of 25 cm or 10 degrees.

## The rules, and how they're kept

The slope is a honeycomb of 9,264 cells. Each week the spring gives 10,000 units of water, which are followed downhill until they've come to rest or gone over an edge. The rates of growth were tuned by eye, so this is a toy and not geology.

[course.stet](site/src/rules/course.stet) says all that water may do in one step. It's proved, for any ground, that the slope changes only by those steps and by pieces landing. It's also proved that each year on the slider comes from the one before by those steps and then that year's pieces, and that running on never changes it.

| Rule | What's proved | Where, in site/src/rules |
|-|-|-|
| A pool overflows at the lowest point of its rim. | Standing water is never higher than anything beside it. A pool keeps what it's given until it's up to the lowest point of its rim. Then it passes all of it to a dry lip that's joined to that pool and exactly at its level, and the water goes on from there. | pool, land, course |
| Stone grows only where water is running, and is never removed. | Water starts at the spring, and moves only to a lower cell that touches its own, or across a pool or dead level ground to its lip. A cell gains stone only as that water runs off it, so never under a pool. No cell gets lower. | course, slope |
| All the water that enters is pooled or has left. | The whole units that came in equal those that stand on the slope, measured cell by cell, plus those that have left. Water counts as having left only at the slope's border, and as pooled only where it can't run off. | slope, course, land, grid |
| A ring's figure is all the water in the pool that covers it. | In every year, each ring is counted once. It gets all the water in its pool, or 0 if that's less than 1 cm deep at the ring, and the other pools get the rest. Those figures and what has left add up to what came in, so a pool that covers several rings is counted once. That each figure is taken at the right ring is only tested, as are their order and the line's words. | ledger, history, land |
| Laying a piece never moves, adds or loses any water. | When later pieces land, every cell keeps its depth of water, and the counts of water stay the same. They raise each cell that holds no water by their height there, and no other cell. | land, slope, history |
| A piece changes no year before its own. | No piece lands in any year but its own. Changing a plan keeps every year before the first whose pieces differ, exactly as it was. That a fresh start, such as from a link, gives those same years is only tested. | history, plan |
| Each week's water comes to rest. | Working out a year always ends. | slope, history |
| Stone grows fastest in thin, quick water. | Water is never slower down a steeper drop to the next cell, and for drops of 5.7 to 14.7 cm each millimeter more makes it quicker. Water is as thin as it can be at a lip that has 2 cm of water beside it, and away from any lip it loses a quarter of that thinness at each cell that it runs over. None of that applies on the border. What a cell gains depends on its water's speed, thinness and minerals, and on how often water has already run there that year. With those last two equal, thinner or quicker water never leaves less, and on average leaves more if it has at least 5% of its minerals. | growth, course |
| The slider's years keep the rules. | For any plan, in every year the water adds up, no pool is above its rim, and no stone has gone. A cell that has just gained stone counts as part of the stream, and the stream fades where no water ran. | history |
| A challenge is won by a bath at every ring. | It's won just when 300 years have passed and the water at every ring is at least as deep as the site asks. Each gauge's depth is the one at its ring. | baths |
| Each site allows only so many pieces. | No plan has more in all its years together, even one that comes from a link, and a plan with room for a piece never refuses it. Laying, moving or removing one leaves the others alone, and one that's moved keeps its year. | plan |
| Looking at a link doesn't cost you your pieces. | Showing a link's plan leaves your plan as it was. That your plan is the one that's saved, through Undo and Redo too, is only tested. | desk |
| A tick takes your own pieces. | The pieces on show count as yours just when they match your plan and don't match the example, whatever order they were laid in. That the page gives a tick only for a win with those, and never takes one away, is only tested. | desk, plan |

The brief leaves these open:

- Water that's too little to raise every cell of a pool by one unit counts as pooled, and goes toward that pool's next rise.
- If several points of a rim are equally low, the water takes the nearest. That it's the nearest is only tested.
- Water goes over a border cell as quick and as thin as it came, even at a pool's lip, so such a pool stays shallower than it would elsewhere. Changing that would alter the terraces of links that people have shared.
- A pool covers a ring once its gauge shows 1 cm, and that's the first turning point to speak of that ring. Two rings share a pool only when both are covered.
- A pool is all the cells under water that are joined to each other, and its figure includes the odd units on them. Odd units on a cell with no depth count among the other pools.
- A bath's share of the water is the part of the last ten years' units that reached its pool, rounded up.

Later pieces have a few more rules:

- A cell that has only some of those odd units holds water, so a piece doesn't raise it.
- Clear, an example, and a change from another tab still go to year 0. An Undo or a Redo that changes no year's pieces stays in its year.
- While the page is still working its way to the slider's year, Twig and Pebble go by the slider, and nothing can be laid or held until the page gets there.
- With no twigs left, and none of them in the slider's year, trying to lay one names the earliest year that has one. Pebbles are the same.
- Only a piece from year 0 gives "Grew on a twig." A later one gives "Grew where a twig's pool spilled." only to a rim that has grown since it was laid. A rim with hardly any stone has no opening sentence, but still names a piece that raised it.
- A piece isn't a waterfall until water has run over it.

The rims and their stories go by these rules:

- A rim is the first dry place beyond a pool that's at least 5 cm deep on the cut. Anything shallower is a puddle.
- It's a dam's rim, however wide the top, if the cut goes on to fall below that pool's level before it meets bare hillside or a pool again. A fall within three cells of the rim always counts. Anything else is a bank, and has no story.
- That rule sees only what's on the cut, which is its limit. A dam is taken for a bank if the cut ends on its top, or dips into a pool there. A bank is taken for a dam if the cut climbs over its stone and down again, as it can on a crusted ridge or along the face of a higher dam.
- No story depends on the order in which one year's pieces were laid. Where they overlap on a rim, in year 0 or later, it names the tallest there, and a twig in a tie.
- Where several pieces could be named for a pool, it's the one that the pool reached first, and a twig in a tie. This goes by what the pool has reached, which may not be what made it. A pool has reached a piece once that's laid, and the pool covers ground 60 cm uphill of it.
- When pools join, their rims keep the pieces that they named. A rim that the water comes to afterward goes by the pool's deepest part.

### Where the proofs stop

- **They don't rule out a number overflowing,** which would stop the clock with an error, and they don't say how long a year takes. The tests run crowded plans for all 300 years, and rough ground for a few.
- **They don't show that every piece you lay is put on the slope.** That none is left out of its year, and that year 0's pieces raise the ground as they should, are only tested.
- **They take the bare slopes and the pieces' heights as given.** Those are only tested. So is the rule that one year's pieces don't stack, and which cell a point falls in.
- **They don't say how fast stone grows.** The rates, the water's minerals, which of the lower cells it picks, and that a dam does build its rim are only tested. The terraces of each example, and of one pool that spills over the border, are pinned, so that a change can't alter a shared link's unnoticed.
- **They end at the figures, and don't cover what's drawn.** That the page shows the slider's year is only tested. That its years are those of the plan on show is a `tested claim`, checked after each event of the page tests.

The stream that's shown in year 0, each bath's share of the water, the captions, the turning points, the rims' stories, the marks above the slider, the year that a dot, a tool or Undo goes to, which pieces can be held, the advice when none are left, the layout, saving and links are only tested too. The tests compare pools with plain models of where they should spill and what they hold, win each challenge with its example, and check that none is won by just waiting. The page tests read back figures and pixels, interrupt drags, try many shapes of window, and compare what's shown and saved with a plain model, in one tab and in two. A browser has no lock on its storage, so if two tabs save within a few milliseconds, one change can be lost.

[slow/mistakes.txt](slow/mistakes.txt) lists mistakes, each with the proofs or tests that catch it. `slow/plant_mistakes.py` plants them one at a time in a copy of the project, which takes about half an hour.

## The code

| In site/src | |
|-|-|
| rules/ | The water, the stone and what's worked out from them. It has no vars or views. |
| paint/ | The drawings. The land is painted pixel by pixel, as Wasm in a worker, onto a 2D canvas. |
| state/ | The plan, the clock, the tool in hand, and what's saved. |
| views/ | The markup and its handlers. |

A run keeps each year's slope as it was before that year's pieces landed, so that a change follows no earlier water again. With all 300 years, the page holds about 130 MB.

The page uses Stet's look, tabs, dialog, toasts, tooltips, shortcuts, icons and extra/undo. It leaves out extra/zoomable, because a drag on the slope already lays a twig or makes a cut, and extra/panes, because the picture has a fixed shape and is sized by the window. The baths are a list of up to five gauges with nothing to sort, so they don't use extra/data_table.
