# Seeding the Mineral Terraces

Lay a few twigs and pebbles below a hot spring, start the clock, and watch three centuries turn them into dams, pools and waterfalls. There's an open slope to play on, and five challenges that each ask for a bath at one or more rings. The rates of growth were tuned by eye, so this is a toy and not geology.

It's a web page written in Stet, and Stet's pages are experimental. It has only been tried in Chromium.

## Run it

You need Stet, and Node 22.15 or later. Run this in the project's folder, and open http://127.0.0.1:8080.

    stet run --watch

## Win your first bath

1. Press **First bath**. The ring marked A is where a bath is wanted, and it has to be 50 cm deep in year 300.
2. Click on the stream just below the ring, which lays a twig across it.
3. Press **Start the clock**, or drag the slider to year 300. The twig grows into a dam, and A's gauge fills.
4. Read "Three centuries on, every ring has its bath.", and see the tick beside First bath. If the pool fell short, press **Twig**, move your twig and try again.

Then slide back to any year, and click on the slope to cut through the layers and read how each rim formed. **Help** lists the keys.

To see a finished bath straight away, open this link:

    http://127.0.0.1:8080/?slope=first&pieces=twig-1200-950-0-300

The page runs to year 300, and says "All this grew from 1 twig. Slide back to see how." A's gauge shows 170 cm. That's a win, but it earns no tick, since the twig isn't your own.

## What's proved, and what's only tested

It's proved, on any ground, that a pool overflows at the lowest point of its rim, that stone grows only where water runs, and that no water is lost. So are the other [rules that must always hold](#rules-that-must-always-hold), except where they say otherwise. But the proofs have limits:

- **They don't rule out a number overflowing,** which would stop the clock with an error, and they don't say how long a year takes. The tests run crowded plans for all 300 years, and rough ground for a few.
- **They don't show that every piece you lay is put on the slope.** That none is left out of its year, and that year 0's pieces raise the ground as they should, are only tested.
- **They take the bare slopes and the pieces' heights as given.** Those are only tested, as are how pieces stack and which cell a point falls in.
- **They don't say how fast stone grows.** The rates, the water's minerals, which of the lower cells it picks, and that a dam does build its rim are only tested. Tests pin the terraces of each example, and of one pool that spills over the border, so that a change can't alter a shared link's unnoticed.
- **They end at the figures, and don't cover what's drawn.** That the page shows the slider's year is only tested. That its years are those of the plan on show is checked after each event of the page tests.

Count every other rule below as only tested, along with the captions, the layout and the stream that's shown in year 0. The tests compare pools with plain models of where they should spill and what they hold, win each challenge with its example, and check that none is won by just waiting. The page tests read back figures and pixels, interrupt drags, try many shapes of window, and compare what's shown and saved with a plain model, in one tab and in two.

## The rules

The slope is a honeycomb of 9,264 cells. Each week the spring gives 10,000 units of water, which are followed downhill until they've come to rest or gone over an edge. A site's pieces, in all its years, are its plan.

### Rules that must always hold

The claims are in the files of site/src/rules that are named in parentheses.

- **A pool overflows at the lowest point of its rim.** Standing water is never higher than anything beside it. A pool keeps what it's given until it's up to that point, and then all of it goes on from a dry lip that's joined to the pool and exactly at its level. (pool, land, course)
- **Stone grows only where water is running, and is never removed.** Water starts at the spring, and moves only to a lower cell that touches its own, or across a pool or dead level ground to its lip. A cell gains stone only as that water runs off it, so never under a pool. (course, slope)
- **All the water that enters is pooled or has left.** It's counted in whole units, cell by cell. It counts as having left only at the slope's border, and as pooled only where it can't run off. Each week's water comes to rest, so working out a year always ends. (slope, course, land, grid)
- **Stone grows fastest in thin, quick water.** Water is never slower down a steeper drop, and from 5.7 to 14.7 cm each millimeter more makes it quicker. It's as thin as it can be at a lip that has 2 cm of water beside it, and away from any lip it loses a quarter of that thinness at each cell. None of that applies on the border. A cell's gain depends on its water's speed, thinness and minerals, and on how often water has already run there that year. With those last two equal, thinner or quicker water never leaves less, and on average leaves more if it has at least 5% of its minerals. (growth, course)
- **Every year on the slider keeps those rules.** It comes from the year before by the steps that [course.stet](site/src/rules/course.stet) allows, and then that year's pieces, and running on never changes it. A cell that has just gained stone counts as part of the stream, and the stream fades where no water ran. (history)
- **Laying a piece never moves, adds or loses any water.** Later pieces, which are those of years 1 to 299, land at the end of their year. They raise each cell that holds no water by their height there, and no other cell. (land, slope, history)
- **A piece changes no year before its own.** It lands in no other year, and changing a plan keeps every year before the first whose pieces differ. That a fresh start, such as from a link, gives those same years is only tested. (history, plan)
- **Each site allows only so many pieces,** for all its years together, even in a link. A plan with room for a piece never refuses it. Laying, moving or removing one leaves the others alone, and one that's moved keeps its year. (plan)
- **A challenge is won by a bath at every ring.** It's won just when 300 years have passed and the water at every ring is at least as deep as the site asks. Each gauge's depth is the one at its ring. (baths)
- **A ring's figure is all the water in the pool that covers it,** deep enough for a bath or not, and is 0 until its gauge shows 1 cm. The other pools get the rest. Those figures and what has left add up to what came in, so a pool that covers several rings is counted once. That each figure is taken at the right ring is only tested. (ledger, history, land)
- **A tick takes your own pieces.** The pieces on show are your own just when they match the plan that the site keeps and don't match the example, in any order. The same piece in another year is a different piece. That the page gives a tick only for a win with those, and never takes one away, is only tested. (desk, plan)
- **Looking at a link doesn't cost you your pieces.** It leaves the kept plan as it was. That the kept plan is the one that's saved, through Undo and Redo too, is only tested. (desk)

### Water

The brief leaves these open.

- A pool is all the cells under water that are joined to each other. It covers a ring once that ring's gauge shows 1 cm, and two rings share a pool only when both are covered.
- Odd units are water that's too little to raise every cell of a pool by one unit. They count in that pool's figure, and go toward its next rise. On a cell with no depth they count among the other pools, and a piece doesn't raise that cell.
- If several points of a rim are equally low, the water takes the nearest.
- Water goes over a border cell as quick and as thin as it came, even at a pool's lip, so such a pool stays shallower than it would elsewhere. Changing that would alter the terraces of links that people have shared.
- A bath's share of the water is the part of the last ten years' units that reached its pool, rounded up.

### Laying and moving pieces

- A click lays a twig or a pebble, and a drag sets a twig's slant and length, or moves a piece. In year 0, the stream shows where the first year's water will run.
- The keys can lay, move, turn and stretch any piece or the cut, in steps of 25 cm or 10 degrees.
- With Twig or Pebble in hand, a press anywhere on one of the year's pieces takes hold of it, even on a pool or where it sticks out past the slope. Where pieces overlap, it's the one on top. A press that's on none takes the nearest within 60 cm on the ground.
- With no twigs left, and none of them in the slider's year, trying to lay one names the earliest year that has one. Pebbles are the same.

### Years and later pieces

- Pieces of one year don't stack, and those of different years do.
- A piece can be changed only in the year that it was laid in. A change keeps the page in that year, and later years grow anew with their own pieces.
- In years 1 to 299, Twig or Pebble pauses the clock and stays in that year, and in year 300 it goes to year 0. Running the clock, or sliding to any year but 0, takes up Cut again.
- While the page is still working its way to the slider's year, Twig and Pebble go by the slider, and nothing can be laid or held until the page gets there.
- Each year with later pieces has a mark above the slider, which goes there ready to change them. Marks that are less than 15 years apart go in different rows. So many close ones stack up over the slope, where they can take a press that was meant for a piece.

### Turning points

- Each turning point, such as a pool losing its water, has a dot under the slider that goes to its year. Tab reaches each dot. Where dots overlap, a click, a tap and the tooltip all go by the one whose middle is nearest.
- The first turning point to speak of a ring is that a pool covers it.
- Each later piece is a turning point. A piece isn't a waterfall until water has run over it.
- Once half of a bath's water has been stolen, the first year in which its share is nine tenths of its best so far says that it has its water back.

### The line that counts the water

- The line under the slider counts the water of the year on show. On a challenge it has the rings' figures in the order of their letters, and then "other pools", which cover no ring and are shown even when they hold 0. The Open slope has one figure for all that's pooled.
- A pool that covers several rings comes in the place of its first letter, and names them all. That holds even if it puts E before D: "… in A and B + … in C and E + … in D".
- The line never wraps between a figure and its words, and the slope and the slider stay still as it grows.

### The cut and its rims

- With Cut in hand, a click or a drag on the slope cuts through the layers. Each site keeps its cut until the page is reloaded.
- A later piece is drawn between the layers where it lay, and isn't counted as stone. Where pieces of one year overlap, the last one laid is drawn in front.
- A rim is the first dry place beyond a pool that's at least 5 cm deep on the cut. Anything shallower is a puddle.
- It's a dam's rim, however wide the top, if the cut goes on to fall below that pool's level before it meets bare hillside or a pool again. A fall within three cells of the rim always counts. Anything else is a bank, and has no story.
- That rule sees only what's on the cut, which is its limit. A dam is taken for a bank if the cut ends on its top, or dips into a pool there. A bank is taken for a dam if the cut climbs over its stone and down again, as it can on a crusted ridge or along the face of a higher dam.

### The rims' stories

- The four rims along the cut that hold the deepest water get their stories. No story depends on the order in which one year's pieces were laid, or names a piece that changed nothing or is yet to be laid.
- Only a piece from year 0 gives "Grew on a twig." A story also names the last later piece that raised its rim, even if that has hardly any stone and so gets no opening sentence. Where one year's pieces overlap on a rim, it's the tallest there, and a twig in a tie.
- "Grew where a twig's pool spilled." names the piece that the pool reached first, and a twig in a tie. That may not be the one that made the pool. A pool has reached a piece once that's laid, and the pool covers ground 60 cm uphill of it. A later piece counts only for a rim that has grown since it was laid.
- When pools join, their rims keep the pieces that they named. A rim that the water comes to afterward goes by the pool's deepest part.

### Links, ticks and saving

- **Share** copies a link that grows the same terraces. A later piece's code ends in its year, as in `twig-1200-940-0-300-100`. A damaged link says so, and shows your own slope.
- Changing a link's pieces makes them the kept plan, and the page warns you if that replaces pieces of your own.
- A win that earns no tick is still shown as a win, and its verdict says how to earn the tick, if the site has none yet.
- Each site keeps one plan, and has its own Undo. Undo and Redo go to the earliest year whose pieces they change, and stay in their year if they change none.
- An example or Clear replaces the plan in every year, without a warning. Both go to year 0, as does a change from another tab.
- Undo brings back a replaced plan only until the page is reloaded, another tab changes that site, or you've taken 1,000 more steps. Each press of an arrow key on a piece is a step.
- Your pieces and ticks are kept in the browser, and are the same in every tab. A browser has no lock on its storage, so if two tabs save within a few milliseconds, one change can be lost, even on different sites.
- If the storage is full or blocked, the page says that your changes couldn't be saved. A site whose saved code is damaged starts afresh and keeps its tick. If the whole save can't be read, it's set aside, and every site starts afresh.

## Working on the code

    stet prove          # proves the claims
    stet test           # runs the tests, some of them in Chromium
    stet release        # writes the site to site/dist

[slow/mistakes.txt](slow/mistakes.txt) lists mistakes, each with the proofs or tests that catch it. `slow/plant_mistakes.py` plants them one at a time in a copy of the project, which takes about 40 minutes. Given some words, as in `slow/plant_mistakes.py "advice names"`, it plants only those whose titles have them.

| In site/src | What it has |
|-|-|
| rules/ | The water, the stone and what's worked out from them. It has no vars or views. |
| paint/ | The drawings. The land is painted pixel by pixel, as Wasm in a worker, onto a 2D canvas. |
| state/ | The plan, the clock, the cuts, the tool in hand and what it grips, and what's saved. |
| views/ | The markup and its handlers. |
| visitor.tests | The steps that the page tests share. |

A run keeps each year's slope as it was before that year's pieces landed, so that a change follows no earlier water again. With all 300 years, the page holds about 130 MB.

The page uses Stet's look, tabs, dialog, toasts, tooltips, shortcuts, icons and extra/undo. It leaves out extra/zoomable, because a drag on the slope already lays a twig or makes a cut, and extra/panes, because the picture has a fixed shape and is sized by the window. The baths are a list of up to five gauges with nothing to sort, so they don't use extra/data_table.
