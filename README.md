# Seeding the Mineral Terraces

Lay a few twigs and pebbles below a hot spring, start the clock, and watch three centuries turn them into dams, pools and waterfalls. There's an open slope to play on, and five challenges that ask for baths at marked spots.

It's a web page written in Stet, and Stet's pages are experimental. It has only been tried in Chromium.

    stet run --watch    # serves it at http://127.0.0.1:8080, with Node 22.15 or later
    stet prove          # proves the claims
    stet test           # runs the tests, some of them in Chromium
    stet release        # writes the site to site/dist

## Using it

- **Lay pieces in year 0.** Click to lay a twig or a pebble, or drag to set a twig's slant and length. Drag a piece to move it. The stream shows where the first year's water will run.
- **Start the clock,** or drag the slider to any year. The dots under it are turning points, such as a pool losing its water. A challenge is won if every ring is under deep enough water in year 300.
- **Cut through the layers** by clicking or dragging on the slope once the clock has run. The rims of the four deepest pools along the cut get their stories.
- **Share** copies a link that grows the same terraces, and **Help** lists the keys. Your pieces and wins are kept in the browser.

## The rules, and how they're kept

The slope is a honeycomb of 9,264 cells. Each week the spring gives 10,000 units of water, which are followed downhill until they've come to rest or gone over an edge. The rates of growth were tuned by eye, so this is a toy and not geology.

These are proved for any ground, in [site/src/rules](site/src/rules). The proofs cover calls that return. That every week's water does come to rest, without a number overflowing, is only tested.

| Rule | What's proved | Where |
|-|-|-|
| A pool overflows at the lowest point of its rim. | Standing water is never higher than anything beside it. Water leaves a pool only by a dry lip that's joined to that pool and exactly at its level, so no point of the rim is lower. A full pool passes on all that it's given. | land.stet, pool.stet |
| Stone grows only where water is running, and is never removed. | In a year no cell gets lower, and a cell gets higher only if water is counted as having run over it. Stone is only added to a cell that water can run off, and never under a pool. | land.stet, slope.stet |
| All the water that enters is pooled or has left. | The whole units that came in equal those that stand on the slope, measured cell by cell, plus those counted as having left. | slope.stet |
| Stone grows fastest in thin, quick water. | Other things being equal, thinner or quicker water never leaves less. That it leaves more, and that a dam therefore builds its rim, is only tested. | growth.stet |
| Each site allows only so many pieces. | No plan has more, even one that comes from a link. | plan.stet |

Water that's too little to raise every cell of a pool by one unit counts as pooled, and goes toward that pool's next rise. If several points of a rim are equally low, the water takes the nearest.

Everything else is only tested. That includes the honeycomb's geometry, the yearly snapshots, the baths and turning points, the rims' stories, saving and links, and all that the page draws. The tests compare pools with a plain model of where they should spill, win each challenge with its example, and check that none is won by just waiting. The page tests read back figures and pixels, and interrupt drags.

## The code

| In site/src | |
|-|-|
| rules/ | The water, the stone and what's worked out from them. It has no vars or views. |
| paint/ | The drawings. The land is painted pixel by pixel, as Wasm in a worker, onto a 2D canvas. |
| state/ | The plan, the clock, the tool in hand, and what's saved. |
| views/ | The markup and its handlers. |

The page uses Stet's look, tabs, dialog, toasts, tooltips, shortcuts, icons and extra/undo. It leaves out extra/zoomable, because a drag on the slope already lays a twig or makes a cut, and extra/panes, because the picture has a fixed shape and is sized by the window. The baths are a list of up to five gauges with nothing to sort, so they don't use extra/data_table.
