# Reviews

## 2027-01-08, of 70a8e49

I found two bugs, both in the rims' stories, and none in the water, the baths' figures or the ticks.

### Bugs, worst first

**1. A cut through a bath's dam says that it crosses no rim.**

- **Input.** On Two valleys, press "Show me a way" and slide to year 150. Tab to the slope and press Left six times, which moves the cut 1.5 m.
- **Right answer.** A numbered rim with its story. The cut runs from A's pool, over 60 cm deep there, across its dam and down the far face, and the drawing of the layers shows just that. SPEC.md says that a cut explains how each rim formed, and README.md that the four rims along it that hold the deepest water get their stories.
- **What it did.** It numbers nothing, and says "This cut crosses no pool's rim. Click on one to read its story." One step to the right it tells of that dam, holding 95 cm. In year 300 the same cut tells of four rims that hold 59, 35, 20 and 20 cm, and leaves out A's, which holds over a meter.
- **Also.** Open `?slope=first&pieces=twig-1200-950-0-300_twig-1200-985-0-300`, slide to year 20 and press Left five times on the slope. The cut crosses the dam on both twigs, and the page says the same. In the six examples at year 300, I tried 1,982 downhill cuts that pass the lower end of a pool at least 15 cm deep, and 50 of them left out the deepest one's rim.

**2. A rim that grew from a twig's pool is put down to a pebble that the pool drowned later.**

- **Input.** Open `?slope=first&pieces=pebble-950-560-0-300_twig-1200-950-0-300`. That's First bath's example, with a pebble laid first on dry turf far from the stream. Tab to the slope, press Right eight times, and read the first story in years 50, 100 and 300.
- **Right answer.** "Grew where a twig's pool spilled." in each. The twig made the pool, and the story itself says that the rim grew fastest in years 20 to 30. The pebble had done nothing by then: in year 50 the story and the figures are just those of the twig alone. How a rim formed can't change afterward, or depend on which of year 0's pieces was laid first.
- **What it did.** Up to year 80 it says "Grew where a twig's pool spilled." In years 100 and 300 it says "Grew where a pebble's pool spilled. It has … of stone, laid fastest in years 20 to 30." With the two pieces swapped in the link, the figures are the same and it says "twig's" throughout.

### For the owner to decide

Each of these can cost someone their pieces without a word. README.md names the first and the last.

- **"Show me a way" replaces your own plan, and a reload makes that final.** I laid two twigs on Dry flank, pressed it and reloaded. They were gone, and Undo was off. A change to a link's pieces warns of this, and the example doesn't. Undo also forgets a replaced plan after 1,000 more steps, and each press of an arrow key is one.
- **A failed save isn't mentioned.** With the browser's storage full, a new twig is shown as usual, and is gone after a reload.
- **Two tabs that save at once lose one change,** even on different sites. That happened in each try within 1 ms, and in none that were 10 ms or more apart, so it's unlikely by hand.

### What I tried

- In Chromium, with mouse and keys: every example, the advice when no pieces are left, keys while Help is open or the slider has the focus, a drag that ends off the slope, and empty, damaged and overfull links.
- 110 random steps on each site, with later pieces, Undo, Redo and interrupted drags and jumps. The line always added up, and in six years of each run the figures, gauges, captions and turning points matched a fresh start from its link.
- The line under the slider in 130 shapes of window, on three sites and in four years. Nothing moved or was cut off.
- Ticks from an example, a link and a changed link, in two tabs. A save that's cut short starts the page afresh, and is set aside in storage.
- Two plans of 24 pieces, one with 12 pebbles stacked on the spring. Each reached year 300 in under 6 seconds.
- The proved rules, in every year of 30 random plans: the water adds up, no pool is above its rim, no stone goes or grows under a pool, and a ring has 0 just when its gauge does.
- Slips in a copy, to see what the proofs miss. They still passed with pebbles left out of every year's pieces, with year 0's pieces dug in and not raised, and with every ring's figure taken at the spring. README.md now says that those parts are only tested.
