# Reviews

## 2027-01-08, of 70a8e49

I found two bugs, both in the rims' stories, and none in the water, the baths' figures or the ticks.

### Bugs, worst first

**1. A cut through a bath's dam says that it crosses no rim.**

- **Input.** On Two valleys, press "Show me a way" and slide to year 150. Tab to the slope and press Left six times, which moves the cut 1.5 m.
- **Right answer.** A numbered rim with its story. The cut runs from A's pool, over 60 cm deep there, across its dam and down the far face, and the drawing of the layers shows just that. SPEC.md says that a cut explains how each rim formed, and README.md that the four rims along it that hold the deepest water get their stories.
- **What it did.** It numbers nothing, and says "This cut crosses no pool's rim. Click on one to read its story." One step to the right it tells of that dam, holding 95 cm. In year 300 the same cut tells of four rims that hold 59, 35, 20 and 20 cm, and leaves out A's, which holds over a meter.
- **Also.** Open `?slope=first&pieces=twig-1200-950-0-300_twig-1200-985-0-300`, slide to year 20 and press Left five times on the slope. The cut crosses the dam on both twigs, and the page says the same. In the six examples at year 300, I tried 1,982 downhill cuts that pass the lower end of a pool at least 15 cm deep, and 50 of them left out the deepest one's rim.

**2. A rim that grew from a twig's pool is put down to a pebble that the pool drowned later.**

- **Input.** Open `?slope=first&pieces=pebble-950-560-0-300_twig-1200-950-0-300`. That's First bath's example, with a pebble laid first on dry turf far from the stream. Tab to the slope, press Right eight times, and read the first story in years 50, 100 and 300.
- **Right answer.** "Grew where a twig's pool spilled." in each. The twig made the pool, and the story itself says that the rim grew fastest in years 20 to 30. The pebble had done nothing by then: in year 50 the story and the figures are just those of the twig alone. How a rim formed can't change afterward, or depend on which of year 0's pieces was laid first.
- **What it did.** Up to year 80 it says "Grew where a twig's pool spilled." In years 100 and 300 it says "Grew where a pebble's pool spilled. It has … of stone, laid fastest in years 20 to 30." With the two pieces swapped in the link, the figures are the same and it says "twig's" throughout.

### For the owner to decide

Each of these can cost someone their pieces without a word. README.md names the first and the last.

- **"Show me a way" replaces your own plan, and a reload makes that final.** I laid two twigs on Dry flank, pressed it and reloaded. They were gone, and Undo was off. A change to a link's pieces warns of this, and the example doesn't. Undo also forgets a replaced plan after 1,000 more steps, and each press of an arrow key is one.
- **A failed save isn't mentioned.** With the browser's storage full, a new twig is shown as usual, and is gone after a reload.
- **Two tabs that save at once lose one change,** even on different sites. That happened in each try within 1 ms, and in none that were 10 ms or more apart, so it's unlikely by hand.

### What I tried

- In Chromium, with mouse and keys: every example, the advice when no pieces are left, keys while Help is open or the slider has the focus, a drag that ends off the slope, and empty, damaged and overfull links.
- 110 random steps on each site, with later pieces, Undo, Redo and interrupted drags and jumps. The line always added up, and in six years of each run the figures, gauges, captions and turning points matched a fresh start from its link.
- The line under the slider in 130 shapes of window, on three sites and in four years. Nothing moved or was cut off.
- Ticks from an example, a link and a changed link, in two tabs. A save that's cut short starts the page afresh, and is set aside in storage.
- Two plans of 24 pieces, one with 12 pebbles stacked on the spring. Each reached year 300 in under 6 seconds.
- The proved rules, in every year of 30 random plans: the water adds up, no pool is above its rim, no stone goes or grows under a pool, and a ring has 0 just when its gauge does.
- Slips in a copy, to see what the proofs miss. They still passed with pebbles left out of every year's pieces, with year 0's pieces dug in and not raised, and with every ring's figure taken at the spring. README.md now says that those parts are only tested.

## 2027-01-08, of 8fe188f

This one looked where the review above didn't: the drawings, taking hold of pieces, the dots under the slider, and touch. I found three small bugs, and saw each in Chromium, in the released build. None loses saved work or changes a figure. The two bugs above are still open.

### Bugs, worst first

**1. Dragging a pebble by its lower half, when it lies on a pool, lays another pebble.**

- **Input.** On a first visit at 1280 by 800, slide to year 200 and press Pebble. Click in the large pool on the right, at (600, 400) in the window. The pebble is drawn from about 395 to 419 pixels down. Press on it at (600, 413), and drag it to dry stone at (400, 560).
- **Right answer.** That pebble moves, and 10 are still left. README.md says "Drag a piece to move it", and the caption has just said that this one changes nothing where it is.
- **What it did.** The pebble stays in the pool, a second is laid where the drag ends, and 9 are left. Presses at 400 to 409 move it, and those at 411 to 416 don't.
- **Also.** Open `?slope=first&pieces=twig-1200-950-0-300_pebble-1080-640-0-300-200`, press the mark above the slider, and drag the pebble from just below its middle. The page says "You have no pebbles left. Drag one that you've laid, or remove it." Only 24 of 62 points on that pebble took hold of it, against 65 of 66 on one that lay on dry turf.

**2. A rim that stands on a pebble is said to have grown on a twig, if the twig was laid first.**

- **Input.** Open `?slope=first&pieces=twig-1200-950-0-300_pebble-1200-950-0-300`, which is First bath's example with a pebble on the middle of its twig. Slide to year 20, and read the first story.
- **Right answer.** "Grew on a pebble." The pebble is over twice as tall there, and the cut just above the story draws the rim on a gray pebble, with no twig in sight. That's also README.md's rule for later pieces: where those of one year overlap on a rim, the tallest is the one that raised it.
- **What it did.** It says "Grew on a twig." in years 20, 100 and 300. With the two swapped in the link, the figures are the same and it says "Grew on a pebble." This is like bug 2 above, but it's another sentence, and needs no piece to be drowned.

**3. A turning point's dot can go to another turning point's year.**

- **Input.** At 1280 by 800, on Five from three, press "Show me a way" and slide to year 300. Click the middle of the dot for year 38, "A waterfall is half a meter high." It's the left one of the group at about year 40, and is drawn beside the others, not under them.
- **Right answer.** Year 38, with that news. A dot goes to its own year, as the page's test "a turning point's dot goes to the very year that it happened" has it.
- **What it did.** The tooltip says "Year 42: C and E share one pool.", and the click goes to year 42. Of the 54 dots in the six examples, 13 go to a later year when clicked in the middle, though most of those are partly under a neighbor. By touch at 390 by 740, 7 of this example's 19 do, by up to six years.

### For the owner to decide

- **A failed save is mentioned after all,** so that item above needs no decision. With the browser's storage full, and with it blocked, laying a twig brought up "Your changes couldn't be saved on this device." at the foot of the window.
- **The marks above the slider can climb over the slope.** Each year with pieces that's within 15 years of another gets a row of its own. With a twig in each of years 100 to 111, at 390 by 740, they reach over halfway up the picture.

### What else I tried, and found nothing wrong in

- 240 random steps on four sites, which ran the clock, laid and changed later pieces, undid, redid, changed site and resized the window. At 12 stops, the painted land matched a fresh start from its link pixel for pixel, and so did the gauges.
- Changing a link's pieces and then going Back and Forward. The page that the browser had kept took up the newer plan.
- A double click on "Next: Two valleys", which puts "Show me a way" under the pointer. The second click is dropped, and that site's plan is kept.
- Keys when nothing has the focus, as after Clear or Remove.
- Playing with storage blocked, and with the browser's font at 24 pixels.
- All six examples to year 300 in one tab. Memory stayed at about 87 MB, not counting the painter's worker.
- Taking hold of a twig laid in year 200, at 640 places on Two valleys' terraces, in a test that I didn't commit. Each could be held all along its length.
