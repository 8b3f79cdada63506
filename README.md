# Written on the Shell

Keep a garden tortoise from 1927 to 2026, through eight keepers. Each year's food and weather leave
one band on every plate of her shell, and touching a band brings back that year and its keeper.

It's a web page of HTML and SVG, written in Stet. Stet's pages are experimental, and this one has
been tried only in Chromium.

    stet run --watch    # serves the page, and needs Node 22.15 or later
    stet prove          # proves the claims
    stet test           # runs the tests, some of them in Chromium

## How to use it

- **Spend the keeper's afternoons.** Touch a bed to plant it, a crossing to build it, or the shelter
  to move her. The four season cards show just how the year would go.
- **Live the year,** or leave her to the keeper, who has habits of their own, until the next one comes.
- **Read the shell.** Touch a ring, zoom in, drag along the strip or sort the daybook. Good years are
  wide and golden. Spring's food swells the front, summer's the flanks and autumn's the back, and
  uneven care raises peaks that show from the side.

A *visit* is one turn, so you can live one year and come back tomorrow, or live them all now. She's
saved in the browser. She can't die, and even a year of lawn grass leaves a hairline, so every year
is a growing year. The book ends at a hundred rings.

## The rules

The proofs are about the code in site/src/rules, for calls that return. They don't show that the
search for a route ends, or that sizes far beyond a tortoise's don't overflow. All that's drawn or
saved is only tested.

**Each year adds exactly one band to every plate, and later care never rewrites it.**
- Proved: until the century ends, living a year adds just one record. Nothing that can be done to a
  life changes an earlier record. A band moves every edge of every plate outward, and the size that a
  ring is drawn from doesn't depend on later years. For the same sleep, more food makes more horn.
- Only tested: each drawn ring lies inside the next, and from above it has the same outline and color
  sixty years on. From the side, old rings bend with the dome and are lifted by later steep ones.

**Neighboring plates stay joined without overlapping.**
- Proved, at every size: two plates' facing edges lie on one line with a plate on each side, and every
  spot belongs to a plate or to the air round the rim, so there are no gaps.
- Only tested: finding the corners from those edges, which uses floats, and that each plate keeps the
  very neighbors that it hatched with, however lopsided the shell gets.

**The tortoise chooses the best food that she can reach before the day cools.**
- Proved: her meal is at the end of a walk that's within the day's range, and no walk within it ends
  at a better bed. A walk can take just those paths that aren't missing a crossing. A year records
  the meals that were chosen in this way.
- Only tested: how long each day is, how good each crop is, and how chores and the years change the
  garden.

It's also proved that adding a chore never takes a keeper past their afternoons, and that every kind
of winter has a shelter in which she sleeps soundly.

## The code

| In site/src | |
|-|-|
| rules/ | The garden, the years and the plates. plates.stet explains how a shell can grow at its seams |
| shapes/ | Outlines, the dome and colors, as plain functions |
| story/ | The keepers' diary and notes, and years put into words |
| art/, views/ | The pictures, and the parts of the page |
| keeping.stet, passing.stet | The saved tortoise, and time as it passes on the screen |

The page uses Stet's look, icons, dialog, tabs, toasts, extra/zoomable and extra/data_table. It leaves
out widgets/tooltips, since the garden's labels have to show on a touch screen, and widgets/shortcuts,
since its only keys are the arrows on the strip of rings.
