# Written on the Shell

This is a web page on which you keep a garden tortoise from 1927 to 2026, through eight keepers. You
plant her meals, build her crossings and choose where she winters. Each year's food and weather leave
one band on every plate of her shell, and touching a band brings back that year and its keeper.

The page is HTML and SVG, written in Stet, and it keeps her in your browser.

## Run it, and live a first year

You need Stet, and Node 22.15 or later. Run this from the top of the project, and open the address
that it prints.

    stet run --watch

1. Leave her name as Tansy, and press **Hatch the egg**. Read the note that came with her, and press
   **Go into the garden**. It's 1927, and Edith has 3 afternoons to spare.
2. Look at the season cards. The dandelions by the doorstep would give her meals of 5/10, 2/10 and
   3/10, which make "A narrow band of 0.22 mm, lying flat".
3. Touch **+ Sundial** in the garden, and choose **Mallow**. That takes one afternoon. Her meals are now
   5/10, 5/10 and 4/10, which make "A fair band of 0.30 mm, lying flat".
4. Press **Live 1927**, and watch her walk to her meals. Then it's 1928, and she has 1 ring. Under her
   shell it says "Edith planted mallow by the sundial."

You can come back tomorrow for the next year, or live them all now. She can't die, and even a year of
lawn grass leaves a hairline. The book ends at a hundred rings.

## The rules

Each rule is given once, with how it's known to hold. **Proved** means that `stet prove` shows it for
every input. **Tested** means that it's only tested, and so is any rule that has no label.

The proofs are about calls that return. They don't show that nothing panics, or that sizes far beyond
a tortoise's don't overflow. Wherever a proved rule relies on one of these things, that part is only
tested:

- The tests check what's drawn and said by reading back the page's markup.
- They check the figures for days, crops, crossings and keepers, and how chores and time change the
  garden, against a separate model, over whole centuries of random care and random instructions.
- They check which bed, crossing or shelter a chore or a line is for, which is called its *subject*.

### Planning a year

Touch a bed to plant it, a crossing to build it, or the shelter to move her. These are *chores*, and
each costs the keeper some afternoons. A chore of yours is taken if it fits. The four season cards
show just how the year would go.

Each keeper has the same afternoons every year, except in three years that follow the diary.

| Year | Keeper | Afternoons | The page says |
|-|-|-|-|
| 1968 | Dolly | 1, in place of 2 | Dolly is on tour. |
| 2001 | Gareth | 3, in place of 1 | Gareth has been made redundant. |
| 2023 | Wren | 1, in place of 3 | Wren has a new baby. |

The sentence shows by the spare afternoons in that year only, and the keeper's introduction names the
year and its afternoons.

- **Proved:** The table of afternoons gives those three figures, and gives every other year its
  keeper's usual ones. That each year's plan goes by this table is tested.
- **Proved:** No chore is added to a plan or a ring, by you, a line or a habit, unless all of its
  chores then fit in the year's afternoons.
- **Proved:** No plan or ring has two chores for one subject, and a new chore displaces only the one
  for its own subject.
- **Proved:** A year's record names the chores that were planned for it, and the next year starts with
  none of your own.

### Her meals and her sleep

She chooses the best food that she can reach before the day cools.

- **Proved:** Her meal is a bed's own crop, at the end of a walk that's within the day's range. No walk
  within that range ends at a better bed, or sooner at one as good.
- **Proved:** A walk can take just those paths that aren't missing a crossing, and the search for one
  always ends.
- **Proved:** A year records the meals that were chosen in this way, for her age and each season's sky,
  in the garden as that year's chores left it.
- **Proved:** The walk that's handed to the picture leads to that meal, within the range, and takes no
  missing crossing. That the picture follows it is tested.
- **Proved:** A cold day is shorter than a wet one, a wet than a fair, and a fair than a dry. Under the
  same sky, summer's day is the longest. She walks farthest from the age of 12 to 84.
- **Proved:** Every kind of winter has just one shelter in which she sleeps soundly.

### Her shell

Good years leave bands that are wide and golden. Spring's food swells the front, summer's the flanks
and autumn's the back. Uneven care raises peaks that show from the side.

- **Proved:** Until the century ends, living a year adds just one record, and nothing that can be done
  to a life changes an earlier one. The years run on from 1927, and each names the keeper of its date.
- **Proved:** A band moves every edge of every plate outward, and the size that a ring is drawn from
  doesn't depend on later years.
- **Tested:** Each drawn ring lies inside the next, even a hairline on the rim. From above, it has the
  same outline and color sixty years on. From the side, old rings bend with the dome and are lifted by
  later steep ones.
- **Proved:** A band comes from its own year's meals and sleep. For the same sleep, more food makes
  more horn.
- **Proved:** A band's slant comes from its own meals and those of the year just before. Three equal
  meals that add up to last year's lie flat. A band is raised if two seasons are 4 marks apart, or if
  the year is 8 from the last. Just how steep it is, and the peaks that are drawn, are tested.
- **Proved:** At every size, two plates' facing edges lie on one line with a plate on each side. Every
  spot belongs to a plate or to the air round the rim, so there are no gaps.
- **Tested:** The corners are found from those edges, with floats, and each plate keeps the neighbors
  that it hatched with, however lopsided the shell gets. The drawn plates meet at every seam in both
  views. They don't overlap from above, or on the flank that faces you, though peaks do hide what's
  behind them.

### Reading the shell

Touch a ring, zoom in, drag along the strip or sort the daybook. Touching a ring shows its own year,
even if it's a hairline.

- A click or a tap on the shell chooses the ring where it came down, even if it strays by 4 pixels.
  Dragging or pinching the shell chooses none. Nor does a swipe that scrolls the page, wherever it
  starts.
- A mouse previews the ring that it points at, even if it's resting and the ring scrolls under it.
- On the strip, a mouse chooses at once. A finger or a pen chooses when it lifts, or once it has gone
  16 pixels along.
- Lean years are dark, so their rings and seams are drawn in pale lines. Hairlines still need
  magnifying to be told apart, so every tenth ring's line is bolder.
- In a contrast theme, light or dark, what's chosen takes the theme's highlight, and the strip's bands
  keep their own colors. A spare afternoon's dot is filled, and a spent one is hollow.

### Letting time pass

You can live one year, or leave her to the keeper until the next keeper comes.

- Once time stops, both buttons rest for a moment, so that a stray press can't start it again.
- Opening Help or Instructions stops time in that tab, and so does any question about a parting.
  Closing it leaves time stopped. A year that was still playing out hasn't happened, and its plan stays.
- **Proved:** She gains a year just when you ask for one and no keeper fetches you instead.

A keeper who's left to it follows their own *habits*, with the afternoons that your chores and your
instructions leave. Gareth, for instance, remembers the garden only in 1996, 2000 and 2001.

- **Proved:** The keeper does every chore that you planned. They put nothing else in a bed that you
  planned, and they choose no other shelter if you chose one.
- **Proved:** Their habits touch no subject that has a line, even a skipped one.
- **Proved:** Whoever lives the year, she has a meal in every season for which the plan gave one.
- **Tested:** A keeper judges each idea by what's planned so far. If it would leave only lawn grass in
  a season whose card shows a meal, they pass over it and go on to their next best.

The switch "Fetch me if she'd go hungry" is off at first, and is saved with her. While it's on, a
keeper stops before any year in which some season would have only lawn grass, even with their own
ideas. A keeper who has fed her doesn't stop.

- **Proved:** The year in which you press the button is always lived. With the switch on, any other
  year that the keeper lives has a meal in all three seasons. With it off, no keeper stops.
- **Proved:** A keeper who stops has changed nothing that's saved, so their ideas aren't left in the plan.
- **Tested:** A notice names the seasons that would still be hungry, and follows the plan as you change
  it. It goes when there are none, or when the year has been lived, and it isn't saved.
- **Proved:** The seasons that the notice is given are ones for which the plan gives no meal.

### Instructions for the keepers

"Instructions" opens your list of *lines*. Writing, moving and striking them out costs no afternoons.
The list is saved with her and passes to each new keeper, and a new egg has none.

| A line | is due when |
|-|-|
| Keep a plant in a bed | the bed is bare, and isn't cut off, counting the crossings planned so far. |
| Keep a crossing standing | the crossing is missing. |
| See that she sleeps soundly | her shelter doesn't suit this winter. It moves her to the one that does. |

Your own chores come first, and may use every afternoon. Then, going once down the list, each line
that's due becomes a chore at this keeper's cost, and one that doesn't fit is passed over. This is
worked out afresh whenever the plan or the list changes. A crossing that a keeper builds by habit opens
a bed to its line from the next year.

Cancelling an instructed chore skips its line, and so does choosing the shelter that she's already in.
Writing the line again takes the skip back, and moving it doesn't.

- **Proved:** No subject has two lines. A new line goes last, or takes the place of the old one for its
  subject. Where a moved line lands is tested.
- **Proved:** Only writing, moving or striking out changes the list, and none of them changes a ring or
  a chore of yours.
- **Proved:** Each instructed chore comes from a line that isn't skipped, and none has the subject of
  one of yours. None plants a bed that has a crop, rebuilds a crossing that stands, or moves her unless
  that turns a poor sleep into a sound one.
- **Proved:** The list calls a line planned just when its chore is among the instructed ones. If it
  gives your own chore, a skip or a lack of time as the reason why not, that's so. Any other line
  that's due is planned, unless its bed is said to be cut off. The table above is tested, and so is
  that a line plants the crop that it names.
- **Proved:** A skip takes the chore off the plan, and lasts for this year only.
- **Proved:** Whoever lives a year, its record has every instructed chore, and marks just those.

### Keeping her safe

Every change is saved as it's made. The compiler checks that only four functions in keeping.stet write
to storage. That they store the changed value is tested.

- **Proved:** After any change she's the same tortoise, with every year that she had, unless you've
  parted with her. A goodbye, to her or to one who's offered back, always follows a yes. That the
  question names the one who goes is tested.
- **Proved:** A change that was meant for another tortoise, or for a year or a keeper that has gone,
  does nothing. A change to the list or the switch counts in any year. Tortoises are told apart by a
  random number, of which there are a million.
- **Tested:** Each button names the tortoise and the year that were on the screen, and stale or busy
  tabs lose no years.
- **Tested:** What has been saved outlasts a killed browser, and comes back a moment after the page opens.

Whenever storage doesn't hold her as she's shown, as when the browser is full or blocks site data, a
sign says that she isn't saved and that leaving would lose her latest years. It stands over the time
buttons, in a new keeper's note and at the top of the ending, and the cover has one for a goodbye that
isn't saved. It covers no control and can't be dismissed, and you can play on. The page tries again
with each change and every 5 seconds, and the sign goes once she's saved whole.

### A save that can't be read

Each time that a save is read, it's checked against what's proved above of dates, keepers and subjects.
No ring or plan may take more afternoons than any version has given its year, a ring may mark only its
own chores as instructed, and no band may be wider or steeper than any care could make it. Otherwise a
band is taken as it's written, so that a change to the rules can't rewrite it.

- **Proved:** Every life that the page makes passes those checks. Its trip through JSON is tested.
- If a save fails them, the cover says that she can't be read. Hatching an egg then *sets aside* the old
  text under `tortoise.unread`, or `tortoise.unread.2` and so on. A tab that's already open goes on with
  the tortoise that it has, shows the sign, and sets the text aside at its next change.

Once a set-aside tortoise can be read, the page offers her back by name and rings, on the cover or above
whoever you have, and you can play on. "Take her back" asks you to part with any present tortoise, and
"Say goodbye to her" ends the offer.

- **Proved:** Someone is offered for as long as a set-aside save that has been read has a ring that the
  present tortoise hasn't. Finding and reading those saves is tested.
- **Proved:** She returns just as she was set aside, with her rings, plan, list and switch, and only
  where there's no tortoise.
- The latest one that can be read is offered, and an earlier one waits until you've taken that one back
  or said goodbye to her. What can't be read is left alone.
- A copy of your present tortoise that has no ring but hers isn't offered.
- A set-aside save is cleared only by a goodbye, or once she's saved with all of its rings. So if the
  browser is too full to save one who's taken back, a reload offers her again.

### Saves from earlier versions

The first versions kept her in storage that a crash could undo. A tortoise in such an *old save* opens
whole, even in a full browser, and moves to the safer storage with the first change that's saved. Only
a goodbye clears her old save. One that can't be read is reported on the cover, and is left where it is.

- **Proved:** Once she has both saves, the old one never overrides a year, a line or the switch in the
  new one, or brings her back after a goodbye. A tab that's still open on such a version writes the old
  save, which counts only if it has all of the new one's years and more. Anything else that it does is
  ignored, even a goodbye or a new egg. That the page reads both saves and goes by this choice is tested.
- A tortoise from before there were instructions has no lines.
- Before the afternoons followed the diary, 1968 and 2023 had their keepers' usual afternoons. A ring
  from then keeps all its chores. So does a plan, which can be lived as it stands with 0 afternoons to
  spare. You can cancel its chores, but nothing goes into it, even in exchange, unless it would then fit.

## Limits

- Stet's pages are experimental, and this one has been tried only in Chromium. Contrast themes are
  tested on the pixels that Chromium paints when it emulates them, and haven't been tried on Windows.
- A slow device may live a few more years after "Take over again".
- A planned chore hides the news of what the winter took.
- Years that are still unsaved when you leave are lost. If another tab saves meanwhile, the unsaved tab
  gives way: it can't save until it's reloaded, its sign stays, and the other tab's years count.
- Browsers have no lock on storage, so of two saves within a few milliseconds, one may be lost.
- A crash may lose a save that it catches in the very instant, or a change that's made in the first
  moment after the page opens again.

Two earlier versions know less than this one: the version before instructions, and the version before
the diary's afternoons.

- After a rollback to the version before instructions, its first save drops the list, the switch and
  the rings' "as instructed" marks. She keeps every band and chore.
- After a rollback to the version before the diary's afternoons, a tortoise can't be read if her own
  plan or her ring for 2001 takes more than 1 afternoon. She's whole when you roll forward, or is offered
  back if an egg has been hatched meanwhile.
- A tab that's still open on the version before the diary's afternoons can overfill 1968.
- Reload any tab that's still open on either of these two versions, since a save from it could drop the
  list, or the rings that it can't read. When that was tried by hand, the save was refused with a
  notice, but this is neither proved nor tested.

## The code

    stet prove             # proves the claims
    stet test --scripts    # runs the tests, which take about a quarter of an hour

| In site/src | What it holds |
|-|-|
| app.stet | It lays out the page, and claims who may write to storage and when. |
| keeping.stet | It has the present tortoise and the page's commands. `part_with` shows what a goodbye writes, and in which order. |
| passing.stet | It has time as it passes on the screen. |
| storing/ | These read and write the two storage slots and the set-aside saves. |
| rules/ | These are the pure rules and their claims. changes.stet has every change that can be saved, copies.stet says which save counts, and plates.stet explains how a shell can grow at its seams. |
| shapes/ | These work out outlines, the dome and colors. |
| story/ | These hold the keepers' diary and notes, and put years into words. |
| art/, views/ | These are the pictures, and the parts of the page. |

Tests are in `.tests` files beside their subjects, and share helpers.tests. Some of them run in
Chromium, and so do the scripts in test/, which try what a page test can't: a crash, a browser that's
really full, a pen and contrast themes. Chromium is found on the PATH or by CHROME_PATH.

The claims, the spec functions and the model in rules/model.tests repeat the rules on purpose. Don't
merge them with the code that they check, or one slip would change both.

The page uses Stet's look, icons, dialog, tabs, toasts, extra/zoomable, extra/gestures, extra/sortable
and extra/data_table. It leaves out widgets/tooltips, since the garden's labels have to show on a touch
screen, and widgets/shortcuts, since its only keys of its own are the arrows on the strip of rings.
