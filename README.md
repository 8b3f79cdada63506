# Written on the Shell

Keep a garden tortoise from 1927 to 2026, through eight keepers. Each year's food and weather leave
one band on every plate of her shell, and touching a band brings back that year and its keeper.

It's a web page of HTML and SVG, written in Stet. Stet's pages are experimental, and this one has
been tried only in Chromium.

    stet run --watch       # serves the page, and needs Node 22.15 or later
    stet prove             # proves the claims
    stet test --scripts    # runs the tests, some of them in Chromium

## How to use it

- **Spend the keeper's afternoons.** Touch a bed to plant it, a crossing to build it, or the shelter
  to move her. The four season cards show just how the year would go.
- **Live the year,** or leave her to the keeper, who has habits of their own, until the next one comes.
  Once time stops, both buttons rest for a moment, so that a stray press can't start it again.
  Opening Help or Instructions stops it too, and closing them leaves it stopped. A year that was still
  playing out hasn't happened, and its plan stays.
- **Read the shell.** Touch a ring, zoom in, drag along the strip or sort the daybook. Good years are
  wide and golden. Spring's food swells the front, summer's the flanks and autumn's the back, and
  uneven care raises peaks that show from the side. A click or a tap chooses the ring where it came
  down, even if it strays by 4 pixels. Dragging or pinching the shell leaves the chosen ring as it was,
  and so does a swipe that scrolls the page. On the strip, a finger chooses when it lifts, or once it
  has gone 16 pixels along, and the mouse chooses at once.
  Lean years are dark, so their rings and seams are drawn in pale lines. Hairlines still need
  magnifying to be told apart, so every tenth ring's line is bolder.

A *visit* is one turn, so you can live one year and come back tomorrow, or live them all now. She's
saved in the browser. She can't die, and even a year of lawn grass leaves a hairline, so every year
is a growing year. The book ends at a hundred rings.

In a contrast theme, light or dark, what's chosen takes the theme's highlight, the strip's bands keep
their own colors, and a spare afternoon's dot is filled where a spent one is hollow. That's tested on
the pixels that Chromium paints when it emulates such a theme, and hasn't been tried on Windows.

## While she's unsaved

If the browser is full or blocks site data, a sign says that she isn't saved, and that leaving would
lose her latest years. It stands over the time buttons, in a new keeper's note and at the top of the
ending. It can't be dismissed, and you can play on. The page tries again with each change, and every
5 seconds, and the sign goes once she's saved whole. The cover has one for a goodbye that isn't saved.

## A tortoise who was set aside

A version of the page that can't read her sets her aside when it hatches an egg. Once she can be read,
the page offers her back by name and rings, on the cover or above whoever you have. You can play on.

- "Take her back" asks you to part with any present tortoise, and she returns with her rings, plan,
  list and switch. "Say goodbye to her" asks too, and ends the offer. Either question stops time.
- If the browser is too full to save her, she also stays set aside until it has, so a reload offers
  her again.
- One is offered at a time: the latest that can be read. An earlier one waits until you've taken that
  one back or said goodbye to her. What can't be read isn't offered, and is left alone.
- A copy of your present tortoise that has no ring but hers isn't offered. It's cleared once she's
  saved, or when you part with her.

## Afternoons that follow the diary

Each keeper has the same afternoons every year, but for these three.

| Year | Keeper | Afternoons | The page says |
|-|-|-|-|
| 1968 | Dolly | 1, in place of 2 | Dolly is on tour. |
| 2001 | Gareth | 3, in place of 1 | Gareth has been made redundant. |
| 2023 | Wren | 1, in place of 3 | Wren has a new baby. |

- Your chores, the list and the keeper's habits share them, in the usual order and at the usual costs.
  No chore is added to a year that hasn't the afternoons for it.
- The sentence shows by the spare afternoons, in that year only. The keeper's introduction names the
  year and its afternoons.
- Left to himself, Gareth remembers the garden in 1996, 2000 and 2001.
- An earlier version gave 1968 and 2023 their keepers' usual afternoons. A ring that it grew keeps all
  its chores. So does a plan that it saved, which can be lived as it stands, with 0 afternoons to
  spare. You can cancel its chores, but nothing goes into it, even in exchange, unless the plan would
  then fit.

## Instructions for the keepers

"Instructions" opens your list, and stops time as Help does. Writing, reordering and striking out
lines costs no afternoons. The list is saved with her and passes to each new keeper. A new egg has
none, and nor has a tortoise that an earlier version saved.

| A line | is due when |
|-|-|
| Keep a plant in a bed | the bed is bare, and isn't cut off, counting the crossings planned so far |
| Keep a crossing standing | the crossing is missing |
| See that she sleeps soundly | her shelter doesn't suit this winter. It moves her to the one that does |

- Each bed and crossing, and her sleep, has one line at most. A new line goes last, or takes the
  place of the old one for the same thing.
- Your own chores come first, and may use every afternoon. Then, going once down the list, each line
  that's due becomes a chore at this keeper's cost, unless you've a chore for the same thing. One that
  doesn't fit is passed over. This is worked out afresh whenever the plan or the list changes.
- Cancelling an instructed chore skips its line for this year only. So does choosing the shelter that
  she's already in. Writing the line again takes the skip back, and moving it doesn't.
- "Live" and "Leave it to" both carry the chores out, and the ring tells which were instructed. A
  keeper's habits get only the afternoons that remain, and leave alone whatever has a line, even a
  skipped one. A crossing that they build by habit opens a bed to its line from the next year.
- A keeper passes over any idea of their own that, with what's planned so far, would leave only lawn
  grass in a season whose card shows a meal, and goes on to their next best.
- With "Fetch me if she'd go hungry" on, a keeper who's left to it stops before any year in which,
  even with their own ideas, some season would have only lawn grass. Their ideas aren't left in its
  plan. The year in which you press the button is always lived. The switch is off at first, and is
  saved with her. The notice isn't saved: it names the seasons that would still be hungry as you
  change the plan, and goes when there are none, or when the year has been lived.

## The rules

The proofs are about site/src/rules and keeping.stet, for calls that return. They don't show that
nothing panics, or that sizes far beyond a tortoise's don't overflow. Three things are only tested,
wherever a rule below relies on them:
- All that's drawn. The tests read back the page's markup.
- The figures for days, crops, crossings and keepers. rules/model.tests has its own copy of them, and
  compares whole centuries of random care and random instructions.
- Telling whether a chore or a line is for the same bed, crossing or shelter as another.

**Each year adds exactly one band to every plate, and later care never rewrites it.**
- Proved: until the century ends, living a year adds just one record. Nothing that can be done to a
  life changes an earlier record. A band moves every edge of every plate outward, and the size that a
  ring is drawn from doesn't depend on later years.
- Proved of every change that the page saves: she's the same tortoise afterward, with every year that
  she had, unless you've said yes to parting with her. She gains a year just when you ask for it and
  no keeper fetches you instead. The compiler checks that only `keeping.save` writes to storage.
- Proved: a change that was meant for another tortoise, or for a year or a keeper that has gone, does
  nothing. A change to the list or the switch counts in any year. Tortoises are told apart by a random
  number, of which there are a million.
- Only tested: that each button names the tortoise and the year that were on the screen, that `save`
  stores the changed value, and that stale or busy tabs lose no years. Browsers have no lock on
  storage, so of two saves within a few milliseconds of each other, one may be lost.
- Only tested: while Help or Instructions is open in a tab, that tab lives no year.
- Only tested: each drawn ring lies inside the next, even a hairline on the rim, and from above it has
  the same outline and color sixty years on. From the side, old rings bend with the dome and are
  lifted by later steep ones.

**Neighboring plates stay joined without overlapping.**
- Proved, at every size: two plates' facing edges lie on one line with a plate on each side, and every
  spot belongs to a plate or to the air round the rim, so there are no gaps.
- Only tested: finding the corners from those edges, which uses floats, and that each plate keeps the
  very neighbors that it hatched with, however lopsided the shell gets.
- Only tested: the plates that the page draws meet at every seam, from above and from the side. Their
  edges don't overlap from above, or on the flank that faces you. Peaks do hide what's behind them.

**The tortoise chooses the best food that she can reach before the day cools.**
- Proved: her meal is a bed's own crop, at the end of a walk that's within the day's range. No walk
  within it ends at a better bed, or sooner at one as good. A walk can take just those paths that
  aren't missing a crossing, and the search for one always ends. A year records the meals that were
  chosen in this way, for her age and each season's sky, in the garden as that year's chores left it.
- Proved: the walk that's handed to the picture leads to that meal, within the range, and takes no
  missing crossing. A cold day is shorter than a wet one, a wet than a fair and a fair than a dry.
  Under the same sky, summer's is the longest. She walks farthest from 12 to 84.
- Only tested: just how long each day is, how fast she walks, how good each crop is, how chores and
  the years change the garden, and that the picture follows the walk.

**Good seasons leave wide bands, and uneven care alters the dome.**
- Proved: a band comes from its own year's meals and sleep, and for the same sleep, more food makes
  more horn. Its slant comes from those meals and the ones of the year just before. Three equal meals
  that add up to last year's lie flat. A band is raised if two seasons are 4 marks apart, or the year
  is 8 from the last.
- Only tested: just how steep a band is, and the peaks that are drawn from that.

**A ring brings back its year and the person responsible, who had only so many afternoons.**
- Proved: the years run on from 1927, and each names the keeper of its date. No year's chores, nor the
  plan for the next, decide one bed, crossing or shelter twice.
- Proved: the table of afternoons gives 1968 and 2023 one, 2001 three, and every other year its
  keeper's usual ones. That each year's plan goes by this table is only tested.
- Proved of every change that the page saves: no chore is added to a plan or a ring, by you, a line or
  a habit, unless all of its chores then fit in the year's afternoons. Chores that an earlier version
  planned may take more, but never more than the keeper's usual afternoons.
- Proved: a new chore displaces only one for the same bed, crossing or shelter. A year names the
  chores that were planned for it, and the next starts with none of your own.
- Proved: a keeper who's left to it keeps every chore that you planned, and the year's record names
  them all. They put nothing else in a bed that you planned, and choose no other shelter.
- Only tested: each keeper's dates and usual afternoons, what a chore costs, that one of yours is taken
  if it fits, and the years that Gareth remembers. So are the dots, the sentence and the introductions,
  that touching a ring shows its own year, even a hairline, and that a drag or a pinch on the shell
  chooses none. Nor does a swipe that scrolls, wherever it starts.

**Instructions never cost you a chore, dig up a living crop, or take an afternoon that isn't there.**
- Proved: instructed chores fit in the afternoons that yours leave, and none is for the same thing as
  one of yours. Each comes from a line that isn't skipped. None plants a bed that has a crop, rebuilds
  a crossing that stands, or moves her unless that turns a poor sleep into a sound one.
- Proved: the list calls a line planned just when its chore is among the instructed ones. If it gives
  your own chore, a skip or a lack of time as the reason why not, that's so. Any other line that's
  due is planned, unless it's for a bed that's said to be cut off.
- Proved: whoever lives a year, its record has every instructed chore, and marks just those.
  Cancelling takes an instructed chore off the plan, and each new year starts with nothing skipped.
- Proved: a keeper's habits touch nothing for which a line is found. Finding it is only tested.
- Proved: nothing has two lines, and a new one goes last or takes the old one's place. Only writing,
  moving or striking out changes the list, and none of them changes a ring or a chore of yours.
- Only tested: that a line plants the crop that it names, whether a bed is cut off, and that a bare
  bed, a missing crossing or the wrong shelter does make its line due.
- Only tested: that higher lines are served first, where a moved line lands, and that with no lines
  the keepers do just what they did before, outside the three years that follow the diary and those in
  which they now pass over an idea.

**With the switch on, a keeper lives no hungry year but the one in which you pressed the button.**
- Proved: any other year that they live has a meal in all three seasons. One who stops has changed
  nothing that's saved. None stops in the year of the press, or with the switch off.
- Only tested: that the button names the year that was on the screen, that a keeper who has fed her
  doesn't stop, and what the notice says.

**Leaving her to a keeper never makes a season hungry when its card showed a meal.**
- Proved of every year that the page saves, with the switch on or off: she has a meal in each season
  for which the plan gave one. The seasons that the notice is given are ones for which it gives none.
- Only tested: that the cards and the notice show those, and that the keeper goes on to their next best
  idea.

**A ring stays through a crash or a new version of the page, until you agree to part with her.**
- Only tested: what's been saved outlasts a killed browser, and comes back a moment after the page
  opens. A save that's caught in the very instant may still be lost, and so may a change that's made
  in that first moment.
- Only tested: a tortoise that an earlier version saved opens whole, even in a full browser. She moves
  to the safer storage with the first change that's saved, and until then she's as that version left
  her. Only a goodbye clears her old save.
- Proved, once she has both an old save and a new one: the old one never overrides a year, a line or
  the switch in the new one, or brings her back after a goodbye. A tab that's still open on the
  earlier version writes the old one, which counts only if it has all of the new one's years and more.
  Anything else that such a tab does is ignored, even a goodbye or a new egg. That the page reads both
  saves and goes by this choice is only tested.
- Only tested: the sign shows whenever storage doesn't hold her as she's shown, and covers no control.
- Not kept: years that are still unsaved when you leave. If another tab saves meanwhile, this one can't
  save until it's reloaded, so its sign stays and the other tab's years are the ones that count.
- Not kept after a rollback to before instructions: the list, the switch and the rings' "as
  instructed" marks, which go at the first save. She keeps every band and chore.
- Not readable after a rollback to before the afternoons followed the diary: a tortoise whose own plan
  or ring for 2001 takes more than 1 afternoon. The cover says so, and she's whole when you roll
  forward. If a new egg has been hatched meanwhile, she's offered back.
- Proved: while a set-aside save that has been read has a ring that the present tortoise hasn't, someone
  is offered. She returns just as she was set aside, and only where there's no tortoise. A goodbye
  to the present one or the offered one always follows a yes.
- Only tested: finding and reading the set-aside saves, that the latest is the one offered, that the
  question names the one who goes, and that a save is cleared only by a goodbye or once she's saved.
- Reload any tab that's still open on either of those versions, since a save from it could drop
  the list, or the rings that it can't read. When that was tried by hand, the save was refused with a
  notice, but this is neither proved nor tested.

**A save that breaks the rules isn't read.**
- Checked each time that one is read: what's proved above of the years' dates and keepers, that no ring
  or plan decides a thing twice or takes more afternoons than any version has given its year, that
  nothing has two lines, that a ring marks only its own chores as instructed, and that no band is
  wider or steeper than any care could make it. The cover then says that she can't be read, and
  hatching a new egg sets the old text aside under `tortoise.unread`, or `tortoise.unread.2` and so on.
  A tab that's already open goes on with the tortoise that it has, says that she isn't saved, and sets
  the text aside at its next change. An earlier version's save that can't be read is reported in the
  same way, and is left where it is.
- Proved: every life that the page makes passes those checks. Its trip through JSON is only tested.
- Not checked: that a saved band follows from its saved meals and weather. It's taken as written, so
  that a change to the rules can't rewrite it.

It's also proved that every kind of winter has just one shelter in which she sleeps soundly.

## Limits

- A slow device may live a few more years after "Take over again".
- A planned chore hides the news of what the winter took.
- A tab that's still open on the version before the diary's afternoons can overfill 1968.

## The code

| In site/src | |
|-|-|
| rules/ | The garden, the years, the instructions and the plates. plates.stet explains how a shell can grow at its seams |
| shapes/ | Outlines, the dome and colors, as plain functions |
| story/ | The keepers' diary and notes, and years put into words |
| art/, views/ | The pictures, and the parts of the page |
| keeping.stet, passing.stet | The saved tortoise, and time as it passes on the screen |

The scripts in test/ drive a real Chromium, which they find on the PATH or by CHROME_PATH.

The page uses Stet's look, icons, dialog, tabs, toasts, extra/zoomable, extra/gestures,
extra/sortable and extra/data_table. It leaves out widgets/tooltips, since the garden's labels have to
show on a touch screen, and widgets/shortcuts, since its only keys of its own are the arrows on the
strip of rings.
