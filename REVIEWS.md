# Reviews

## 2027-01-08, of 7adafea

One bug was found. It's a misleading notice, and loses nothing.

### Bug: a keeper fetches you about a hungry season for which the page shows a meal

**Input.** Hatch an egg, turn on "Fetch me if she'd go hungry", and leave it to Edith. It depends on
the weather, so use `Life("Tansy", 1)`. Of 1,000 seeds, 113 do the same in 1928, the first year in
which anyone can be fetched. Seed 4 reaches the same state in 2008, with Ife, if every year is left
to its keeper.

**What it did.** Time stops in 1928 with an empty plan, and the page says "Edith has fetched you,
because Tansy would have only lawn grass in autumn." Just above that, autumn's card says "Dandelions
by the doorstep, 3/10", and spring and summer have meals too. Press "Live 1928", and she eats the
dandelions. Press "Leave it to Edith", and Edith plants violets in their place, so the ring has only
lawn grass in autumn. Nothing on the page says that she means to.

**The right answer.** The notice and the cards shouldn't contradict each other. README.md says that
the cards "show just how the year would go", that a keeper stops when she'd be hungry "even with their
own ideas", and that the notice names the seasons that would "still" be hungry. Here she's hungry
only because of those ideas. You're called to mend a garden that shows nothing wrong, and if you
trust the card and press on, she loses the meal for good. Either 1928 should be lived with its three
meals, or the page should say that it's Edith's own planting that would cost her one.

### For the owner to decide

README.md names each of these gaps. I tried them, and they could hurt a user.

1. **A rollback can cost the tortoise.** With a footbridge and sedum in her ring for 2001, the build
   of 95c2550 says that she can't be read, and offers an egg. Hatch it and roll forward, and the
   hatchling has replaced her 90 rings. They're under `tortoise.unread`, but the page has no way to
   bring them back. Should it have one, or ask before hatching over her?
2. **A rollback to before instructions** (03c6fd1) drops the list, the switch and the "as instructed"
   marks at its first save, without a word.
3. **A tab that's still open on 95c2550 can overfill a year.** It planned a tunnel in 1968, and today's
   page took it, with 0 afternoons to spare. The ticket's first must-hold is true only of today's page.
4. **Two tabs that save in the same millisecond lose a change,** in 10 scripted tries of 10. A person
   could hardly do it, and two tabs that both left her to Nirmala agreed on 67 rings.

An old tab did less harm than README.md feared. On both of those builds, a save that would have lost
rings or lines was refused, with "Your changes couldn't be saved on this device."

### What else was tried

All of this was on the built page in Chromium, and found nothing.

- Three centuries of random chores, cancellings, lines, reloads and habits, against a separate model
  written for this review. About 1,100 plans agreed in their chores, afternoons and meals, with 25
  steps in each of 1968, 2001 and 2023. So did the list's reasons, and no ring changed.
- An old plan of three chores in 2023, and the seven introductions after Edith's.
- Double clicks and taps on "Strike out", on a chore, and on dialogs' buttons that lie over the time
  buttons. "Take over again" moves by 13 pixels at most in a century, at three widths.
- About 1,300 clicks and taps on rings, from above and from the side. The only misses were on a phone
  with 100 rings and no magnifying, where Chromium gave about 1 tap in 20 to a plate's heart, or to a
  ring just by it.
- A killed browser, a full one, a save that's cut short under an open tab, one that's edited by hand,
  two unreadable saves in a row, and names with markup, emoji, right-to-left marks and "NAME".

## 2027-01-08, of fa42633

A second look at the same code, in the places that the review above left out. One small bug was found.
It hides some words, and loses nothing. The bug above still stands, since no code has changed.

### Bug: in a light high-contrast theme, the chosen season and the chosen shelter can't be read

**Input.** Turn on forced colors with a light scheme, as a light contrast theme in Windows does. I used
Chromium's emulation of `forced-colors: active` and `prefers-color-scheme: light`. Hatch an egg and go
into the garden. Then touch "Shelter".

**What it did.** Spring's card looks empty but for "She can walk 28 yards" and a bar. "Fair Spring",
"Dandelions by the doorstep" and "5/10" are white on cream (#fff on #fffaee). Choosing the winter's card
blanks that one instead. Among the shelters, the one that she's in is just a picture, so in a hard
winter you can't read "The leaf pile" or "She'd sleep badly". A dark scheme shows all of these words.
In both schemes, the strip of rings has no bands, and a spent afternoon's dot is nearly the same as a
spare one's.

**The right answer.** The words should be legible, as they are on the other cards. README.md says that
the four cards "show just how the year would go", and here one of them doesn't, for the very people who
have asked for more contrast.

### For the owner to decide

1. **The warning that she isn't being saved comes only once.** README.md says that the page tells you
   of years that it couldn't save. It does, until you press "Dismiss", and then later failures say
   nothing. In a full browser I dismissed it in 1948, played on to 1963, and a reload went back to 1947.
   With site data blocked, which README.md doesn't mention, it comes at hatching. I dismissed it and
   lived all 100 years with no further word, and a reload showed the cover. Should a sign stay on the
   page for as long as she's unsaved?
2. **On a slow device, years pass after you tap "Take over again",** and they can't be taken back. With
   the processor slowed 4 times and 50 to 80 rings, up to 2 more were lived, and usually 1. Slowed 6 times,
   3 were, in one try. At full speed it was at most 1, within 30 ms of the tap.
3. **An instructed chore hides the news of a flood.** In an untended 1960, write lines for clover by the
   doorstep and by the sundial, build the footbridge, and live the year. In 1961 the bridge is gone, and
   the instructed clover stands where "The flood took the footbridge." would be. The winter's card did
   foretell the flood.
4. **Scrolling a phone from the strip of rings changes the ring.** A swipe straight up scrolled the page,
   and also turned the memory from 2016 to 1976. README.md rules that out only for a drag on the shell.

### What else was tried

All of this was on the built page in Chromium, and found nothing.

- Hatching an egg in the first moment after a crash: the egg goes, and her rings come back. Two crashes
  in a row with two tabs, a clock that's put back a day, Back to a page that another tab has changed, a
  script that's slow to load, and hatching over an unreadable save in a full browser.
- The keyboard alone: the order of Tab, the focus after a dialog or a cancelled chore, and Enter held
  down on "Start over" and on "Live".
- A list of all 11 lines: Escape during a move, a drop outside the dialog, a line that another tab strikes
  out during the drag, and a finger's drag to the end of the list on a phone.
- A daybook of 100 years: each column sorted both ways, clicks on scrolled rows, and scrolling to every
  row at six widths.
- Centuries of violets, of strawberries, of sedum, of neglect and of habit, from above and from the side,
  with their endings. Dark mode, and a whole century at each of 12 window sizes from 320 pixels wide.
