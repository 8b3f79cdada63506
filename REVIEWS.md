# Reviews

## 2027-01-08, of 7adafea

One bug was found. It's a misleading notice, and loses nothing.

### Bug: a keeper fetches you about a hungry season for which the page shows a meal

**Input.** Hatch an egg, turn on "Fetch me if she'd go hungry", and leave it to Edith. It depends on
the weather, so use `Life("Tansy", 1)`. Of 1,000 seeds, 113 do the same in 1928, the first year in
which anyone can be fetched. Seed 4 reaches the same state in 2008, with Ife, if every year is left
to its keeper.

**What it did.** Time stops in 1928 with an empty plan, and the page says "Edith has fetched you,
because Tansy would have only lawn grass in autumn." Just above that, autumn's card says "Dandelions
by the doorstep, 3/10", and spring and summer have meals too. Press "Live 1928", and she eats the
dandelions. Press "Leave it to Edith", and Edith plants violets in their place, so the ring has only
lawn grass in autumn. Nothing on the page says that she means to.

**The right answer.** The notice and the cards shouldn't contradict each other. README.md says that
the cards "show just how the year would go", that a keeper stops when she'd be hungry "even with their
own ideas", and that the notice names the seasons that would "still" be hungry. Here she's hungry
only because of those ideas. You're called to mend a garden that shows nothing wrong, and if you
trust the card and press on, she loses the meal for good. Either 1928 should be lived with its three
meals, or the page should say that it's Edith's own planting that would cost her one.

### For the owner to decide

README.md names each of these gaps. I tried them, and they could hurt a user.

1. **A rollback can cost the tortoise.** With a footbridge and sedum in her ring for 2001, the build
   of 95c2550 says that she can't be read, and offers an egg. Hatch it and roll forward, and the
   hatchling has replaced her 90 rings. They're under `tortoise.unread`, but the page has no way to
   bring them back. Should it have one, or ask before hatching over her?
2. **A rollback to before instructions** (03c6fd1) drops the list, the switch and the "as instructed"
   marks at its first save, without a word.
3. **A tab that's still open on 95c2550 can overfill a year.** It planned a tunnel in 1968, and today's
   page took it, with 0 afternoons to spare. The ticket's first must-hold is true only of today's page.
4. **Two tabs that save in the same millisecond lose a change,** in 10 scripted tries of 10. A person
   could hardly do it, and two tabs that both left her to Nirmala agreed on 67 rings.

An old tab did less harm than README.md feared. On both of those builds, a save that would have lost
rings or lines was refused, with "Your changes couldn't be saved on this device."

### What else was tried

All of this was on the built page in Chromium, and found nothing.

- Three centuries of random chores, cancellings, lines, reloads and habits, against a separate model
  written for this review. About 1,100 plans agreed in their chores, afternoons and meals, with 25
  steps in each of 1968, 2001 and 2023. So did the list's reasons, and no ring changed.
- An old plan of three chores in 2023, and the seven introductions after Edith's.
- Double clicks and taps on "Strike out", on a chore, and on dialogs' buttons that lie over the time
  buttons. "Take over again" moves by 13 pixels at most in a century, at three widths.
- About 1,300 clicks and taps on rings, from above and from the side. The only misses were on a phone
  with 100 rings and no magnifying, where Chromium gave about 1 tap in 20 to a plate's heart, or to a
  ring just by it.
- A killed browser, a full one, a save that's cut short under an open tab, one that's edited by hand,
  two unreadable saves in a row, and names with markup, emoji, right-to-left marks and "NAME".
