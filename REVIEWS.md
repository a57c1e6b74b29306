# Reviews

## 2027-01-08, of 087b815 (Pack for a friend)

I found one bug. All of this was on the built page in headless Chromium, and I didn't listen to it.

### What I tried

- The ticket's seven cases. They all hold.
- 208 random guesses, packed on all five roads. The 48 that can't be worked out were refused. A
  second browser played the other 160, ordinary and by ear, with wrong and blank counts, hints and
  reloads. The crates, numbers of arrangements, fits, warnings, stars and Good Ear all matched a
  model of my own, and packing never changed the sender's save.
- Moving bottles by mouse, touch and keys, double clicks at six widths, Back, two tabs, and Night
  Run's 45 crossings at 320 pixels.
- Mangled links, a site in a subfolder, a refused or missing clipboard, blocked storage, a save cut
  short, and the previous build, both in a tab left open and as a rollback.

### Bug

**While a bottle is being moved by the arrow keys, Lift the cloth and Pack for a friend use another
order than the one on screen.**

- **Input:** Open `?crate=dairy-0`, which is 2 3 1, and fill in 1 2 3. Click the first bottle's
  grip, or press Space on it, and press the right arrow twice. Your guess shows 2 3 1. Without
  pressing Space again, click Lift the cloth, or Pack for a friend.
- **Right answer:** The 2 3 1 on screen is judged or packed, or else the page says that the move
  isn't finished. There's only one guess, and the ticket says that a link "always opens exactly the
  bottles that I packed". The bottle has a faint gray backing, but nothing on screen or in How to
  play says that it still has to be put down.
- **What it did:** Lift the cloth said "Not this time", with "Your guess 1 2 3" and no warning. Pack
  for a friend put the bottles back to 1 2 3, said "Link copied", and copied `dairy-packed-19720`,
  which is 1 2 3. Both are right after a drag, a move by taps, or Space to put the bottle down.

### For the owner to decide

README.md names these gaps, and I tried each.

1. **An older build swaps a friend's crate, with no notice.** Open `orchard-packed-25282`, which is
   4 1 1 3, and drive at 0.9 m/s, Close. After a rollback to 3d13aed, that row's counts go from
   2, 0 and 1 to 1, 1 and 0, and the crate is 3 2 3 1. One move makes that last, even once the new
   build is back. A tab that's only left open on the old build shows the wrong crate too, but can't
   save it.
2. **A damaged save starts afresh, with no notice.** With its last character cut off, the game and
   its star were gone. I could only cause that by hand.
3. **Any road's three stars and Good Ear take one crossing.** On Night Run by ear, pack 1 1 1 1 1 1
   and open your own link. Drive at 0.6 m/s, Close, write 6 and 5, and guess it.
4. **A player can know the crate and not be Certain.** On moor-0, drive at 2.7 Medium, 2.1 Close,
   1.8 Medium, 1.8 Close and 0.6 Wide. Three arrangements fit, and Pack for a friend refuses two,
   2 3 1 4 3 and 2 3 4 1 3. The third wins one star.
5. **Many guesses can't be packed:** by my model, 348 of 1,024 on Moor Road, 920 of 3,125 on Ridge
   Pass and 8,620 of 15,625 on Night Run. That follows the spec, but the ticket doesn't foresee it.
6. **Thrifty can take luck.** My own search also misses par on 6 crates of Ridge Pass and 20 of
   Night Run.

These follow from its rules, but may surprise a player.

7. **A friend can check a guess for free.** On `orchard-packed-25282`, pack your guess and open that
   link. The page asks before it opens 1 1 4 3, but not 4 1 1 3. README.md said that your own link
   can't tell you this, which is true only if the page packed your crate.
8. **A second link undoes the first, with no notice.** With a game under way on Moor Road, open
   `moor-packed-316343`, and before you answer, open an Orchard Track link in another tab. Swap
   crates then does nothing, and the link has gone from the address. And if two links to one road
   are opened in two tabs, both tabs hold the second crate.
9. **A link that's sent again with By ear on opens an ordinary game,** if the friend has opened the
   first one, even though they've made no move.
10. **A packed link that loses its last digit can open another crate.** `night-packed-107840` is
    3 2 1 1 5 4, and `night-packed-10784` opens 2 3 2 1 1 2. That's so for 98 of the 10,169 links.
