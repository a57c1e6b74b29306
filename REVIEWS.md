# Reviews

## 2027-01-08, of 7f73d86 (a second look)

I looked where the review below didn't, and found one small bug. That review's bug is still open,
since no code has changed. All of this was in headless Chromium on Linux, and I didn't listen to it.

### What I tried

- 832 crates that the page packed, on the release build, following the hints to the end. By a model
  of my own, each crate was fair, each hint ruled something out, and each number of arrangements was
  right.
- 1,245 random steps by mouse, touch and keys, ordinary and by ear, through 76 finished games. After
  each, the guess and the written counts on screen matched the save, and no star was lost.
- Writing counts with a mouse and a keyboard together, holding Enter down on Lift the cloth and New
  crate, and changing roads at top speed or with a bottle picked up.
- Storage that fills up during a game, which the page reports, or is cleared. Also Back, with and
  without the browser's page cache, a tab frozen during a run, and a browser that's killed.
- Night Run on a processor slowed six times, where no pause was over 0.7 s, and 300 runs cut short.
- Dark mode, high contrast, and a phone held either way up.

### Bug

**After a count is clicked, typing along with the sound writes the first number, and Delete does
nothing.**

- **Input:** Open `?crate=night-3&by=ear`, and drive at 4.2 m/s, Wide, which has five clinks. Click
  the Clinks count, which opens its list. Type 1, 2, 3, 4, 5 at the pace of the clinks, 0.32 s
  apart, and click elsewhere. Then click the count again, press Delete, and click elsewhere.
- **Right answer:** The count is 5, and then blank. README.md and How to play both say "Pick a
  number or type it", and to press Delete to clear it. The same keys do give 5 and then a blank if
  the count has the focus and its list is closed, as after Tab.
- **What it did:** It saved 1, and said "818 arrangements fit", which leaves out the real crate.
  After Delete, the count was still 1. It's the same for a level's count, and with Enter in place of
  the click elsewhere. A single digit works, as do two that are 1.5 s apart.

### For the owner to decide

1. **Another page on the same site can wipe the stars, and lose its own data.** README.md says that
   the site works in any folder, but every folder shares the storage key "progress". I put
   `{"lesson":12}` there, as another app might, and opening `?crate=dairy-0` moved it to
   "progress.unread". I won a star and wrote the other app's value again, and the star was gone.
2. **In high contrast, every road seems to have three stars.** With forced colors, a new player's
   tabs each show ★★★ in solid white or black, just as won stars do. Only the chosen tab tells them
   apart.
3. **A game by ear doesn't say when the browser has no Web Audio.** With `AudioContext` taken away,
   a crossing is silent and blank, and still counts toward par. Only Mute gets a notice.

README.md names these gaps, and the review below didn't try them.

4. **A killed browser loses a game that was just won.** Three stars were gone when I killed it 1 or
   10 seconds after the cloth came off, and were kept after 70.
5. **A lost game can be played again for three stars.** On dairy-0, guess 1 1 1, press Another
   crate, and open the link again. One crossing and 2 3 1 win them all.

## 2027-01-08, of 087b815 (Pack for a friend)

I found one bug. All of this was on the built page in headless Chromium, and I didn't listen to it.

### What I tried

- The ticket's seven cases. They all hold.
- 208 random guesses, packed on all five roads. The 48 that can't be worked out were refused. A
  second browser played the other 160, ordinary and by ear, with wrong and blank counts, hints and
  reloads. The crates, numbers of arrangements, fits, warnings, stars and Good Ear all matched a
  model of my own, and packing never changed the sender's save.
- Moving bottles by mouse, touch and keys, double clicks at six widths, Back, two tabs, and Night
  Run's 45 crossings at 320 pixels.
- Mangled links, a site in a subfolder, a refused or missing clipboard, blocked storage, a save cut
  short, and the previous build, both in a tab left open and as a rollback.

### Bug

**While a bottle is being moved by the arrow keys, Lift the cloth and Pack for a friend use another
order than the one on screen.**

- **Input:** Open `?crate=dairy-0`, which is 2 3 1, and fill in 1 2 3. Click the first bottle's
  grip, or press Space on it, and press the right arrow twice. Your guess shows 2 3 1. Without
  pressing Space again, click Lift the cloth, or Pack for a friend.
- **Right answer:** The 2 3 1 on screen is judged or packed, or else the page says that the move
  isn't finished. There's only one guess, and the ticket says that a link "always opens exactly the
  bottles that I packed". The bottle has a faint gray backing, but nothing on screen or in How to
  play says that it still has to be put down.
- **What it did:** Lift the cloth said "Not this time", with "Your guess 1 2 3" and no warning. Pack
  for a friend put the bottles back to 1 2 3, said "Link copied", and copied `dairy-packed-19720`,
  which is 1 2 3. Both are right after a drag, a move by taps, or Space to put the bottle down.

### For the owner to decide

README.md names these gaps, and I tried each.

1. **An older build swaps a friend's crate, with no notice.** Open `orchard-packed-25282`, which is
   4 1 1 3, and drive at 0.9 m/s, Close. After a rollback to 3d13aed, that row's counts go from
   2, 0 and 1 to 1, 1 and 0, and the crate is 3 2 3 1. One move makes that last, even once the new
   build is back. A tab that's only left open on the old build shows the wrong crate too, but can't
   save it.
2. **A damaged save starts afresh, with no notice.** With its last character cut off, the game and
   its star were gone. I could only cause that by hand.
3. **Any road's three stars and Good Ear take one crossing.** On Night Run by ear, pack 1 1 1 1 1 1
   and open your own link. Drive at 0.6 m/s, Close, write 6 and 5, and guess it.
4. **A player can know the crate and not be Certain.** On moor-0, drive at 2.7 Medium, 2.1 Close,
   1.8 Medium, 1.8 Close and 0.6 Wide. Three arrangements fit, and Pack for a friend refuses two,
   2 3 1 4 3 and 2 3 4 1 3. The third wins one star.
5. **Many guesses can't be packed:** by my model, 348 of 1,024 on Moor Road, 920 of 3,125 on Ridge
   Pass and 8,620 of 15,625 on Night Run. That follows the spec, but the ticket doesn't foresee it.
6. **Thrifty can take luck.** My own search also misses par on 6 crates of Ridge Pass and 20 of
   Night Run.

These follow from its rules, but may surprise a player.

7. **A friend can check a guess for free.** On `orchard-packed-25282`, pack your guess and open that
   link. The page asks before it opens 1 1 4 3, but not 4 1 1 3. README.md said that your own link
   can't tell you this, which is true only if the page packed your crate.
8. **A second link undoes the first, with no notice.** With a game under way on Moor Road, open
   `moor-packed-316343`, and before you answer, open an Orchard Track link in another tab. Swap
   crates then does nothing, and the link has gone from the address. And if two links to one road
   are opened in two tabs, both tabs hold the second crate.
9. **A link that's sent again with By ear on opens an ordinary game,** if the friend has opened the
   first one, even though they've made no move.
10. **A packed link that loses its last digit can open another crate.** `night-packed-107840` is
    3 2 1 1 5 4, and `night-packed-10784` opens 2 3 2 1 1 2. That's so for 98 of the 10,169 links.
