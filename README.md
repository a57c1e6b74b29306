# Bottles Over the Cattle Grid

This is a listening puzzle, for people who enjoy odd instruments. A truck carries a covered crate,
which holds a row of bottles that are filled to different levels. You drive it over a cattle grid,
hear what rattles and clinks, and work out the levels and their order before the cloth comes off.

It's one web page, with no server, and it synthesizes all of its own sound. An ordinary game also
draws everything that you can hear, so you can play it muted.

## Running it

The page is written in Stet, whose pages are experimental, and it has been tried only in Chromium.
You need Stet, and Node 22.15 or later. Run these commands from this folder.

    stet run --watch    # Serves the page at http://127.0.0.1:8080.
    stet test           # Runs the tests. Most of the page's need Chromium.
    stet test --scripts # Also runs the scripts in test/, which need Python 3.
    stet prove          # Proves the claims.
    stet release        # Writes the site to site/dist, which works in any folder.

## How to play: one game from start to finish

1. Run `stet run --watch`, and open <http://127.0.0.1:8080/?crate=dairy-3> in a browser that hasn't
   played before. This crate has three bottles, each at a level from 1 to 3. Beside Traces, the page
   says "0 crossings, par 3 · 18 arrangements fit".
2. Leave the speed at 0.9 m/s and the bar spacing at Close. The page says "9 bumps a second shakes
   levels 1 and 2". Press **Drive over the grid**, and you hear a low note, a higher one and a
   clink. So there's one bottle at level 1 and one at level 2, and they stand side by side. The
   third must be at level 3.
3. When the truck stops, the page says "1 crossing, par 3 · 2 arrangements fit". They're 1 2 3 and
   2 1 3, so you need to know whether the 3 is beside the 2.
4. Move the speed to 1.5 m/s, which shakes levels 2 and 3, and drive again. You hear two notes and a
   clink, so it is. The page says "2 crossings, par 3 · only one arrangement fits".
5. Under Your guess, click 1 on the first bottle, 2 on the second and 3 on the third. The page says
   "It fits every trace so far."
6. Press **Lift the cloth**. The crate is 3 2 1, which is your guess seen from the other side of the
   truck. The page says "That's the crate!", and you win all three stars: Right, Certain and
   Thrifty.

A test in site/src/app.tests plays this game. The tabs at the top lead to the harder roads. A road's
par is its allowance of crossings.

| Road | Bottles | Levels | Par |
|-|-|-|-|
| Dairy Lane | 3 | 3 | 3 |
| Orchard Track | 4 | 4 | 4 |
| Moor Road | 5 | 4 | 5 |
| Ridge Pass | 5 | 5 | 6 |
| Night Run | 6 | 5 | 7 |

## The rules, and which are proved

Each rule is listed as proved or as only tested. One that's proved holds for every input, but the
proofs cover the rules and not the page around them. That the page hands them the right crate,
guess, crossings and counts, and then shows, sounds and saves their answers, is only tested. A test
tries examples, unless it's said here to try every case.

### Crates and crossings

A crossing is one drive over the grid, at a speed and a bar spacing that you choose. The physics is
a game's, and the grid isn't drawn to scale.

These rules are proved.

- Every slot holds one bottle, at one of the road's whole-numbered levels.
- Each level rattles most at its own rate of bumps, and no two levels share one.
- Only adjacent bottles clink, and only when both are shaking. A crossing counts every such pair,
  and every bottle that it shakes.
- Every crate can be worked out, whoever packed it, and whatever a link or a save says. That is, for
  each other arrangement but its mirror image, some crossing on that road tells the two apart. The
  page repacks a crate of its own until one passes that check.
- A new crossing is added to your game once, so repeating it is free. There's no limit on crossings.

These rules are only tested.

- Fuller bottles rattle at faster rates and sound higher notes. Wider bars shake more levels at
  once, and the dial shows which. Every crossing is checked to shake the levels that it always has.
- A road's controls reach just the crossings that its crates were checked against.
- Each shaken bottle sounds its note, from the lowest level up, and then the clinks follow. Nothing
  says which slots they came from, or else one or two crossings would give the crate away.
- Levels can repeat, but the page also repacks a crate of its own whose bottles are all alike. The
  repacking ends, and each road has plenty of crates that pass.
- Nothing that's drawn or sounded under the cloth tells more than the crossings have.

### Your guess and the advice

The ledger is the table of your crossings, with the bottles and clinks that were counted on each.
The advice is the number of arrangements left, the hint, and whether your guess fits each row.

These rules are proved.

- Filling sets one bottle's level, and moving a bottle shifts only those in between.
- No move swaps the crate, takes back a crossing or a hint, or changes a game whose cloth is off. So
  you get one guess.
- The advice gives nothing away. It's the same for any two crates that have sounded alike so far.
- Right counts rule out just the arrangements that would have sounded different.
- A guess fits a row exactly if it matches all of that row's counts, and none is blank. It's ruled
  out exactly if it differs from one that isn't blank.
- The hint suggests a crossing exactly if no count is blank and some crossing could narrow the
  arrangements left. In an ordinary game, that's until only one is left. The road always offers the
  crossing that's suggested.
- The crossing that's offered after a wrong guess tells it from the crate.

These rules are only tested.

- The number of arrangements is counted correctly, the hint's crossing is a useful one, and a
  crossing is found for every wrong guess.
- A hint that suggests a crossing is recorded. Any other only names the blank counts or says that no
  crossing can help, and is free.
- You can drag a bottle by its grip, or pick it up there and move it with the arrow keys. Lift the
  cloth, Pack for a friend and Test-drive my guess put a held bottle down where it's shown, and use
  and save that order. Escape, Tab or a click elsewhere sends it back.
- A test drive is free, and lets you see and hear what your guess would do with no cloth.
- An ordinary game's advice takes in a crossing once the truck stops. Lift the cloth cuts the run
  short, and warns you if any crossing rules your guess out.

### Stars and Good Ear

These rules are proved.

- You win the Right star exactly if your guess is the crate or its mirror image. So once you've made
  every crossing, a guess that fits them all is right.
- You win Certain exactly if you're right and your crossings have left no other arrangement. So a
  lucky guess wins one star at most.
- You win Thrifty exactly if you're Certain within par, with no hint recorded.
- You win the Good Ear badge exactly if you're Certain, by ear to the end, with every count right.
- Each road keeps its best stars and its Good Ear. A worse game, a new crate or a change of road
  never takes them away, and a game wins them for its own road alone.

These rules are only tested.

- Par is within reach. For every crate that can be packed, a search has found a set of crossings
  within par that makes it certain.
- Stars and Good Ear show in the result and on the road's tab. A star that's won is solid and any
  other is hollow, in light and dark, with the system's forced colors or without.

### Playing by ear

The By ear switch leaves the counting to you, and you write what you hear in the ledger.

These rules are proved.

- The switch can go either way until a game's first crossing. After that it can only go off, which
  discards your counts. Lifting the cloth locks it.
- Each level shaken so far has one count, from 0 to the number of slots, which its rows share. Each
  crossing has one for its clinks, from 0 to one fewer. They start blank, and you can write or clear
  any of them while the game is by ear and the cloth is on. That changes nothing else.
- With the cloth on, the advice doesn't depend on the crate at all. With every count right, it's
  what an ordinary game would give.

These rules are only tested.

- The switch belongs to one game, and is off for a new player. A new game takes the setting of the
  game just left, unless it comes from a link. A new player's Dairy Lane game is made as the page
  opens, so it's ordinary even if they came by a link to another road.
- Turning it off after a crossing asks first.
- Under the cloth, only the sound tells anything. A trace has just its lanes and pen, and no notes
  float up, though a test drive is drawn in full. If the page is muted, it says so beside Drive.
- You can pick a count by mouse or finger, type it, or step through it with the arrow keys. Picking
  "?" or pressing Delete clears it. The keys work alike whether its list is open or not.
- The advice and the warning go by what you've written, right or wrong, as soon as you write it.
- Lifting the cloth shows the traces and the true counts, which the advice then goes by. It marks
  each of yours, and a blank isn't right. The result says how many were right, unless there was
  nothing to count.

### Links, and packing a crate for a friend

Copy a link gives a friend the crate that you hold. Pack for a friend copies a link that puts your
guess under their cloth.

These rules are proved.

- A full guess can be packed exactly if it can be worked out.
- The code in a packed link opens those bottles, in that order, on that road. That holds whether it
  has ten letters or, as older links do, a number.
- A guess that you pack never opens as the crate that you hold, right or wrong, and whoever packed
  yours.
- Once any held bottle is down, packing your guess saves nothing. It leaves the clipboard alone
  unless it has packed a crate.

These rules are only tested.

- A link means the crate that it always has. Links of each kind are pinned on every road.
- A link has none of your crossings or counts. It keeps the By ear setting that it was copied with,
  and one from before that switch opens an ordinary game.
- A link to the crate that you already hold on that road shows your game as it stands, even if its
  cloth is off, and leaves its By ear setting alone.
- Your friend's game is like any other, and Copy a link passes the same crate on. Their next new
  crate is packed by the page.
- Each packing gets a random stamp, which changes the whole link, so it's a crate of its own even if
  its bottles are the same. Neither the look of your link nor the notice tells you whether your
  guess is right.
- Bottles that are all alike can be worked out, so you can pack them.
- No packed link spells out its levels. A new one has only letters, and an older one's number is
  checked for every crate, forward and backward.
- The page says why if it won't pack your guess, and says so if a link stands for no fair crate. If
  the browser won't copy a link, the page shows the address.

### Roads and saves

These rules are proved.

- Changing roads keeps every game as it was, and a new crate replaces only the present one.
- A game is under way exactly if its cloth is on, and it has a crossing or a filled bottle.

These rules are only tested.

- New crate and a link both ask before they replace a game that's under way.
- Each road's game and what it has won are saved in the browser, as is Mute. Your first crate is
  kept even if you share it before making a move. The game can be played when nothing can be saved.
- The game saves only under keys that begin with "bottles-over-the-cattle-grid/". So it can share a
  site with other pages, and two copies of it on one site share their save. Stet itself also notes
  the newest build, under a key that has the page's own address in it.
- An earlier version's save opens as it did. It's copied as the page opens, from "progress",
  "first_seed" and "muted", which are left as they are. "muted" counts only beside one of the other
  two, since any page might have saved it.
- A move counts only in the game that you can see. A tab that has missed another's moves catches up
  at its next move, and drops that move. A yes to a question is dropped too, if the game changed
  while it was open. The compiler checks that no question goes around that safeguard.

### Sound and display

These rules are only tested.

- Every crossing can be counted from its sound. A program that knows the tempo and the pitches reads
  all 8,657 sounds back from their samples, and another counts two from Chromium's audio output.
- To help you learn the sounds, there's a key for each of the road's levels and one for the clink.
  They change nothing in your game.
- A muted page is silent, whichever tab it was muted in. The compiler checks that no sound goes
  around the mute check.
- An ordinary game can be won in a browser that has no Web Audio.
- The page fits from 320 pixels wide, even with all 45 of Night Run's crossings in the ledger.

## Limits

- Thrifty can take luck on the last two roads. By a one-off search, the best method that goes only
  by what's been heard misses par on 6 of Ridge Pass's 2,205 crates, and on 20 of Night Run's 7,005.
  On the other roads, a method that always makes par exists.
- A crate that's been seen can win stars again, and Good Ear too. You can lift the cloth, take
  another crate, and open the first one's link to play it afresh. You can also open a link that you
  packed yourself.
- A crate isn't secret. Anyone who runs the game's code on a link or a save can get its bottles.
- Certain and the number of arrangements both count crates that are never packed, since the page
  doesn't list them. You can learn that your guess is one, when Pack for a friend refuses it, but
  that doesn't make you Certain.
- While a bottle is held, the ledger and the advice still go by the old order.
- A second link, opened in another tab, can undo the first with no notice.
- A link with a number that loses its last digit can open another crate.
- An earlier build calls a link with letters broken. One from before Pack for a friend does so for
  every packed link. If that one opens an old save that has such a crate, it puts one of its own
  under the cloth, and its next save keeps that one.
- An old save is copied only once. A build that saves under "progress", after a rollback or in a tab
  that's been left open, doesn't see later moves, and its own aren't taken in.
- A damaged save starts afresh. If any part of it can't be read, or a game doesn't suit its road,
  every road, star and badge goes, with no notice. The old text stays in the browser, and after the
  next move its key ends in "progress.unread". Some edits by hand get past that check, such as two
  bottles with one id, and New crate clears those.
- A browser that's killed can lose its last minute of saves.
- Typing into a count's open list needs `appearance: base-select`, which Chromium has had since
  version 135. A browser without it opens a list of its own, which keeps the keys from the page.
  There a count can still be picked, or typed once its list is closed.
- A game by ear doesn't say when the browser has no Web Audio.
- In dark high contrast, the bottles' grips are faint.
- No person's ear has been tried, and no real screen reader.

## The code

The program is in site/src. A file's tests and styles are beside it, under the same name, and the
helpers that tests share are in helpers.tests.

| Layer | Files |
|-|-|
| Rules | shaking, crate, road, packing, link, counts, deduction, fit, game (with game_counts and game_scoring), progress |
| Sound and timing | score, synth, cues, motion |
| State and actions | saves, session, driving, known, advice, questions, lifting, sharing, linked_crate, speaker |
| The picture | scene, landscape, truck, cargo, bottle |
| The panels | app, toolbar, controls, dial, listening, logbook, trace, ledger, count_field, guess, shelf, level_picker, verdict, help, words |

The scripts in test/ check what a page test can't, such as real sound, forced colors and every frame
of a game. The Python ones open the built page through test/chromium.py, and put the helpers in
test/in_page into it. The spec functions, the slow models and the tests' listeners are kept apart
from the code that they check, and the listeners from each other, so that no slip is in both.

The page uses Stet's look, icons, tabs, dialogs, toasts, tooltips, sortable list and data table. It
leaves out widgets/shortcuts, since every control is an ordinary one that the keyboard already
reaches. It leaves out the data table's grid too, whose cells each belong to one row and are opened
before they're edited. A level's count is shared by its rows, and has to be quick to set while the
truck runs, so each count is a plain select. The Select in widgets/menus is for options that need
markup, and takes quick keys for one name, where a listener's 1 and 2 are two counts.
