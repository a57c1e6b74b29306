# Bottles Over the Cattle Grid

A listening puzzle. A truck carries a covered crate of bottles that are filled to different levels.
You drive it over a cattle grid, hear what rattles and clinks, and work out the levels and their
order before the cloth comes off. The page synthesizes all of its own sound. An ordinary game draws
everything that you can hear, so it can be played muted. A game by ear leaves the counting to you.

It's written in Stet, whose pages are experimental. It has been tried only in Chromium.

    stet run --watch    # serves it at http://127.0.0.1:8080
    stet test           # runs the tests, most of the page's in Chromium
    stet test --scripts # also runs the scripts in test/, which need Python 3 and Chromium
    stet prove          # proves the claims
    stet release        # writes the site to site/dist, which works in any folder

## How to play

1. Pick a speed and a bar spacing. The dial shows which levels they'll shake. Wider bars shake more
   levels at once.
2. Drive. Each shaken bottle sounds its note, from the lowest level up, and then each pair of
   shaking neighbors clinks.
3. Fill in your guess, and drag its bottles into order. The ledger says which crossings it fits. You
   can also test-drive it, uncovered, to see and hear what it would do.
4. Lift the cloth. There's a star for being right, one for having left no other arrangement, and one
   for doing that within par and without a hint.

The five roads go from 3 bottles and 3 levels to 6 bottles and 5 levels. Each road's game and best
stars are saved in the browser, and a link gives a friend the same crate, or one that you've packed.
To learn the sounds, there's a key for each of the road's levels and one for the clink. They're
free, and change nothing.

A bottle can also be picked up by its grip, and moved by the arrow keys. Lift the cloth, Pack for a
friend and Test-drive my guess put it down where it's shown, and use that order. Escape, Tab or a
click elsewhere sends it back.

## Playing by ear

- **The By ear switch** belongs to one game, and is off for a new player. It's free until that
  game's first crossing. After that it can only go off, which asks first and is for good. Lifting
  the cloth locks it.
- **A new game takes the setting of the game just left,** unless it comes from a link, which keeps
  the setting that it was copied with. Old links and saves open ordinary games. A new player's Dairy
  Lane game is made as the page opens, so it's ordinary even if they came by a link to another road.
- **Under the cloth, only the sound tells anything.** A trace has just its lanes and pen, and no
  notes float up. Test drives are drawn in full. If the page is muted, it says so beside Drive.
- **You write the counts in the ledger.** Each level shaken so far has one, from 0 to the number of
  slots, which its rows share. Each crossing has one for its clinks, from 0 to one fewer. They start
  blank, are saved, and can be changed or cleared for free until the cloth comes off. Pick a number
  or type it, and pick "?" or press Delete to clear it. The keys work alike whether its list is open
  or not. Turning By ear off discards them.
- **The page goes by what's written,** right or wrong, for the number of arrangements, the guess's
  fit, the warning and the hint. A blank rules nothing out, but its row is never marked "fits".
  A count takes effect as it's written, whereas an ordinary game's wait for the truck to stop.
- **The hint** only asks for the blank counts while there are any, and only says so if no crossing
  could narrow the arrangements left. Neither answer costs Thrifty.
- **Lifting the cloth** shows the traces and the true counts, and marks yours. A blank isn't right.
  The stars go by the true readings, and from then on so do the number of arrangements and the fits.
  The result says how many counts were right, unless there was nothing to count.
- **Good Ear** is a badge for a Certain game that was by ear to the end, with every count right. It
  shows in the result and on the road's tab, and is never taken away.

## Packing a crate for a friend

- **Pack for a friend copies a link that puts your guess under their cloth,** on the same road and
  in the same order. It's free, and changes nothing in your game, beyond putting down a bottle that
  you're holding. If the browser won't copy, the page shows the address.
- **There's no link if a bottle is empty, or if the crate couldn't be worked out,** because another
  order of its bottles, apart from the mirror image, sounds the same on every crossing. The page
  says which, and leaves the clipboard alone. Bottles that are all alike can be worked out, so you
  can pack them, though the page never does.
- **The link is like any crate's.** It keeps your By ear setting, has none of your crossings or
  counts, and asks before it replaces a game that's under way. Its ten letters disguise the levels,
  but aren't secret. Letters that stand for no fair crate are a broken link. Older links have a
  number in their place, and still work.
- **Your friend's game is like any other,** and Copy a link passes the same crate on. Their next new
  crate is packed by the page.
- **Each packing is a crate of its own, even of the same bottles.** It gets a random stamp, which is
  never that of the crate that you hold, and which changes the whole link. So neither the look of
  your link nor opening it tells you whether your guess is right, whoever packed your crate.

## What's saved

- **The game can share a site with other pages.** It saves only under keys that begin with
  "bottles-over-the-cattle-grid/", so two copies of it on one site share their save. Stet also notes
  the newest build, under a key that has the page's own address in it.
- **An earlier version's save is copied as the page opens,** from "progress", "first_seed" and
  "muted", which are left as they are. "muted" counts only beside one of the other two, since any
  page might have saved it.

## Limits

- **Thrifty can take luck** on the last two roads. By a one-off search, the best method that goes
  only by what's been heard misses par on 6 of Ridge Pass's 2,205 crates, and on 20 of Night Run's
  7,005. On the other roads, a method that always makes par exists.
- **A crate that's been seen can win stars again,** and Good Ear too. A player can lift the cloth,
  take another crate, and open the first one's link to play it afresh, knowing the answer. They can
  also open a link that they packed themselves.
- **Certain counts crates that are never packed,** as does the number of arrangements, since the
  page doesn't list them. A player can learn that their guess is one, when Pack for a friend refuses
  it, but that doesn't make them Certain.
- **An earlier build calls a link with letters broken.** One from before Pack for a friend does so
  for every packed link. If that one opens an old save that has such a crate, it puts one of its own
  under the cloth, and its next save keeps that one.
- **An old save is copied only once.** A build that saves under "progress", after a rollback or in a
  tab that's been left open, doesn't see later moves, and its own aren't taken in.
- **Typing into a count's open list needs `appearance: base-select`,** which Chromium has had since
  version 135. A browser without it opens a list of its own, which keeps the keys from the page.
  There a count can still be picked, or typed once its list is closed.
- **A damaged save starts afresh.** If any part of it can't be read, every road, star and badge
  goes, with no notice. The old text stays in the browser, and after the next move its key ends in
  "progress.unread".
- **A second link, opened in another tab, can undo the first with no notice.**
- **A link with a number that loses its last digit can open another crate.**
- **A game by ear doesn't say when the browser has no Web Audio.**
- **While a bottle is held, the ledger and the advice still go by the old order.**
- **In dark high contrast, the bottles' grips are faint.**

## The rules, and how they're kept

A rule that's proved holds for every input. The proofs cover the rules and not the page around them.
That the page hands them the right crate, guess, crossings and counts, and shows, sounds and saves
their answers, is only tested. Any other gap is named beside its rule.

### Proved about crates

- **Every slot holds one bottle,** at one of the road's whole-numbered levels.
- **Each level rattles most at its own rate,** and no two levels share one. How far from that rate a
  level still shakes is only tested.
- **Only adjacent bottles clink, and only when both are shaking.** A crossing counts every such
  pair, and every bottle that it shakes.
- **Every crate can be worked out,** whoever packed it, and whatever a link or a save says. For each
  other arrangement but its mirror image, some crossing on that road tells the two apart. The page
  checks each crate and repacks until one passes, and that check is proved right. That the repacking
  ends, and that each road has plenty of such crates, is only tested.
- **A full guess can be packed for a friend exactly if it can be worked out.** The code in its link
  opens those bottles, in that order, on that road. The rest of the link, with its By ear setting,
  is only tested, as are older links with a number.
- **A guess that you pack never opens as the crate that you hold,** right or wrong, and whoever
  packed yours. That the page then asks first is only tested, as is that a right guess's link looks
  no more like the one that you were sent than a wrong one's does.
- **Packing your guess changes nothing that's saved,** and leaves the clipboard alone unless it has
  packed a crate. A bottle that you're holding is put down first, and that move is saved.

### Proved about moves

- **Each move changes only what it should.** A new crossing is added once. Filling sets one bottle's
  level, and moving a bottle shifts only those in between. No move swaps the crate, takes back a
  crossing or a hint, or changes a game whose cloth is off.
- **By ear can be switched either way until the first crossing, and then only off.** Which setting a
  new game gets is only tested.
- **Writing a count changes that count alone.** It's accepted exactly if the game is by ear, the
  cloth is on, the count belongs to a crossing that you've made, and the number is in range.
- **Changing roads keeps every game as it was,** and a new crate replaces only the present one.
- **A game is under way exactly if its cloth is on, and it has a crossing or a filled bottle.** That
  the page asks before it throws such a game away is only tested.

### Proved about winning

- **A guess is right exactly if it's the crate or its mirror image.** So once you've made every
  crossing, a guess that fits them all is right.
- **Each star is given exactly when it's earned.** Right is for a right guess. Certain also needs
  your crossings to have left no other arrangement, so a lucky guess wins one star at most. Thrifty
  is for Certain within par, the road's allowance of crossings, and with no hint. That taking a hint
  is recorded, and that the free answers aren't, is only tested.
- **Good Ear is given exactly when it's earned:** for Certain, by ear, with every count right. The
  result's marks on each count, and their sum, are only tested.
- **Each road keeps its best stars and its Good Ear.** A worse game, a new crate or a change of road
  never takes them away, and a game wins them for its own road alone.

### Proved about advice

The advice is the number of arrangements left, the hint, and whether your guess fits each row of the
ledger, which is the table of your crossings. It's all worked out from counts of bottles and clinks.
A game by ear goes by the counts that you wrote, even blank or wrong ones, but that's only tested.

- **The advice gives nothing away.** It's the same for any two crates that have sounded alike so
  far. By ear and with the cloth on, it doesn't depend on the crate at all.
- **With every count right, a game by ear gets an ordinary game's advice.**
- **Right counts rule out just the arrangements that would have sounded different.** Counting those
  that are left is only tested.
- **A guess fits a row exactly if it matches all of that row's counts, and none is blank.** It's
  ruled out exactly if it differs from one that isn't blank.
- **The hint suggests a crossing exactly if no count is blank and some crossing could narrow the
  arrangements left.** In an ordinary game, that's until only one is left. The controls can always
  be set to that crossing, but that it's a useful one is only tested.
- **The crossing that's offered after a wrong guess tells it from the crate.** Finding such a
  crossing for every wrong guess is only tested.

### Checked or tested

The compiler checks that every sound goes by way of the mute check. A saved game is checked as it's
read, and if it doesn't suit its road, the page starts afresh. That check misses some edits by hand,
such as two bottles with one id, and New crate clears those. A browser that's killed can lose its
last minute of saves.

These are tested on every case:

- **Every crossing can be counted from its sound.** test/every_sound.stet synthesizes all 8,657, and
  reads each back from the samples alone. Its listener is a program that knows the tempo and the
  pitches. No person's ear has been tried.
- **Par is within reach.** Every crate that can be packed has a set of crossings, no more than par,
  that makes it certain. Finding them can take luck (see Limits).
- **The number in an older packed link never spells out its levels,** forward or backward, even with
  other digits between them. A new link has only letters, which is tested on examples.
- **Each crossing shakes the levels that it always has,** and each road's controls reach just the
  speeds and spacings that the packer counted on.

These are tested on examples:

- **The page is heard.** test/real_sound.py records what the built page sends to Chromium's audio
  output, counts two crossings from it, and tries Mute and a suspended sound.
- **Nothing drawn or sounded under the cloth tells more than the crossings have.**
  test/under_the_cloth.py plays one game on three pairs of crates that sound alike, and compares all
  of the markup at five frames a second, and every sound. This isn't secrecy, since the seed in a
  link or a saved game gives the crate to anyone who runs the packer.
- **By ear, nothing that's drawn or labeled tells anything.** The same script plays by ear on two
  pairs of crates that sound different, and all of the markup has to be the same. No real screen
  reader has been tried.
- **A star that's won is solid, and any other is hollow,** on each tab and in the result.
  test/star_shapes.py measures pictures of them by brightness alone, light and dark, with the
  system's forced colors and without.
- **The page fits from 320 pixels wide,** with Night Run's 45 crossings in the ledger, by ear or
  not.
- **A link or a saved game always means the same crate.** Twelve seeds on each road are pinned,
  along with a link to each road and a game as the first version saved it. So are links on each
  road, and a save, for crates that were packed by hand, both with a stamp and without.
- **Neither the game nor another page loses what it has saved,** whatever that page saves under an
  everyday key. An earlier version's games, stars, badges, first crate and Mute are kept.
- **If the browser won't copy a link, the page shows it.** test/locked_clipboard.py tries both
  buttons.
- **A player who shares a crate keeps it,** even if it's their first and they've made no move.
- **The guess that's judged, packed or test-driven is the one on screen,** and is kept. That's tried
  after random moves by mouse, finger and keys.
- **A count takes the same keys however it's reached,** by mouse, finger or keyboard. That's tried
  with random keys. It can also be picked with no keys at all.
- **A guess that a crossing rules out gets a warning,** even if the truck hasn't stopped yet.
  Pressing Lift the cloth cuts the run short and draws its whole trace.
- **A muted page is silent,** whichever tab it was muted in.
- **A move counts only in the game that the player can see.** A tab that has missed another's moves
  catches up at its next move, and drops that move.
- The timing of the notes, and the rest of what the page draws, saves and does.

## What the brief left open

- A clink doesn't say which pair made it, and the notes come in order of level and not of slot.
  Otherwise one or two crossings would give the crate away.
- There's no limit on crossings, so "the available crossings" are all that a road's controls can be
  set to. Repeating one is free. There's one guess.
- Levels can repeat, but the page repacks a crate of its own whose bottles are all alike.
- A link to the crate that a player already has on that road shows their game as it stands, even if
  its cloth is off. It leaves that game's By ear setting alone.
- Fuller bottles rattle at faster rates and sound higher notes. The physics is a game's, and the
  grid isn't drawn to scale.

## The code

It's all in site/src, with its tests. The scripts in test/ open the built page through
test/chromium.py, and put the helpers in test/in_page into it.

| | Files |
|-|-|
| Rules | shaking, crate, road, packing, counts, deduction, fit, game, progress, link |
| Sound and timing | score, synth, cues, motion |
| State | session, saves, driving, known, sharing, speaker |
| The picture | scene, landscape, truck, cargo, bottle |
| The panels | app, toolbar, controls, dial, listening, logbook, trace, ledger, count_field, guess, verdict, help, words |

It uses Stet's look, icons, tabs, dialogs, toasts, tooltips, sortable list and data table. It leaves
out widgets/shortcuts, since every control is an ordinary one that the keyboard already reaches. It
leaves out the data table's grid too, whose cells each belong to one row and are opened before
they're edited. A level's count is shared by its rows, and has to be quick to set while the
truck runs, so each count is a plain select. The Select in widgets/menus is for options that need
markup, and takes quick keys for one name, where a listener's 1 and 2 are two counts.
