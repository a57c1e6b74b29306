# Bottles Over the Cattle Grid

A listening puzzle. A truck carries a covered crate of bottles that are filled to different levels.
You drive it over a cattle grid, hear what rattles and clinks, and work out the levels and their
order before the cloth comes off. The page synthesizes all of its own sound. An ordinary game draws
everything that you can hear, so it can be played muted. A game by ear leaves the counting to you.

It's written in Stet, whose pages are experimental. It has been tried only in Chromium.

    stet run --watch    # serves it at http://127.0.0.1:8080
    stet test           # runs the tests, most of the page's in Chromium
    stet test --scripts # also runs the scripts in test/, which need Python 3 and Chromium
    stet prove          # proves the claims
    stet release        # writes the site to site/dist, which works in any folder

## How to play

1. Pick a speed and a bar spacing. The dial shows which levels they'll shake. Wider bars shake more
   levels at once.
2. Drive. Each shaken bottle sounds its note, from the lowest level up, and then each pair of
   shaking neighbors clinks.
3. Fill in your guess, and drag its bottles into order. The ledger says which crossings it fits. You
   can also test-drive it, uncovered, to see and hear what it would do.
4. Lift the cloth. There's a star for being right, one for having left no other arrangement, and one
   for doing that within par and without a hint.

The five roads go from 3 bottles and 3 levels to 6 bottles and 5 levels. Each road's game and best
stars are saved in the browser, and a link gives a friend the same crate, or one that you've packed.
To learn the sounds, there's a key for each of the road's levels and one for the clink. They're
free, and change nothing.

## Playing by ear

- **The By ear switch** belongs to one game, and is off for a new player. It's free until that
  game's first crossing. After that it can only go off, which asks first and is for good. Lifting
  the cloth locks it.
- **A new game takes the setting of the game just left,** unless it comes from a link, which keeps
  the setting that it was copied with. Old links and saves open ordinary games. A new player's Dairy
  Lane game is made as the page opens, so it's ordinary even if they came by a link to another road.
- **Under the cloth, only the sound tells anything.** A trace has just its lanes and pen, and no
  notes float up. Test drives are drawn in full. If the page is muted, it says so beside Drive.
- **You write the counts in the ledger.** Each level shaken so far has one, from 0 to the number of
  slots, which its rows share. Each crossing has one for its clinks, from 0 to one fewer. They start
  blank, are saved, and can be changed or cleared for free until the cloth comes off. Pick a number
  or type it, and pick "?" or press Delete to clear it. Turning By ear off discards them.
- **The page goes by what's written,** right or wrong, for the number of arrangements, the guess's
  fit, the warning and the hint. A blank rules nothing out, but its row is never marked "fits".
  A count takes effect as it's written, whereas an ordinary game's wait for the truck to stop.
- **The hint** only asks for the blank counts while there are any, and only says so if no crossing
  could narrow the arrangements left. Neither answer costs Thrifty.
- **Lifting the cloth** shows the traces and the true counts, and marks yours. A blank isn't right.
  The stars go by the true readings, and from then on so do the number of arrangements and the fits.
  The result says how many counts were right, unless there was nothing to count.
- **Good Ear** is a badge for a Certain game that was by ear to the end, with every count right. It
  shows in the result and on the road's tab, and is never taken away.

## Packing a crate for a friend

- **Pack for a friend copies a link that puts your guess under their cloth,** on the same road and
  in the same order. It's free, and changes nothing in your game. If the browser won't copy, the
  page shows the address.
- **There's no link if a bottle is empty, or if the crate couldn't be worked out,** because another
  order of its bottles, apart from the mirror image, sounds the same on every crossing. The page
  says which, and leaves the clipboard alone. Bottles that are all alike can be worked out, so you
  can pack them, though the page never does.
- **The link is like any crate's.** It keeps your By ear setting, has none of your crossings or
  counts, and asks before it replaces a game that's under way. Its number disguises the levels, but
  isn't secret. A number that stands for no fair crate is a broken link.
- **Your friend's game is like any other,** and Copy a link passes the same crate on. Their next new
  crate is packed by the page.
- **The same bottles on the same road are the same crate, whoever packed them by hand.** One that
  the page packed always counts as another, so opening your own link can't tell you whether your
  guess is right.

## Limits

- **Thrifty can take luck** on the last two roads. By a one-off search, the best method that goes
  only by what's been heard misses par on 6 of Ridge Pass's 2,205 crates, and on 20 of Night Run's
  7,005. On the other roads, a method that always makes par exists.
- **A crate that's been seen can win stars again,** and Good Ear too. A player can lift the cloth,
  take another crate, and open the first one's link to play it afresh, knowing the answer. They can
  also open a link that they packed themselves.
- **Certain counts crates that are never packed,** as does the number of arrangements, since the
  page doesn't list them. A player can learn that their guess is one, when Pack for a friend refuses
  it, but that doesn't make them Certain.
- **A build from before Pack for a friend** calls its links broken. If it opens a save that has such
  a crate, it puts one of its own under the cloth, and its next save keeps that one.
- **A damaged save starts afresh.** If any part of it can't be read, every road, star and badge
  goes, with no notice. The old text stays in the browser, under "progress.unread" after the next
  move.

## The rules, and how they're kept

These are proved, for every input:

- **Each level rattles most at its own rate,** and no two levels share one. How far from that rate a
  level still shakes, and that its sound follows its shaking, are only tested.
- **Only adjacent bottles clink, and only when both are shaking.** A crossing's reading has exactly
  those clinks, and exactly the bottles that it shakes.
- **Every slot holds one bottle,** at one of the road's whole-numbered levels.
- **Every crate can be worked out.** For each other arrangement but its mirror image, a crossing on
  offer gives a different reading. The packer checks that on each try and repacks until it holds,
  and the check is proved right. The same check covers a crate that's packed by hand, whatever a
  link or a save says. That the repacking ends, and that each road has plenty of such crates, is
  only tested.
- **A whole guess can be packed for a friend exactly if it can be worked out,** and its link's code
  opens those bottles, in that order, on that road. That the button hands over the guess, and puts
  that code and the By ear setting in the address, is only tested.
- **Pack for a friend saves nothing,** and writes to the clipboard only once it has packed a crate.
  That it says why when it can't, and doesn't stop the truck, is only tested.
- **A guess is accepted exactly if it's the crate or its mirror image.** So once every crossing has
  been made, a guess that fits them all can't be refused.
- **Each star is given exactly when it's earned.** Certain is for a right guess when no other
  arrangement fits the crossings made. Thrifty is for Certain within par and with no hint. So a
  lucky guess wins one star at most.
- **Good Ear is given exactly when it's earned:** for Certain, by ear, with every count as the
  crate's readings have it. Lifting the cloth, changing roads and taking a new crate never remove
  it. The marks on each count, and their sum, are only tested.
- **The switch keeps its rules.** It's free until the first crossing, and then only goes off. No
  move makes an ordinary game with a crossing into one by ear. That the page asks first, and which
  setting a new game gets, are only tested.
- **Writing a count changes that count alone.** It's taken exactly if the game is by ear and under
  the cloth, the count belongs to a crossing made, and the number is in range.
- **By ear and under the cloth, the counts that the advice goes by don't depend on the crate.** The
  number of arrangements, the fits and the hint are never given the crate, but only those counts.
  That the rest of the page shows nothing of it is only tested.
- **With every count right, they're the counts that an ordinary game goes by,** so the advice is the
  same. Those rule out just the arrangements that would have sounded different.
- **A row fits exactly if all its counts are written and match the guess.** It rules the guess out
  exactly if a written one doesn't match.
- **Each move changes only what it should.** A new crossing is added once. Filling sets one bottle's
  level, and moving a bottle shifts only those in between. No move swaps the crate or takes back a
  crossing or a hint, and none changes a game whose cloth is off.
- **No road's game or stars are lost to another's.** Changing roads keeps every game as it was, and
  a new crate replaces only the present one. Lifting the cloth scores the guess against that game's
  own crate, and keeps the better of those stars and the road's best.
- **A game counts as under way exactly if it has a crossing or a filled bottle, and its cloth is
  on.** That the page asks before it throws such a game away is only tested.
- **The hint, the count of arrangements and a guess's fit give nothing away.** Each is the same for
  any two crates that have sounded alike so far. That the count is right is only tested.
- **The hint suggests a crossing exactly if no count is blank and some crossing could narrow the
  arrangements left,** and it's one on offer. In an ordinary game, that's exactly while another
  arrangement still fits. That it's a useful one, and that the other answers are free, is only
  tested.
- **The crossing that's offered after a wrong guess tells it from the crate.** Finding such a
  crossing for every wrong guess is only tested.

The proofs stop at those rules. That the page hands them the right crate and crossings, and shows
and saves their answers, is only tested. The compiler checks that every call to the speaker goes by
way of the mute check. A saved game is checked as it's read, and if it doesn't suit its road, the
page starts afresh. That check misses some edits by hand, such as two bottles with one id, and New
crate clears those. A browser that's killed can lose its last minute of saves.

These are tested on every case:

- **Every crossing can be counted from its sound.** test/every_sound.stet synthesizes all 8,657, and
  reads each back from the samples alone. Its listener is a program that knows the tempo and the
  pitches. No person's ear has been tried.
- **Par is within reach.** Every crate that can be packed has a set of crossings, no more than par,
  that makes it certain. Finding them can take luck (see Limits).
- **The number in a packed crate's link never spells out its levels,** forward or backward, even
  with other digits between them.
- **Each crossing shakes the levels that it always has,** and each road's controls reach just the
  speeds and spacings that the packer counted on.

These are tested on examples:

- **The page is heard.** test/real_sound.py records what the built page sends to Chromium's audio
  output, counts two crossings from it, and tries Mute and a suspended sound.
- **Nothing drawn or sounded under the cloth tells more than the crossings have.**
  test/under_the_cloth.py plays one game on three pairs of crates that sound alike, and compares all
  of the markup at five frames a second, and every sound. This isn't secrecy, since the seed in a
  link or a saved game gives the crate to anyone who runs the packer.
- **By ear, nothing that's drawn or labeled tells anything.** The same script plays by ear on two
  pairs of crates that sound different, and all of the markup has to be the same. No real screen
  reader has been tried.
- **The page fits from 320 pixels wide,** with Night Run's 45 crossings in the ledger, by ear or
  not.
- **A link or a saved game always means the same crate.** Twelve seeds on each road are pinned,
  along with a link to each road and a game as the first version saved it. So are a link on each
  road, and a save, for crates that were packed by hand.
- **If the browser won't copy a link, the page shows it.** test/locked_clipboard.py tries both
  buttons.
- **A player who shares a crate keeps it,** even if it's their first and they've made no move.
- **A guess that a crossing rules out gets a warning,** even if the truck hasn't stopped yet.
  Pressing Lift the cloth cuts the run short and draws its whole trace.
- **A muted page is silent,** whichever tab it was muted in.
- **A move counts only in the game that the player can see.** A tab that has missed another's moves
  catches up at its next move, and drops that move.
- The timing of the notes, and the rest of what the page draws, saves and does.

## What the brief left open

- A clink doesn't say which pair made it, and the notes come in order of level and not of slot.
  Otherwise one or two crossings would give the crate away.
- There's no limit on crossings, so "the available crossings" are all that a road's controls can be
  set to. Repeating one is free. There's one guess.
- Levels can repeat, but the page repacks a crate of its own whose bottles are all alike.
- A link to the crate that a player already has on that road shows their game as it stands, even if
  its cloth is off.
- Fuller bottles rattle at faster rates and sound higher notes. The physics is a game's, and the
  grid isn't drawn to scale.

## The code

It's all in site/src, with its tests. The scripts in test/ open the built page through
test/chromium.py, and put the helpers in test/in_page into it.

| | Files |
|-|-|
| Rules | shaking, crate, road, packing, counts, deduction, fit, game, progress, link |
| Sound and timing | score, synth, cues, motion |
| State | session, driving, known, sharing, speaker |
| The picture | scene, landscape, truck, cargo, bottle |
| The panels | app, toolbar, controls, dial, listening, logbook, trace, ledger, count_field, guess, verdict, help, words |

It uses Stet's look, icons, tabs, dialogs, toasts, tooltips, sortable list and data table. It leaves
out widgets/shortcuts, since every control is an ordinary one that the keyboard already reaches. It
leaves out the data table's grid too, whose cells each belong to one row and are opened before
they're edited. A level's count is shared by its rows, and has to be quick to set while the
truck runs, so each count is a plain select.
