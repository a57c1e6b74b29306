# Bottles Over the Cattle Grid

A listening puzzle. A truck carries a covered crate of bottles that are filled to different levels.
You drive it over a cattle grid, hear what rattles and clinks, and work out the levels and their
order before the cloth comes off. The page synthesizes all of its own sound, and everything that you
can hear is also drawn, so it can be played muted.

It's written in Stet, whose pages are experimental. It has been tried only in Chromium.

    stet run --watch    # serves it at http://127.0.0.1:8080
    stet test           # runs the tests, most of the page's in Chromium
    stet prove          # proves the claims
    stet release        # writes the site to site/dist, which works in any folder

## How to play

1. Pick a speed and a bar spacing. The dial shows which levels they'll shake. Wider bars shake more
   levels at once.
2. Drive. Each shaken bottle sounds its note, from the lowest level up, and then each pair of
   shaking neighbors clinks.
3. Fill in your guess, and drag its bottles into order. The ledger says which crossings it fits. You
   can also test-drive it, uncovered, to see and hear what it would do.
4. Lift the cloth. There's a star for being right, one for having left no other arrangement, and one
   for doing that within par and without a hint.

The five roads go from 3 bottles and 3 levels to 6 bottles and 5 levels. Each road's game and best
stars are saved in the browser, and a link gives a friend the same crate.

## The rules, and how they're kept

These are proved, for every input:

- **Each level rattles most at its own rate,** and no two levels share one. How far from that rate a
  level still shakes is only tested.
- **Only adjacent bottles clink, and only when both are shaking.** A crossing's reading has exactly
  those clinks, and exactly the bottles that it shakes.
- **Every slot holds one bottle,** at one of the road's whole-numbered levels.
- **Every crate can be worked out.** For each other arrangement but its mirror image, a crossing on
  offer gives a different reading. The packer checks that on each try and repacks until it holds,
  and the check is proved right. That the repacking ends, and that each road has plenty of such
  crates, is only tested.
- **A guess is accepted exactly if it's the crate or its mirror image.** So once every crossing has
  been made, a guess that fits them all can't be refused.
- **The check behind the Certain star** passes exactly when no other arrangement fits the crossings
  made. Awarding the stars, and the count of arrangements on the page, are only tested.
- **Lifting the cloth never lowers a road's best stars.** After it, crossings, hints and edits to the
  guess leave the game as it was.

The rest is only tested: the hints, the timing of the notes, that the bottles and clinks can be
counted from the synthesized samples, and all that the page draws, saves and does. That includes
passing the right crate to the rules, and offering the same crossings that the packer counted on.
No test listens to the browser's real output.

## What the brief left open

- A clink doesn't say which pair made it, and the notes come in order of level and not of slot.
  Otherwise one or two crossings would give the crate away.
- There's no limit on crossings, so "the available crossings" are all that a road's controls can be
  set to. Repeating one is free. There's one guess.
- Levels can repeat, but a crate whose bottles are all alike is repacked. The count of arrangements
  still includes such crates, and those that would be repacked for having a twin.
- Fuller bottles rattle at faster rates and sound higher notes. The physics is a game's, and the
  grid isn't drawn to scale.

## The code

It's all in site/src.

| | Files |
|-|-|
| Rules | shaking, crate, road, packing, deduction, fit, game, progress, link |
| Sound and timing | score, synth, cues, motion |
| State | session, driving, speaker |
| The picture | scene, landscape, truck, cargo, bottle |
| The panels | app, toolbar, controls, dial, logbook, trace, ledger, guess, verdict, help, words |

It uses Stet's look, icons, tabs, dialogs, toasts, tooltips, sortable list and data table. It leaves
out widgets/shortcuts, since every control is an ordinary one that the keyboard already reaches.
