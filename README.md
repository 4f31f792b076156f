# Shards for the Serpent

This is a game that's played in a browser, on a 2D canvas. Four mosaic setters have spread wet mortar
along a winding park bench. You break plates and toss them the shards before it hardens. Each setter
has one patch at a time, and four patches make a stretch. After three stretches the bench is a
serpent, which you can scroll along and save as a picture.

It's written in Stet, whose pages are experimental, and it has only been tried in Chromium.

## Make a serpent

You need Stet, and Node 22.15 or later. Run this in the project's folder:

    stet run

1. Open <http://127.0.0.1:8080/?seed=7>, and wait for the plates to land on the tarp.
2. Press → to choose a plate, and B to break it. The clocks on the setters' cards start.
3. Press 1 to toss a shard to Núria. She sets it, and her card goes up from 0%. In a window of 1280
   by 800, it says 7%.
4. Press "Let it harden", and then "Finish it". The crew walk on to the next stretch.
5. Once the new plates have landed, press → and B, and let that stretch harden in the same way. Do
   the same with the third.
6. The page shows your serpent, with 1 shard set. Press "Save the picture" to download serpent.png.

## What's proved, in short

It's proved that a break loses no part of a piece, that setters choose the best place that they try
and never overlap two shards, and that each tossed shard is set or handed back exactly once. It's
also proved that nothing is added to hardened mortar, that a stretch is sprinkled once at most, that
its design is fixed at its first break, and that no save or new start changes a finished serpent.

Those proofs are about the game's rules, and not about the page around them. It's only tested that
the page passes on what the player does, keeps time, saves when it should, and draws the result.
Finding gaps and placements, and reading old or damaged saves, are only tested too. Nothing proves
that the game never panics or hangs. [Where each proof stops](#where-each-proof-stops) has the rest.

These commands run the proofs and the tests. The second needs Chromium, and takes several minutes.

    stet prove
    stet test --scripts

## The rules

### Playing

- **Break** a plate by drawing a stroke across it. A break that would only chip off a crumb doesn't
  happen. The first break of a stretch *begins* it, and starts its clocks.
- **Toss** a shard by dragging or flicking it to a setter. Whole plates can't be tossed. A setter's
  bubble shows their largest gap of one color, and holding a shard over their patch shows where it
  would go.
- **Snap** a shard with a stroke that starts beside it. One that's handed back usually has a chalk
  line, and a stroke roughly along that line follows it exactly.
- **Without dragging,** tap a piece to choose it. Then tap it again to break it, or tap a setter.
- **With keys,** ← and → choose, B breaks, 1 to 4 toss, C calls the cart, S sprinkles and P pauses.
  B and the numbers also work on the piece that's under the mouse. Tabbing to a setter's card shows
  where the chosen shard would go. Keys don't aim a break or move a shard, so B breaks on the chalk
  line or near the middle. With Ctrl, Alt or Meta, they're all left to the browser.
- **On other keyboards,** a key that types one of those letters or digits does its job, wherever it
  is. Otherwise, one that types a letter outside the Latin alphabet counts as the letter in its place
  on a US keyboard, and the top row's 1 to 4 toss whatever they type.
- A setter takes a shard of the wrong color if it fits. It counts as cover, but not for color.
- A shard that's tossed at a hard patch comes back. Once all four are hard, it stays on the tarp.
- A card says "full!" when no gap is worth asking for. That setter still sets whatever fits. If a
  shard that doesn't is held over their patch, or handed back with no chalk line, the advice says
  that their patch is full.
- The advice about a shard that's being carried over a patch comes before any news.
- The cart comes by itself when a wanted color runs out and the tarp has room. Calling it throws out
  the oldest pieces if it has to, and leaves some of each color that's asked for. Loose pieces are
  left behind at the end of a stretch.
- The pace is chosen before the first break.
- The mortar waits during a pause, at the drawing board, on a visit to a finished serpent, in a hidden
  tab, and while the bench can't be drawn.
- The head and the tail come ready tiled.
- `?seed=7`, or any other whole number, gives the same first cartload each time.

### The watering can

- "Sprinkle" gives each of the stretch's wet patches 15 more seconds, at any pace, and a hard one
  nothing. A clock may go above the time that it started with, and its card's bar is then just full.
- Each stretch has one full can, and an unused one doesn't carry over. It can be used from the first
  break until all four patches are hard, but not during a pause or while a dialog is open.
- It doesn't start clocks that are waiting, as they do after a reload.

### Designing the serpent

Each patch has a ground glaze, a motif, and a different glaze for the motif. The mortar's stain, the
bubbles and cards, where setters put a shard, the advice, the cart and the figures all go by those.

| Motif | What's in the motif's glaze |
|-|-|
| Diamond | A diamond from the top of the patch to its foot |
| Sun | A disc in the middle, five sixths of the patch's height across |
| Ribbon | The middle third of its height, along the bench's curve |
| Checks | The upper left and lower right quarters, split along that curve and straight down |
| Plain | Nothing, though it keeps that glaze, which shows again if it's given another motif |

- "Design" opens the drawing board at any time during the work, at the first open patch. Tab goes
  from one control to the next, ← and → choose a patch, and Escape closes the board.
- A patch is *open* until its stretch is begun. After that it's *fixed*, and has a padlock.
- Changes take effect at once. Picking the glaze that the other part has swaps the two. A change to
  the stretch at hand deals its first cartload afresh, and one to a later stretch leaves the tarp and
  the clocks alone.
- "Use for all", "Classic", "Same as last" and "Surprise me" change all the open patches, and no
  others. A surprise gives no patch the ground or the motif of a neighbor, even a fixed one.
- The first serpent is Classic, and the one after a finished serpent starts with a surprise, even by
  way of "Start over". Otherwise "Start over" keeps the design, and so does a change of pace.

### Finished serpents

- A serpent is finished when its last patch hardens. It's kept from then on, with its own design.
- "Last serpent" opens the newest, and "Earlier" and "Later" go through them, counting from the
  oldest.
- "Remove" asks first, and removes only the one shown, for good. The view goes to the one before it,
  or else the one after it, or else back to the bench.
- "Save the picture" saves the whole serpent, or saves nothing and says "This browser couldn’t make
  the picture."

### Reloads, tabs and old saves

- **What's kept.** The browser keeps the bench at each stretch's first break and sprinkle, and
  whenever a shard is set, the clocks tick or the page is left. It keeps each change of design, even
  before any break. Loose pieces, even those in a setter's hands, are lost at a reload or a new start.
- **All of a browser's tabs work on the one serpent,** each with its own tarp. They share its shards,
  clocks, can and design, and the mortar dries while any of them is being played. A finished serpent
  is kept only once, and no tab or reload brings back one that was removed.
- **A tab that's out of step** with what's kept starts again from that, as if it had been reloaded.
  So "Start over" in one tab starts over in all. If a tab breaks a plate before it has heard of a
  change to that stretch's design, it gets the new cartload in place of the break.
- **A sprinkle** shows its drops and its advice in the tab that made it, and every tab keeps its loose
  shards. Two at the same moment count as one. A patch stays hard if it hardened in a tab that had
  yet to hear of the sprinkle.
- **"Start anew"** ends only the serpent that "Start over" asked about, however far that has got. If
  another has taken its place, it changes nothing, and the tab goes back to the bench, or shows that
  other serpent if it's finished.
- **Old saves** still open, and their finished serpents are kept, in their order. Those from before
  designs are Classic, and a stretch from before the can has a full one.
  site/src/rules/kept/old_saves.stet says what each form of save holds.
- **A damaged save** isn't salvaged, and a damaged design is never passed off as Classic. The page
  says "A saved serpent couldn’t be read.", and only that serpent is lost, whether it's finished or
  under way. The others are numbered without it. A fresh bench that takes its place is Classic if no
  serpent has been finished, and otherwise a surprise. The notice stays until it's dismissed, and
  isn't given again for the same serpent.
- **If the browser refuses to read the finished serpents,** the page says "Finished serpents can’t be
  read just now. Reload to try again." That stays until it's dismissed or they're read. Play goes on,
  and none counts as damaged or removed. Any that are finished meanwhile can be visited, and come
  after the others once those can be read.
- **If storage is full,** the page says so. It never drops a serpent to make room.

### Screens

- On a small screen, a setter's card leaves out their name, and then how much they've covered. It
  keeps clear of the tarp. The footer's buttons leave out their icons.
- With a larger font in the browser, the header, the advice and the footer's buttons grow, and the
  bench shrinks to make room. It doesn't move when the advice changes.
- After a change of size, a finished serpent fills its view's height again, around the same spot,
  unless the player has zoomed it. On a phone held either way, it and all the buttons are in view.
- If the browser resets its graphics, everything is drawn again once it hands back the canvases, with
  the same loose shards, setters' lines, chosen piece and view. The setters wait meanwhile. After five
  seconds with a blank bench or serpent, the page says to reload, until the canvases come back.

## The limits

- **Large text** is allowed for up to a font size of 24, on a phone of 390 by 844 held either way, and
  in larger windows. Beyond that, the header, the advice or the footer's buttons may be cut off.
- **A long line** is handed back one shard at a time, which delays a stretch's end. One of 76 shards
  took 52 seconds.
- **A crash** can lose the last second or so. If the browser then refuses its database too, the bench
  can be a minute behind. A serpent that was finished in that minute stays as it was, so playing its
  end again changes nothing.
- **With storage full,** a reload goes back to the last good save. That can lose set shards or a
  serpent that was just finished, bring back one that was removed, or undo a sprinkle, so that it can
  be used again.
- **If two tabs save at the same moment,** one can overwrite the other. The overwritten tab saves its
  shards, hardening and sprinkle again, unless it has closed or the two disagree. If they do, as when
  both set a shard in the same patch or begin a stretch in different designs, one starts again from
  the other's save. An overwritten change to an open patch is lost, as the board then shows.
- **If the save is too damaged to read at all,** a finished serpent that has no file yet is lost along
  with the one under way.
- **The page from before the can** shows the clocks without a sprinkle's time, so a patch that's living
  on that time hardens as soon as it's played there. After a rollback, its saves undo the sprinkle and
  refill the can, unless a newer tab is still open. In a tab that was left open, it says that it
  couldn't save once a newer tab has, and a reload loses what's played there.
- **The page from before designs** also shows every serpent as Classic, and its saves drop the design
  of the one under way. So a save that has lost its whole design is taken for one of those.
- **The page from before files** doesn't show the serpents that have files, and does them no harm. It
  kept one serpent with no number. If that's identical to another, as two bare ones can be, the two
  count as one.

## Where each proof stops

These are the rules that must always hold. Each is proved unless it says otherwise, and is followed
by the jobs that its proof leaves out.

**A break replaces one piece with pieces that together have its exact outline and pattern.** Each
point of the piece is in exactly one part, at its old place on the plate, and no other point is in
any. No corner is lost, and both sides of a crack get the very same new ones, which lie on the crack
and the old edge to within rounding. A stroke breaks every piece that it reaches, unless that would
leave a crumb, and changes no other. Sliding, dragging and resizing lose and change no piece. A set
shard's corners are rounded to 1/1200 of a round plate's width.

*Only tested:* that rounding doesn't add up over many breaks; that a set shard keeps its area; which
pieces a stroke reaches, and that the crack follows it; that a snap with no chalk line breaks any
piece that's large enough; and that the parts start where they were.

**Setters choose the best fit among the placements they try, and hand back anything that would
overlap.** They take their shards in order, try each in the gaps as they are just then, and hand it
back exactly when no placement has room or the mortar is hard. No two shards in a patch share a
point, and none touches its border.

*Only tested:* finding gaps and placements, so the proof would allow a setter who tried none; each
motif's shape; that the score favors the right color and a snug fit; that shapes which are apart count
as having room; that the border goes all round a patch; and that a chalk line leaves a part that fits.

**Each tossed shard is set or handed back, exactly once,** unless its tab starts again first. A
setter's first shard doesn't wait forever, and a stretch ends just when all of it is hard and the
setters' lines are empty.

*Only tested:* that no two loose shards have the same id, and that the page hears just once of each
one that's set or handed back.

**Nothing can be added to hardened mortar.** A hard patch doesn't change at all, no patch or set
shard is lost or moved, and mortar only gets wetter by a sprinkle, even when taking in another tab's
work. The four patches dry at the same rate, "Let it harden" hardens them all, and earlier stretches
are hard.

A save gives back the bench's shards and clocks exactly. Every save is checked against the one
before it, and changes nothing if it's of another serpent or would undo any of this. One from a tab
that's up to date is never refused. A save is also checked as it's read, and a sound one with convex
shards is never taken for damaged. The compiler checks that the page can't spread mortar without
going by what's saved.

*Only tested:* turning each form of save into text and back; that set shards are convex; and that a
tab takes in the others' work. That the bench outlasts a killed browser was tried by hand.

**A stretch is sprinkled once at most, and a sprinkle never moves or loses a shard.** The watering
can's rules above are proved, for one can that all tabs share and that a reload keeps. Every save is
checked not to refill it, and to add time only as it empties it, and then 15 seconds at most.

*Only tested:* that the can is refused before the first break, and during a pause or a dialog; what
the card's bar shows; that another tab gains the whole 15 seconds, and keeps its loose shards; and
that a new serpent or an old save has a full can.

**A patch's design never changes after the first break of its stretch,** whichever tab tries, until
another serpent is started. A save keeps the fixed patches as they were played and leaves the open
ones alone, and play starts in the design that's saved. What each change does to the open patches is
proved too, and so is which design a new start gets.

*Only tested:* that a stretch doesn't count as begun before its first break; that the page looks at
the newest design before that break, and saves straight after it; which changes deal a new cartload;
that a surprise is random; and that a damaged design is refused and reported.

**A finished serpent stays exactly as it was finished, until the player removes it.** It stays in the
save until it counts as safely in a file of its own, and no new work takes its number. The list has
each one that's kept, once and in order, and shows the file's copy if there is one. The compiler
checks that only shelf/files.stet writes those files, that only "Remove" can call the function that
removes one, and that "Save the picture" can't use storage. Nothing outside shelf/ writes to storage
but the sound's switch.

*Only tested:* telling when a serpent is finished, and when it's safely in its file; that
shelf/files.stet itself changes or removes no other serpent than the player's choice; that "Remove"
asks first; finding old saves' serpents, and their order; and that damage or a refusal is reported
and loses no other serpent, even if the save has lost its count too. A test checks that the save of
every second is no larger with 50 serpents. By hand, with 480 shards in each, a frame took about as
long as with none (19.4 against 18.6 ms, with no GPU), and opening the page took 0.3 s more.

**"Start over" never ends a serpent other than the one that it asked about.** What's proved is that a
new start ends the saved serpent if that has the number that it's given, and otherwise changes nothing.

*Only tested:* that the page asks first, and gives that serpent's number; and that it tells that one
from a later one with the same number, which can happen once a save has been lost or damaged.

**A saved picture shows every shard of its serpent.** This isn't proved. The page checks for every
picture that the browser hasn't wiped it, or anything that it was copied from.

*Only tested:* that the picture is the one on show, and that it's the same after a graphics reset as
after a reload. The resets were real, but on a GPU that's drawn in software.

## The code

The program is in site/src, and its styles are in site/style.css.

| Where | What |
|-|-|
| geometry/ | Vectors, lines, convex polygons and poses |
| rules/ | The whole game, with no page in it. Start with piece, patch and fitting, which have SPEC.md's three rules. setter and day carry them through a day, record is what's saved of one, and kept shares that among tabs. cabinet has the finished serpents, design has what the player draws, and serpent has the motifs' shapes |
| rules/kept/ | The parts of kept for damaged saves and for old ones |
| shelf/ | What the browser keeps. save has the serpent under way, files the finished ones, and old_slots what older pages left. identity tells one serpent from another, and notices reports those that can't be read |
| state/ | The state of one tab. game has its day and the player's moves, clock passes the time, and sharing keeps in step with other tabs. questions asks before what can't be undone, and screen says what's on show |
| art/ | The drawing. scene is one frame of the game, panorama is the finished serpent, and sheets has what's painted once and then copied |
| hand, keys | The pointer and the keyboard |
| app, worksite, stage, cards, board, help, gallery, blank | The views. app also has the claims on who may save |
| coach, crew, layout, sound, words | The advice, the setters, where things go on the canvas, the sounds, and the wording of figures |

Tests are in .tests files, beside what they test. The page tests share three helpers: steps presses
keys and buttons, saves builds and reads saves, and player aims the pointer. They read back what the
page shows, in windows of many sizes and in two tabs at once. They run the sounds, but nothing checks
how those sound.

The scripts in test/ drive the built page in Chromium, for what a page test can't do: reset the
graphics, refuse the database, enlarge the font, change the keyboard, drag with the right button, or
read a card's colors. slow/reset.mjs takes over a minute, so it's run by hand, as its first lines say.

The page uses Stet's look, icons, dialog, tabs, toasts, shortcuts, extra/zoomable, and the `Flick` of
extra/gestures. It leaves that package's `Pointers`, which pans and pinches, since a stroke needs
its own two ends. It leaves tooltips too, since they attach to elements and the shards are on a
canvas.
