# Shards for the Serpent

A game on a 2D canvas. Four mosaic setters have spread wet mortar along a winding park bench. You
break plates and toss them the shards before it hardens. After three stretches the bench is a
serpent, which you can scroll along and save as a picture.

    stet run --watch     # serves it at http://127.0.0.1:8080
    stet test --scripts  # needs Node 22.15 or later, and Chromium
    stet prove

It's written in Stet, whose pages are experimental. It has only been tried in Chromium.

## How to play

- **Break** a plate by drawing a stroke across it. The first break of each stretch starts its clock.
- **Toss** a shard by dragging or flicking it to a setter. Their bubble shows their largest gap of
  one color, and holding a shard over their patch shows where it would go.
- **Snap** a shard with a stroke that starts beside it. One that's handed back usually has a chalk
  line, and a stroke roughly along that line follows it exactly.
- **Sprinkle** the mortar, once in each stretch, for 15 more seconds.
- **Without dragging,** tap a piece to choose it. Then tap it again to break it, or tap a setter.
- **With keys,** ← and → choose, B breaks, 1 to 4 toss, C calls the cart, S sprinkles and P pauses.
  B and the numbers also work on the piece that's under the mouse. Tabbing to a setter's card shows
  where the chosen shard would go. Keys don't aim a break or move a shard, so B breaks on the chalk
  line or near the middle.
- **On other keyboards,** a key that types one of those letters or digits does its job, wherever it
  is. Otherwise, one that types a letter outside the Latin alphabet counts as the letter in its place
  on a US keyboard, and the top row's 1 to 4 toss whatever they type. With Ctrl, Alt or Meta, they're
  all left to the browser.

A few things that the brief left open:

- A setter takes a shard of the wrong color if it fits. It counts as cover, but not for color.
- Whole plates can't be tossed, and a break that would only chip off a crumb doesn't happen.
- A shard that's tossed at a hard patch comes back. Once all four are hard, it stays on the tarp.
- A card says "full!" when no gap is worth asking for. That setter still sets whatever fits. If a
  shard that doesn't is held over their patch, or handed back with no chalk line, the advice says
  that their patch is full.
- The cart comes by itself when a wanted color runs out and the tarp has room. Calling it throws out
  the oldest pieces if it has to, and leaves some of each color that's asked for. Loose pieces are
  left behind at the end of a stretch.
- The pace is chosen before the first break. Mortar doesn't dry during a pause or in a hidden tab.
- The head and the tail come ready tiled.
- The browser keeps the bench at each stretch's first break and sprinkle, and whenever a shard is
  set, the clocks tick or the page is left. Loose pieces don't outlast a reload, even those in a
  setter's hands.
- All of a browser's tabs work on the one serpent, each with its own tarp, and the mortar dries while
  any of them is being played. A tab that's out of step with what's kept starts again from that, as
  if it had been reloaded. So "Start over" in one tab starts over in all.
- "Start anew" ends only the serpent that "Start over" asked about, however far that has got. If
  another has taken its place, it changes nothing, and the tab goes back to the bench, or shows that
  other serpent if it's finished.
- On a small screen, a setter's card leaves out their name, and then how much they've covered. It
  keeps clear of the tarp. The footer's buttons leave out their icons.
- With a larger font in the browser, the header, the advice and the footer's buttons grow, and the
  bench shrinks to make room. It doesn't move when the advice changes.
- `?seed=7`, or any other whole number, gives the same first cartload each time.

## The watering can

- "Sprinkle" gives each of the stretch's wet patches 15 more seconds, at any pace. A clock may go
  above the time that it started with, and its card's bar is then just full.
- A patch that has hardened stays hard, and gains nothing, since nothing can be added to hardened
  mortar. That goes for one that hardened in a tab which had yet to hear of the sprinkle, too.
- It can be used once in a stretch, from that stretch's first break until all four patches are hard,
  but not during a pause or while a dialog is open. Each stretch has a full can, and so does one
  that an earlier version saved. An unused can doesn't carry over.
- It doesn't start clocks that are waiting, as they do after a reload.
- The added time and the empty can are kept at once, and all tabs share them. Each tab keeps its
  loose shards. If two tabs sprinkle at the same moment, that counts as one sprinkle.
- The drops and the advice show in the tab that sprinkled. As with any news, the advice about a shard
  that's being carried over a patch comes first.

## Designing the serpent

Each patch has a ground glaze, a motif, and a different glaze for the motif. The mortar's stain, the
bubbles and cards, where setters put a shard, the advice, the cart and the figures all go by those.

| Motif | What's in the motif's glaze |
|-|-|
| Diamond | A diamond from the top of the patch to its foot |
| Sun | A disc in the middle, five sixths of the patch's height across |
| Ribbon | The middle third of its height, along the bench's curve |
| Checks | The upper left and lower right quarters, split along that curve and straight down |
| Plain | Nothing |

- "Design" opens the drawing board at any time during the work, and the mortar waits. Changes take
  effect at once. Picking the glaze that the other part has swaps the two.
- With keys, Tab goes from one control to the next, ← and → choose a patch, and Escape closes the
  board. It opens at the first open patch.
- A patch is open until the first break of its stretch, in any tab. After that it's fixed, and has a
  padlock. If a tab breaks a plate before it has heard of a change to that stretch, it gets the new
  cartload in place of the break.
- A Plain patch keeps its motif's glaze, which shows again if it's given another motif.
- "Use for all", "Classic", "Same as last" and "Surprise me" change all the open patches, and no
  others. A surprise gives no patch the ground or the motif of a neighbor, even a fixed one.
- A change to the stretch at hand deals its first cartload afresh. A change to later ones leaves the
  tarp and the clocks alone.
- Each change is kept, even before any break, and all tabs share it.
- The first serpent is Classic, and the one after a finished serpent starts with a surprise. "Start
  over" and a change of pace keep the design. Once the last patch is hard the serpent is finished,
  so "Start over" then gives a surprise too.
- Each finished serpent keeps its own design. Those of earlier versions are Classic.
- A damaged design makes a damaged serpent, and is never passed off as Classic. The fresh bench
  that takes its place is Classic if no serpent has been finished, and otherwise a surprise.

## Finished serpents

- Every serpent is kept from when its last patch hardens, once only, however many tabs are open.
  Those that earlier versions of the page still hold are kept too, in their order.
- "Last serpent" opens the newest, and "Earlier" and "Later" go through them, counting from the
  oldest. The mortar waits during a visit.
- "Remove" asks first, and removes only the one shown. The view goes to the one before it, or else
  the one after it, or else back to the bench. No other tab or reload brings it back.
- If storage is full, the page says so. It never drops a serpent to make room.
- A damaged save isn't salvaged. The page says "A saved serpent couldn’t be read.", and only that
  serpent is lost, whether it's finished or under way. The others are numbered without it. The
  notice stays until it's dismissed, and isn't given again for the same serpent.
- If the browser refuses to read them, the page says "Finished serpents can’t be read just now. Reload
  to try again." That stays until it's dismissed or they're read. Play goes on, and none counts as
  damaged or removed. Any that are finished meanwhile can be visited, and come after the others
  once those can be read.
- After a change of size, the picture fills its view's height again, around the same spot, unless
  the player has zoomed it. On a phone held either way, it and all the buttons are in view.

## A graphics reset

- If the browser wipes its canvases, everything is drawn as before once it hands them back. Loose
  shards, setters' lines, the chosen piece and the view's place stay as they were.
- The mortar and the setters wait while the bench can't be drawn. After five seconds of that, or of a
  finished serpent that can't be drawn, the page says to reload. The notice goes if the canvases
  come back.
- "Save the picture" saves the whole serpent, or saves nothing and says "This browser couldn’t make
  the picture."

## The rules, and how they're kept

The proofs are about the game's rules (site/src/rules and site/src/geometry), and not about the page
around them. So for every rule below, it's only tested that the page passes on what the player does,
keeps time, saves when it should, and draws the result. Nothing proves that the game never panics or
hangs. What can still go wrong with saving is listed once, under "What isn't promised".

**A break replaces one piece with pieces that together have its exact outline and pattern.** A piece
is a plate and the straight cuts that led to it.

- *Proved of a break:* each point of the broken piece is in exactly one of its two or more parts, and
  no other point is in any. Each point keeps its place on the plate, and so its paint. A stroke
  breaks every piece that it reaches, unless that would leave a crumb, and changes no other. Sliding,
  being dragged and resizing the tarp lose no piece, and change none.
- *Proved of outlines:* a piece's outline is its plate's rim, trimmed by just its cuts. A break loses
  no corner, and both sides of a crack get the very same new ones. Those lie on the crack and on the
  old edge, to within rounding. Each corner of a set shard is one of its outline's, rounded to a grid
  of 1/1200 of a round plate's width.
- *Only tested:* that rounding doesn't add up over many breaks; that a set shard keeps its area; which
  pieces a stroke reaches, and that the crack follows it; that a snap with no chalk line breaks any
  piece that's large enough; and that the parts start where they were.

**Setters choose the best fit among the placements they try, and hand back anything that would
overlap.**

- *Proved, on every motif:* a setter takes the first shard in their line, and tries it in the gaps as
  they are just then. Of the placements that have room, they choose one with the highest score. They
  hand it back exactly when none has room, or the mortar is hard. No two shards in a patch share a
  point, and none touches the border around the patch.
- *Only tested:* finding gaps and placements, so the proof would allow a setter who tried none; that
  each motif has its shape; that the score favors the right color and a snug fit; that shapes which
  are apart count as having room; that the border goes all round a patch, so that neighboring patches
  can't overlap; and that a chalk line leaves a part that fits.

**Each tossed shard is set or handed back, exactly once.** But loose shards are lost, even in a
setter's hands, at a reload, at a new start, or when a tab falls out of step with another.

- *Proved:* a toss moves one shard from the tarp to the end of a setter's line. It only leaves that
  line for the mortar or the tarp, and never for both. A setter's first shard doesn't wait forever,
  and a stretch doesn't end while anyone has one in line. Once all four patches are hard, no shard
  joins a line, and the stretch ends when the lines are empty.
- *Only tested:* that no two loose shards have the same id, and that the page hears just once of each
  one that's set or handed back.

**Nothing can be added to hardened mortar.**

- *Proved of play:* a patch takes a shard exactly when it's wet and has room. No patch is lost, no set
  shard is lost or moved, and a hard patch doesn't change at all. Mortar only gets wetter by a
  sprinkle. All that holds from stretch to stretch, and when taking in another tab's work. The four
  patches dry at the same rate, "Let it harden" hardens them all, and earlier stretches are hard.
- *Proved of saves:* a save has just the bench's set shards and clocks, and gives them back exactly.
  A tab that's up to date is never refused a save. A sound save is never taken for one that breaks
  the rules, provided that its shards are convex.
- *Checked on every save:* that it's of the same serpent, and that no saved patch would lose a shard,
  change once it's hard, or get wetter except by a sprinkle. It's proved that a save which fails this
  check changes nothing. A save is also checked as it's read, and one that breaks the rules gives way
  to a fresh bench.
- *Checked by the compiler:* the page can't spread mortar without going by what's saved.
- *Only tested:* turning a save into text and back, including an earlier version's; that set shards
  are convex; that a tab takes in the others' work; and that the page asks before it ends an
  unfinished serpent.
- *Tried by hand:* that the bench outlasts a killed browser.

**A stretch is sprinkled once at most, and a sprinkle never moves or loses a shard.**

- *Proved of play:* a sprinkle works exactly when the stretch counts as begun, its can is full, some
  of its mortar is wet, and the crew aren't between stretches. It gives each wet patch just 15
  seconds, and doesn't start the clocks. It changes no shard, whether set, loose or in a setter's
  hands. Nothing else adds time but another tab's sprinkle, which empties the same can. The can stays
  empty for the rest of its stretch, and the next stretch's is full.
- *Proved of saves:* a save says whether the can is empty, and a reload starts with that same can.
- *Checked on every save:* that an empty can isn't refilled, and that a clock only gains time in the
  save that empties the can, and then 15 seconds at most.
- *Only tested:* that a stretch doesn't count as begun before its first break; that a pause or a
  dialog stops a sprinkle; that another tab gains the whole 15 seconds, and keeps its loose shards;
  and that a new serpent, or a stretch that an earlier version saved, has a full can.

**A patch's design never changes after the first break of its stretch.**

- *Proved:* any break fixes its stretch. A save keeps the fixed patches as they were played, and
  leaves the design of the open ones alone. Until another serpent is started, no tab can change a
  patch that's saved as fixed, or open it again. A change does just what it says to the open patches,
  and a surprise gives each a ground and a motif unlike those of the one before it. A new start keeps
  an unfinished serpent's design, and follows a finished one with a surprise. Play starts in the
  design that's saved.
- *Only tested:* that a patch stays open until that first break; that the page looks at the newest
  design before the break, and saves straight after it; which changes deal a new cartload; that a
  surprise is random; and that a damaged design is refused and reported.

**A finished serpent stays exactly as it was finished, until the player removes it.** Each gets a
file of its own. Until then it stays in the same save as the serpent under way.

- *Proved:* once a serpent counts as finished, no save, new start or change of design loses or
  changes it. It stays in the save until it counts as safely in its file, or removed. No new work
  takes the number of one that has a file or was removed. The list has each serpent that's kept and
  not removed, once and in order, and shows the file's copy if there is one. If the one that's wanted
  has gone, the one before it is picked, or else the one after.
- *Checked by the compiler:* only shelf.stet can write a serpent's file. Nothing else writes to
  storage but the sound's switch, and "Save the picture" can't use storage at all. Only "Remove" can
  call the function that removes a serpent.
- *Only tested:* telling when a serpent is finished, and when it's safely in its file; that shelf.stet
  itself changes, erases or marks as removed no serpent but the one that the player removes; that
  "Remove" asks first; that earlier versions' serpents are found and put in order; that damage is
  reported, and loses no other serpent; and that a refusal to read them is reported and loses none,
  even if the save has lost its count too.
- *Measured by hand:* with 50 serpents of 480 shards, a frame of play took about as long as with
  none (19.4 against 18.6 ms, with no GPU), and opening the page took 0.3 s more. A test only checks
  that the save of every second is no larger.

**"Start over" never ends a serpent other than the one that it asked about.**

- *Proved:* a new start names a serpent by its number. It ends the one that's saved if that has the
  number, and otherwise changes nothing.
- *Only tested:* that the page names the serpent that it asked about; and that it tells that one from
  a later one with the same number, which can happen once a save has been lost or damaged.

**A saved picture shows every shard of its serpent.**

- *Checked for every picture:* that the browser hasn't wiped it, or anything that it was copied from.
- *Only tested:* that the picture is the one on show, and that it's the same after a reset as after a
  reload. The resets were real, but on a GPU that's drawn in software.

### What isn't promised

- **Large text** is allowed for up to a font size of 24, on a phone of 390 by 844 held either way, and
  in larger windows. Beyond that, the header, the advice or the footer's buttons may be cut off.
- **A long line** is handed back one shard at a time, which delays a stretch's end. One of 76 shards
  took 52 seconds.
- **A crash** can lose the last second or so. If the browser then refuses its database too, the bench
  can be a minute behind. A serpent that was finished in that minute stays as it was, so playing its
  end again changes nothing.
- **If storage is full,** the page says so, and a reload goes back to the last good save. That can
  lose set shards or a serpent that was just finished, bring back one that was removed, or undo a
  sprinkle, so that it can be used again.
- **If two tabs save at the same moment,** one can overwrite the other. The overwritten tab saves its
  shards, hardening and sprinkle again, unless it has closed or the two disagree. If they do, as when
  both set a shard in the same patch or begin a stretch in different designs, one starts again from
  the other's save. An overwritten change to an open patch is lost, as the board then shows.
- **An earlier version** shows the clocks without a sprinkle's time, so a patch that's living on that
  time hardens as soon as it's played there. After a rollback, its saves undo the sprinkle and refill
  the can, unless a newer tab is still open. In a tab that was left open, it says that it couldn't
  save once a newer tab has, and a reload loses what's played there.
- **Still earlier versions** show every serpent as Classic, and their saves drop the design of the one
  under way. So a save that has lost its whole design is taken for one of theirs. The earliest don't
  show the serpents that have files, but leave them alone. They kept one serpent with no number, and
  if that's identical to another, as two bare ones can be, the two count as one.
- **If the save is too damaged to read at all,** a finished serpent that has no file yet is lost along
  with the one under way.

Page tests read back the gestures, keys, clocks, figures, advice, chalk line, the ghost of a held
shard, the drops of water, the drawing board, the saved picture, and its view in windows of many
sizes, and play two tabs at once. They run the sounds, but nothing checks how those sound. The
scripts in test/ drive the built page in Chromium, for what a page test can't do to its browser:
reset its graphics, refuse its database, enlarge its font or change its keyboard. slow/reset.mjs
takes over a minute, so it's run by hand, as its first lines say.

## The code

Everything is in site/src.

| Where | What |
|-|-|
| geometry/ | Vectors, lines, convex polygons and poses |
| rules/ | The whole game, with no page in it. Start with piece, patch and fitting, which have the three rules. setter, day and kept carry them through a day and a reload, cabinet has the finished serpents, design has what the player draws, and serpent has the motifs' shapes |
| art/ | The drawing. scene is one frame of the game, panorama is the finished serpent, and sheets has what's painted once and then copied |
| game, hand, keys, shelf | The page's state, its input, and what the browser keeps |
| app, worksite, stage, cards, board, help, gallery, blank | The views |

It uses Stet's look, icons, dialog, tabs, toasts, shortcuts, extra/zoomable, and the `Flick` of
extra/gestures. It leaves that package's `Pointers`, which pans and pinches, since a stroke needs
its own two ends. It leaves tooltips too, since they attach to elements and the shards are on a
canvas.
