# Shards for the Serpent

A game on a 2D canvas. Four mosaic setters have spread wet mortar along a winding park bench. You
break plates and toss them the shards before it hardens. After three stretches the bench is a
serpent, which you can scroll along and save as a picture.

    stet run --watch    # serves it at http://127.0.0.1:8080
    stet test           # needs Node 22.15 or later, and Chromium
    stet prove

It's written in Stet, whose pages are experimental. It has only been tried in Chromium.

## How to play

- **Break** a plate by drawing a stroke across it. The first break of each stretch starts its clock.
- **Toss** a shard by dragging or flicking it to a setter. Their bubble shows their largest gap of
  one color, and holding a shard over their patch shows where it would go.
- **Snap** a shard with a stroke that starts beside it. One that's handed back usually has a chalk
  line, and a stroke roughly along that line follows it exactly.
- **Sprinkle** the mortar, once in each stretch, for 15 more seconds.
- **Without dragging,** tap a piece to choose it. Then tap it again to break it, or tap a setter.
- **With keys,** ← and → choose, B breaks, 1 to 4 toss, C calls the cart, S sprinkles and P pauses.
  B and the numbers also work on the piece that's under the mouse. Tabbing to a setter's card shows
  where the chosen shard would go. Keys don't aim a break or move a shard, so B breaks on the chalk
  line or near the middle.

A few things that the brief left open:

- A setter takes a shard of the wrong color if it fits. It counts as cover, but not for color.
- Whole plates can't be tossed, and a break that would only chip off a crumb doesn't happen.
- A shard that's tossed at a hard patch comes back. Once all four are hard, it stays on the tarp.
- A card says "full!" when no gap is worth asking for. That setter still sets whatever fits. If a
  shard that doesn't is held over their patch, or handed back with no chalk line, the advice says
  that their patch is full.
- The cart comes by itself when a wanted color runs out and the tarp has room. Calling it throws out
  the oldest pieces if it has to, and leaves some of each color that's asked for. Loose pieces are
  left behind at the end of a stretch.
- The pace is chosen before the first break. Mortar doesn't dry during a pause or in a hidden tab.
- The head and the tail come ready tiled.
- The browser keeps the bench at each stretch's first break and sprinkle, and whenever a shard is
  set, the clocks tick or the page is left. Loose pieces don't outlast a reload, even those in a
  setter's hands.
- All of a browser's tabs work on the one serpent, each with its own tarp, and the mortar dries while
  any of them is being played. A tab that's out of step with what's kept starts again from that, as
  if it had been reloaded. So "Start over" in one tab starts over in all.
- On a small screen, a setter's card leaves out their name, and then how much they've covered. It
  keeps clear of the tarp. The footer's buttons leave out their icons.
- `?seed=7`, or any other whole number, gives the same first cartload each time.

## The watering can

- "Sprinkle" gives each of the stretch's wet patches 15 more seconds, at any pace. A clock may go
  above the time that it started with, and its card's bar is then just full.
- A patch that has hardened stays hard, and gains nothing, since nothing can be added to hardened
  mortar. That goes for one that hardened in a tab which had yet to hear of the sprinkle, too.
- It can be used once in a stretch, from that stretch's first break until all four patches are hard,
  but not during a pause or while a dialog is open. Each stretch has a full can, and so does one
  that an earlier version saved. An unused can doesn't carry over.
- It doesn't start clocks that are waiting, as they do after a reload.
- The added time and the empty can are kept at once, and all tabs share them. Each tab keeps its
  loose shards. If two tabs sprinkle at the same moment, that counts as one sprinkle.
- The drops and the advice show in the tab that sprinkled. As with any news, the advice about a shard
  that's being carried over a patch comes first.

## Designing the serpent

Each patch has a ground glaze, a motif, and a different glaze for the motif. The mortar's stain, the
bubbles and cards, where setters put a shard, the advice, the cart and the figures all go by those.

| Motif | What's in the motif's glaze |
|-|-|
| Diamond | A diamond from the top of the patch to its foot |
| Sun | A disc in the middle, five sixths of the patch's height across |
| Ribbon | The middle third of its height, along the bench's curve |
| Checks | The upper left and lower right quarters, split along that curve and straight down |
| Plain | Nothing |

- "Design" opens the drawing board at any time during the work, and the mortar waits. Changes take
  effect at once. Picking the glaze that the other part has swaps the two.
- With keys, Tab goes from one control to the next, ← and → choose a patch, and Escape closes the
  board. It opens at the first open patch.
- A patch is open until the first break of its stretch, in any tab. After that it's fixed, and has a
  padlock. If a tab breaks a plate before it has heard of a change to that stretch, it gets the new
  cartload in place of the break.
- A Plain patch keeps its motif's glaze, which shows again if it's given another motif.
- "Use for all", "Classic", "Same as last" and "Surprise me" change all the open patches, and no
  others. A surprise gives no patch the ground or the motif of a neighbor, even a fixed one.
- A change to the stretch at hand deals its first cartload afresh. A change to later ones leaves the
  tarp and the clocks alone.
- Each change is kept, even before any break, and all tabs share it.
- The first serpent is Classic, and the one after a finished serpent starts with a surprise. "Start
  over" and a change of pace keep the design. Once the last patch is hard the serpent is finished,
  so "Start over" then gives a surprise too.
- Each finished serpent keeps its own design. Those of earlier versions are Classic.
- A damaged design makes a damaged serpent, and is never passed off as Classic. The fresh bench
  that takes its place is Classic if no serpent has been finished, and otherwise a surprise.

## Finished serpents

- Every serpent is kept from when its last patch hardens, once only, however many tabs are open.
  Those that earlier versions of the page still hold are kept too, in their order.
- "Last serpent" opens the newest, and "Earlier" and "Later" go through them, counting from the
  oldest. The mortar waits during a visit.
- "Remove" asks first, and removes only the one shown. The view goes to the one before it, or else
  the one after it, or else back to the bench. No other tab or reload brings it back.
- If storage is full, the page says so. It never drops a serpent to make room.
- A damaged save isn't salvaged. The page says "A saved serpent couldn’t be read.", and only that
  serpent is lost, whether it's finished or under way. The others are numbered without it. The
  notice stays until it's dismissed, and isn't given again for the same serpent.
- After a change of size, the picture fills its view's height again, around the same spot, unless
  the player has zoomed it. On a phone held either way, it and all the buttons are in view.

## The rules, and how they're kept

The proofs are about site/src/rules and site/src/geometry, and about calls that return. Nothing
proves that the page never panics, and all that it draws is only tested.

**A break replaces one piece with pieces that together have its exact outline and pattern.** A piece
is a plate and the straight cuts that led to it.

- *Proved of the cuts:* each point of a broken piece is in exactly one of its parts, and no other
  point is in any. Every part keeps the same plate, in that plate's coordinates. A stroke or a snap
  swaps each shard that it breaks for two or more such parts, and changes no other shard. A stroke
  breaks every shard that it reaches, unless that would leave a crumb. Sliding, being dragged and a
  change in the tarp's size lose no piece, and change none.
- *Proved of the outline that's drawn, fitted and set:* it's always the plate's rim, trimmed by just
  those cuts. A break loses none of its corners, and both sides of a crack get the very same new
  ones. At the size of a plate, each new corner is on the crack and on the old edge, to within
  rounding. Each corner of a set shard is one of its outline's, rounded to the grid.
- *Only tested:* that rounding doesn't add up over many breaks, so the areas still make a whole
  plate; that a set shard keeps its area; which pieces a stroke reaches, and that the crack follows
  it; that a snap with no chalk line breaks any piece that's large enough; that the parts start
  where they were; and that the pattern is painted in the right place, on the tarp and on the bench.

**Setters choose the best fit among the placements they try, and hand back anything that would
overlap.** A set shard's corners are rounded to a grid of 1/1200 of a round plate's width, where the
test for overlap is exact.

- *Proved, on every motif:* what a setter sets is the first shard in their line, turned and moved to
  one of the placements that they try in the gaps as they are just then. It has room, and scores at
  least as well as any other of those that has room. They hand a shard back exactly when none has
  room, or the mortar is hard. No two shards in a patch share a point, and none touches the kerbs
  around the patch.
- *Only tested:* finding gaps and placements, so a setter who thought of none would keep the proof;
  that each motif has its shape; that the score favors the right color and a snug fit; that the test
  for overlap accepts shapes that are apart; that the kerbs cover all that's outside a patch, so
  that neighboring patches can't overlap; and that a chalk line leaves a part that fits.

**Each tossed shard is set or handed back, exactly once.** A reload or a new start is the exception,
since loose pieces aren't kept.

- *Proved:* a toss moves one shard from the tarp to the end of a setter's line. It only leaves that
  line by going into the mortar or back to the tarp, and never both. Each step of a setter's time
  brings their first shard nearer to that, and a stretch doesn't end while anyone has a shard in line.
  Once all four patches are hard, no shard joins a line, and the work ends when the lines are empty.
- *Only tested:* that no two loose shards have the same id, and that the page hears once of each.

**Nothing can be added to hardened mortar.**

- *Proved of a day:* a patch takes a shard exactly when it's wet and has room. Whatever is done to a
  day, including the move to the next stretch and taking in another tab's work, no patch is lost, or
  loses or moves a shard, or gets wetter but by a sprinkle, and a hard one doesn't change at all. Each
  step of work dries all four patches by that long, "Let it harden" hardens them all, and earlier
  stretches are always hard.
- *Proved of what's kept:* a record has just the day's shards and times, and each of its patches
  comes back exactly as it was kept. A true record is never refused, provided that its shards are
  convex. A day that's up to date is never refused a save. A new start only ends the serpent that
  it's asked to. The compiler checks that the page only starts a day by way of rules/kept, and only
  saves one by way of the shelf.
- *Checked on every save:* that it's the same serpent, and that no kept patch would lose a shard, get
  wetter but by a sprinkle, or change once it's hard. It's proved that a save which fails that check
  changes nothing. A record is also checked as it's read, and one that breaks the rules gives way to
  a fresh bench.
- *Only tested:* that frames are turned into steps of the right length; that the page saves when it
  should, takes in other tabs' work, and asks before it ends an unfinished serpent; that what earlier
  versions kept is taken up; that JSON gives back what it was given; and that set shards are convex.
- *Tried by hand:* that the bench outlasts a killed browser. A test only checks where it's kept.
- *Not promised:* a crash can lose the last second or so. If storage is full, the page says so, and
  a reload goes back to the last good save. Browsers have no lock on that storage, so one tab's save
  can overwrite another's of the same moment. That other tab then saves its shards and hardening
  again, unless it has closed or the two disagree.

**A stretch is sprinkled once at most, and a sprinkle never moves or loses a shard.**

- *Proved of a day:* a sprinkle works exactly when the stretch has had its first break, has wet
  mortar and has a full can, and the crew are at it. It gives each wet patch just 15 seconds, changes
  no shard that's set, loose or in a setter's hands, and doesn't start the clocks. Nothing else adds
  time but taking in another tab's sprinkle, which empties the same can, and leaves the tarp and the
  setters' lines alone. The can stays empty for the rest of its stretch, and the next one's is full.
- *Proved of what's kept:* a save has the day's can, and a day that takes up a stretch starts with
  the can that's kept.
- *Checked on every save:* that a stretch's empty can isn't refilled, and that a clock only gains
  time, 15 seconds at most, in the save that empties the can.
- *Only tested:* that the page saves at once, and saves again if that's overwritten; that another tab
  gains the whole 15 seconds, and takes them in without starting again; that a pause or a dialog
  stops a sprinkle; and that an earlier version's stretch has a full can.
- *Not promised:* while storage is full, a reload undoes a sprinkle, with both its time and its empty
  can. So does a save by an earlier version, unless a tab that knows of the sprinkle is still open.
  An earlier version shows the clocks without the added time, so a patch that's living on that time
  hardens as soon as it's played there.

**A patch's design never changes after the first break of its stretch.**

- *Proved:* a stroke or a snap that breaks anything fixes its stretch, and a day never changes the
  design of mortar that it has spread. A save fixes just the patches that its day has begun, in that
  day's design, and leaves the design of the others as it's kept. Until another serpent is started,
  no change, save or filing opens a kept patch again or changes a fixed one's design, whichever tab
  it comes from. A change does to the open patches what it says, and a surprise makes each unlike
  the one before it. A new start keeps an unfinished serpent's design, and follows a finished one
  with a surprise. A day starts in the design that's kept.
- *Only tested:* that the page looks at what's kept before a first break, and saves straight after
  it; that each button asks for the right change; which changes deal a new cartload; that the board
  shows what's kept; that a surprise is random; and that a damaged design is refused and reported.
- *Not promised:* a change to an open patch can be overwritten by another tab's save of the same
  moment, and the board then shows that. If two tabs begin a stretch in different designs at the
  same moment, the one whose save is overwritten starts again from the other's. An earlier version,
  in a tab that's still open or after a rollback, shows every serpent as Classic, and its saves drop
  the design of the one under way. A save with no design at all can't be told from an earlier
  version's.

**A finished serpent stays exactly as it was finished, until the player removes it.** The serpent
under way is saved every second, so finished ones are filed apart from it, each under its number.
One that hasn't been filed yet stays in that same save, even once the next is started.

- *Proved:* no save, new start or change of design loses or changes a finished serpent. The save
  only lets go of one that the cabinet says is on disk, or removed. It never goes on with work under
  a number that the cabinet has used. The list has each serpent that's kept and not removed, once,
  in order of number, and no other copy is shown in place of a filed one. When the wanted serpent
  has gone, the one that's picked is the one before it, or else after it. The compiler checks that
  only "Remove"'s action marks a serpent as removed.
- *Checked by the compiler:* who may write to storage. A line in package.stet refuses any write to a
  serpent's file from outside shelf.stet, whether by `Storage.set_file` or `storage.records`. The
  claims in app.stet refuse any other write but by way of the shelf or the sound's switch, and let
  only the shelf's own task call its `erase`. "Save the picture" can't use storage at all.
- *Caught by a test, and not by the compiler:* a new function in shelf.stet that writes those files.
  No claim can rule that out, since `storage.records` writes them from a task that a claim can't
  name. The test presses the page's buttons, and checks that each file is still the same.
- *Only tested:* that the page files each serpent, tells those rules truly what's on disk, and
  erases only what's been removed; that "Remove" asks first; that the view shows the serpent that was
  picked; that earlier versions' serpents are found and put in order; and that damage is reported,
  and loses no other serpent.
- *Measured by hand:* with 50 serpents of 480 shards, a frame of play took about as long as with
  none (19.4 against 18.6 ms, with no GPU), and opening the page took 0.3 s more. A test only checks
  that the save of every second is no larger.
- *Not promised:* while storage is full, a reload can undo a removal or lose a serpent that was just
  finished, and the page says that it couldn't save. A serpent that hasn't been filed yet is lost
  with the one under way if their save isn't JSON at all. An earlier version kept one serpent with no
  number, so if that's identical to another, as two bare ones can be, they count as one. A page
  that's rolled back doesn't show the filed serpents, but leaves them alone.

Page tests read back the gestures, keys, clocks, figures, advice, chalk line, the ghost of a held
shard, the drops of water, the drawing board, the saved picture, and its view in windows of many
sizes, and play two tabs at once. They run the sounds, but nothing checks how those sound.

## The code

Everything is in site/src.

| Where | What |
|-|-|
| geometry/ | Vectors, lines, convex polygons and poses |
| rules/ | The whole game, with no page in it. Start with piece, patch and fitting, which have the three rules. setter, day and kept carry them through a day and a reload, cabinet has the finished serpents, design has what the player draws, and serpent has the motifs' shapes |
| art/ | The drawing. scene is one frame of the game, and panorama is the finished serpent |
| game, hand, keys, shelf | The page's state, its input, and what the browser keeps |
| app, worksite, stage, cards, board, help, gallery | The views |

It uses Stet's look, icons, dialog, tabs, toasts, shortcuts, extra/zoomable, and the `Flick` of
extra/gestures. It leaves that package's `Pointers`, which pans and pinches, since a stroke needs
its own two ends. It leaves tooltips too, since they attach to elements and the shards are on a
canvas.
