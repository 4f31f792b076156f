# Reviews

## 2027-01-08, at 902976b (a second look, at the play and the canvas)

**One bug found.** The review below this one went into sprinkling and saving, so this one didn't.

### The bug

**After the browser resets its graphics, the game can't be seen while its mortar dries, and "Save the
picture" saves a wrong or blank picture. There's no notice.** A reset can follow a driver's crash or
update, or a shortage of graphics memory. The browser then wipes the page's canvases and hands them
back.

*To cause one,* start Chromium with `--use-angle=swiftshader --enable-unsafe-swiftshader
--ignore-gpu-blocklist --enable-gpu-rasterization`, so that its canvases are accelerated, and send it
the DevTools command `Browser.crashGpuProcess`. The canvases get `contextlost`, and then
`contextrestored`. That's how it was seen here, on a machine with no real GPU.

- **During play.** At 1280 by 800, open `?seed=7`, press →, B, 1, 2 and 3, wait for the shards to be
  set, and pause. Reset the graphics, and press "Carry on".
  - *Right:* the bench and the tarp are drawn as before, or else the mortar waits and the page says
    to reload. Mortar that hardens can never be filled, so it mustn't dry while nobody can play.
  - *Seen:* the tarp, every plate and loose shard, the cart, the bubbles and the head were gone.
    Three of the four patches were bare brick. The clocks ran on, Núria's from 1:28 to 1:08 in the 20
    seconds that I watched. Resizing the window didn't mend it, and nor did the next stretch. In
    another run, at a pixel ratio of 1.5, what was left also shrank to two thirds of its size, away
    from the cards.
- **The picture of that serpent.** Finish it by keys, without reloading, and press "Save the picture".
  - *Right:* the picture has the serpent's 9 shards, since SPEC.md says that whatever happens becomes
    part of the serpent that you save. Or else the page says that it couldn't make the picture.
  - *Seen:* serpent.png had no head, no tail, eleven patches of bare brick, and one shard's shadow.
- **A reset while a finished serpent is on show.** The view and its small copy went blank, and stayed
  so. "Save the picture" then gave a PNG of 7600 by 940 in which every pixel is transparent.

The saved serpent isn't harmed. After a reload, both pictures came out right.

### What else was tried

The built page was played in Chromium.

- **A whole serpent by mouse,** with a surprise design, 581 tosses and 235 tries at a chalk line. A
  separate check of its save found that none of the 301 set shards overlapped another, left its patch
  or reached beyond its plate. "Shards set" and "Covered" agreed with that check.
- **Input:** keys after each footer button, after a dialog and in each new stretch; Caps Lock and the
  number pad; Escape from a question over the help; letting a shard go on a card and outside the
  window; dragging by touch to all four setters; and turning a phone in the middle of a drag.
- **Things that meet:** visiting a serpent with shards in a setter's line, and three windows at play
  at once, whose clocks lost 30 seconds in 30.
- **Size:** over 500 loose slivers, when frames took about 70 ms with no GPU, and a finished serpent in
  windows from 320 by 1600 to 3840 by 600.
- **The browser:** dark mode, site data cleared during play, and site data blocked. With it blocked,
  the page warns, and a serpent can still be finished and visited.

### For the owner to decide

Each of these was seen. None loses any work.

1. **A long line holds up the end of a stretch.** Break up a whole cartload, and toss it all to one
   setter, mostly by holding 1 down. With 76 shards in line, the stretch went on for 52 seconds after
   "Let it harden", while each was handed back as too late. Should they all come back at once?
2. **Large text pushes "Let it harden" off a narrow screen.** With the browser's font size at 24, in a
   window of 390 by 844, that button wraps to below the foot of the window, and has to be scrolled to.
   The tarp hides the advice's first line.
3. **The keys go by their letters, and not by where they are.** With the keys of a Russian layout, B,
   S and P do nothing, so keys alone can't break a plate. With a French one, tossing needs Shift.

## 2027-01-08, at 4f52c5a (after the watering can)

**No bug found.** The cases below are for the owner to decide.

### What was tried

The built page was played in Chromium, by keys, mouse and touch.

- **Sprinkling:** before a break, twice, in each dialog, after a reload, after going back to the
  page, with another tab hidden, and in two windows at the same moment. Each stretch gained 15
  seconds once, and the other window kept its loose shards.
- **Saving:** a browser killed in each stretch and after a removal, full storage, a save that's cut
  short or has a bad field, and the previous version, both in an open tab and as a rollback.
- **Finished serpents:** finishing, saving the picture and removing, with two windows open.
- **Size:** over 400 chips in one Unhurried stretch, with a surprise design. Frames took about 50 ms
  at the end, with no GPU, and a reload kept the work. Twelve random runs of slivers and cuts
  through corners, each 11 minutes of play on the rules alone, never panicked, and their saves read
  back the same.
- **Screens and seeds:** 320 by 568, 568 by 320, 667 by 375 and 390 by 844, and negative and huge seeds.

### For the owner to decide

Each of these was seen. The ones that can lose the most come first.

1. **A "Start over" question that's left open ends whichever serpent is under way by then.** In one
   window, press "Start over" and don't answer. In another, finish that serpent, make another, and
   play its first stretch. Now "Start anew" in the first window throws away the second serpent, which
   it never asked about. The first is still kept. "Remove" does keep to the serpent that it asked
   about. Should this too?
2. **A tab that was open before an update can't save once a newer tab has.** Play in the previous
   version, break a plate in a new tab of this one, and go back. The old tab plays on, and says "Your
   changes couldn't be saved on this device." It doesn't say to reload, and a reload loses the shards
   set since then (cover of 7%, 4% and 3% went back to 7%, 0% and 0%). No sprinkle is needed.
3. **One bad field loses the whole serpent under way.** An unknown glaze on one shard, in a save of
   two stretches, gave the notice and a fresh bench. So did a bad `added_ms` or `is_sprinkled`.
   README.md says that a damaged save isn't salvaged. Should its sound stretches be?
4. **With storage full, a reload undoes whatever wasn't saved.** A serpent that had just been finished
   went back to a bare third stretch, and one that had been removed came back. A stretch could be
   sprinkled again, against the ticket's "once at most", though it lost the first 15 seconds. The page
   warns each time. On a phone, that warning covers the footer's buttons until it's dismissed.
5. **Two windows that toss to the same setter at the same moment can lose shards, with no notice.**
   Each tossed two to Núria. In four tries of six, only two were set, and one window's tarp was
   replaced by a new cartload. It takes a script, or two players, to be that quick.
6. **A rollback refills the can.** Sprinkle, play on in the previous version, and return to this one.
   The 15 seconds are gone, and "Sprinkle" works again in the same stretch.

### What's called proved

These five slips were put into a copy all at once, and every claim was still proved. README.md now
calls each of these jobs only tested.

- A new stretch counts as already broken, so it can be sprinkled, and is fixed, before its first break.
- Taking in another tab's save calls the cart, which can throw out loose shards.
- A finished serpent at Frantic isn't recognized as finished, so the next start loses it.
- The save lets go of a finished serpent before its file is on disk.
- Starting anew marks a finished serpent as removed, from inside shelf.stet.
