# Shards for the Serpent

A game on a 2D canvas. Four mosaic setters have spread wet mortar along a winding park bench. You
break plates and toss them the shards before it hardens. After three stretches the bench is a
serpent, which you can scroll along and save as a picture.

    stet run --watch    # serves it at http://127.0.0.1:8080
    stet test           # needs Node 22.15 or later, and Chromium
    stet prove

It's written in Stet, whose pages are experimental. It has only been tried in Chromium.

## How to play

- **Break** a plate by drawing a stroke across it. The first break of each stretch starts its clock.
- **Toss** a shard by dragging or flicking it to a setter. Their bubble shows their largest gap of
  one color, and holding a shard over their patch shows where it would go.
- **Snap** a shard with a stroke that starts beside it. One that's handed back usually has a chalk
  line, and a stroke near that line follows it exactly.
- **Without dragging,** tap a piece to choose it. Then tap it again to break it, or tap a setter.
- **With keys,** ← and → choose, B breaks, 1 to 4 toss, C calls the cart and P pauses. B and the
  numbers also work on the piece that's under the mouse.

A few things that the brief left open:

- A setter takes a shard of the wrong color if it fits. It counts as cover, but not for color.
- Whole plates can't be tossed, and a break that would only chip off a crumb doesn't happen.
- The cart comes by itself when a wanted color runs out and the tarp has room. Calling it throws out
  the oldest pieces if it has to. Loose pieces are left behind at the end of a stretch.
- The pace is chosen before the first break. Mortar doesn't dry during a pause or in a hidden tab.
- The head and the tail come ready tiled.
- The browser keeps the bench whenever a shard is set, the clocks tick or the page is left, and keeps
  the last finished serpent too. It doesn't keep loose pieces, even those in a setter's hands.
- All of a browser's tabs work on the one serpent, each with its own tarp, and the mortar dries while
  any of them is being played. A tab that's out of step with what's kept starts again from that, as
  if it had been reloaded.
- `?seed=7`, or any other number, gives the same first cartload each time.

## The rules, and how they're kept

**A break replaces one piece with pieces that together have its exact outline and pattern.** A piece
is a plate and the straight cuts that led to it.

- *Proved:* each point of a broken piece is in exactly one of its parts, and no other point is in
  any. Every part keeps the same plate, in that plate's coordinates. Cracking a shard on the tarp
  swaps it for just those parts, and changes no other shard.
- *Only tested:* that the outline that's drawn, whose corners are floats, agrees with those cuts;
  that the pattern is painted in the right place; and which pieces a stroke reaches.

**Setters choose the best fit among the placements they try, and hand back anything that would
overlap.** A set shard's corners are rounded to a grid of 1/1200 of a round plate's width, where the
test for overlap is exact.

- *Proved:* the chosen placement is one of those tried, has room, and scores at least as well as any
  other that has room. None is chosen only if none has room. It's the piece that was given, turned
  and moved. No two shards in a patch share a point, and none touches the kerbs around the patch.
- *Only tested:* finding gaps and placements; that the score favors the right color and a snug fit;
  that the test for overlap accepts shapes that are apart; the rounding; that the kerbs cover all
  that's outside a patch, so that neighboring patches can't overlap; that a refused shard returns to
  the tarp; and that a chalk line leaves a part that fits.

**Nothing can be added to hardened mortar.**

- *Proved:* a patch takes a shard exactly when it's wet and has room, and is otherwise unchanged.
  Drying never makes it wetter or moves a shard. Not even a shard that's already in a setter's hand
  goes in once the time is up.
- *Only tested:* that a reload brings back the same patches, with the hard ones still hard.

The gestures, keys, clocks, figures and saved picture have page tests. The sounds are run by those
tests, but nothing checks how they sound.

## The code

Everything is in site/src.

| Where | What |
|-|-|
| geometry/ | Vectors, lines, convex polygons and poses |
| rules/ | The whole game, with no page in it. Start with piece, patch and fitting, which have the three rules |
| art/ | The drawing. scene is one frame of the game, and panorama is the finished serpent |
| game, hand, keys, shelf | The page's state, its input, and what the browser keeps |
| app, worksite, stage, cards, help, gallery | The views |

It uses Stet's look, icons, dialog, toasts, shortcuts, extra/zoomable, and the `Flick` of
extra/gestures. It leaves that package's `Pointers`, which pans and pinches, since a stroke needs its
own two ends. It leaves tooltips too, since they attach to elements and the shards are on a canvas.
