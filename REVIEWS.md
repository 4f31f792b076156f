# Reviews

## 2027-01-08, at 4f52c5a (after the watering can)

**No bug found.** The cases below are for the owner to decide.

### What was tried

The built page was played in Chromium, by keys, mouse and touch.

- **Sprinkling:** before a break, twice, in each dialog, after a reload, after going back to the
  page, with another tab hidden, and in two windows at the same moment. Each stretch gained 15
  seconds once, and the other window kept its loose shards.
- **Saving:** a browser killed in each stretch and after a removal, full storage, a save that's cut
  short or has a bad field, and the previous version, both in an open tab and as a rollback.
- **Finished serpents:** finishing, saving the picture and removing, with two windows open.
- **Size:** over 400 chips in one Unhurried stretch, with a surprise design. Frames took about 50 ms
  at the end, with no GPU, and a reload kept the work. Twelve random runs of slivers and cuts
  through corners, each 11 minutes of play on the rules alone, never panicked, and their saves read
  back the same.
- **Screens and seeds:** 320 by 568, 568 by 320, 667 by 375 and 390 by 844, and negative and huge seeds.

### For the owner to decide

Each of these was seen. The ones that can lose the most come first.

1. **A "Start over" question that's left open ends whichever serpent is under way by then.** In one
   window, press "Start over" and don't answer. In another, finish that serpent, make another, and
   play its first stretch. Now "Start anew" in the first window throws away the second serpent, which
   it never asked about. The first is still kept. "Remove" does keep to the serpent that it asked
   about. Should this too?
2. **A tab that was open before an update can't save once a newer tab has.** Play in the previous
   version, break a plate in a new tab of this one, and go back. The old tab plays on, and says "Your
   changes couldn't be saved on this device." It doesn't say to reload, and a reload loses the shards
   set since then (cover of 7%, 4% and 3% went back to 7%, 0% and 0%). No sprinkle is needed.
3. **One bad field loses the whole serpent under way.** An unknown glaze on one shard, in a save of
   two stretches, gave the notice and a fresh bench. So did a bad `added_ms` or `is_sprinkled`.
   README.md says that a damaged save isn't salvaged. Should its sound stretches be?
4. **With storage full, a reload undoes whatever wasn't saved.** A serpent that had just been finished
   went back to a bare third stretch, and one that had been removed came back. A stretch could be
   sprinkled again, against the ticket's "once at most", though it lost the first 15 seconds. The page
   warns each time. On a phone, that warning covers the footer's buttons until it's dismissed.
5. **Two windows that toss to the same setter at the same moment can lose shards, with no notice.**
   Each tossed two to Núria. In four tries of six, only two were set, and one window's tarp was
   replaced by a new cartload. It takes a script, or two players, to be that quick.
6. **A rollback refills the can.** Sprinkle, play on in the previous version, and return to this one.
   The 15 seconds are gone, and "Sprinkle" works again in the same stretch.

### What's called proved

These five slips were put into a copy all at once, and every claim was still proved. README.md now
calls each of these jobs only tested.

- A new stretch counts as already broken, so it can be sprinkled, and is fixed, before its first break.
- Taking in another tab's save calls the cart, which can throw out loose shards.
- A finished serpent at Frantic isn't recognized as finished, so the next start loses it.
- The save lets go of a finished serpent before its file is on disk.
- Starting anew marks a finished serpent as removed, from inside shelf.stet.
