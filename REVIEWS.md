# Reviews
The five bugs below have since been mended. The owner has settled the four questions, and README.md
gives each as a limit.

## 2027-01-08, of a8e0982 (after Undo)
Places are a column and a row of the first beach, with the widest view's fingertip and a lull of
30 s. Heights are in cells.

**Tried:** Undo of taps, holds, drags and overlapping strokes, inland, in a stream and at the
waterline, before and after breezes and in a great wave; and marks that were split, joined or
lengthened and then taken back. Six nights of 400 s, on six coasts, had random strokes, Undos, waves
and switching. None panicked, lost sand or a hatchling, or had water that wasn't joined to the sea,
and all that had hatched were home within 66 s. In Chromium: Ctrl+Z and Cmd+Z (with a capital Z, a
Cyrillic layout and nothing focused), a drag let go over the toolbar, two buttons at once, and New
beach. Pictures at 320 by 568 and 568 by 320. All of those controls worked. No real GPU was used.

### Bugs
1. **Taking back two heaps that are near each other leaves a lump, once a breeze has blown.**
   - Input: Wild nests off. Hold Heap at (334, 86) from 1 s to 3 s, and tap Heap at (334, 72) at
     7 s. Undo twice at 250 s.
   - Right: the beach is as if untouched. The ticket says that no ridge of the stroke's should show,
     and README.md allows a twentieth of a cell, or "a low swell" for ridges piled on one another.
   - Seen: a lump **1.8 cells** high at (334, 81), which is higher than a dam needs to be, with 24
     cells more than a twentieth out. It shows plainly in the page at the widest view, with a lit
     face and a shadow. Undo is disabled by then, and the lump stays until breezes wear it down.
   - Undoing at 56 s, after just one breeze, leaves 0.9. A hold of 1 s leaves 1.0, and one of 5 s
     leaves 2.8 and a dent of 0.7. A ridge that's dragged three times over in one stroke, with a tap
     beside it, leaves 0.4 at 60 s. Undoing at 47 s, before any breeze, leaves nothing, and so does
     the hold alone at 63 s.
2. **A slip that's taken back can still cost an earlier pit its nest.** This one is small.
   - Input: Wild nests on. Tap Scoop at (300, 150) at 12 s. At 12.5 s scoop from there to
     (230, 130), which is in a stream. Undo at 13 s.
   - Right: the pit wakes a nest at 15 s. README.md says that a mark which the stroke only scooped
     again "wakes or rests as it would have", and its one exception is a mark that's spent.
   - Seen: no nest until the hatching at 48 s. With no slip, or with the same slip begun clear of
     the pit, it wakes at 15 s. Pits at (150, 150) and (130, 120) do the same.

### For the owner to decide
README.md names each of these, so they look deliberate.
- **An undone channel goes on carrying light.** With Wild nests off, scoop from (331, 130) to
  (331, 30), then from (331, 186) to (331, 128), and call a wave, all at 1 s. Undo at 4.4 s, just as
  the light passes row 125. Water stands on the level sand for 13 s more, and runs on to light the
  whole upper channel, which no groove now joins to the sea. SPEC.md says that light travels only
  where water can really run. Should that water drain, as it does behind a dam?
- **Undoing one Heap tap at the waterline wipes tracks 30 cells away.** Tap at (236, 173) at 1 s,
  and Undo at 29 s. That fills 668 cells of groove, 181 of them more than 26 cells off, though the
  tap moved no cell beyond 16 by more than 0.11. Hatchlings wore them again, and the wave lit the
  tree as usual. Is that still "the rest of the beach keeps its tracks"?
- **A slip that joins a new pit to a spent one spends it, even after Undo.** With Wild nests off,
  tap Scoop at (343, 73) at 1 s and at (310, 50) at 6 s. Scoop from the second to the first at 7 s,
  and Undo at 8 s. The second pit wakes nothing until 48 s, where it would have at 9 s.

## 2027-01-08, of 41b4d09 (all but Undo)
Places and heights are as above. The code hasn't changed since, so that review's bugs still stand.

**Tried:** Heap over Scoop, dams at every angle, and drags at five speeds and four zooms. Forty lone
taps all over a clean beach, whose pits the next wave all lit. Pits held for up to a minute, in a
corner and by a log, and nests inside rings of ridges: all were home within 69 s, or 130 s behind
seven walls across the beach. An untouched hour at lulls of 10, 30 and 60 s, and the start of 300
other coasts. In Chromium: 30 to 144 frames a second, windows from 320 by 1 to 3000 by 100, three
fingers, turning a phone in mid-drag, a hidden tab, New beach 15 times, and controls used while the
GPU was lost. Nothing panicked. No real GPU was used.

### Bugs
1. **Heaping over a channel can turn its one nest into fifty.**
   - Input: Wild nests off. Scoop from (300, 50) to (345, 110) at 1 s. At 2 s, fill it in by heaping
     from (301, 50) to (346, 110), which is one cell to the side.
   - Right: one nest at most before the first great wave. README.md says that a mark "wakes at most
     one between two great waves, even if it's scooped again, lengthened, joined or split". And
     filling a channel in shouldn't wake more than leaving it does.
   - Seen: **40 nests, or 12,000 eggs,** by 5 s, and 48 before the first wave. The page shows a
     plain ridge with no channel left, and then a solid black sheet of hatchlings pouring from its
     side. Each hatching wakes 50 more until the sand dries. That's 101,400 eggs by 330 s, where the
     channel alone lays 2,400.
   - Heaping at 10 s, once the mark is spent, still gives 50 at each hatching. A Heap that wanders
     up to two cells from a channel 60 cells long left 4 to 13 marks, at each of twelve angles.
   - Smaller cases: tap Scoop at (343, 73) at 1 s and Heap at (343.5, 73) at 2 s, and four nests
     wake at 4 s. Scoop from (300, 70) to (360, 70) at 1 s and heap from (330, 60) to (330, 80) at
     2 s, and two do.
2. **A ridge doesn't dam a channel that runs along the beach.**
   - Input: Wild nests off. At 1 s, scoop from (420, 190) to (420, 65), and on to (270, 65). Heap
     from (325, 50) to (325, 80), square across the channel, and call a wave.
   - Right: the channel west of the ridge stays dark. README.md offers "Dam the light", and asks
     only that a dam stand a cell and a half high. This one stands 1.6, and reaches 15 cells to each
     side. The same drag across the channel's other leg, at row 120, does stop the light.
   - Seen: the crest is dry, but the light runs round the ridge's seaward end in the moat that the
     heap itself dug, and on to the channel's far end. The page shows a bright U round the ridge.
     So the proved rules on water hold, and yet the dam does nothing.
   - It's the same for ridges from 16 to 90 cells long, drawn either way or heaped three times to
     over 3 cells high, and for one that runs down to the sea. A square dam holds on a channel
     that's 60 degrees from straight up the beach, and fails at 75. A mound of four taps fails
     at 60.
3. **In a low window, Follow one loses its hatchling on the backwash.** This one is small.
   - Input: a window of 1280 by 350 pixels. Touch nothing, and press Follow one at 35 s.
   - Right: the hatchling stays in view "down to the sea".
   - Seen: it rides out of the bottom of the window at about 42 s, and is gone for a second and a
     half while the hint says that it's on its way. At 2560 by 700 one was gone for 2.4 s. None was
     lost at 1920 by 960, 844 by 330 or 390 by 750.

### For the owner to decide
- **From close by, one stroke is often too weak to guide the light.** README.md says that a lower
  heap may let the water by, but not that zooming in makes a heap lower. With Wild nests off, scoop
  from (331, 186) to (331, 60) and call a wave at 1 s. At 5 s, heap from (320, 150) to (342, 150).
  From the widest view that stops the light. Zoomed in four times, it only levels the channel, and
  the light runs on. Likewise, with Wild nests on, a channel scooped at 28 s from (130, 200) to
  (132, 45) is lit to its end with the widest view's fingertip, but only to row 107 with that
  closer one. Should one stroke make a dam or a channel at any zoom?
