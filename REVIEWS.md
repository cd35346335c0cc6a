# Reviews

## 2027-01-08, of a8e0982 (after Undo)
Places are a column and a row of the first beach, with the widest view's fingertip and a lull of
30 s. Heights are in cells.

**Tried:** Undo of taps, holds, drags and overlapping strokes, inland, in a stream and at the
waterline, before and after breezes and in a great wave; and marks that were split, joined or
lengthened and then taken back. Six nights of 400 s, on six coasts, had random strokes, Undos, waves
and switching. None panicked, lost sand or a hatchling, or had water that wasn't joined to the sea,
and all that had hatched were home within 66 s. In Chromium: Ctrl+Z and Cmd+Z (with a capital Z, a
Cyrillic layout and nothing focused), a drag let go over the toolbar, two buttons at once, and New
beach. Pictures at 320 by 568 and 568 by 320. All of those controls worked. No real GPU was used.

### Bugs
1. **Taking back two heaps that are near each other leaves a lump, once a breeze has blown.**
   - Input: Wild nests off. Hold Heap at (334, 86) from 1 s to 3 s, and tap Heap at (334, 72) at
     7 s. Undo twice at 250 s.
   - Right: the beach is as if untouched. The ticket says that no ridge of the stroke's should show,
     and README.md allows a twentieth of a cell, or "a low swell" for ridges piled on one another.
   - Seen: a lump **1.8 cells** high at (334, 81), which is higher than a dam needs to be, with 24
     cells more than a twentieth out. It shows plainly in the page at the widest view, with a lit
     face and a shadow. Undo is disabled by then, and the lump stays until breezes wear it down.
   - Undoing at 56 s, after just one breeze, leaves 0.9. A hold of 1 s leaves 1.0, and one of 5 s
     leaves 2.8 and a dent of 0.7. A ridge that's dragged three times over in one stroke, with a tap
     beside it, leaves 0.4 at 60 s. Undoing at 47 s, before any breeze, leaves nothing, and so does
     the hold alone at 63 s.
2. **A slip that's taken back can still cost an earlier pit its nest.** This one is small.
   - Input: Wild nests on. Tap Scoop at (300, 150) at 12 s. At 12.5 s scoop from there to
     (230, 130), which is in a stream. Undo at 13 s.
   - Right: the pit wakes a nest at 15 s. README.md says that a mark which the stroke only scooped
     again "wakes or rests as it would have", and its one exception is a mark that's spent.
   - Seen: no nest until the hatching at 48 s. With no slip, or with the same slip begun clear of
     the pit, it wakes at 15 s. Pits at (150, 150) and (130, 120) do the same.

### For the owner to decide
README.md names each of these, so they look deliberate.
- **An undone channel goes on carrying light.** With Wild nests off, scoop from (331, 130) to
  (331, 30), then from (331, 186) to (331, 128), and call a wave, all at 1 s. Undo at 4.4 s, just as
  the light passes row 125. Water stands on the level sand for 13 s more, and runs on to light the
  whole upper channel, which no groove now joins to the sea. SPEC.md says that light travels only
  where water can really run. Should that water drain, as it does behind a dam?
- **Undoing one Heap tap at the waterline wipes tracks 30 cells away.** Tap at (236, 173) at 1 s,
  and Undo at 29 s. That fills 668 cells of groove, 181 of them more than 26 cells off, though the
  tap moved no cell beyond 16 by more than 0.11. Hatchlings wore them again, and the wave lit the
  tree as usual. Is that still "the rest of the beach keeps its tracks"?
- **A slip that joins a new pit to a spent one spends it, even after Undo.** With Wild nests off,
  tap Scoop at (343, 73) at 1 s and at (310, 50) at 6 s. Scoop from the second to the first at 7 s,
  and Undo at 8 s. The second pit wakes nothing until 48 s, where it would have at 9 s.
