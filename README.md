# A River of Hatchlings

This is a moonlit beach to watch and to play with, in a browser. Thousands of baby turtles boil out
of the sand and pour down to the sea, wearing tracks that the next ones follow. You can scoop a
channel or heap a ridge to turn them. About every 48 seconds a great wave of glowing plankton runs
up their tracks, and the whole crossing stands lit like a blue tree.

## Running it
You need Stet, and a browser that has WebGPU.

    stet run    # serves it at http://127.0.0.1:8080

To grow a tree of your own:
1. Switch **Wild nests** off, and press **New beach.** The hint now asks for a poke:
   "Poke the sand to wake a nest."
2. Tap the open sand in the middle of the window. Three seconds later a nest swells there, and its
   hatchlings set off for the sea.
3. Give them fifteen seconds, and press **Call a wave.** It lights their tracks, back to your pit.

These are the other controls.
- Drag, tap or hold to use **Scoop** or **Heap.** Shift swaps the two.
- **Undo,** Ctrl+Z or Cmd+Z takes back a slip.
- The slider sets the lull between great waves, from 10 to 60 seconds.
- The wheel, a pinch, or + and - zoom, and 0 goes back to the widest view. Two fingers, the right
  button or the arrow keys pan.
- **Follow one** goes down to the sea with one hatchling.

## The rules
The rules use these words.
- A **cell** is one square of the beach, which is 448 cells across and 224 down. Heights are in
  cells too, and are measured from the beach's even slope, which a wave's momentum is taken to carry
  it up. A thousand **grains** make one cell of height.
- A **tick** is one step of the night, and there are 60 in a second. All times count ticks, so they
  run slow on a slow device and stop in a hidden tab.
- A **groove** is sand that's more than 0.11 of a cell below the slope. A **channel** is a groove
  that Scoop has dug.
- A **great wave** swells, floods the beach, and ebbs as the **backwash.** In the calm that follows,
  a **breeze** softens the old tracks, and a **hatching** lays new nests.

### Sand
1. **Sand is never made or lost,** counting the sea floor.
2. **A finger moves only sand.** It trades sand between the fingertip and a ring around that. In a
   hollow or at the waterline, it trades from farther off. A scoop may go no deeper in a wide
   groove, and a very slow drag from close by moves less than a quick one.
3. **A heap leaves a channel's banks standing.** It takes no sand from within three cells of a
   channel, damp or dry, so its moat can't lead the light round it. It takes what it needs from its
   landward side too, or from farther off.
4. **Sand under the fingertip turns damp,** and the ring doesn't. It dries five minutes after its
   last touch, and pales over the last one.
5. **The breeze neither takes from damp sand nor adds to it.** Damp sand still slumps, hatchlings
   still wear it, and water goes by height alone.

The calm sea's edge never moves. A heap doesn't push it back, and sand that slumps past it counts as
sea, however high it stands.

### Marks and nests
6. **A mark** is a patch of damp sand, joined side to side, that Scoop was the last to touch.
   Patches that were never joined are separate marks. What Heap or drying leaves of one stays one
   mark, however far apart its parts lie, and a scoop or a hatchling in any part counts for all.
7. **A mark's head** is its farthest cell from the sea, by the shortest way round the driftwood.
8. **A mark wakes a nest** of 300 eggs at its head, unless that's within ten cells of the sea. It
   does so three seconds after it was last scooped, unless a hatchling was in it during those
   seconds, and also at the hatching after each great wave. The nest pours within a second.
9. **A mark that has woken a nest is spent** until the next hatching, even if it's scooped again,
   lengthened, joined or split. What's scooped where one has been all heaped over, or has dried, is
   a new mark.
10. **A mark's nest waits** from a great wave's swelling until the hatching, and for as long as it
    would put more than 12,000 hatchlings and eggs on the beach. The most lately scooped mark goes
    first, and in a tie the one that has woken fewest. A mark keeps a nest that's waiting if it's
    scooped again or walked in.
11. **Wild nests** are laid first at a hatching, never in a great wave, and only while their switch
    is on. The 12,000 doesn't hold them back, but none is laid while the beach has 5,000 hatchlings
    and eggs, counting woken ones. Those that are laid already still hatch, and New beach leaves the
    switch as it is. While it's off and the beach has no egg or hatchling, the hint asks for a poke.

### Hatchlings
12. **Every egg hatches.** At least as many have hatched as had been laid 124 seconds before. It
    goes by luck until a nest has been open for 90 seconds, and then one comes out on each tick.
13. **Every hatchling reaches the sea,** whatever you do to the sand and the tide. No egg or
    hatchling is lost, and one is counted as home only once it's in the sea.
14. **Hatchlings don't cheat.** One moves at most a cell in a tick, and is never on driftwood. It
    can't go up a step that's too steep until that has been scrabbled down, and its scrabbling gains
    strength only by three grains a stride. They take turns within a tick, so one may climb a step
    that another within eight cells has just worn down.
15. **Hatchlings flow.** They prefer grooves, linger in hollows, turn aside at ridges, wear down
    walls and turn pits into ramps. They ride the backwash, and go on by foot if they're left dry.
    They aren't drawn to a pit from afar.
16. **A tap grows into a delta** of more than ten times its size, with several branches, which the
    next wave lights. It does so in a stream's way, or on clean sand by the nest that it wakes. A
    tap by the shore has no room for that, and a pit high on a dune is above any wave, so only its
    tracks are lit. A stream branches without a tap too, along other lines.

### Water and light
17. **Water comes only from the sea.** Every wet cell is joined to the sea by wet cells, and none is
    driftwood.
18. **Water spreads wherever it can, and nowhere else.** While a wave runs up, each tick wets every
    open cell that's beside water and below the wave's level there, and no dry one that's above it.
    Water goes a cell a tick, and races once a great wave has flooded for five seconds.
19. **A great wave lights every groove that's joined to the sea,** however long. It runs up each at
    a cell a tick or more, and they're all wet when its flood ends.
20. **The tide never stalls, and one backwash drains the whole beach.** A great wave floods at least
    every 78 seconds. An ebb wets nothing, and at least every 16 seconds one ends with no water on
    the beach. A very long groove drains first and quickly, so the rest has most of its usual time.
21. **Only water brings light, and the light lingers.** A wet cell is fully lit. A dry one fades by
    one part in 7,200 on each tick, so an afterglow lasts for two minutes.
22. **Water doesn't blink or snap off.** How much of it shows in a wet cell rises to full while a
    wave runs up, and falls by at most a sixth of full in a tick. A ridge shows none. Water that's
    cut off sinks by a sixtieth a tick, and its last sixth goes at once.

### Dams
23. **Sand that stands a cell and a half high is a dam,** even in the middle of a wave. It's dry by
    the end of the next tick, and so is all that it cuts off from the sea. Water that has another
    way to the sea stays while the wave runs up, and drains by that way. A wave that's still running
    up goes through a dam that's scooped open or taken back.
24. **One stroke of Heap, square across a channel, stops the light** if it reaches eight cells past
    the channel's middle on both sides. That's from the widest view, on clean sand that the wave
    wouldn't otherwise cover, whichever way the channel runs and the stroke is drawn.

One stroke may not be enough in these cases.
- From closer, a fingertip is smaller, so a dam or a channel may take several strokes.
- The wave's edge, a hollow, tracks or another channel may give the light a way round the ridge. A
  heap's moat can join those up, so it may take the light round a ridge across tracks alone.
- A channel that has been scooped several times over is deeper or wider.
- A cell that's already wet may stay wet and pass water on, if a heap or Undo lifts it above the
  wave but not as high as a dam.
- In time, hatchlings wear a way over the ridge or round it.

### Undo
A **stroke** is all that one finger did to the sand between going down and lifting. A pan, a pinch
or a tap in the sea that touched no sand isn't one.

25. **Undo takes back the latest stroke,** and then the one before, up to ten. Each can be taken
    back until five minutes after it ended, even in a great wave. Undo is disabled while a finger is
    in the sand and when there's nothing to take back. There's no redo, and New beach forgets every
    stroke.
26. **The stroke's sand goes back by the next tick,** as slumping and breezes would since have left
    it. No channel, bank, ridge or moat of the stroke's shows, and tracks that were worn there go
    too. What has slumped, blown or been scrabbled beyond it is brought back, which may soften
    tracks close by, or wipe them some way off at the waterline. The rest of the beach keeps its
    tracks, and the sea floor makes up any sand that's over or short.
27. **With no tracks, taking back every stroke leaves an untouched beach,** to within a tenth of a
    cell, however the strokes overlapped and whatever breezes blew.
28. **Dampness and marks are as they would be without the stroke.** A mark that it made is gone. One
    that it heaped over is back, and waits for the next hatching, or for another scoop if it hasn't
    had its nest. One that it only split, lengthened or scooped again wakes or rests as it would
    have, so only a hatchling in its own cells puts its nest off. If its time has passed, it wakes
    at once. But a spent mark stays spent, even if the stroke made it so.
29. **The night isn't turned back.** The hatchlings, eggs, tally, tide and afterglow go on from
    where they were. Water that's in an undone channel stays until the backwash, and may run on. A
    night in which Undo is never used plays as if there were none.

### The view
30. **Every window shows the shore.** A narrow or low one crops the widest view, and from closer you
    can pan to the rest. The toolbar fits any that's 320 pixels wide or more.
31. **Follow one keeps its hatchling in view** once it has caught up, in any window that's 320
    pixels or more each way. It keeps it clear of the controls too, except at the beach's edge. The
    view holds still while a finger is in the sand.
32. **A hatchling is shown where it is.** On the beach, it's at most a cell outside the one that
    it's in, and is inside that when a stride ends.
33. **The picture is smoothed and has a bloom,** so light shows a little beyond the wet cells.
    Flipper prints show only from close by.

## What is proved, and what is only tested
A proof covers the world's cells for every tick, touch and Undo. A test covers only the nights that
it plays. The numbers are those of the rules.

### Proved in full
The rules on the amount of sand (1), hatching (12), cheating (14), water's source (17), lit grooves
(19) and light (21) are proved.

It's also proved that no new beach, touch, Undo or tick panics, and that each touch, Undo and tick
ends. The one exception is a count of ticks, waves, nests or hatchlings that reaches 2^56.

### Proved in part
| Rule | Proved | Only tested |
|-|-|-|
| The finger (2) | It changes only the sand and its records | The shape that it leaves, and the cells under it |
| Banks (3) | The three cells | Remembering where Scoop dug, and that banks don't slump |
| Drying (4) | The five minutes, to the tick | The paling |
| The breeze (5) | Each gust, on one cell | A whole breeze, with its slumping |
| Marks (6) | They're damp, cells side by side are in one, what's left of one stays one, and only a scoop or Undo adds one | Which cells are marked, and that separate patches are separate marks |
| Heads (7) | It's the farthest cell, by the coast's distances | That those are the shortest, and that only wood closes beach off |
| Waking (8, 10) | Where and when a nest may wake, and its eggs. Of a tick's separate parts, that the hatching makes a mark due and that it isn't kept waiting | That it then really gets its nest, the three seconds, a hatchling's visit, who goes first and the pouring |
| Spent marks (9) | A cell stays spent, unless it's heaped on, dries or is unmarked by Undo | That a new mark can wake there |
| Wild nests (11) | No egg is laid in a great wave, or with the switch off and no damp sand | The rest |
| Getting home (13) | All of it, with a limit of over a million years | Two minutes from hatching, past a trench and a wall across the beach |
| Spreading (18) | Which cells get wet, and how fast | How far a wave covers open sand, and how far a small one runs |
| The tide (20) | The two limits, and that an ebb wets nothing | The slider's pace, and how a long groove drains |
| Blinking (22) | How much water shows | How that's drawn |
| Dams (23) | What dries and what stays | Draining by another way, and running through an opened dam |
| Undo's strokes (25) | Which one goes, the ten and the five minutes | Telling strokes apart by the pointer, and the button |
| Undo's marks (28) | Dampness, how marked cells are grouped, and that spent marks stay spent | Which marks come back, and when they wake |
| Undo's reach (29) | It changes only the sand, the marks and their records | Five nights without it, which are pinned cell for cell |
| A hatchling's place (32) | The place that's handed to the shaders | What they draw, and where one swims once it's home |

### Only tested
- The hatchlings' flow (15) and deltas (16) are tested, and so is that thousands hatch and wear
  tracks deep enough to light.
- A dam of one stroke (24) is tested at 24 angles on three coasts, with wavering strokes, and on a
  channel that has dried.
- The sand that Undo leaves (26, 27) is tested. With no tracks, a lone stroke goes to within a
  twentieth of a cell, and overlapping ones go exactly if none has been forgotten. Tracks 26 cells
  from an inland ridge are untouched, if no breeze has blown.
- The view (30, 31) and the controls are tested. A test's tab can't drag with the right button, so
  that pan is tested on page/pointing.stet alone.
- The picture (33) is tested on a software GPU. It hasn't been timed on a real one.
- That the code in page/ and picture/ doesn't panic is tested. Its guards are checked at run time.

## The code
It's all in site/src. Start with night/world.stet, which has a tick and its claims. The claims on a
whole night are in night/homecoming.stet.

| Folder | What's in it |
|-|-|
| rules/ | Sand, its dampness and marks, the coast, a journey, water, dams and light, in whole numbers |
| night/ | The landscape, the tide, nests, steering, erosion, the finger and its strokes, all on the CPU |
| picture/ | The shaders, starting from painter.stet, which use no images |
| page/ | The frame loop, the pointer, the camera and the toolbar |

    stet prove    # proves the claims
    stet test     # takes several minutes, since the page tests draw in software

A file of tests is named for its subject, and the page's are app*.tests. They share the tools in
helpers.tests, as the night's share those in night/helpers.tests and the rules' share
rules/beaches.tests.

The page uses Stet's look, icons, tooltips, extra/gestures and extra/zoomable's buttons. It leaves
out `Zoomable` itself, which scales markup and takes a one-finger drag for panning.
widgets/shortcuts reads Undo's keys, and extra/gestures the view's. Wild nests is a button with a
switch's role, since the look's checkbox and an icon wouldn't fit a small phone. There, Undo stands
above the toolbar, so that the slider keeps its length.
