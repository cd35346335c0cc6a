# A River of Hatchlings

Under a low moon, thousands of baby turtles boil out of the sand and pour down to the sea, wearing
grooves that the next ones follow. About every 48 seconds a great wave runs up every groove that's
joined to the sea, and the whole crossing stands lit like a blue tree. The stragglers ride home on
the backwash, a breeze softens the tracks, and the next hatching crosses the afterglow.

    stet run    # serves it at http://127.0.0.1:8080, for a browser that has WebGPU

## What you can do
- **Drag, tap or hold** to scoop a channel or heap a ridge. Shift swaps the two.
- **Wake a river of your own** with a poke or a channel. Switch **Wild nests** off to grow a whole
  tree on clean sand.
- **Undo** a slip, with the button, Ctrl+Z or Cmd+Z.
- **Dam the light** with one stroke of Heap across a channel, even in the middle of a wave.
- **Look closer** with the wheel, a pinch, or + and -. Pan with two fingers, the right button or the
  arrow keys. 0 goes back to the widest view. A narrow or low window crops that, but it always has
  the shore in it, and from closer you can pan to the rest.
- **Follow one** hatchling down to the sea. Once the view has caught up, it keeps that one in any
  window that's 320 pixels or more each way, though it holds still while a finger is in the sand.
- **Call a wave,** set the lull between waves with the slider, or start on a **new beach.**

## The rules
### Damp sand, marks and nests
- **Sand under the fingertip turns damp,** and the ring that it trades with doesn't. The breeze
  neither takes from damp sand nor adds to it. It still slumps, hatchlings still wear it, and water
  goes by height alone. It dries five minutes after its last touch, and pales over the last one.
- **A mark** is a patch of damp sand, joined side to side, that Scoop was the last to touch. The
  parts that Heap or drying leave of it stay one mark, however far apart they lie, and a scoop or a
  hatchling's visit to any part counts for the whole. Patches that were never joined are separate
  marks.
- **A mark's head** is the farthest from the sea of the cells that it has left, by the shortest way
  round the driftwood. A mark whose head is within ten cells of the sea wakes nothing.
- **A mark wakes a nest** of 300 eggs at its head, which starts to pour within a second. It does so
  three seconds after it was last scooped, unless a hatchling was in it during those seconds. The
  hatching that follows each great wave wakes one in every mark.
- **It wakes at most one between two great waves,** even if it's scooped again, lengthened, joined
  or split. What's scooped where a mark has been all heaped over, or has dried, is a new mark.
- **A nest waits** from a great wave's swelling until the hatching, and for as long as it would put
  more than 12,000 hatchlings and eggs on the beach. The most lately scooped mark goes first, and
  in a tie the one that has woken fewest. One that's waiting keeps its nest if it's scooped again or
  walked in.
- **Wild nests** are laid first at a hatching, and only while their switch is on. Those that are
  laid already still hatch, and New beach leaves the switch as it is. While it's off and the beach
  has no egg or hatchling, the hint reads "Poke the sand to wake a nest."

Only a pointer shapes the sand, and a heap doesn't push the sea back. Hatchlings aren't drawn to a
pit from afar, and one backwash drains the whole beach. No wild nest is laid while 5,000 hatchlings
and eggs are on the beach, counting woken ones, and the 12,000 holds back only woken nests. The
owner has settled each of those.

### Dams
- **One stroke of Heap, square across a channel, stops the light** if it reaches eight cells past
  the channel's middle on both sides. That's from the widest view, on clean sand that the wave
  wouldn't otherwise cover, whichever way the channel runs and the stroke is drawn.
- **A heap leaves a channel's banks standing.** A channel is a groove that Scoop has dug, damp or
  dry. A heap takes no sand from within three cells of one, so its moat can't lead the light round.
  It takes what it needs from its landward side too, or from farther off.

One stroke may not be enough in these places:
- From closer, a fingertip is smaller, so a dam or a channel may take several strokes. The owner
  has settled that.
- Where the swash, a hollow, tracks or another channel give the light a way round the ridge's end.
  A heap's moat can join those up, so it may take the light round a ridge across tracks alone.
- Across a channel that has been scooped several times over, and so is deeper or wider.
- Where there's water already. A dam has to stand a cell and a half above the beach's even slope,
  and a lower heap that's wet may stay wet, and let the water by.
- In time, as hatchlings wear a way over or round it.

### Undo
- **A stroke** is all that one finger did to the sand between going down and lifting. A pan, a pinch
  or a tap in the sea that touched no sand isn't one.
- **Undo takes back the latest stroke,** and then the one before, up to ten. Each can be taken back
  until five minutes after it ended, even in a great wave. There's no redo. It's disabled while a
  finger is in the sand and when there's nothing to take back, and New beach forgets every stroke.
- **The sand that the stroke moved is back in the shape that it had,** as slumping and breezes would
  since have left that. It's so by the next tick, and no channel, bank, ridge or moat of the
  stroke's shows. Tracks that were worn there since go too. What has slumped, blown or been
  scrabbled beyond it is brought back, which may soften tracks close by. The rest of the beach keeps
  its tracks, and the sea floor makes up any sand that's over or short.
- **On a beach with no tracks, taking back every stroke leaves an untouched beach,** to within a
  tenth of a cell, however the strokes overlapped and whatever breezes blew.
- **Each cell is as damp as it would be without the stroke.** So a mark that it made is gone, and
  wakes no more nests. One that it heaped over is back, and waits for the next hatching, or
  for another scoop if it hasn't had its nest. One that it only split, lengthened or scooped
  again wakes or rests as it would have, so only a hatchling in its own cells puts its nest off. If
  its time has passed, it wakes at once.
- **The night isn't turned back.** The hatchlings, eggs, tally, tide and afterglow go on from where
  they were, and a night in which Undo is never used plays as if there were none.

Undo has three limits, which the owner has settled:
- Water that's in an undone channel stays until the backwash, and may run on. Its afterglow fades as
  usual.
- Undo at the waterline may wipe tracks some way off.
- A spent mark stays spent after Undo, even if the stroke made it so.

### Proved
These are proved of the world's cells, for every tick, touch and Undo.

Times are the night's own, at 60 ticks a second, so they run slow on a slow device and stop in a
hidden tab. Heights are measured from the beach's even slope, which a wave's momentum is taken to
carry it up, and a groove is sand that's more than 0.11 of a cell below that. Distances from the sea
are worked out once for each beach, and that they're the shortest is only tested. The calm sea's
edge never moves, so sand that slumps past it counts as sea, however high it stands.

- **The night doesn't break down.** No new beach, touch, Undo or tick panics, and each touch, Undo
  and tick ends. The water's clock can't run out, however many detours dams give it. The one
  exception is a count of ticks, waves, nests or hatchlings that reaches 2^56.
- **Sand is never made or lost,** whatever moves it. That counts the sea floor, so it doesn't mean
  that Undo puts the sand back where it was.
- **A finger moves only sand.** A touch changes the sand's shape, its dampness, the note of which
  cells Scoop has dug and the record that's kept for Undo, and nothing else in the world. The shape
  that it leaves, and which cells are under it, is only tested.
- **A heap takes no sand from a channel,** or from within three cells of one. Remembering which
  cells Scoop has dug, and that the banks don't slump afterwards, is only tested.
- **Undo doesn't turn back the night.** It changes the sand's shape, its dampness, the note of
  what Scoop has dug, the marks and its own record, and nothing else. The shape that it leaves is
  only tested.
- **Undo takes back just the latest stroke,** and does nothing while one is under way or there's
  none. The last ten are kept, each until five minutes after it ended, to the tick. Telling strokes
  apart by the pointer, and disabling the button, is only tested.
- **After Undo, each cell is as damp as the stroke found it, less the time since,** and only damp
  cells are marked. Which marks come back, and when they wake, is only tested.
- **Damp sand dries five minutes after its last touch,** to the tick.
- **The breeze never moves damp sand.** That's proved of each gust, on one cell. A whole breeze,
  with the slumping that goes on during it, is only tested.
- **A mark is damp sand, and its head is its farthest cell from the sea.** Marked cells that lie
  side by side are in one mark. That patches which were never joined are separate marks, and that
  a mark has just the cells which Scoop touched last, is only tested.
- **Heap never adds to the number of marks,** and nor does anything else in a tick but a scoop.
  What Heap or drying leaves of a mark is still one mark, and no scoop parts it. Undo groups the
  cells that it brings back just as the stroke found them. Those are proved of each change to the
  marks.
- **A nest wakes only where and when it may.** It has 300 eggs, lies at the head of a mark that was
  due one, more than ten cells from the sea, and makes no more than 12,000 hatchlings and eggs. No
  egg of any kind is laid in a great wave, or while Wild nests is off and no sand is damp.
- **A mark that's due a nest isn't kept waiting** in a calm, if there's room, and the hatching after
  a great wave makes every inland mark due. Those are proved of the separate parts of a tick. That
  the mark then really gets its nest is only tested, and so are the three seconds, a hatchling's
  visit and who goes first.
- **A mark that has woken a nest is spent, and wakes no other until the hatching.** A mark that
  takes in one of its cells is spent too, unless that cell was first heaped on, dried or unmarked
  by Undo.
- **No egg or hatchling is lost.** Each that was laid or woken is in a nest, is on the beach or is
  counted as home, and it's counted only once it's in the sea.
- **Every egg hatches.** Whatever you do, at least as many have hatched as had been laid 124 seconds
  before.
  Hatching goes by luck, until a nest has been open for 90 seconds and lets one out on each tick.
- **Every hatchling reaches the sea,** whatever you do to the sand and the tide. The limit that's
  proved is over a million years, so that they arrive in good time is only tested.
- **Hatchlings don't cheat.** One moves at most a cell in a tick, and is never on driftwood. It
  never goes up a step that's too steep until that has been scrabbled down, and its scrabbling gains
  strength only by three grains a stride. A thousand grains make a cell's height. Hatchlings take
  turns within a tick, so one may climb a step that another within eight cells has just worn down.
- **A hatchling is shown where it is.** On the beach, its place is at most a cell outside the one
  that it's in, and is inside that when a stride ends. That's the place which is handed to the
  shaders. What they draw there, and where one swims once it's home, is only tested.
- **Water comes only from the sea.** Every wet cell is joined to the sea by wet cells, and none is
  driftwood. So if the rim of a patch of beach is dry, all of it is.
- **Water spreads wherever it can, and nowhere else.** While a wave runs up, each tick wets every
  open cell that's beside water and below the wave's level there, and no dry one that's above it.
  But a cell that's already wet still passes water on if a low heap or Undo lifts it above the wave.
  Water goes just a cell a tick, except once a great wave has flooded for five seconds. How far a
  wave covers open sand, and how far a small one runs, is only tested.
- **A great wave lights every groove that's joined to the sea,** however long. It runs up each at a
  cell a tick or more, and they're all wet when its flood ends.
- **The tide never stalls, and the beach drains.** A great wave floods at least every 78 seconds. An
  ebb wets nothing, and at least every 16 seconds one ends with no water on the beach.
- **A dam works whenever it's heaped.** Beach that stands a cell and a half high is dry by the end
  of the next tick, in every phase of the tide, and so is all that it cuts off from the sea. While
  a wave runs up, lower water that's still joined by any wet way stays.
- **Only water brings light, and the light lingers.** Every wet cell is fully lit. A dry one fades
  by exactly one part in 7,200 on each tick, so an afterglow lasts for two minutes.
- **Water doesn't blink or snap off.** Each cell has a cover, which is how much water it shows. A
  wet cell's rises to full while a wave runs up, and falls by at most a sixth of full in any tick. A
  ridge has none. Where water is cut off it falls by a sixtieth a tick, down to a last sixth that
  goes at once, so it's gone within a second. How a cover is drawn is only tested.

### Only tested
- Hatchlings get home in good time: within two minutes of hatching, past a trench and a wall that
  cross the whole beach. They wear down walls, turn pits into ramps, prefer grooves, linger in
  hollows, turn aside at ridges and ride the backwash.
- One tap in a stream's way grows into a delta of more than ten times its size, with several
  channels, which the next wave lights. So does a tap on clean sand, by the nest that it wakes. One
  by the shore has no room for that, and a pit high on a dune is above any wave, so only its tracks
  are lit. A stream branches without a poke too, along other lines.
- Marks wake the nests that a slow model of their rules says. A woken nest pours within a second,
  wild nests are laid first, and a channel and a ridge outlast two breezes.
- Two untouched nights play exactly as they did before there were marks. Three with fourteen strokes
  each are pinned too.
- One ridge dams a channel, at 24 angles and on three coasts, however the stroke wavers or rests at
  its ends. It dams one that has dried too.
- On a beach with no tracks, undoing a lone stroke leaves each cell within a twentieth of a cell of
  its old height, even after five minutes of breezes. Where strokes overlap, each Undo leaves just
  the beach of a night without that stroke, so long as none has been forgotten. A worn ridge goes,
  and tracks 26 cells from it are untouched, if it's inland and no breeze has blown. Dampness and
  marks are what a slow model says, a mark wakes on time once slips from it are taken back, and a
  wave runs on through a dam that's taken back.
- Thousands of eggs are laid, the tide keeps the pace that you set, hatchlings wear tracks
  deep enough for a wave to light, and an afterglow lasts until the next wave at any pace.
- Water behind a dam drains by its way round, and a wave that's still running up goes through a dam
  that's scooped open. Hatchlings that are left dry go on by foot.
- Light races along a very long groove, and stays at its end for a while. The backwash drains such a
  groove first and quickly, so that the rest of the beach has most of its usual time.
- The shapes that a scoop and a heap leave, and that both work in a hollow and at the waterline,
  where they trade sand from farther off. A scoop may go no deeper in a wide groove, and a very
  slow drag from close by moves less sand than a quick one.
- That the beach is open wherever wood doesn't close it off.
- The picture. Page tests run the shaders on a software GPU, and look for the sand, grass, wood,
  nests, hatchlings, flipper prints, wakes, sea, moon, breaker, lit grooves, sinking water,
  afterglow, damp sand, a ridge in a wave and a waking nest. The picture is smoothed and has a
  bloom, so light shows a little beyond the wet cells. Prints show only from close by. They're
  pressed as each frame is drawn, so a test's picture has none where hatchlings walked while its
  drawing was turned off.
- That any window shows the shore, can reach all of the beach, and has room for the toolbar if it's
  320 pixels wide or more. That a followed hatchling stays in the window, and clear of the controls
  unless it's at the beach's edge.
- The controls. A test's tab can't drag with the right button, so that pan is tested by giving its
  events to page/pointing.stet. In the page itself, a right click is tested to leave the sand alone.
- That the code in page/ and picture/ doesn't panic. Its guards are checked at run time.

It hasn't been timed on a real GPU.

## The code
It's all in site/src. Start with night/world.stet, which has the claims on a tick. Those on a whole
night are in night/homecoming.stet.

| Folder | What's in it |
|-|-|
| rules/ | Sand, its dampness and marks, the coast, a journey, water, dams and light, in whole numbers, with their claims |
| night/ | The landscape, the tide, nests, steering, erosion, the finger and its strokes, all on the CPU |
| picture/ | The shaders, starting from painter.stet. There are no images |
| page/ | The frame loop, the pointer, the camera and the toolbar |

    stet prove    # proves the claims
    stet test     # takes a few minutes, since the page tests draw in software

The page uses Stet's look, icons, tooltips, extra/gestures and extra/zoomable's buttons. It leaves
out `Zoomable` itself, which scales markup and takes a one-finger drag for panning.
widgets/shortcuts reads Undo's keys, and extra/gestures the view's. Wild nests is a button with a
switch's role, since the look's checkbox and an icon wouldn't fit a small phone. There, Undo stands
above the toolbar, so that the slider keeps its length.
