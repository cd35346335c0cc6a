# A River of Hatchlings

Under a low moon, thousands of baby turtles boil out of the sand and pour down to the sea, wearing
grooves that the next ones follow. About every 48 seconds a great wave runs up every groove that's
joined to the sea, and the whole crossing stands lit like a blue tree. The stragglers ride home on
the backwash, a breeze softens the tracks, and the next hatching crosses the afterglow.

    stet run    # serves it at http://127.0.0.1:8080, for a browser that has WebGPU

## What you can do
- **Drag, tap or hold** to scoop a channel or heap a ridge. Shift swaps the two.
- **Dam the light,** even in the middle of a wave. A dam has to stand a cell and a half above the
  beach's even slope. A lower heap that's already wet may stay wet, and let the water by.
- **Look closer** with the wheel, a pinch, or + and -. Pan with two fingers, the right button or the
  arrow keys. 0 shows the whole beach.
- **Follow one** hatchling down to the sea.
- **Call a wave,** set the lull between waves with the slider, or start on a **new beach.**

## The rules
### Proved
These are proved of the world's cells, for every tick and touch that doesn't panic. That none
panics is only tested.

- **Sand is never made or lost,** whatever moves it.
- **A finger moves only sand.** A touch changes nothing else in the world.
- **No hatchling is lost.** Each that has hatched is on the beach or is counted as home, and it's
  counted only once it's in the sea.
- **Every hatchling makes headway on every tick,** however the sand lies or is reshaped. Headway
  means that five numbers, none of which can be negative, get smaller in dictionary order. That
  can't go on for ever, so every hatchling reaches the sea. This last step is plain reasoning and
  not a claim, and it sets no useful limit on the time.
- **Hatchlings don't cheat.** One moves at most a cell in a tick, and is never on driftwood. A
  stride never goes up a step that's too steep until it has been scrabbled down.
- **Water comes only from the sea.** Every wet cell is joined to the sea by wet cells, and none is
  driftwood. So if the rim of a patch of beach is dry, all of it is.
- **Water runs wherever it can, and nowhere else.** Each advance wets exactly the open cells that
  are beside water and below the wave's level there. No wave runs onto a ridge that stands a cell
  and a half above the beach. How high each wave stands below that, and when, is only tested.
- **A dam works whenever it's heaped.** Beach that stands a cell and a half high is dry by the end
  of the next tick, in every phase of the tide, and so is all that it cuts off from the sea. New
  water comes only from water that's still joined. While a wave runs up, lower water that's still
  joined by any wet way stays.
- **Only water brings light.** A dry cell never gets brighter.
- **Water doesn't blink or snap off.** Each cell has a cover, which is how much water it shows. A
  wet cell's never falls while a wave runs up, and falls by at most a sixth of full in any tick. A
  ridge has none. Where water is cut off it falls by a sixtieth a tick, down to a last sixth that
  goes at once, so it's gone within a second. How a cover is drawn is only tested.

Heights are measured from the beach's even slope, which a wave's momentum is taken to carry it up.
The calm sea's edge never moves, so sand that slumps past it counts as sea, however high it stands.

### Only tested
- Hatchlings get home in good time: within two minutes, past a trench and a wall that cross the
  whole beach. They wear down walls, turn pits into ramps, prefer grooves, linger in hollows, turn
  aside at ridges and ride the backwash.
- Nests hatch, the tide keeps its pace, a great wave lights the tracks, and an afterglow lasts
  until the next wave at any pace.
- Water behind a dam drains by its way round, and a wave that's still running up goes through a dam
  that's scooped open. Hatchlings that are left dry go on by foot. The backwash takes the longest
  way first, so a long way round makes the rest of the beach drain later and faster.
- The shapes that a scoop and a heap leave, and that the beach is open wherever wood doesn't close
  it off.
- The picture. Page tests run the shaders on a software GPU, and look for the sand, grass, wood,
  nests, hatchlings, wakes, sea, moon, breaker, lit grooves, sinking water and afterglow. The
  picture is smoothed and has a bloom, so light shows a little beyond the wet cells. Flipper prints
  are tested only as a formula.

It hasn't been timed on a real GPU.

## The code
It's all in site/src. Start with night/world.stet.

| Folder | What's in it |
|-|-|
| rules/ | Sand, the coast, a journey, water, dams and light, in whole numbers, with their claims |
| night/ | The landscape, the tide, nests, steering, erosion and the finger, all on the CPU |
| picture/ | The shaders, starting from painter.stet. There are no images |
| page/ | The frame loop, the pointer, the camera and the toolbar |

    stet prove    # proves the claims
    stet test     # takes a few minutes, since the page tests draw in software

The page uses Stet's look, icons, tooltips, extra/gestures and extra/zoomable's buttons. It leaves
out `Zoomable` itself, which scales markup and takes a one-finger drag for panning, and
widgets/shortcuts, since the only keys are the view's, which extra/gestures reads.
