// What a finger does. It trades sand between the patch under it and a ring around that.
import shading { Vec2, smoothstep }
import ../rules/coast { Coast }
import ../rules/grid { Cell, columns }
import ../rules/sand { Sand }
import ../rules/water { groove_level }
import ./channels { Channels, holds_up_a_bank, is_bed_or_bank, is_near_channel }

// `ring` is how far the ring reaches, in radii. `grains` is how much a press moves at its center.
pub table Tool | ring: F32 | grains: F32 {
  scoop        | 1.9       | 300
  heap         | 3.4       | 900
}

pub fn Tool.opposite(self) -> Tool {
  if self == :scoop { :heap } else { :scoop }
}

// `force` goes from 0 to 1.
pub data Press { tool: Tool, at: Vec2, radius: F32, force: F32 = 1 }

// The presses along a drag. A cell's length of it has the force of one, however fast it's drawn.
pub fn Press.dragged_to(self, end: Vec2) -> List<Press> {
  length = (end - @at).length()
  count = length.ceil().to_int_clamped(1, 1000)
  force = min(length / F32(count), 1)
  List.filled_by(count, k => Press { ..self, at: @at.mix(end, F32(k + 1) / F32(count)), force })
}

// The cells of the beach that are under the fingertip, however lightly it's pressed.
pub fn Press.fingertip(self, land: Coast) -> List<Cell> {
  claim every cell in result { land.is_open(cell) }

  @gather<Cell>(1, land, (cell, offset) => if offset.length() < 1 { cell } else { none })
}

pub data Move { from: Cell, to: Cell, grains: Size }

// Returns the moves that it made, in order.
pub fn Press.apply(
  self,
  edit beach: Sand,
  channels: Channels,
  land: Coast,
) -> ignorable List<Move> {
  claim @tool != :heap or every cell: Cell {
    beach.heights[cell] >= (old beach).heights[cell]
      or not is_bed_or_bank(cell, old beach, channels)
  }

  patch =
    @shares(1, land, (_, offset) => smoothstep(1, 0.15, offset.length()) * @tool.grains * @force)
  if patch.is_empty() { return [] }
  match @tool {
    :scoop => hand_over(patch, @room_for_scoop(total(patch), beach, land), edit beach)
    :heap => hand_over(@sand_for_heap(total(patch), beach, channels, land), patch, edit beach)
  }
}

// ## Where a scoop's sand goes

// It goes all round the fingertip, and farther off if there's no room there. But a scoop that has
// its groove already makes do with what's near.
fn Press.room_for_scoop(self, grains: Load, beach: Sand, land: Coast) -> Shares {
  var ring = @scoop_ring(grains, 1, beach, land)
  if beach.heights[grid.cell_at(@at)] < groove_level { return ring }
  for widening in widenings {
    if total(ring) >= grains { break }
    ring = @scoop_ring(grains, widening, beach, land)
  }

  ring
}

// Nothing is left in a groove, so a channel stays open and joins any that it meets.
fn Press.scoop_ring(self, grains: Load, widening: F32, beach: Sand, land: Coast) -> Shares {
  @ring(grains, widening, land, (cell, offset) => {
    has_room = groove_level <= beach.heights[cell] <= sand.max_height - most_for_ring_cell
    if has_room { @tool.ring_weight(offset) } else { 0 }
  })
}

// ## Where a heap's sand comes from

type Side = seaward | all_round

// It comes from the seaward side if it can, since a moat would lead water past a dam. If a
// channel's banks leave that short, it comes from all round, and if that's short too, from farther
// off.
fn Press.sand_for_heap(self, grains: Load, beach: Sand, channels: Channels, land: Coast) -> Shares {
  claim every share in result { not is_bed_or_bank(share.cell, beach, channels) }

  var ring = @heap_ring(grains, 1, :seaward, beach, channels, land)
  reach = (@radius * @tool.ring).to_int_clamped(0, columns)
  if total(ring) < grains and is_near_channel(grid.cell_at(@at), reach, beach, channels) {
    ring = @heap_ring(grains, 1, :all_round, beach, channels, land)
  }

  for widening in widenings {
    if total(ring) >= grains { break }
    ring = @heap_ring(grains, widening, :all_round, beach, channels, land)
  }

  ring
}

// A cell gives sand if it has some to spare, and no channel's bank needs it.
fn Press.heap_ring(
  self,
  grains: Load,
  widening: F32,
  side: Side,
  beach: Sand,
  channels: Channels,
  land: Coast,
) -> Shares {
  claim every share in result { not is_bed_or_bank(share.cell, beach, channels) }

  @ring(grains, widening, land, (cell, offset) => {
    if beach.heights[cell] < most_for_ring_cell { return 0 }
    var weight = @tool.ring_weight(offset)
    if side == :seaward { weight *= smoothstep(-0.5, 0.5, offset.y) }
    if weight > 0 and not holds_up_a_bank(cell, most_for_ring_cell, beach, channels) {
      weight
    } else {
      0
    }
  })
}

// ## Rings and shares, for either tool

// Where most of a ring is missing, as by the sea, this keeps the rest from growing spikes.
const most_for_ring_cell = 300

// A ring that's short of sand or of room is tried at each of these sizes in turn.
const widenings: [F32; _] = [2, 4, 8, 16]

const largest_share = 1000

// A number of grains that a cell has still to give, or to take.
data Share { cell: Cell, grains: Int } where 0 < grains <= largest_share

type Shares = List<Share> where it.size <= grid.cell_count

// How many grains a press moves.
type Load = Int where 0 < it <= grid.cell_count * largest_share

fn total(shares: [Share]) -> Int {
  require shares.size <= grid.cell_count
  claim shares.size <= result <= shares.size * largest_share

  shares.sum(share => share.grains)
}

// This peaks just outside the fingertip, and falls to nothing at the ring's edge.
fn Tool.ring_weight(self, offset: Vec2) -> F32 {
  smoothstep(0.9, 1.3, offset.length()) * smoothstep(@ring, 1.3, offset.length())
}

// Shares some grains out round the ring by `weight(cell, offset)`, or as many as it can trade.
// `widening` scales the ring.
inline fn Press.ring(
  self,
  grains: Load,
  widening: F32,
  land: Coast,
  weight: fn(Cell, Vec2) -> F32,
) -> Shares {
  widened = Press { ..self, radius: @radius * widening }
  var ring = widened.shares(@tool.ring, land, (cell, offset) => weight(cell, offset) * 1000)
  whole = total(ring)
  for edit share in ring {
    share.grains = min((share.grains * grains).ceil_div(whole), most_for_ring_cell)
  }

  ring
}

// The cells within some radii for which `grains(cell, offset)` is 1 or more.
inline fn Press.shares(self, radii: F32, land: Coast, grains: fn(Cell, Vec2) -> F32) -> Shares {
  @gather<Share>(radii, land, (cell, offset) => {
    amount = grains(cell, offset).to_int_clamped(0, largest_share)
    if amount > 0 { Share { cell, grains: amount } } else { none }
  })
}

// What `pick(cell, offset)` gives for the cells of the beach in a square round the press. The
// square's reach and the offsets are in radii.
inline fn Press.gather<T>(self, radii: F32, land: Coast, pick: fn(Cell, Vec2) -> T?) -> List<T> {
  (first, last) = (grid.cell_at(@at - @radius * radii), grid.cell_at(@at + @radius * radii))
  var found = List<T>()
  for row in first / columns..=last / columns {
    invariant found.size <= row * columns

    for column in first % columns..=last % columns {
      cell = row * columns + column
      if not land.is_open(cell) or land.is_sea(cell) { continue }
      if pick(cell, (grid.center(cell) - @at) / @radius) is some(item) { found.push(item) }
    }
  }

  found
}

fn hand_over(givers: [Share], take takers: List<Share>, edit beach: Sand) -> List<Move> {
  claim every cell: Cell {
    beach.heights[cell] >= (old beach).heights[cell] or givers.any(giver => giver.cell == cell)
  }

  var moves = List<Move>()
  for giver in givers {
    var left = giver.grains
    while left > 0 and takers.pop() is some(taker) {
      grains = min(left, taker.grains)
      beach.move(giver.cell, taker.cell, grains)
      moves.push(Move { from: giver.cell, to: taker.cell, grains })
      left -= grains
      if grains < taker.grains {
        takers.push(Share { ..taker, grains: taker.grains - grains })
      }
    }
  }

  moves
}
