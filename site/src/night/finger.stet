// What a finger does. It trades sand between the patch under it and a ring around that.
import shading { Vec2, smoothstep }
import ../rules/coast { Coast }
import ../rules/grid { Cell, columns }
import ../rules/sand { Sand }
import ../rules/water { groove_level }
import ./channels { Channels, holds_up_a_bank, is_bed_or_bank, is_near_channel }

// `ring` is how far the ring reaches, in radii. `grains` is how much a press moves at its center.
pub table Tool | ring: F32 | grains: F32 {
  scoop        | 1.9       | 300
  heap         | 3.4       | 900
}

pub fn Tool.opposite(self) -> Tool {
  if self == :scoop { :heap } else { :scoop }
}

// `force` goes from 0 to 1.
pub data Press { tool: Tool, at: Vec2, radius: F32, force: F32 = 1 }

// The presses along a drag. A cell's length of it has the force of one, however fast it's drawn.
pub fn Press.dragged_to(self, end: Vec2) -> List<Press> {
  length = (end - @at).length()
  count = length.ceil().to_int_clamped(1, 1000)
  force = min(length / F32(count), 1)
  List.filled_by(count, k => Press { ..self, at: @at.mix(end, F32(k + 1) / F32(count)), force })
}

// The cells of the beach that are under the fingertip, however lightly it's pressed.
pub fn Press.fingertip(self, land: Coast) -> List<Cell> {
  claim every cell in result { land.is_open(cell) }

  @shares(land, (_, offset) => if offset.length() < 1 { 1 } else { 0 }).map(share => share.cell)
}

// Where most of a ring is missing, as by the sea, this keeps the rest from growing spikes.
const most_for_ring_cell = 300

// A ring that's short of sand or of room is tried at each of these sizes in turn.
const widenings: [F32; _] = [2, 4, 8, 16]

const largest_share = 1000

// A number of grains that a cell has still to give, or to take.
data Share { cell: Cell, grains: Int } where 0 <= grains <= largest_share

pub data Move { from: Cell, to: Cell, grains: Size }

// Returns the moves that it made, in order.
pub fn Press.apply(
  self,
  edit beach: Sand,
  channels: Channels,
  land: Coast,
) -> ignorable List<Move> {
  claim @tool != :heap or every cell: Cell {
    beach.heights[cell] >= (old beach).heights[cell]
      or not is_bed_or_bank(cell, old beach, channels)
  }

  patch = @shares(land, (_, offset) => smoothstep(1, 0.15, offset.length()) * @tool.grains * @force)
  if patch.is_empty() { return [] }
  wanted = total(patch)
  var ring = @ring(wanted, 1, beach, channels, land, is_all_round: false)

  // A heap that a channel's banks leave short of sand tries its landward side before it widens.
  if @tool == :heap and total(ring) < wanted {
    reach = (@radius * @tool.ring).to_int_clamped(0, columns)
    if is_near_channel(grid.cell_at(@at), reach, beach, channels) {
      ring = @ring(wanted, 1, beach, channels, land)
    }
  }

  // A ring that can't trade it all is widened, unless a scoop has its groove already.
  if @tool == :heap or beach.heights[grid.cell_at(@at)] >= groove_level {
    for times in widenings {
      if total(ring) >= wanted { break }
      ring = @ring(wanted, times, beach, channels, land)
    }
  }

  match @tool {
    :scoop => hand_over(patch, ring, edit beach)
    :heap => hand_over(ring, patch, edit beach)
  }
}

// Shares some grains out round the ring, or as many as it can trade. `widening` scales the ring.
fn Press.ring(
  self,
  grains: Size,
  widening: F32,
  beach: Sand,
  channels: Channels,
  land: Coast,
  is_all_round: Bool = true,
) -> List<Share> {
  proved require 0 < grains <= grid.cell_count * largest_share
  claim result.size <= grid.cell_count
  claim every share in result { share.grains > 0 }
  claim @tool != :heap or every share in result { not is_bed_or_bank(share.cell, beach, channels) }

  var ring = Press { ..self, radius: @radius * widening }.shares(land, (cell, offset) => {
    weight = @tool.ring_weight(offset, beach.heights[cell], is_all_round)
    if not (weight > 0) { return 0 }
    if @tool == :heap and holds_up_a_bank(cell, most_for_ring_cell, beach, channels) { return 0 }
    weight * 1000
  })

  weight = total(ring)
  for edit share in ring {
    share.grains = min((share.grains * grains).ceil_div(weight), most_for_ring_cell)
  }

  ring
}

fn total(shares: [Share]) -> Int {
  require shares.size <= grid.cell_count
  proved require every share in shares { share.grains > 0 }
  claim shares.size <= result <= shares.size * largest_share

  shares.sum(share => share.grains)
}

fn Tool.ring_weight(self, offset: Vec2, height: Int, is_all_round: Bool) -> F32 {
  if not @can_trade_with(height) { return 0 }
  weight = smoothstep(0.9, 1.3, offset.length()) * smoothstep(@ring, 1.3, offset.length())

  // A heap's sand comes from the seaward side if it can, since a moat would lead water past a dam.
  if self == :heap and not is_all_round { weight * smoothstep(-0.5, 0.5, offset.y) } else { weight }
}

fn Tool.can_trade_with(self, height: Int) -> Bool {
  match self {
    // Nothing is left in a groove, so a channel stays open and joins any that it meets.
    :scoop => groove_level <= height <= sand.max_height - most_for_ring_cell
    :heap => height >= most_for_ring_cell
  }
}

// The cells of the beach near the press for which `grains(cell, offset in radii)` is 1 or more.
inline fn Press.shares(self, land: Coast, grains: fn(Cell, Vec2) -> F32) -> List<Share> {
  claim result.size <= grid.cell_count
  claim every share in result { share.grains > 0 and land.is_open(share.cell) }
  claim every share in result {
    grains(share.cell, (grid.center(share.cell) - @at) / @radius).to_int_clamped(0, largest_share)
      > 0
  }

  reach = @radius * @tool.ring
  (first, last) = (grid.cell_at(@at - reach), grid.cell_at(@at + reach))
  var found = List<Share>()
  for row in first / columns..=last / columns {
    invariant found.size <= row * columns

    for column in first % columns..=last % columns {
      cell = row * columns + column
      amount = grains(cell, (grid.center(cell) - @at) / @radius).to_int_clamped(0, largest_share)
      if amount > 0 and land.is_open(cell) and not land.is_sea(cell) {
        found.push(Share { cell, grains: amount })
      }
    }
  }

  found
}

fn hand_over(givers: [Share], take takers: List<Share>, edit beach: Sand) -> List<Move> {
  claim every cell: Cell {
    beach.heights[cell] >= (old beach).heights[cell] or givers.any(giver => giver.cell == cell)
  }

  var moves = List<Move>()
  for giver in givers {
    var left = giver.grains
    while left > 0 and takers.pop() is some(taker) {
      grains = min(left, taker.grains)
      beach.move(giver.cell, taker.cell, grains)
      moves.push(Move { from: giver.cell, to: taker.cell, grains })
      left -= grains
      if grains < taker.grains {
        takers.push(Share { ..taker, grains: taker.grains - grains })
      }
    }
  }

  moves
}
