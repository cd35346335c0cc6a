// Compares Marks with a slow model, which keeps what the rules say of a mark in each of its cells.
import random
import ./beaches { at, straight_coast }
import ./grid { Cell }
import ./marks { Marks }

const land = straight_coast((_, _) => false)

// The patch of beach is five cells square, and its last two rows are within ten of the sea.
const width = 5
type Place = Int where 0 <= it < width * width

fn cell_of(place: Int) -> Cell { at(20 + place % width, 87 + place / width) }

data Stroke { through: Place, is_across: Bool, reach: Reach }
type Reach = Int where 0 <= it <= 2

fn Stroke.places(self) -> List<Int> {
  List.filled_by(width * width, k => k).filter(k => {
    (across, down) = ((k % width - @through % width).abs(), (k / width - @through / width).abs())
    if @is_across { down == 0 and across <= @reach } else { across == 0 and down <= @reach }
  })
}

// `scoop` numbers the last scoop that touched its mark.
data Scooped {
  scoop: Int,
  at: Int,
  was_trodden: Bool = false,
  is_owed: Bool = false,
  has_woken: Bool = false,
}

data Model { cells: Map<Int, Scooped> = Map(), scoops: Int = 0 }

fn Model.mark_of(self, place: Int) -> List<Int> {
  @cells.keys().filter(k => @cells[k].scoop == @cells[place].scoop)
}

fn are_beside(a: Int, b: Int) -> Bool {
  (a % width - b % width).abs() + (a / width - b / width).abs() == 1
}

fn Model.head_row(self, place: Int) -> Int { (@mark_of(place).min() else place) / width }

fn Model.scoop(edit self, places: [Int], now: Int) {
  @scoops += 1
  for place in places {
    _ = @cells.get_or_insert(place, Scooped { scoop: @scoops, at: now })
  }

  met = @cells.keys().filter(k => places.any(j => j == k or are_beside(j, k)))
  mark = met.flat_map(k => @mark_of(k))
  is_owed = mark.any(k => @cells[k].is_owed)
  has_woken = mark.any(k => @cells[k].has_woken)
  for k in mark {
    @cells[k] = Scooped { scoop: @scoops, at: now, is_owed, has_woken }
  }
}

fn Model.tread(edit self, place: Int) {
  if not @cells.has(place) { return }
  for k in @mark_of(place) { @cells[k].was_trodden = true }
}

fn Model.ripen(edit self, now: Int, is_hatching: Bool) {
  for k in @cells.keys() {
    is_inland = @head_row(k) <= 2
    edit cell = @cells[k]
    if is_hatching { cell.has_woken = false }
    has_stirred = now - cell.at >= 180 and not cell.was_trodden
    cell.is_owed = is_inland and not cell.has_woken and (cell.is_owed or is_hatching or has_stirred)
  }
}

// Checks that a nest woke where one should have, or that none was owed.
fn Model.wake(edit self, head: Cell?) {
  owed = @cells.keys().filter(k => @cells[k].is_owed)
  expect (head is none) == owed.is_empty()
  if owed.is_empty() { return }
  place = owed.first_where(k => cell_of(k) == head) else panic("no nest was owed there")
  expect place / width == @head_row(place)
  expect owed.all(k => @cells[k].at <= @cells[place].at)
  for k in @mark_of(place) {
    @cells[k] = Scooped { ..@cells[k], is_owed: false, has_woken: true }
  }
}

test "marks wake just the nests that a slow model says" (seed: u32) {
  set_time_limit(2m)
  var rng = random.new(seed), real = Marks(), model = Model {}, now: Size = 0
  for _ in 0..120 {
    stroke = Stroke { through: rng.below(25), is_across: rng.chance(0.5), reach: rng.below(3) }
    places = stroke.places()
    match rng.below(10) {
      0..=1 => {
        real.scoop(places.map(cell_of), land, now)
        model.scoop(places, now)
      }
      2..=4 => {
        real.unmake(places.map(cell_of), land)
        model.cells.retain((k, _) => not places.has(k))
      }
      5 => {
        real.tread(cell_of(stroke.through))
        model.tread(stroke.through)
      }
      else => {
        now += [1, 60, 119, 179][rng.below(4)]
        is_hatching = rng.chance(0.1)
        real.ripen(land, now, is_hatching)
        model.ripen(now, is_hatching)
        for _ in 0..rng.below(3) { model.wake(real.wake()) }
      }
    }

    expect real.all.size == model.cells.keys().count(k => model.mark_of(k).min() == k)
  }
}
