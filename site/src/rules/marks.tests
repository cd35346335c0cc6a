import ./beaches { at, straight_coast }

const land = straight_coast((_, _) => false)

fn column_of(column: Int, top: Int, bottom: Int) -> List<Cell> {
  List.filled_by(bottom - top + 1, k => at(column, top + k))
}

// The heads at which nests wake on this tick, in order, if there's room for them all.
fn woken(edit marks: Marks, now: Size, is_hatching: Bool = false) -> List<Cell> {
  marks.ripen(land, now, is_hatching)
  var heads = List<Cell>()
  while marks.wake() is some(head) { heads.push(head) }
  heads
}

test "cells that meet at a side are one mark, and at a corner are two" {
  var marks = Marks()
  marks.scoop([at(5, 51), at(5, 50), at(6, 52), at(447, 9), at(0, 10)], land, 0)
  expect marks.all.map(mark => mark.head) == [at(447, 9), at(0, 10), at(5, 50), at(6, 52)]
}

test "a mark wakes at its head three seconds after it was last scooped" {
  var marks = Marks()
  marks.scoop(column_of(5, 50, 60), land, 0)
  marks.scoop([at(5, 60)], land, 100)
  expect woken(edit marks, 279) == []
  expect woken(edit marks, 280) == [at(5, 50)]
  expect woken(edit marks, 281) == []
}

test "a hatchling in a stirring mark puts its nest off until it's scooped again, or the hatching" {
  var marks = Marks()
  marks.scoop(column_of(5, 50, 60) + column_of(7, 50, 60) + column_of(9, 50, 60), land, 0)
  for cell in [at(5, 60), at(7, 55), at(10, 55)] { marks.tread(cell) }
  expect woken(edit marks, 180) == [at(9, 50)]

  marks.scoop([at(5, 55)], land, 200)
  expect woken(edit marks, 380) == [at(5, 50)]
  expect woken(edit marks, 400, is_hatching: true) == [at(5, 50), at(7, 50), at(9, 50)]
}

test "a spent mark wakes no more, though it's scooped again, lengthened, joined and split" {
  var marks = Marks()
  marks.scoop(column_of(5, 50, 60), land, 0)
  expect woken(edit marks, 180) == [at(5, 50)]

  marks.scoop(column_of(5, 20, 30), land, 200)
  marks.scoop(column_of(5, 31, 55), land, 200)
  marks.unmake([at(5, 25)] + column_of(5, 40, 60), land)
  expect woken(edit marks, 1000) == []
  expect woken(edit marks, 1001, is_hatching: true) == [at(5, 20)]
}

test "a hatchling in any part of a mark rests it all, and its head is the farthest cell that's left" {
  var marks = Marks()
  marks.scoop(column_of(5, 20, 60), land, 0)
  marks.unmake(column_of(5, 20, 24) + column_of(5, 30, 55), land)
  marks.tread(at(5, 60))
  expect woken(edit marks, 180) == []

  // The gap between its parts is no longer the mark's.
  marks.scoop([at(5, 60), at(5, 40)], land, 200)
  expect woken(edit marks, 380) == [at(5, 25), at(5, 40)]
}

test "what's scooped where a mark has been unmade is a new mark" {
  var marks = Marks()
  marks.scoop([at(5, 50)], land, 0)
  expect woken(edit marks, 180) == [at(5, 50)]

  marks.unmake([at(5, 50)], land)
  marks.scoop([at(5, 50)], land, 200)
  expect woken(edit marks, 380) == [at(5, 50)]
}

test "a head has to be eleven cells from the sea, and one that's moved inland waits its time" {
  var marks = Marks()
  marks.scoop(column_of(5, 90, 99) + column_of(7, 89, 99), land, 0)
  expect woken(edit marks, 180) == [at(7, 89)]
  expect woken(edit marks, 181, is_hatching: true) == [at(7, 89)]

  marks.scoop([at(5, 89)], land, 200)
  expect woken(edit marks, 379) == []
  expect woken(edit marks, 380) == [at(5, 89)]
}

test "marks that wait for room keep their nests, and the most lately scooped goes first" {
  var marks = Marks()
  for k in 1..=3 { marks.scoop([at(2 * k, 50)], land, k) }
  marks.ripen(land, 200, false)
  marks.scoop([at(4, 50)], land, 210)
  marks.tread(at(2, 50))
  expect woken(edit marks, 210) == [at(4, 50), at(6, 50), at(2, 50)]
}

test "of marks that were scooped together, one that had no room goes first at the next hatching" {
  var marks = Marks()
  marks.scoop([at(2, 50), at(4, 50)], land, 0)
  marks.ripen(land, 180, false)
  expect marks.wake() == at(2, 50)
  expect woken(edit marks, 3000, is_hatching: true) == [at(4, 50), at(2, 50)]
}

// Takes back all that was done since `earlier`. Only the first sixty rows are still damp.
fn go_back(edit marks: Marks, earlier: Marks) {
  var damp = Damp()
  damp.dampen(List<Cell>.filled_by(at(0, 60), cell => cell))
  marks.go_back_to(earlier, damp, land)
}

test "going back unmakes a new mark, and brings back what's still damp of one that was heaped over" {
  var marks = Marks()
  marks.scoop(column_of(5, 50, 60) + column_of(7, 60, 70), land, 0)
  earlier = copy marks
  marks.unmake(column_of(5, 50, 60) + column_of(7, 60, 70), land)
  marks.scoop([at(9, 50)], land, 10)
  go_back(edit marks, earlier)
  expect woken(edit marks, 1000) == []
  expect woken(edit marks, 1001, is_hatching: true) == [at(5, 50)]
}

test "going back parts marks that were joined, and each wakes or rests as it would have" {
  var marks = Marks()
  marks.scoop([at(5, 50), at(5, 52)], land, 0)
  marks.tread(at(5, 50))
  earlier = copy marks
  marks.scoop(column_of(5, 40, 55), land, 100)
  go_back(edit marks, earlier)
  expect woken(edit marks, 179) == []
  expect woken(edit marks, 180) == [at(5, 52)]
  expect woken(edit marks, 1000) == []
}

test "going back joins a mark that was only split, and it wakes on time" {
  var marks = Marks()
  marks.scoop(column_of(5, 40, 55), land, 0)
  earlier = copy marks
  marks.unmake([at(5, 40), at(5, 50)], land)
  go_back(edit marks, earlier)
  expect woken(edit marks, 180) == [at(5, 40)]
}

test "going back leaves one mark of the parts that haven't dried" {
  var marks = Marks()
  marks.scoop(column_of(5, 50, 60) + [at(6, 60)] + column_of(7, 40, 60), land, 0)
  go_back(edit marks, copy marks)
  expect woken(edit marks, 180) == [at(7, 40)]
}

test "going back doesn't give a spent mark a second nest" {
  var marks = Marks()
  marks.scoop([at(5, 50)], land, 0)
  earlier = copy marks
  marks.scoop([at(5, 49)], land, 0)
  expect woken(edit marks, 180) == [at(5, 49)]

  go_back(edit marks, earlier)
  marks.scoop([at(5, 50)], land, 200)
  expect woken(edit marks, 1000) == []
}
