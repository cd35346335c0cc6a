// What a tick does to marks. It's the same for the beach's own and for those that are kept for
// Undo, which is why a mark that Undo brings back wakes or rests as it would have.
import ../rules/coast { Coast }
import ../rules/damp { Drying }
import ../rules/marks { Marks }
import ./hatchling { Hatchling }

// Marks that are kept for Undo still have the cells that have dried since, so `damp` rules those
// out.
pub fn tend(
  edit marks: Marks,
  damp: Drying,
  crawlers: [Hatchling],
  land: Coast,
  now: Size,
  is_hatching: Bool,
) {
  // A hatchling matters only to a mark that's stirring, and there are thousands to look at.
  if marks.all.any(mark => mark.stage == :stirring) {
    for crawler in crawlers {
      if damp.has(crawler.journey.cell) { marks.tread(crawler.journey.cell) }
    }
  }

  marks.ripen(land, now, is_hatching)
}
