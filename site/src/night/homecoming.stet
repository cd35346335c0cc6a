// Every hatchling reaches the sea. The page doesn't call anything here: these functions play the
// real world for any number of ticks, so that their claims can speak of a whole night.
import ./finger { Press }
import ./hatchling { longest_crossing }
import ./nests { longest_wait }
import ./tide { Lull }
import ./world { World }
import ../rules/counter
import ./colony

// All that a person can do to a world between two ticks.
pub type Deed =
  | touch(Press)
  | lift
  | undo
  | call_wave
  | set_lull(Lull)
  | resize(width: F32)
  | set_wild_nests(Bool)

// Plays for some ticks. Before each, it does whatever `deeds` has for that tick.
pub fn play(edit night: World, ticks: Size, deeds: [List<Deed>]) {
  claim terminates
  claim never panics except [counter.overflow]

  spec before = (old night).turtles

  // Whatever is done, the eggs hatch.
  claim if ticks >= longest_wait { night.turtles.hatched >= before.eggs_laid() }

  // And all that had hatched get home, so any that are on the beach are younger.
  claim if ticks >= longest_crossing {
    night.turtles.home >= before.hatched
      and every one in night.turtles.crawlers { one.number > before.hatched }
  }

  for tick in 0..ticks {
    // Each tick takes one off the time that an egg can need, and one off a hatchling's.
    invariant night.turtles.sure_to_hatch(max(longest_wait - tick, 0)) >= before.eggs_laid()
    invariant night.turtles.will_be_home(before.hatched, longest_crossing - tick, night.land)

    if deeds.get(tick) is some(due) { meddle(edit night, due) }
    spec last = night.turtles
    night.step()
    proof colony.draws_nearer(
      last,
      night.turtles,
      before.hatched,
      longest_crossing - tick,
      night.land,
    )
  }

  proof colony.all_will_hatch(night.turtles, night.land)
  proof colony.elders_are_home(night.turtles)
}

fn meddle(edit night: World, deeds: [Deed]) {
  claim identical(night.turtles, (old night).turtles) and identical(night.land, (old night).land)

  for deed in deeds {
    match deed {
      :touch(press) => night.touch(press)
      :lift => night.lift()
      :undo => night.undo()
      :call_wave => night.call_wave()
      :set_lull(seconds) => night.set_lull(seconds)
      :resize(width) => night.nesting_width = width
      :set_wild_nests(is_on) => night.has_wild_nests = is_on
    }
  }
}
