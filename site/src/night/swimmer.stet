// A hatchling that's home. It turns out to sea on a course of its own, and slowly dives.
import shading { Vec2, exp, fract, vec2 }

// How long a hatchling stays in sight once it's in the sea.
pub const swimming_ticks = 200

// It entered the sea at `from`, `age` ticks ago.
pub data Swimmer { number: Int, from: Vec2, heading: Vec2, nature: F32, age: Size = 0 }

// How far it has dived, from 0 to 1.
pub fn Swimmer.depth(self) -> F32 { F32(@age) / swimming_ticks }

pub fn Swimmer.facing(self) -> Vec2 {
  @heading.mix(@course(), @turned()).normalize() else vec2(0, 1)
}

pub fn Swimmer.position(self) -> Vec2 {
  way = @course() * @depth() + (@heading - @course()) * (@turned() / 4)
  @from + way * (34 - 12 * @nature)
}

fn Swimmer.course(self) -> Vec2 { vec2((fract(@nature * 91) - 0.5) * 1.8, 1) }
fn Swimmer.turned(self) -> F32 { 1 - exp(-@depth() * 4) }
