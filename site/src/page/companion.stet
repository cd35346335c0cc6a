// The one hatchling that the camera keeps company with.
import shading { Vec2 }
import ../night/colony { Colony }

pub data Companion { number: Int, at: Vec2, is_home: Bool }

// Finds the last companion again. Once that one has dived out of sight, it takes up the youngest.
pub fn find(last: Companion?, turtles: Colony) -> Companion? {
  number = last?.number else 0
  if turtles.swimmers.first_where(one => one.number == number) is some(swimmer) {
    return Companion { number, at: swimmer.position(), is_home: true }
  }

  crawler =
    turtles.crawlers.first_where(one => one.number == number) else try turtles.crawlers.last()
  Companion { number: crawler.number, at: crawler.position(), is_home: false }
}
