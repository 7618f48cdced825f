// Puts together the settings that a patch sends to the target desk, and finds where they disagree.

import ./levels { Levels }
import ./show { Channel, Level, Setting }

// `clash` is the lowest channel that's given two different levels.
pub data Overlay { levels: Levels, clash: Channel? }

// It takes linear time if the settings ascend, and otherwise merges halves.
pub fn overlay(settings: [Setting]) -> Overlay {
  decreases settings.size

  if Levels.of_ascending(settings) is some(levels) { return Overlay { levels, clash: none } }

  half = settings.size / 2
  earlier = overlay(settings[..half])
  later = overlay(settings[half..])
  between = earlier.levels.merge(later.levels, if_different).first()
  Overlay {
    levels: earlier.levels.merge(later.levels, (a, b) => a else b),
    clash: lower(between, lower(earlier.clash, later.clash)),
  }
}

fn if_different(a: Level?, b: Level?) -> Level? {
  if b is none or a == b { none } else { a }
}

fn lower(a: Channel?, b: Channel?) -> Channel? {
  first = a else return b
  min(first, b else first)
}
