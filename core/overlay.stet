// Puts together the settings that a patch sends to the target desk, and finds where they disagree.

import ./levels { Levels }
import ./meaning { gives }
import ./show { Channel, Level, Setting }

// `clash` is the lowest channel that's given two different levels.
pub data Overlay { levels: Levels, clash: Channel? }

// It takes linear time if the settings ascend, and otherwise merges halves.
pub fn overlay(settings: [Setting]) -> Overlay {
  decreases settings.size

  // A channel has a level that it's given, and below any clash it's given no other.
  claim every channel: Channel {
    if result.levels.get(channel) is some(level) { gives(settings, channel, level) }
  }

  claim every channel: Channel, level: Level {
    if gives(settings, channel, level) {
      result.levels.get(channel) is some(found)
        and (found == level or (result.clash is some(clash) and clash <= channel))
    }
  }

  claim if result.clash is some(clash) {
    any level: Level {
      gives(settings, clash, level) and result.levels.get(clash) != level
    }
  }

  if Levels.of_ascending(settings) is some(levels) { return Overlay { levels, clash: none } }

  half = settings.size / 2
  earlier = overlay(settings[..half])
  later = overlay(settings[half..])
  between = earlier.levels.merge(later.levels, if_different).first()
  Overlay {
    levels: earlier.levels.merge(later.levels, (a, b) => a else b),
    clash: lower(between, lower(earlier.clash, later.clash)),
  }
}

fn if_different(a: Level?, b: Level?) -> Level? {
  if b is none or a == b { none } else { a }
}

fn lower(a: Channel?, b: Channel?) -> Channel? {
  first = a else return b
  min(first, b else first)
}
