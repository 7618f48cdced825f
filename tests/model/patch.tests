// A model patch, which moves the model desk's levels lamp by lamp.

import ../../core/show { Desk }
import ./desk { Look }

// A patch's line, with its lamps as they're listed. It's a cut if it has no targets.
pub data PatchLine { sources: List<Int>, targets: List<Int> }

pub type Outcome = played(List<(Int, List<Int>)>) | refused(Text)

pub fn patch_by_hand(looks: [Look], lines: [PatchLine], source: Desk, target: Desk) -> Outcome {
  var played = List<(Int, List<Int>)>()
  for look in looks {
    if unplaced_lamps([look], lines, source, target).first() is some(lamp) {
      reason = if lamp > target.channels {
        "the target desk lacks"
      } else {
        "has no place, since the patch gives its number to another channel"
      }

      return :refused("cue {look.number} lights channel {lamp}, which {reason}")
    }

    var given = List.filled(target.channels, List<Int>())
    for at, level in look.stage {
      for to in targets_of(at + 1, lines, target) else [] { given[to - 1].push_unique(level) }
    }

    if given.find_where(levels => levels.size > 1) is some(at) {
      return :refused("cue {look.number} gives target channel {at + 1} two levels")
    }

    played.push((look.number, given.map(levels => levels.first() else 0)))
  }

  :played(played)
}

pub fn unplaced_lamps(looks: [Look], lines: [PatchLine], source: Desk, target: Desk) -> List<Int> {
  List.filled_by(source.channels, at => at + 1).filter(lamp => {
    targets_of(lamp, lines, target) is none and looks.any(look => look.stage[lamp - 1] > 0)
  })
}

// Returns where a source lamp goes, or none if it has no place.
fn targets_of(lamp: Int, lines: [PatchLine], target: Desk) -> List<Int>? {
  for line in lines {
    at = line.sources.find(lamp) else continue
    return if line.sources.size == line.targets.size { [line.targets[at]] } else { line.targets }
  }

  if lamp > target.channels or lines.any(line => line.targets.has(lamp)) { none } else { [lamp] }
}
