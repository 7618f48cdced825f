// A model writer, which spells out cues lamp by lamp.

import ../../core/show { Desk }

// Writes out what a desk has to be given, to put each cue on stage.
pub fn write_by_hand(played: [(Int, List<Int>)], desk: Desk) -> Text {
  lamps = List.filled_by(desk.channels, at => at + 1)
  var text = ""
  for at, (number, stage) in played {
    text.add("cue {number}\n")
    if desk.storage is :changes and at == 0 and stage.has(0) {
      text.add("  {selection_of(lamps)} @ 0\n")
    }

    before = if desk.storage is :changes and at > 0 { played[at - 1].1 } else { stage.map(_ => 0) }
    for level in reverse 0..=100 {
      moved = lamps.filter(lamp => stage[lamp - 1] == level and before[lamp - 1] != level)
      if not moved.is_empty() { text.add("  {selection_of(moved)} @ {level}\n") }
    }
  }

  text
}

// Joins lamps that follow one another into ranges.
pub fn selection_of(lamps: [Int]) -> Text {
  var text = ""
  for at, lamp in lamps {
    if at == 0 or lamps[at - 1] != lamp - 1 {
      text.add("{if at > 0 { "," } else { "" }}{lamp}")
    } else if lamps.get(at + 1) != lamp + 1 {
      text.add("-{lamp}")
    }
  }

  text
}
