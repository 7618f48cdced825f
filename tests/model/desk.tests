// A model desk, which keeps a level for each lamp, and has its own reader for cue files. Like the
// other models here, it must use none of the library's logic.

import ../../core/show { Desk }

// What the model makes of one cue. Both lists have lamp 1 first.
pub data Look { number: Int, given: List<Int?>, stage: List<Int> }

// Runs a file on a desk whose lamps are all at `opening`.
pub fn perform(text: Str, desk: Desk, opening: Int) -> List<Look> {
  var looks = List<Look>(), groups = Map<Text, List<Int>>()
  for line in text.lines() {
    if line.strip_prefix("group ") is some(definition) {
      (name, members) = definition.cut('=')
      groups[name.trim()] = lamps_in(members else "", groups)
    } else if line.strip_prefix("cue ") is some(number) {
      stage = match desk.storage {
        :scenes => List.filled(desk.channels, 0)
        :changes => looks.last()?.stage else List.filled(desk.channels, opening)
      }

      looks.push(Look { number: number_in(number), given: List.filled(desk.channels, none), stage })
    } else {
      edit look = looks[looks.size - 1]
      (selection, level_text) = line.cut('@')
      level = number_in(level_text else "")
      for lamp in lamps_in(selection, groups) {
        chosen = if desk.overlap is :highest {
          max(level, look.given[lamp - 1] else 0)
        } else {
          level
        }

        look.given[lamp - 1] = chosen
        look.stage[lamp - 1] = chosen
      }
    }
  }

  looks
}

// Returns each cue's number, and the stage once it has run.
pub fn stages(text: Str, desk: Desk, opening: Int = 0) -> List<(Int, List<Int>)> {
  perform(text, desk, opening).map(look => (look.number, look.stage))
}

fn lamps_in(selection: Str, groups: Map<Text, List<Int>>) -> List<Int> {
  var lamps = List<Int>()
  for item in selection.split(',') {
    if groups.get(item.trim()) is some(members) {
      for lamp in members { lamps.push(lamp) }
    } else {
      (first, last) = item.cut('-')
      for lamp in number_in(first)..=number_in(last else first) { lamps.push(lamp) }
    }
  }

  lamps
}

fn number_in(text: Str) -> Int { text.trim().to_int() else panic("not a number: {text}") }
