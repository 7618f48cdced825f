// Checks whole conversions, from text to text, against desks that keep a level for each lamp. The
// model uses none of the library's logic, and has its own reader for the text that's written.

import random
import ../core/show { Channel, CueNumber, Desk, Level, Overlap, Setting, Storage }
import ../cues { Excerpt, convert, read_scenes }

// With few lamps and levels, random lines often overlap and repeat.
const lamp_count = 8

type Lamp = Int where 1 <= it <= lamp_count

table Brightness | level: Level {
  out            | 0
  low            | 1
  half           | 50
  full           | 100
}

table Group | lamps: Str {
  left      | "1-5"
  right     | "4-8"
  odd       | "7,1,3,5"
}

type Item = range(Lamp, Lamp) | group(Group)
data Command { first: Item, more: List<Item>, brightness: Brightness }

fn item_text(item: Item) -> Text {
  match item {
    :range(a, b) => "{min(a, b)}-{max(a, b)}"
    :group(group) => group.name
  }
}

// The cues are numbered from 0.
fn file_of(show: [List<Command>]) -> Text {
  var text = ""
  for group in Group.all { text.add("group {group.name} = {group.lamps}\n") }
  for number, commands in show {
    text.add("cue {number}\n")
    for command in commands {
      items = [item_text(command.first)] + command.more.map(item_text)
      text.add("{items.join(",")} @ {command.brightness.level}\n")
    }
  }

  text
}

// A show of a real size: dozens of groups with dozens of members, and lines that name dozens more.
fn large_file(seed: Int, lamps: Int) -> Text {
  var rng = random.new(seed), text = "", group_count = 0
  for number in 0..12 {
    // Some groups are defined between cues.
    for _ in 0..5 {
      members = List.filled_by(1 + rng.below(80), _ => random_range(edit rng, lamps))
      text.add("group wash_{group_count} = {members.join(", ")}\n")
      group_count += 1
    }

    text.add("cue {number}\n")
    for _ in 0..rng.below(6) {
      items = List.filled_by(1 + rng.below(40), _ => {
        if rng.chance(0.1) {
          "wash_{rng.below(group_count)}"
        } else {
          random_range(edit rng, lamps)
        }
      })

      text.add("{items.join(", ")} @ {if rng.chance(0.2) { 0 } else { rng.below(101) }}\n")
    }
  }

  text
}

fn random_range(edit rng: random.Rng, lamps: Int) -> Text {
  first = 1 + rng.below(lamps - 2)
  if rng.chance(0.7) { "{first}" } else { "{first}-{first + rng.below(3)}" }
}

// What the model makes of one cue. Both lists have lamp 1 first.
data Look { number: Int, given: List<Int?>, stage: List<Int> }

fn number_in(text: Str) -> Int { text.trim().to_int() else panic("not a number: {text}") }

fn lamps_in(selection: Str, groups: Map<Text, List<Int>>) -> List<Int> {
  var lamps = List<Int>()
  for item in selection.split(',') {
    if groups.get(item.trim()) is some(members) {
      for lamp in members { lamps.push(lamp) }
    } else {
      (first, last) = item.cut('-')
      for lamp in number_in(first)..=number_in(last else first) { lamps.push(lamp) }
    }
  }

  lamps
}

// Runs a file on a desk whose lamps are all at `opening`.
fn perform(text: Str, desk: Desk, opening: Int) -> List<Look> {
  var looks = List<Look>(), groups = Map<Text, List<Int>>()
  for line in text.lines() {
    if line.strip_prefix("group ") is some(definition) {
      (name, members) = definition.cut('=')
      groups[name.trim()] = lamps_in(members else "", groups)
    } else if line.strip_prefix("cue ") is some(number) {
      stage = match desk.storage {
        :scenes => List.filled(desk.channels, 0)
        :changes => looks.last()?.stage else List.filled(desk.channels, opening)
      }

      looks.push(Look { number: number_in(number), given: List.filled(desk.channels, none), stage })
    } else {
      edit look = looks[looks.size - 1]
      (selection, level_text) = line.cut('@')
      level = number_in(level_text else "")
      for lamp in lamps_in(selection, groups) {
        chosen = if desk.overlap is :highest {
          max(level, look.given[lamp - 1] else 0)
        } else {
          level
        }

        look.given[lamp - 1] = chosen
        look.stage[lamp - 1] = chosen
      }
    }
  }

  looks
}

// Returns each cue's number, and the stage once it has run.
fn stages(text: Str, desk: Desk, opening: Int = 0) -> List<(Int, List<Int>)> {
  perform(text, desk, opening).map(look => (look.number, look.stage))
}

// Returns each lamp's level, and expects none to have two.
fn by_lamp(settings: [Setting], desk: Desk) -> List<Int?> {
  var levels: List<Int?> = List.filled(desk.channels, none)
  for setting in settings {
    for lamp in setting.first..=setting.last {
      expect levels[lamp - 1] is none
      levels[lamp - 1] = setting.level
    }
  }

  levels
}

fn any_desk(channels: Channel = lamp_count) -> Desk {
  Desk { storage: each(Storage.all), overlap: each(Overlap.all), channels }
}

fn expect_round_trip(original: Str, source: Desk, target: Desk) {
  looks = stages(original, source)
  converted = convert(original, source, target)
  expect stages(converted, target) == looks
  expect stages(convert(converted, target, source), source) == looks
}

fn expect_scenes(file: Str, desk: Desk) {
  looks = perform(file, desk, 0)
  scenes = read_scenes(file, desk)
  expect scenes.size == looks.size
  for at, look in looks {
    expect scenes[at].heading.number == CueNumber.units(1000 * look.number)
    expect by_lamp(scenes[at].stated, desk) == look.given
    expect by_lamp(scenes[at].lit, desk)
      == look.stage.map(level => if level > 0 { some(level) } else { none })
  }
}

test "a show looks the same on any other desk, and again when it's brought back" (
  show: List<List<Command>>,
) {
  source = any_desk()
  expect perform(file_of(show), source, 0).size == show.size
  expect_round_trip(file_of(show), source, any_desk())
}

test "an excerpt looks as it did in the show, whatever was on stage before" (
  opening: List<Command>,
  rest: List<List<Command>>,
  ends: (u8, u8),
) {
  source = any_desk()
  target = any_desk()
  show = [opening] + rest
  first = min(ends.0 % show.size, ends.1 % show.size)
  last = max(ends.0 % show.size, ends.1 % show.size)
  excerpt = Excerpt { first: CueNumber.units(1000 * first), last: CueNumber.units(1000 * last) }

  original = file_of(show)
  expect stages(convert(original, source, target, excerpt), target, 77)
    == stages(original, source)[first..last + 1]
}

test "each scene has what its cue states and lights, by the desk's own rules" (
  show: List<List<Command>>,
) {
  expect_scenes(file_of(show), any_desk())
}

test "a show with large groups loses no lamp" {
  source = any_desk(512)
  file = large_file(each(0..3), 512)
  expect_scenes(file, source)
  expect_round_trip(file, source, any_desk(512))
}
