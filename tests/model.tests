// Checks whole conversions, from text to text, against desks that keep a level for each lamp. The
// model uses none of the library's logic, and has its own reader for the text that's written.

import ../core/show { CueNumber, Desk, Level, Overlap, Setting, Storage }
import ../cues { Excerpt, convert, read_scenes }

// With few lamps and levels, random lines often overlap and repeat.
const lamp_count = 8

type Lamp = Int where 1 <= it <= lamp_count

table Brightness | level: Level {
  out            | 0
  low            | 1
  half           | 50
  full           | 100
}

table Group | lamps: Str {
  left      | "1-5"
  right     | "4-8"
  odd       | "7,1,3,5"
}

type Item = range(Lamp, Lamp) | group(Group)
data Command { first: Item, more: List<Item>, brightness: Brightness }

// Each lamp's level, with lamp 1 first.
type Stage = [Int; lamp_count]

fn item_text(item: Item) -> Text {
  match item {
    :range(a, b) => "{min(a, b)}-{max(a, b)}"
    :group(group) => group.name
  }
}

// The cues are numbered from 0.
fn file_of(show: [List<Command>]) -> Text {
  var text = ""
  for group in Group.all { text.add("group {group.name} = {group.lamps}\n") }
  for number, commands in show {
    text.add("cue {number}\n")
    for command in commands {
      items = [item_text(command.first)] + command.more.map(item_text)
      text.add("{items.join(",")} @ {command.brightness.level}\n")
    }
  }

  text
}

fn number_in(text: Str) -> Int { text.trim().to_int() else panic("not a number: {text}") }

fn selects(selection: Str, lamp: Int) -> Bool {
  selection.split(',').any(item => {
    if Group.from_name(item.trim()) is some(group) { return selects(group.lamps, lamp) }
    (first, last) = item.cut('-')
    number_in(first) <= lamp <= number_in(last else first)
  })
}

// Returns the lines of each cue, beginning with its number.
fn cues_in(text: Str) -> List<List<Str>> {
  text.split_text("cue ").list()[1..].map(cue => cue.lines())
}

// Returns the level that a cue gives a lamp, if it mentions it.
fn level_given(lines: [Str], overlap: Overlap, lamp: Int) -> Int? {
  var given = List<Int>()
  for line in lines[1..] {
    (selection, level) = line.cut('@')
    if selects(selection, lamp) { given.push(number_in(level else "")) }
  }

  if overlap is :highest { given.max() } else { given.last() }
}

// Returns each cue's number, and the stage once it has run.
fn perform(text: Str, desk: Desk, opening: Stage) -> List<(Int, Stage)> {
  var looks = List<(Int, Stage)>(), stage = opening
  for lines in cues_in(text) {
    for lamp in 1..=lamp_count {
      chosen = level_given(lines, desk.overlap, lamp)
      stage[lamp - 1] = chosen else if desk.storage is :changes { stage[lamp - 1] } else { 0 }
    }

    looks.push((number_in(lines[0]), stage))
  }

  looks
}

fn any_desk() -> Desk {
  Desk { storage: each(Storage.all), overlap: each(Overlap.all), channels: lamp_count }
}

test "a show looks the same on any other desk, and again when it's brought back" (
  show: List<List<Command>>,
) {
  source = any_desk()
  target = any_desk()
  original = file_of(show)
  looks = perform(original, source, [0; lamp_count])
  expect looks.size == show.size

  converted = convert(original, source, target)
  expect perform(converted, target, [0; lamp_count]) == looks
  expect perform(convert(converted, target, source), source, [0; lamp_count]) == looks
}

test "an excerpt looks as it did in the show, whatever was on stage before" (
  opening: List<Command>,
  rest: List<List<Command>>,
  ends: (u8, u8),
) {
  source = any_desk()
  target = any_desk()
  show = [opening] + rest
  first = min(ends.0 % show.size, ends.1 % show.size)
  last = max(ends.0 % show.size, ends.1 % show.size)
  excerpt = Excerpt { first: CueNumber.units(1000 * first), last: CueNumber.units(1000 * last) }

  original = file_of(show)
  expect perform(convert(original, source, target, excerpt), target, [77; lamp_count])
    == perform(original, source, [0; lamp_count])[first..last + 1]
}

fn levels_of(settings: [Setting], lamp: Int) -> List<Int> {
  settings.filter(setting => setting.first <= lamp <= setting.last).map(found => Int(found.level))
}

test "each scene has what its cue states and lights, by the desk's own rules" (
  show: List<List<Command>>,
) {
  desk = any_desk()
  file = file_of(show)
  looks = perform(file, desk, [0; lamp_count])
  scenes = read_scenes(file, desk)
  expect scenes.size == show.size

  for at, lines in cues_in(file) {
    (number, stage) = looks[at]
    expect scenes[at].heading.number == CueNumber.units(1000 * number)
    for lamp in 1..=lamp_count {
      stated = levels_of(scenes[at].stated, lamp)
      expect stated.size <= 1 and stated.first() == level_given(lines, desk.overlap, lamp)
      expect levels_of(scenes[at].lit, lamp) == [stage[lamp - 1]].filter(level => level > 0)
    }
  }
}
