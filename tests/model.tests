// Checks whole conversions, from text to text, against desks that keep a level for each lamp. The
// model uses none of the library's logic, and has its own reader for the text that's written.

import random
import ../core/show { Channel, CueNumber, Desk, Level, Overlap, Setting, Storage }
import ../cues { Excerpt, convert, list_unplaced, read_scenes, repatch }

// With few lamps and levels, random lines often overlap and repeat.
const lamp_count = 8

type Lamp = Int where 1 <= it <= lamp_count

table Brightness | level: Level {
  out            | 0
  low            | 1
  half           | 50
  full           | 100
}

table Group | lamps: Str {
  left      | "1-5"
  right     | "4-8"
  odd       | "7,1,3,5"
}

type Item = range(Lamp, Lamp) | group(Group)
data Command { first: Item, more: List<Item>, brightness: Brightness }

fn item_text(item: Item) -> Text {
  match item {
    :range(a, b) => "{min(a, b)}-{max(a, b)}"
    :group(group) => group.name
  }
}

// The cues are numbered from 0.
fn file_of(show: [List<Command>]) -> Text {
  var text = ""
  for group in Group.all { text.add("group {group.name} = {group.lamps}\n") }
  for number, commands in show {
    text.add("cue {number}\n")
    for command in commands {
      items = [item_text(command.first)] + command.more.map(item_text)
      text.add("{items.join(",")} @ {command.brightness.level}\n")
    }
  }

  text
}

// A show of a real size: dozens of groups with dozens of members, and lines that name dozens more.
fn large_file(seed: Int, lamps: Int) -> Text {
  var rng = random.new(seed), text = "", group_count = 0
  for number in 0..12 {
    // Some groups are defined between cues.
    for _ in 0..5 {
      members = List.filled_by(1 + rng.below(80), _ => random_range(edit rng, lamps))
      text.add("group wash_{group_count} = {members.join(", ")}\n")
      group_count += 1
    }

    text.add("cue {number}\n")
    for _ in 0..rng.below(6) {
      items = List.filled_by(1 + rng.below(40), _ => {
        if rng.chance(0.1) {
          "wash_{rng.below(group_count)}"
        } else {
          random_range(edit rng, lamps)
        }
      })

      text.add("{items.join(", ")} @ {if rng.chance(0.2) { 0 } else { rng.below(101) }}\n")
    }
  }

  text
}

fn random_range(edit rng: random.Rng, lamps: Int) -> Text {
  first = 1 + rng.below(lamps - 2)
  if rng.chance(0.7) { "{first}" } else { "{first}-{first + rng.below(3)}" }
}

// What the model makes of one cue. Both lists have lamp 1 first.
data Look { number: Int, given: List<Int?>, stage: List<Int> }

fn number_in(text: Str) -> Int { text.trim().to_int() else panic("not a number: {text}") }

fn lamps_in(selection: Str, groups: Map<Text, List<Int>>) -> List<Int> {
  var lamps = List<Int>()
  for item in selection.split(',') {
    if groups.get(item.trim()) is some(members) {
      for lamp in members { lamps.push(lamp) }
    } else {
      (first, last) = item.cut('-')
      for lamp in number_in(first)..=number_in(last else first) { lamps.push(lamp) }
    }
  }

  lamps
}

// Runs a file on a desk whose lamps are all at `opening`.
fn perform(text: Str, desk: Desk, opening: Int) -> List<Look> {
  var looks = List<Look>(), groups = Map<Text, List<Int>>()
  for line in text.lines() {
    if line.strip_prefix("group ") is some(definition) {
      (name, members) = definition.cut('=')
      groups[name.trim()] = lamps_in(members else "", groups)
    } else if line.strip_prefix("cue ") is some(number) {
      stage = match desk.storage {
        :scenes => List.filled(desk.channels, 0)
        :changes => looks.last()?.stage else List.filled(desk.channels, opening)
      }

      looks.push(Look { number: number_in(number), given: List.filled(desk.channels, none), stage })
    } else {
      edit look = looks[looks.size - 1]
      (selection, level_text) = line.cut('@')
      level = number_in(level_text else "")
      for lamp in lamps_in(selection, groups) {
        chosen = if desk.overlap is :highest {
          max(level, look.given[lamp - 1] else 0)
        } else {
          level
        }

        look.given[lamp - 1] = chosen
        look.stage[lamp - 1] = chosen
      }
    }
  }

  looks
}

// Returns each cue's number, and the stage once it has run.
fn stages(text: Str, desk: Desk, opening: Int = 0) -> List<(Int, List<Int>)> {
  perform(text, desk, opening).map(look => (look.number, look.stage))
}

// Returns each lamp's level, and expects none to have two.
fn by_lamp(settings: [Setting], desk: Desk) -> List<Int?> {
  var levels: List<Int?> = List.filled(desk.channels, none)
  for setting in settings {
    for lamp in setting.first..=setting.last {
      expect levels[lamp - 1] is none
      levels[lamp - 1] = setting.level
    }
  }

  levels
}

fn any_desk(channels: Channel = lamp_count) -> Desk {
  Desk { storage: each(Storage.all), overlap: each(Overlap.all), channels }
}

fn expect_round_trip(original: Str, source: Desk, target: Desk) {
  looks = stages(original, source)
  converted = convert(original, source, target)
  expect stages(converted, target) == looks
  expect stages(convert(converted, target, source), source) == looks
}

fn expect_scenes(file: Str, desk: Desk) {
  looks = perform(file, desk, 0)
  scenes = read_scenes(file, desk)
  expect scenes.size == looks.size
  for at, look in looks {
    expect scenes[at].heading.number == CueNumber.units(1000 * look.number)
    expect by_lamp(scenes[at].stated, desk) == look.given
    expect by_lamp(scenes[at].lit, desk)
      == look.stage.map(level => if level > 0 { some(level) } else { none })
  }
}

test "a show looks the same on any other desk, and again when it's brought back" (
  show: List<List<Command>>,
) {
  source = any_desk()
  expect perform(file_of(show), source, 0).size == show.size
  expect_round_trip(file_of(show), source, any_desk())
}

test "an excerpt looks as it did in the show, whatever was on stage before" (
  opening: List<Command>,
  rest: List<List<Command>>,
  ends: (u8, u8),
) {
  source = any_desk()
  target = any_desk()
  show = [opening] + rest
  first = min(ends.0 % show.size, ends.1 % show.size)
  last = max(ends.0 % show.size, ends.1 % show.size)
  excerpt = Excerpt { first: CueNumber.units(1000 * first), last: CueNumber.units(1000 * last) }

  original = file_of(show)
  expect stages(convert(original, source, target, excerpt), target, 77)
    == stages(original, source)[first..last + 1]
}

test "each scene has what its cue states and lights, by the desk's own rules" (
  show: List<List<Command>>,
) {
  expect_scenes(file_of(show), any_desk())
}

test "a show with large groups loses no lamp" {
  source = any_desk(512)
  file = large_file(each(0..3), 512)
  expect_scenes(file, source)
  expect_round_trip(file, source, any_desk(512))
}

// A patch's line, with its lamps as they're listed. It's a cut if it has no targets.
data PatchLine { sources: List<Int>, targets: List<Int> }

// Returns the lamps from 1 to `count`, in runs whose order is shuffled.
fn shuffled_runs(edit rng: random.Rng, count: Int) -> List<Int> {
  var runs: List<List<Int>> = [[1]]
  for lamp in 2..=count {
    if rng.chance(0.4) { runs.push([]) }
    runs[runs.size - 1].push(lamp)
  }

  rng.shuffle(edit runs)
  runs.flat_map(run => run)
}

fn random_patch(edit rng: random.Rng, source: Desk, target: Desk) -> List<PatchLine> {
  var lines = List<PatchLine>(), unnamed = shuffled_runs(edit rng, source.channels)
  while not unnamed.is_empty() and rng.chance(0.85) {
    sources = unnamed.split_off(max(unnamed.size - 1 - rng.below(4), 0))
    count = match rng.below(5) {
      0 => 0
      1 => 1
      else => if sources.size == 1 { 1 + rng.below(3) } else { sources.size }
    }

    lamps = shuffled_runs(edit rng, target.channels)
    lines.push(PatchLine { sources, targets: List.filled_by(count, at => lamps[at % lamps.size]) })
  }

  lines
}

// Joins lamps that follow one another into ranges.
fn selection_of(lamps: [Int]) -> Text {
  var text = ""
  for at, lamp in lamps {
    if at == 0 or lamps[at - 1] != lamp - 1 {
      text.add("{if at > 0 { "," } else { "" }}{lamp}")
    } else if lamps.get(at + 1) != lamp + 1 {
      text.add("-{lamp}")
    }
  }

  text
}

fn patch_text(lines: [PatchLine]) -> Text {
  var text = ""
  for line in lines {
    targets = if line.targets.is_empty() { "cut" } else { selection_of(line.targets) }
    text.add("{selection_of(line.sources)} > {targets}\n")
  }

  text
}

// Returns where a source lamp goes, or none if it has no place.
fn targets_of(lamp: Int, lines: [PatchLine], target: Desk) -> List<Int>? {
  for line in lines {
    at = line.sources.find(lamp) else continue
    return if line.sources.size == line.targets.size { [line.targets[at]] } else { line.targets }
  }

  if lamp > target.channels or lines.any(line => line.targets.has(lamp)) { none } else { [lamp] }
}

fn unplaced_lamps(looks: [Look], lines: [PatchLine], source: Desk, target: Desk) -> List<Int> {
  List.filled_by(source.channels, at => at + 1).filter(lamp => {
    targets_of(lamp, lines, target) is none and looks.any(look => look.stage[lamp - 1] > 0)
  })
}

type Outcome = played(List<(Int, List<Int>)>) | refused(Text)

fn patch_by_hand(looks: [Look], lines: [PatchLine], source: Desk, target: Desk) -> Outcome {
  var played = List<(Int, List<Int>)>()
  for look in looks {
    if unplaced_lamps([look], lines, source, target).first() is some(lamp) {
      reason = if lamp > target.channels {
        "the target desk lacks"
      } else {
        "has no place, since the patch gives its number to another channel"
      }

      return :refused("cue {look.number} lights channel {lamp}, which {reason}")
    }

    var given = List.filled(target.channels, List<Int>())
    for at, level in look.stage {
      for to in targets_of(at + 1, lines, target) else [] { given[to - 1].push_unique(level) }
    }

    if given.find_where(levels => levels.size > 1) is some(at) {
      return :refused("cue {look.number} gives target channel {at + 1} two levels")
    }

    played.push((look.number, given.map(levels => levels.first() else 0)))
  }

  :played(played)
}

fn patch_by_library(
  file: Str,
  patch: Str,
  source: Desk,
  target: Desk,
  excerpt: Excerpt,
) -> Outcome {
  written = repatch(file, patch, source, target, excerpt) catch problem {
    return :refused(problem.message())
  }

  // It's written as a show that was made in the target's numbers would be.
  expect convert(written, target, target) == written
  :played(stages(written, target, 77))
}

// Checks a random patch and excerpt of a file, and then the same with its unplaced lamps cut.
fn expect_repatch(file: Str, source: Desk, target: Desk, seed: Int) {
  var rng = random.new(seed)
  lines = random_patch(edit rng, source, target)
  patch = patch_text(lines)

  all_looks = perform(file, source, 0)
  first = rng.below(all_looks.size)
  last = first + rng.below(all_looks.size - first)
  looks = all_looks[first..=last]
  excerpt = Excerpt { first: CueNumber.units(1000 * first), last: CueNumber.units(1000 * last) }
  expect patch_by_library(file, patch, source, target, excerpt)
    == patch_by_hand(looks, lines, source, target)

  unplaced = unplaced_lamps(looks, lines, source, target)
  listed = list_unplaced(file, patch, source, target, excerpt)
  expect listed == selection_of(unplaced)
  if unplaced.is_empty() { return }

  outcome = patch_by_library(file, "{patch}{listed} > cut", source, target, excerpt)
  expect outcome
    == patch_by_hand(looks, lines + [PatchLine { sources: unplaced, targets: [] }], source, target)
  if outcome is :refused(reason) { expect reason.ends_with("two levels") }
}

test "a patch moves each level, or is refused, as it would be lamp by lamp" (
  opening: List<Command>,
  rest: List<List<Command>>,
  seed: Int,
) {
  expect_repatch(file_of([opening] + rest), any_desk(), any_desk(each(5, 12)), seed)
}

test "the target's overlap rule changes nothing, and what's written plays the same under either" (
  opening: List<Command>,
  rest: List<List<Command>>,
  seed: Int,
) {
  source = any_desk()
  latest = Desk { storage: each(Storage.all), overlap: :latest, channels: each(5, lamp_count) }
  highest = Desk { ..latest, overlap: :highest }
  file = file_of([opening] + rest)

  var rng = random.new(seed)
  patch = each("", patch_text(random_patch(edit rng, source, latest)))
  excerpt = Excerpt { first: CueNumber.units(1000 * rng.below(1 + rest.size)) }
  written = repatch(file, patch, source, highest, excerpt) catch problem {
    expect patch_by_library(file, patch, source, latest, excerpt) == :refused(problem.message())
    return
  }

  expect stages(written, latest, 77) == stages(written, highest, 0)
  expect repatch(file, patch, source, latest, excerpt) == written
}

// Writes out what a desk has to be given, to put each cue on stage.
fn write_by_hand(played: [(Int, List<Int>)], desk: Desk) -> Text {
  lamps = List.filled_by(desk.channels, at => at + 1)
  var text = ""
  for at, (number, stage) in played {
    text.add("cue {number}\n")
    if desk.storage is :changes and at == 0 and stage.has(0) {
      text.add("  {selection_of(lamps)} @ 0\n")
    }

    before = if desk.storage is :changes and at > 0 { played[at - 1].1 } else { stage.map(_ => 0) }
    for level in reverse 0..=100 {
      moved = lamps.filter(lamp => stage[lamp - 1] == level and before[lamp - 1] != level)
      if not moved.is_empty() { text.add("  {selection_of(moved)} @ {level}\n") }
    }
  }

  text
}

test "the opening zeros are one range and come first, and all other lines go brightest first" (
  opening: List<Command>,
  rest: List<List<Command>>,
  seed: Int,
) {
  source = any_desk()
  target = any_desk(each(5, lamp_count))
  file = file_of([opening] + rest)

  var rng = random.new(seed)
  patch = each("", patch_text(random_patch(edit rng, source, target)))
  excerpt = Excerpt { first: CueNumber.units(1000 * rng.below(1 + rest.size)) }
  written = repatch(file, patch, source, target, excerpt) catch _ { return }
  expect written == write_by_hand(stages(written, target, 77), target)
}

test "a show with large groups is patched as it would be lamp by lamp" {
  seed = each(0..3)
  expect_repatch(large_file(seed, 512), any_desk(512), any_desk(400), seed)
}

test "a long show comes back from a patch that shuffles every channel" {
  change_desk = Desk { storage: :changes, overlap: :latest, channels: 2048 }
  scene_desk = Desk { storage: :scenes, overlap: :highest, channels: 2048 }
  var rng = random.new(8), file = "", there = "", back = ""
  for number in 0..800 {
    file.add("cue {number}\n")
    for _ in 0..10 {
      file.add("{random_range(edit rng, 2048)} @ {rng.below(101)}\n")
    }
  }

  var lamps = List.filled_by(2048, at => at + 1)
  rng.shuffle(edit lamps)
  for at, lamp in lamps {
    there.add("{at + 1} > {lamp}\n")
    back.add("{lamp} > {at + 1}\n")
  }

  expect repatch(repatch(file, there, change_desk, scene_desk), back, scene_desk, change_desk)
    == convert(file, change_desk, change_desk)
}
