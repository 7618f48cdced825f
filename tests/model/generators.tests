// Makes up desks, shows and patches, and the text of their files.

import random
import ../../core/show { Channel, Desk, Level, Overlap, Storage }
import ./patch { PatchLine }
import ./writer { selection_of }

// With few lamps and levels, random lines often overlap and repeat.
pub const lamp_count = 8

pub type Lamp = Int where 1 <= it <= lamp_count

pub fn any_desk(channels: Channel = lamp_count) -> Desk {
  Desk { storage: each(Storage.all), overlap: each(Overlap.all), channels }
}

pub table Brightness | level: Level {
  out                | 0
  low                | 1
  half               | 50
  full               | 100
}

pub table DrawnGroup | lamps: Str {
  left               | "1-5"
  right              | "4-8"
  odd                | "7,1,3,5"
}

pub type DrawnItem = range(Lamp, Lamp) | group(DrawnGroup)

// A line of levels in a generated cue.
pub data DrawnLine { first: DrawnItem, more: List<DrawnItem>, brightness: Brightness }

// The cues are numbered from 0.
pub fn file_of(show: [List<DrawnLine>]) -> Text {
  var text = ""
  for group in DrawnGroup.all { text.add("group {group.name} = {group.lamps}\n") }
  for number, lines in show {
    text.add("cue {number}\n")
    for line in lines {
      items = [item_text(line.first)] + line.more.map(item_text)
      text.add("{items.join(",")} @ {line.brightness.level}\n")
    }
  }

  text
}

fn item_text(item: DrawnItem) -> Text {
  match item {
    :range(a, b) => "{min(a, b)}-{max(a, b)}"
    :group(group) => group.name
  }
}

// A show of a real size: dozens of groups with dozens of members, and lines that name dozens more.
pub fn large_file(seed: Int, lamps: Int) -> Text {
  var rng = random.new(seed), text = "", group_count = 0
  for number in 0..12 {
    // Some groups are defined between cues.
    for _ in 0..5 {
      members = List.filled_by(1 + rng.below(80), _ => random_range(edit rng, lamps))
      text.add("group wash_{group_count} = {members.join(", ")}\n")
      group_count += 1
    }

    text.add("cue {number}\n")
    for _ in 0..rng.below(6) {
      items = List.filled_by(1 + rng.below(40), _ => {
        if rng.chance(0.1) {
          "wash_{rng.below(group_count)}"
        } else {
          random_range(edit rng, lamps)
        }
      })

      text.add("{items.join(", ")} @ {if rng.chance(0.2) { 0 } else { rng.below(101) }}\n")
    }
  }

  text
}

pub fn random_range(edit rng: random.Rng, lamps: Int) -> Text {
  first = 1 + rng.below(lamps - 2)
  if rng.chance(0.7) { "{first}" } else { "{first}-{first + rng.below(3)}" }
}

pub fn random_patch(edit rng: random.Rng, source: Desk, target: Desk) -> List<PatchLine> {
  var lines = List<PatchLine>(), unnamed = shuffled_runs(edit rng, source.channels)
  while not unnamed.is_empty() and rng.chance(0.85) {
    sources = unnamed.split_off(max(unnamed.size - 1 - rng.below(4), 0))
    count = match rng.below(5) {
      0 => 0
      1 => 1
      else => if sources.size == 1 { 1 + rng.below(3) } else { sources.size }
    }

    lamps = shuffled_runs(edit rng, target.channels)
    lines.push(PatchLine { sources, targets: List.filled_by(count, at => lamps[at % lamps.size]) })
  }

  lines
}

// Returns the lamps from 1 to `count`, in runs whose order is shuffled.
fn shuffled_runs(edit rng: random.Rng, count: Int) -> List<Int> {
  var runs: List<List<Int>> = [[1]]
  for lamp in 2..=count {
    if rng.chance(0.4) { runs.push([]) }
    runs[runs.size - 1].push(lamp)
  }

  rng.shuffle(edit runs)
  runs.flat_map(run => run)
}

pub fn patch_text(lines: [PatchLine]) -> Text {
  var text = ""
  for line in lines {
    targets = if line.targets.is_empty() { "cut" } else { selection_of(line.targets) }
    text.add("{selection_of(line.sources)} > {targets}\n")
  }

  text
}
