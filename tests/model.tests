// Checks whole conversions, from text to text, against the lamp-by-lamp models in model/.

import random
import ../core/show { Desk, Setting, Storage }
import ../cues { Excerpt, convert, list_unplaced, read_scenes, repatch }
import ./helpers { cue_number }
import ./model/desk { perform, stages }
import ./model/generators {
  DrawnLine, any_desk, file_of, lamp_count, large_file, patch_text, random_patch, random_range,
}
import ./model/patch { Outcome, PatchLine, patch_by_hand, unplaced_lamps }
import ./model/writer { selection_of, write_by_hand }

// Returns each lamp's level, and expects none to have two.
fn by_lamp(settings: [Setting], desk: Desk) -> List<Int?> {
  var levels: List<Int?> = List.filled(desk.channels, none)
  for setting in settings {
    for lamp in setting.first..=setting.last {
      expect levels[lamp - 1] is none
      levels[lamp - 1] = setting.level
    }
  }

  levels
}

fn expect_round_trip(original: Str, source: Desk, target: Desk) {
  looks = stages(original, source)
  converted = convert(original, source, target)
  expect stages(converted, target) == looks
  expect stages(convert(converted, target, source), source) == looks
}

fn expect_scenes(file: Str, desk: Desk) {
  looks = perform(file, desk, 0)
  scenes = read_scenes(file, desk)
  expect scenes.size == looks.size
  for at, look in looks {
    expect scenes[at].heading.number == cue_number(look.number)
    expect by_lamp(scenes[at].stated, desk) == look.given
    expect by_lamp(scenes[at].lit, desk)
      == look.stage.map(level => if level > 0 { some(level) } else { none })
  }
}

test "a show looks the same on any other desk, and again when it's brought back" (
  show: List<List<DrawnLine>>,
) {
  source = any_desk()
  expect perform(file_of(show), source, 0).size == show.size
  expect_round_trip(file_of(show), source, any_desk())
}

test "an excerpt looks as it did in the show, whatever was on stage before" (
  opening: List<DrawnLine>,
  rest: List<List<DrawnLine>>,
  ends: (u8, u8),
) {
  source = any_desk()
  target = any_desk()
  show = [opening] + rest
  first = min(ends.0 % show.size, ends.1 % show.size)
  last = max(ends.0 % show.size, ends.1 % show.size)
  excerpt = Excerpt { first: cue_number(first), last: cue_number(last) }

  original = file_of(show)
  expect stages(convert(original, source, target, excerpt), target, 77)
    == stages(original, source)[first..last + 1]
}

test "each scene has what its cue states and lights, by the desk's own rules" (
  show: List<List<DrawnLine>>,
) {
  expect_scenes(file_of(show), any_desk())
}

test "a show with large groups loses no lamp" {
  source = any_desk(512)
  file = large_file(each(0..3), 512)
  expect_scenes(file, source)
  expect_round_trip(file, source, any_desk(512))
}

fn patch_by_library(
  file: Str,
  patch: Str,
  source: Desk,
  target: Desk,
  excerpt: Excerpt,
) -> Outcome {
  written = repatch(file, patch, source, target, excerpt) catch problem {
    return :refused(problem.message())
  }

  // It's written as a show that was made in the target's numbers would be.
  expect convert(written, target, target) == written
  :played(stages(written, target, 77))
}

// Checks a random patch and excerpt of a file, and then the same with its unplaced lamps cut.
fn expect_repatch(file: Str, source: Desk, target: Desk, seed: Int) {
  var rng = random.new(seed)
  lines = random_patch(edit rng, source, target)
  patch = patch_text(lines)

  all_looks = perform(file, source, 0)
  first = rng.below(all_looks.size)
  last = first + rng.below(all_looks.size - first)
  looks = all_looks[first..=last]
  excerpt = Excerpt { first: cue_number(first), last: cue_number(last) }
  expect patch_by_library(file, patch, source, target, excerpt)
    == patch_by_hand(looks, lines, source, target)

  unplaced = unplaced_lamps(looks, lines, source, target)
  listed = list_unplaced(file, patch, source, target, excerpt)
  expect listed == selection_of(unplaced)
  if unplaced.is_empty() { return }

  outcome = patch_by_library(file, "{patch}{listed} > cut", source, target, excerpt)
  expect outcome
    == patch_by_hand(looks, lines + [PatchLine { sources: unplaced, targets: [] }], source, target)
  if outcome is :refused(reason) { expect reason.ends_with("two levels") }
}

test "a patch moves each level, or is refused, as it would be lamp by lamp" (
  opening: List<DrawnLine>,
  rest: List<List<DrawnLine>>,
  seed: Int,
) {
  expect_repatch(file_of([opening] + rest), any_desk(), any_desk(each(5, 12)), seed)
}

// Returns no patch and then a random one, with an excerpt from a random cue to the end.
fn any_patch_and_excerpt(seed: Int, source: Desk, target: Desk, cue_count: Int) -> (Text, Excerpt) {
  var rng = random.new(seed)
  patch = each("", patch_text(random_patch(edit rng, source, target)))
  (patch, Excerpt { first: cue_number(rng.below(cue_count)) })
}

test "the target's overlap rule changes nothing, and what's written plays the same under either" (
  opening: List<DrawnLine>,
  rest: List<List<DrawnLine>>,
  seed: Int,
) {
  source = any_desk()
  latest = Desk { storage: each(Storage.all), overlap: :latest, channels: each(5, lamp_count) }
  highest = Desk { ..latest, overlap: :highest }
  file = file_of([opening] + rest)
  (patch, excerpt) = any_patch_and_excerpt(seed, source, latest, 1 + rest.size)
  written = repatch(file, patch, source, highest, excerpt) catch problem {
    expect patch_by_library(file, patch, source, latest, excerpt) == :refused(problem.message())
    return
  }

  expect stages(written, latest, 77) == stages(written, highest, 0)
  expect repatch(file, patch, source, latest, excerpt) == written
}

test "the opening zeros are one range and come first, and all other lines go brightest first" (
  opening: List<DrawnLine>,
  rest: List<List<DrawnLine>>,
  seed: Int,
) {
  source = any_desk()
  target = any_desk(each(5, lamp_count))
  file = file_of([opening] + rest)
  (patch, excerpt) = any_patch_and_excerpt(seed, source, target, 1 + rest.size)
  written = repatch(file, patch, source, target, excerpt) catch _ { return }
  expect written == write_by_hand(stages(written, target, 77), target)
}

test "a show with large groups is patched as it would be lamp by lamp" {
  seed = each(0..3)
  expect_repatch(large_file(seed, 512), any_desk(512), any_desk(400), seed)
}

test "a long show comes back from a patch that shuffles every channel" {
  change_desk = Desk { storage: :changes, overlap: :latest, channels: 2048 }
  scene_desk = Desk { storage: :scenes, overlap: :highest, channels: 2048 }
  var rng = random.new(8), file = "", there = "", back = ""
  for number in 0..800 {
    file.add("cue {number}\n")
    for _ in 0..10 {
      file.add("{random_range(edit rng, 2048)} @ {rng.below(101)}\n")
    }
  }

  var lamps = List.filled_by(2048, at => at + 1)
  rng.shuffle(edit lamps)
  for at, lamp in lamps {
    there.add("{at + 1} > {lamp}\n")
    back.add("{lamp} > {at + 1}\n")
  }

  expect repatch(repatch(file, there, change_desk, scene_desk), back, scene_desk, change_desk)
    == convert(file, change_desk, change_desk)
}
