// Reconstructs what each cue puts on stage, and stores that as another desk would.

import ./command { Command, settle }
import ./levels { Levels }
import ./meaning { ascends, if_lit, level_after, level_in_show, stated_level }
import ./show { Channel, Cue, CueNumber, Desk, Heading, Level, Setting, Storage }

// A cue lights a channel that the target desk doesn't have.
pub data MissingChannel { cue: CueNumber, channel: Channel }

// What one cue says, and what it puts on stage. Both lists ascend, and name no channel twice.
pub data Scene {
  heading: Heading,
  // The channels that the cue mentions, with overlaps settled. A deliberate zero is here.
  stated: List<Setting>,
  // The channels that are above zero once the cue has run.
  lit: List<Setting>,
}

// Plays the cues on `desk`, from a dark stage.
pub fn reconstruct(cues: [Cue<Command>], desk: Desk) -> List<Scene> {
  claim result.size == cues.size
  claim every at in 0..cues.size { shows(result[at], cues, at, desk) }

  var scenes = List<Scene>(), scene = Levels.new()
  for at, cue in cues {
    invariant scenes.size == at
    invariant holds(scene, cues, at - 1, desk)
    invariant every done in 0..at { shows(scenes[done], cues, done, desk) }

    stated = settle(cue.settings, desk.overlap)
    scene = play(scene, stated, desk.storage)
    scenes.push(Scene { heading: cue.heading, stated: stated.settings(), lit: scene.settings() })
  }

  scenes
}

// Returns cues that look on `target` as those from `start` on do on `source`. The cues before
// `start` are only played, for the levels that they leave behind.
pub fn transfer(cues: [Cue<Command>], start: Size, source: Desk, target: Desk) -> List<Cue> {
  require start <= cues.size
  claim if succeeds { result.size == cues.size - start }
  claim if succeeds { is_faithful(result, cues, start, source, target) }

  // It refuses exactly when a lit channel would be lost.
  claim fails == any at in start..cues.size { lights_above(cues, at, source, target.channels) }
  claim if fails missing {
    any at in start..cues.size { is_lost(missing, cues, at, source, target) }
  }

  var written = List<Cue>(), before = Levels.new()
  for at, cue in cues {
    invariant holds(before, cues, at - 1, source)
    invariant written.size == max(at - start, 0)
    invariant every done in start..at { not lights_above(cues, done, source, target.channels) }
    invariant if target.storage is :changes {
      every done in 1..written.size { names_changes(written[done], cues, start + done, source) }
    }

    scene = play(before, settle(cue.settings, source.overlap), source.storage)
    if at >= start {
      if scene.first_above(target.channels) is some(channel) {
        prove lights_above(cues, at, source, target.channels)

        fail MissingChannel { cue: cue.heading.number, channel }
      }

      settings = match target.storage {
        :scenes => scene.settings()
        :changes => if at == start { in_full(scene, target) } else { changes(before, scene) }
      }

      written.push(Cue { heading: cue.heading, settings })
    }

    before = scene
  }

  written
}

// Returns the scene that follows `before`. In a scene, only the lit channels have a level.
fn play(before: Levels, stated: Levels, storage: Storage) -> Levels {
  match storage {
    :scenes => Levels.new().merge(stated, lit_level)
    :changes => before.merge(stated, lit_level)
  }
}

fn lit_level(kept: Level?, stated: Level?) -> Level? {
  level = stated else return kept
  if level > 0 { level } else { none }
}

// Sets every channel of the desk, dark ones too, so that nothing is left of an earlier scene.
fn in_full(scene: Levels, desk: Desk) -> List<Setting> {
  blackout = Levels.of(Setting { first: 1, last: desk.channels, level: 0 })
  blackout.merge(scene, (dark, lit) => lit else dark).settings()
}

fn changes(before: Levels, after: Levels) -> List<Setting> {
  before.merge(after, changed_level).settings()
}

fn changed_level(before: Level?, after: Level?) -> Level? {
  if before == after { none } else { after else 0 }
}

// `written` does on `target` what the cues from `start` on do on `source`.
pub spec fn is_faithful(
  written: [Cue],
  cues: [Cue<Command>],
  start: Int,
  source: Desk,
  target: Desk,
) -> Bool {
  0 <= start <= cues.size - written.size
    and (every at in 0..written.size { written[at].heading == cues[start + at].heading })
    // Every channel has its level in every cue, whatever was on stage before.
    and (every at in 0..written.size {
      every channel: Channel, opening: Level {
        level_after(
          written[..at + 1],
          target,
          channel,
          if channel <= target.channels { opening } else { 0 },
        ) == level_in_show(cues, start + at, source, channel)
      }
    })
    // No cue names a channel twice, so the target's overlap rule never comes into play. Nor does it
    // name one that the target lacks.
    and (every cue in written { fits(cue, target) })
    // After its first cue, a desk that stores changes is given the changes and nothing else.
    and if target.storage is :changes {
      every at in 1..written.size { names_changes(written[at], cues, start + at, source) }
    }
}

// `missing` names the cue at position `at`, and a channel that it lights and `target` lacks.
pub spec fn is_lost(
  missing: MissingChannel,
  cues: [Cue<Command>],
  at: Int,
  source: Desk,
  target: Desk,
) -> Bool {
  0 <= at < cues.size
    and missing.cue == cues[at].heading.number
    and missing.channel > target.channels
    and level_in_show(cues, at, source, missing.channel) > 0
}

// `scene` is what the cue at position `at` puts on stage.
spec fn holds(scene: Levels, cues: [Cue<Command>], at: Int, desk: Desk) -> Bool {
  every channel: Channel {
    scene.get(channel) == if_lit(level_in_show(cues, at, desk, channel))
  }
}

// `scene` says what the cue at position `at` states and lights.
pub spec fn shows(scene: Scene, cues: [Cue<Command>], at: Int, desk: Desk) -> Bool {
  0 <= at < cues.size
    and scene.heading == cues[at].heading
    and ascends(scene.stated)
    and ascends(scene.lit)
    and every channel: Channel {
      stated_level(scene.stated, desk.overlap, channel)
          == stated_level(cues[at].settings, desk.overlap, channel)
        and stated_level(scene.lit, desk.overlap, channel)
          == if_lit(level_in_show(cues, at, desk, channel))
    }
}

spec fn fits(cue: Cue, desk: Desk) -> Bool {
  ascends(cue.settings) and every channel: Channel {
    channel <= desk.channels or stated_level(cue.settings, desk.overlap, channel) is none
  }
}

// `cue` mentions just the channels that change at position `at`.
spec fn names_changes(cue: Cue, cues: [Cue<Command>], at: Int, desk: Desk) -> Bool {
  every channel: Channel {
    (stated_level(cue.settings, desk.overlap, channel) is none)
      == (level_in_show(cues, at, desk, channel) == level_in_show(cues, at - 1, desk, channel))
  }
}

pub spec fn lights_above(cues: [Cue<Command>], at: Int, desk: Desk, limit: Channel) -> Bool {
  any channel: Channel {
    channel > limit and level_in_show(cues, at, desk, channel) > 0
  }
}
