// Reconstructs what each cue puts on stage, and stores that as another desk would.

import ./levels { Levels, settle }
import ./show { Channel, Cue, CueNumber, Desk, Heading, Level, Setting, Storage }

// A cue lights a channel that the target desk doesn't have.
pub data MissingChannel { cue: CueNumber, channel: Channel }

// What one cue says, and what it puts on stage. Both lists ascend, and name no channel twice.
pub data Scene {
  heading: Heading,
  // The channels that the cue mentions, with overlaps settled. A deliberate zero is here.
  stated: List<Setting>,
  // The channels that are above zero once the cue has run.
  lit: List<Setting>,
}

// Plays the cues on `desk`, from a dark stage.
pub fn reconstruct(cues: [Cue], desk: Desk) -> List<Scene> {
  var scenes = List<Scene>(), scene = Levels.new()
  for cue in cues {
    stated = settle(cue.settings, desk.overlap)
    scene = play(scene, stated, desk.storage)
    scenes.push(Scene { heading: cue.heading, stated: stated.settings(), lit: scene.settings() })
  }

  scenes
}

// Returns cues that look on `target` as those from `start` on do on `source`. The cues before
// `start` are only played, for the levels that they leave behind.
pub fn transfer(cues: [Cue], start: Size, source: Desk, target: Desk) -> List<Cue> {
  var written = List<Cue>(), before = Levels.new()
  for at, cue in cues {
    scene = play(before, settle(cue.settings, source.overlap), source.storage)
    if at >= start {
      if scene.first_above(target.channels) is some(channel) {
        fail MissingChannel { cue: cue.heading.number, channel }
      }

      settings = match target.storage {
        :scenes => scene.settings()
        :changes => if at == start { in_full(scene, target) } else { changes(before, scene) }
      }

      written.push(Cue { heading: cue.heading, settings })
    }

    before = scene
  }

  written
}

// Returns the scene that follows `before`. In a scene, only the lit channels have a level.
fn play(before: Levels, stated: Levels, storage: Storage) -> Levels {
  match storage {
    :scenes => Levels.new().merge(stated, lit_level)
    :changes => before.merge(stated, lit_level)
  }
}

fn lit_level(kept: Level?, stated: Level?) -> Level? {
  level = stated else return kept
  if level > 0 { level } else { none }
}

// Sets every channel of the desk, dark ones too, so that nothing is left of an earlier scene.
fn in_full(scene: Levels, desk: Desk) -> List<Setting> {
  blackout = Levels.of(Setting { first: 1, last: desk.channels, level: 0 })
  blackout.merge(scene, (dark, lit) => lit else dark).settings()
}

fn changes(before: Levels, after: Levels) -> List<Setting> {
  before.merge(after, changed_level).settings()
}

fn changed_level(before: Level?, after: Level?) -> Level? {
  if before == after { none } else { after else 0 }
}
