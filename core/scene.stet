// Plays cues on a desk, to find what each one puts on stage.

import ./command { Command, settle }
import ./levels { Levels }
import ./meaning { ascends, if_lit, level_in_show, stated_level }
import ./show { Channel, Cue, Desk, Heading, Level, Setting, Storage }

// What one cue says, and what it puts on stage. Both lists ascend, and name no channel twice.
pub data Scene {
  heading: Heading,
  // The channels that the cue mentions, with overlaps settled. A deliberate zero is here.
  stated: List<Setting>,
  // The channels that are above zero once the cue has run.
  lit: List<Setting>,
}

// Plays the cues on `desk`, from a dark stage.
pub fn reconstruct(cues: [Cue<Command>], desk: Desk) -> List<Scene> {
  claim result.size == cues.size
  claim every at in 0..cues.size { shows(result[at], cues, at, desk) }

  var scenes = List<Scene>(), scene = Levels.new()
  for at, cue in cues {
    invariant scenes.size == at
    invariant holds(scene, cues, at - 1, desk)
    invariant every done in 0..at { shows(scenes[done], cues, done, desk) }

    stated = settle(cue.settings, desk.overlap)
    scene = play(scene, stated, desk.storage)
    scenes.push(Scene { heading: cue.heading, stated: stated.settings(), lit: scene.settings() })
  }

  scenes
}

// Returns the scene that follows `before`. In a scene, only the lit channels have a level.
pub fn play(before: Levels, stated: Levels, storage: Storage) -> Levels {
  match storage {
    :scenes => Levels.new().merge(stated, lit_level)
    :changes => before.merge(stated, lit_level)
  }
}

fn lit_level(kept: Level?, stated: Level?) -> Level? {
  level = stated else return kept
  if level > 0 { level } else { none }
}

// `scene` says what the cue at position `at` states and lights.
pub spec fn shows(scene: Scene, cues: [Cue<Command>], at: Int, desk: Desk) -> Bool {
  0 <= at < cues.size
    and scene.heading == cues[at].heading
    and ascends(scene.stated)
    and ascends(scene.lit)
    and every channel: Channel {
      stated_level(scene.stated, desk.overlap, channel)
          == stated_level(cues[at].settings, desk.overlap, channel)
        and stated_level(scene.lit, desk.overlap, channel)
          == if_lit(level_in_show(cues, at, desk, channel))
    }
}

// `scene` is what the cue at position `at` puts on stage.
pub spec fn holds(scene: Levels, cues: [Cue<Command>], at: Int, desk: Desk) -> Bool {
  every channel: Channel {
    scene.get(channel) == if_lit(level_in_show(cues, at, desk, channel))
  }
}
