// Checks core/meaning.stet's definitions against what an operator expects, since the other claims
// would share any mistake in them.

import ./core/meaning { covers, level_after, stated_level }
import ./core/show { Channel, Cue, Desk, Overlap, Setting }

pub proof fn highest_is_never_beaten(settings: [Setting], channel: Channel) {
  claim every setting in settings {
    if covers(setting, channel) {
      stated_level(settings, :highest, channel) is some(level) and level >= setting.level
    }
  }
}

pub proof fn latest_has_the_last_word(settings: [Setting], at: Size, channel: Channel) {
  require at < settings.size and covers(settings[at], channel)
  require every later in at + 1..settings.size { not covers(settings[later], channel) }
  claim stated_level(settings, :latest, channel) == settings[at].level
}

// A lamp that no cue raises never comes on.
pub proof fn no_lamp_lights_by_itself(cues: [Cue], desk: Desk, channel: Channel) {
  require every cue in cues {
    every setting in cue.settings { not covers(setting, channel) or setting.level == 0 }
  }

  claim level_after(cues, desk, channel, 0) == 0

  if cues.last() is some(last) {
    no_lamp_lights_by_itself(cues[..cues.size - 1], desk, channel)
  }
}
