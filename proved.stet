// Checks core/meaning.stet's definitions against what an operator expects, since the other claims
// would share any mistake in them.

import ./core/command { Command }
import ./core/meaning { level_after, stated_level }
import ./core/show { Channel, Cue, Desk, Overlap }

pub proof fn highest_is_never_beaten(settings: [Command], channel: Channel) {
  claim every setting in settings {
    if setting.covers(channel) {
      stated_level(settings, :highest, channel) is some(level) and level >= setting.level
    }
  }
}

pub proof fn latest_has_the_last_word(settings: [Command], at: Size, channel: Channel) {
  require at < settings.size and settings[at].covers(channel)
  require every later in at + 1..settings.size { not settings[later].covers(channel) }
  claim stated_level(settings, :latest, channel) == settings[at].level
}

// A deliberate zero is never taken for silence, whether it goes to a range or a group.
pub proof fn a_zero_is_a_mention(settings: [Command], overlap: Overlap, channel: Channel) {
  claim (stated_level(settings, overlap, channel) is none)
    == every setting in settings { not setting.covers(channel) }
}

// A lamp that no cue raises never comes on.
pub proof fn no_lamp_lights_by_itself(cues: [Cue<Command>], desk: Desk, channel: Channel) {
  require every cue in cues {
    every setting in cue.settings { not setting.covers(channel) or setting.level == 0 }
  }

  claim level_after(cues, desk, channel, 0) == 0

  if cues.last() is some(last) {
    no_lamp_lights_by_itself(cues[..cues.size - 1], desk, channel)
  }
}
