// Checks the definitions in core/ against what an operator expects, since the other claims would
// share any mistake in them.

import ./core/command { Command }
import ./core/faithful { is_faithful }
import ./core/meaning { level_after, level_in_show, stated_level }
import ./core/patch { Patch }
import ./core/refusal { can_patch, is_lost }
import ./core/show { Channel, Cue, Desk, Level, Overlap }

pub proof fn highest_is_never_beaten(settings: [Command], channel: Channel) {
  claim every setting in settings {
    if setting.covers(channel) {
      stated_level(settings, :highest, channel) is some(level) and level >= setting.level
    }
  }
}

pub proof fn latest_has_the_last_word(settings: [Command], at: Size, channel: Channel) {
  require at < settings.size and settings[at].covers(channel)
  require every later in at + 1..settings.size { not settings[later].covers(channel) }
  claim stated_level(settings, :latest, channel) == settings[at].level
}

// A deliberate zero is never taken for silence, whether it goes to a range or a group.
pub proof fn a_zero_is_a_mention(settings: [Command], overlap: Overlap, channel: Channel) {
  claim (stated_level(settings, overlap, channel) is none)
    == every setting in settings { not setting.covers(channel) }
}

// A lamp that no cue raises never comes on.
pub proof fn no_lamp_lights_by_itself(cues: [Cue<Command>], desk: Desk, channel: Channel) {
  require every cue in cues {
    every setting in cue.settings { not setting.covers(channel) or setting.level == 0 }
  }

  claim level_after(cues, desk, channel, 0) == 0

  if cues.last() is some(last) {
    no_lamp_lights_by_itself(cues[..cues.size - 1], desk, channel)
  }
}

// In a written cue, each source channel's level is on every target that it goes to, and no other
// target is lit, whatever was on stage.
pub proof fn levels_reach_just_their_targets(
  written: [Cue],
  cues: [Cue<Command>],
  start: Size,
  source: Desk,
  target: Desk,
  patch: Patch,
  at: Size,
  to: Channel,
  opening: Level,
) {
  require is_faithful(written, cues, start, source, target, patch) and at < written.size
  require can_patch(cues, start + at, source, patch) and to <= target.channels

  spec level = level_after(written[..at + 1], target, to, opening)
  claim every from: Channel {
    if patch.sends(from, to) { level == level_in_show(cues, start + at, source, from) }
  }

  claim level == 0 or any from: Channel { patch.sends(from, to) }
}

// A lit channel goes to a channel that the target desk has, unless the patch cuts it.
pub proof fn only_a_cut_loses_a_lamp(
  cues: [Cue<Command>],
  at: Size,
  desk: Desk,
  patch: Patch,
  from: Channel,
) {
  require can_patch(cues, at, desk, patch) and level_in_show(cues, at, desk, from) > 0
  claim patch.leaves_out(from) or any to: Channel { to <= patch.channels and patch.sends(from, to) }

  if patch.links.first_where(link => link.sources.has(from)) is some(link) {
    paired = Channel(min(Int(link.targets.first) + from - link.sources.first, link.targets.last))
    prove link.joins(from, paired) and patch.sends(from, paired)
  }
}

// A cut gives its channels a place, and takes no other channel's away. So cutting just the unplaced
// channels that are lit leaves none.
pub proof fn a_cut_unplaces_no_other(
  cues: [Cue<Command>],
  at: Size,
  desk: Desk,
  patch: Patch,
  with_cuts: Patch,
  from: Channel,
) {
  require is_permutation(with_cuts.links, patch.links) and with_cuts.channels == patch.channels
  require if patch.leaves_out(from) { with_cuts.leaves_out(from) }
  claim is_lost(cues, at, desk, with_cuts, from)
    == (is_lost(cues, at, desk, patch, from) and not with_cuts.leaves_out(from))
}
