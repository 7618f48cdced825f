// What cues mean, one channel at a time. The claims are stated in these terms, and nothing here is
// built into the library.

import ./show { Channel, Cue, Desk, Level, Overlap, Setting }

// Gives one level to some channels.
pub trait Assignment: Owned {
  spec covers(self, channel: Channel) -> Bool
  spec given(self) -> Level
}

pub Setting is Assignment {
  spec fn covers(self, channel: Channel) -> Bool { @first <= channel <= @last }
  spec fn given(self) -> Level { @level }
}

// The level that a cue's settings give a channel, or none if they don't mention it.
pub spec fn stated_level(settings: [any Assignment], overlap: Overlap, channel: Channel) -> Level? {
  last = settings.last() else return none
  so_far = stated_level(settings[..settings.size - 1], overlap, channel)
  if not last.covers(channel) { return so_far }
  if overlap is :highest and so_far is some(level) and level > last.given() {
    level
  } else {
    last.given()
  }
}

// One of the settings gives the channel this level, whatever the others give it.
pub spec fn gives(settings: [Setting], channel: Channel, level: Level) -> Bool {
  any setting in settings { setting.covers(channel) and setting.level == level }
}

// The settings go up the channels, so none is named twice.
pub spec fn ascends(settings: [Setting]) -> Bool {
  every i in 0..settings.size {
    every j in i + 1..settings.size { settings[i].last < settings[j].first }
  }
}

// The settings are one zero, and then lit ones that ascend within its range.
pub spec fn opens_with_zero(settings: [Setting]) -> Bool {
  settings.first() is some(zero)
    and zero.level == 0
    and ascends(settings[1..])
    and every lit in settings[1..] {
      lit.level > 0 and zero.first <= lit.first and lit.last <= zero.last
    }
}

// Each cue has a higher number than those before it.
pub spec fn numbers_rise<S: Owned>(cues: [Cue<S>]) -> Bool {
  every i in 0..cues.size {
    every j in i + 1..cues.size { cues[i].heading.number < cues[j].heading.number }
  }
}

// The cue names no channel beyond `last_channel`, even at zero.
pub spec fn stays_within(cue: Cue<any Assignment>, last_channel: Channel) -> Bool {
  every setting in cue.settings {
    every channel: Channel {
      if setting.covers(channel) { channel <= last_channel }
    }
  }
}

// A channel's level once `desk` has run the cues, if it was at `opening` before them.
pub spec fn level_after(
  cues: [Cue<any Assignment>],
  desk: Desk,
  channel: Channel,
  opening: Level,
) -> Level {
  last = cues.last() else return opening
  stated_level(last.settings, desk.overlap, channel) else match desk.storage {
    :scenes => 0
    :changes => level_after(cues[..cues.size - 1], desk, channel, opening)
  }
}

// A channel's level in the cue at position `at` of a show, which opens on a dark stage.
pub spec fn level_in_show(
  cues: [Cue<any Assignment>],
  at: Int,
  desk: Desk,
  channel: Channel,
) -> Level {
  if 0 <= at < cues.size { level_after(cues[..at + 1], desk, channel, 0) } else { 0 }
}

// How a scene holds a level: a dark channel has none.
pub spec fn if_lit(level: Level) -> Level? {
  if level > 0 { level } else { none }
}

// A channel is unmentioned only if no setting names it, even at zero. Otherwise it gets one of the
// levels that it was given.
pub proof fn only_silence_is_unmentioned(
  settings: [any Assignment],
  overlap: Overlap,
  channel: Channel,
) {
  claim match stated_level(settings, overlap, channel) {
    none => every setting in settings { not setting.covers(channel) }
    some(level) => any setting in settings { setting.covers(channel) and setting.given() == level }
  }
}

// Settings that name no channel twice mean the same in any order.
pub proof fn order_is_ignored(
  settings: [Setting],
  reordered: [Setting],
  overlap: Overlap,
  channel: Channel,
) {
  require ascends(settings), is_permutation(reordered, settings)
  claim stated_level(reordered, overlap, channel) == stated_level(settings, overlap, channel)

  only_silence_is_unmentioned(settings, overlap, channel)
  only_silence_is_unmentioned(reordered, overlap, channel)
}

// A zero that comes first only reaches the channels that the other settings don't name, under
// either rule.
pub proof fn a_first_zero_never_wins(settings: [Setting], overlap: Overlap, channel: Channel) {
  require settings.size > 0 and settings[0].level == 0
  claim stated_level(settings, overlap, channel)
    == (stated_level(settings[1..], overlap, channel)
      else if settings[0].covers(channel) { some(0) } else { none })

  if settings.size > 1 {
    a_first_zero_never_wins(settings[..settings.size - 1], overlap, channel)
  }
}
