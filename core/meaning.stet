// What cues mean, one channel at a time. The claims are stated in these terms, and nothing here is
// built into the library.

import ./show { Level, Overlap, Setting }

pub spec fn covers(setting: Setting, channel: Int) -> Bool {
  setting.first <= channel <= setting.last
}

// The level that a cue's settings give a channel, or none if they don't mention it.
pub spec fn stated_level(settings: [Setting], overlap: Overlap, channel: Int) -> Level? {
  last = settings.last() else return none
  so_far = stated_level(settings[..settings.size - 1], overlap, channel)
  if not covers(last, channel) { return so_far }
  if overlap is :highest and so_far is some(level) and level > last.level {
    level
  } else {
    last.level
  }
}

// The settings go up the channels, so none is named twice.
pub spec fn ascends(settings: [Setting]) -> Bool {
  every i in 0..settings.size {
    every j in i + 1..settings.size { settings[i].last < settings[j].first }
  }
}
