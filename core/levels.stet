// Gives each channel a level or none. Only the channels where that changes are stored, so a wide
// range costs no more than a single lamp.

import ./meaning { ascends, gives, stated_level }
import ./show { Channel, Level, Overlap, Setting }

const last_channel: Channel = u32.max_value()

// A step's level lasts until the next step. Channels before the first step have none.
data Step { from: Channel, level: Level? }

pub type Levels { steps: List<Step> }
  claim is_in_order(@steps)

pub spec fn Levels.get(self, channel: Channel) -> Level? { level_in(@steps, channel) }

// No channel has a level.
pub fn Levels.new() -> Levels {
  claim every channel: Channel { result.get(channel) is none }

  Levels { steps: [] }
}

pub fn Levels.of(setting: Setting) -> Levels {
  claim every channel: Channel {
    result.get(channel)
      == if setting.first <= channel <= setting.last { setting.level } else { none }
  }

  start = Step { from: setting.first, level: setting.level }
  if setting.last == last_channel { return Levels { steps: [start] } }
  Levels { steps: [start, Step { from: setting.last + 1, level: none }] }
}

// Returns none unless the settings ascend.
pub fn Levels.of_ascending(settings: [Setting]) -> Levels? {
  claim if settings.size <= 1 { result is not none }
  claim if result is some(levels) {
    every channel: Channel, level: Level {
      (levels.get(channel) == level) == gives(settings, channel, level)
    }
  }

  var steps = List<Step>(), next = 1
  for at, setting in settings {
    invariant every step in steps { step.from < next }
    invariant every channel: Channel, level: Level {
      (channel < next and level_in(steps, channel) == level)
        == gives(settings[..at], channel, level)
    }

    if setting.first < next { return none }
    if setting.first > next { steps.push(Step { from: Channel(next), level: none }) }
    steps.push(Step { from: setting.first, level: setting.level })
    next = Int(setting.last) + 1
  }

  if next <= last_channel { steps.push(Step { from: Channel(next), level: none }) }
  Levels { steps }
}

// Combines each channel's two levels.
pub fn Levels.merge(self, other: Levels, combine: pure fn(Level?, Level?) -> Level?) -> Levels {
  proved require combine(none, none) is none
  claim every channel: Channel {
    result.get(channel) == combine(@get(channel), other.get(channel))
  }

  var steps = List<Step>(), mine = 0, theirs = 0
  steps.reserve(@steps.size + other.steps.size)
  while mine < @steps.size or theirs < other.steps.size {
    invariant every step in steps {
      step.from < min(start_of(@steps, mine), start_of(other.steps, theirs))
    }

    invariant mine == 0 or @steps[mine - 1].from < start_of(other.steps, theirs)
    invariant theirs == 0 or other.steps[theirs - 1].from < start_of(@steps, mine)

    // The steps so far are the merge of the steps that have been read.
    invariant every channel: Channel {
      level_in(steps, channel)
        == combine(level_in(@steps[..mine], channel), level_in(other.steps[..theirs], channel))
    }

    from = min(start_of(@steps, mine), start_of(other.steps, theirs))
    if start_of(@steps, mine) == from { mine += 1 }
    if start_of(other.steps, theirs) == from { theirs += 1 }

    level = combine(level_before(@steps, mine), level_before(other.steps, theirs))
    if level != level_before(steps, steps.size) { steps.push(Step { from: Channel(from), level }) }
  }

  Levels { steps }
}

// Returns the channels that have a level, as ranges in ascending order.
pub fn Levels.settings(self) -> List<Setting> {
  claim ascends(result)
  claim every setting in result { @get(setting.first) == setting.level }
  claim every channel: Channel, overlap: Overlap {
    stated_level(result, overlap, channel) == @get(channel)
  }

  var settings = List<Setting>()
  for at, step in @steps {
    // This is why they ascend.
    invariant every setting in settings { setting.last < start_of(@steps, at) }
    invariant every channel: Channel, overlap: Overlap {
      stated_level(settings, overlap, channel)
        == if channel < start_of(@steps, at) { @get(channel) } else { none }
    }

    level = step.level else continue
    settings.push(Setting { first: step.from, last: Channel(start_of(@steps, at + 1) - 1), level })
  }

  settings
}

// Returns a run of channels that begins at `first` and is all at one level, with none taken as 0.
pub fn Levels.run_from(self, first: Channel) -> Setting {
  claim result.first == first
  claim every channel: Channel {
    if first <= channel <= result.last { (@get(channel) else 0) == result.level }
  }

  next = @steps.partition_point(step => step.from <= first)
  Setting {
    first,
    last: Channel(start_of(@steps, next) - 1),
    level: level_before(@steps, next) else 0,
  }
}

// Returns the first channel that has a level.
pub fn Levels.first(self) -> Channel? { @first_above(0) }

// Returns the first channel above `limit` that has a level.
pub fn Levels.first_above(self, limit: u32) -> Channel? {
  claim if result is some(channel) { channel > limit and @get(channel) is not none }
  claim every channel: Channel {
    if channel > limit and @get(channel) is not none { result is some(first) and first <= channel }
  }

  for at, step in @steps {
    invariant every channel: Channel {
      if limit < channel < start_of(@steps, at) { @get(channel) is none }
    }

    if step.level is not none and start_of(@steps, at + 1) - 1 > limit {
      return max(step.from, limit + 1)
    }
  }

  none
}

// Returns the first channel of a step, or one past the last channel if there are no more steps.
fn start_of(steps: [Step], at: Size) -> Int {
  if at < steps.size { steps[at].from } else { Int(last_channel) + 1 }
}

fn level_before(steps: [Step], at: Size) -> Level? {
  require at <= steps.size

  if at == 0 { none } else { steps[at - 1].level }
}

spec fn is_in_order(steps: [Step]) -> Bool {
  every i in 0..steps.size {
    every j in i + 1..steps.size { steps[i].from < steps[j].from }
  }
}

spec fn level_in(steps: [Step], channel: Int) -> Level? {
  last = steps.last() else return none
  if last.from <= channel { last.level } else { level_in(steps[..steps.size - 1], channel) }
}
