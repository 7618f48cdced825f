// Gives each channel a level or none. Only the channels where that changes are stored, so a wide
// range costs no more than a single lamp.

import ./show { Channel, Level, Overlap, Setting }

const last_channel: Channel = u32.max_value()

// A step's level lasts until the next step. Channels before the first step have none.
data Step { from: Channel, level: Level? }

pub type Levels { steps: List<Step> }

// No channel has a level.
pub fn Levels.new() -> Levels { Levels { steps: [] } }

pub fn Levels.of(setting: Setting) -> Levels {
  start = Step { from: setting.first, level: setting.level }
  if setting.last == last_channel { return Levels { steps: [start] } }
  Levels { steps: [start, Step { from: setting.last + 1, level: none }] }
}

// Combines each channel's two levels. `combine` has to give none for a channel that has neither.
pub fn Levels.merge(self, other: Levels, combine: pure fn(Level?, Level?) -> Level?) -> Levels {
  var steps = List<Step>(), mine = 0, theirs = 0
  steps.reserve(@steps.size + other.steps.size)
  while mine < @steps.size or theirs < other.steps.size {
    from = min(start_of(@steps, mine), start_of(other.steps, theirs))
    if start_of(@steps, mine) == from { mine += 1 }
    if start_of(other.steps, theirs) == from { theirs += 1 }

    level = combine(level_before(@steps, mine), level_before(other.steps, theirs))
    if level != level_before(steps, steps.size) { steps.push(Step { from: Channel(from), level }) }
  }

  Levels { steps }
}

// Returns the channels that have a level, as ranges in ascending order.
pub fn Levels.settings(self) -> List<Setting> {
  var settings = List<Setting>()
  for at, step in @steps {
    level = step.level else continue
    settings.push(Setting { first: step.from, last: Channel(start_of(@steps, at + 1) - 1), level })
  }

  settings
}

// Returns the first channel above `limit` that has a level.
pub fn Levels.first_above(self, limit: Channel) -> Channel? {
  for at, step in @steps {
    if step.level is not none and start_of(@steps, at + 1) - 1 > limit {
      return max(step.from, limit + 1)
    }
  }

  none
}

// Works out what one cue's settings give each channel. It merges halves, since adding the settings
// one at a time would take quadratic time on a cue that lists every lamp.
pub fn settle(settings: [Setting], overlap: Overlap) -> Levels {
  decreases settings.size

  if settings.is_empty() { return Levels.new() }
  if settings.size == 1 { return Levels.of(settings[0]) }

  half = settings.size / 2
  earlier = settle(settings[..half], overlap)
  later = settle(settings[half..], overlap)
  earlier.merge(later, (a, b) => winner(a, b, overlap))
}

fn winner(earlier: Level?, later: Level?, overlap: Overlap) -> Level? {
  a = earlier else return later
  b = later else return earlier
  match overlap {
    :highest => max(a, b)
    :latest => b
  }
}

// Returns the first channel of a step, or one past the last channel if there are no more steps.
fn start_of(steps: [Step], at: Size) -> Int {
  if at < steps.size { steps[at].from } else { Int(last_channel) + 1 }
}

fn level_before(steps: [Step], at: Size) -> Level? {
  require at <= steps.size

  if at == 0 { none } else { steps[at - 1].level }
}
