// A set of channels. As in Levels, a wide range costs no more than a single lamp.

import ./levels { Levels }
import ./show { Channel, Level, Range, Setting }

// The members are the channels that have a mark. Marks are stored as Levels so that a set can be
// merged with a scene in one pass, but they aren't lamps' levels, and never leave this module.
pub type ChannelSet { marks: Levels }

// Any number would do. With just one, neighboring members are stored as one range.
const member_mark: Level = 1

pub spec fn ChannelSet.has(self, channel: Channel) -> Bool { @marks.get(channel) is not none }

// It has no members.
pub fn ChannelSet.new() -> ChannelSet {
  claim every channel: Channel { not result.has(channel) }

  ChannelSet { marks: Levels.new() }
}

// It merges halves, since adding the ranges one at a time would take quadratic time.
pub fn ChannelSet.of(ranges: [Range]) -> ChannelSet {
  decreases ranges.size
  claim every channel: Channel {
    result.has(channel) == any range in ranges { range.has(channel) }
  }

  if ranges.is_empty() { return ChannelSet.new() }
  if ranges is [only] { return ChannelSet.of_range(only) }

  half = ranges.size / 2
  ChannelSet.of(ranges[..half]).union(ChannelSet.of(ranges[half..]))
}

// The channels from 1 to `last`.
pub fn ChannelSet.up_to(last: Channel) -> ChannelSet {
  claim every channel: Channel { result.has(channel) == (channel <= last) }

  ChannelSet.of_range(Range { first: 1, last })
}

// The channels that are above zero in `a` or in `b`.
pub fn ChannelSet.lit_in_either(a: Levels, b: Levels) -> ChannelSet {
  claim every channel: Channel {
    result.has(channel) == ((a.get(channel) else 0) > 0 or (b.get(channel) else 0) > 0)
  }

  ChannelSet { marks: a.merge(b, (x, y) => mark_if_lit(x) else mark_if_lit(y)) }
}

pub fn ChannelSet.is_empty(self) -> Bool {
  claim result == every channel: Channel { not @has(channel) }

  @marks.first() is none
}

// Returns the members in ascending order, with neighbors joined.
pub fn ChannelSet.ranges(self) -> List<Range> {
  claim every channel: Channel {
    (any range in result { range.has(channel) }) == @has(channel)
  }

  @marks.settings().map(setting => setting.range())
}

pub fn ChannelSet.union(self, other: ChannelSet) -> ChannelSet {
  claim every channel: Channel { result.has(channel) == (@has(channel) or other.has(channel)) }

  ChannelSet { marks: @marks.merge(other.marks, (a, b) => a else b) }
}

pub fn ChannelSet.intersection(self, other: ChannelSet) -> ChannelSet {
  claim every channel: Channel {
    result.has(channel) == (@has(channel) and other.has(channel))
  }

  ChannelSet { marks: @marks.merge(other.marks, if_marked) }
}

pub fn ChannelSet.without(self, other: ChannelSet) -> ChannelSet {
  claim every channel: Channel {
    result.has(channel) == (@has(channel) and not other.has(channel))
  }

  @missing_from(other.marks)
}

// Adds the channels that are above zero in `levels`.
pub fn ChannelSet.with_lit(self, levels: Levels) -> ChannelSet {
  claim every channel: Channel {
    result.has(channel) == (@has(channel) or (levels.get(channel) else 0) > 0)
  }

  ChannelSet { marks: @marks.merge(levels, (mark, level) => mark else mark_if_lit(level)) }
}

// Returns the members that have no level in `levels`.
pub fn ChannelSet.missing_from(self, levels: Levels) -> ChannelSet {
  claim every channel: Channel {
    result.has(channel) == (@has(channel) and levels.get(channel) is none)
  }

  ChannelSet {
    marks: @marks.merge(levels, (mark, level) => if level is none { mark } else { none }),
  }
}

// Gives every member the same level.
pub fn ChannelSet.all_at(self, level: Level) -> Levels {
  claim every channel: Channel {
    result.get(channel) == if @has(channel) { level } else { none }
  }

  Levels.new().merge(@marks, (_, mark) => mark.map(_ => level))
}

// Keeps just the levels of the members.
pub fn ChannelSet.select(self, levels: Levels) -> Levels {
  claim every channel: Channel {
    result.get(channel) == if @has(channel) { levels.get(channel) } else { none }
  }

  levels.merge(@marks, if_marked)
}

fn ChannelSet.of_range(range: Range) -> ChannelSet {
  ChannelSet {
    marks: Levels.of(Setting { first: range.first, last: range.last, level: member_mark }),
  }
}

fn mark_if_lit(level: Level?) -> Level? {
  if (level else 0) > 0 { member_mark } else { none }
}

fn if_marked(value: Level?, mark: Level?) -> Level? {
  if mark is none { none } else { value }
}
