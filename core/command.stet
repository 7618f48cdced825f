// A cue's levels as its file gives them, to ranges and to groups.

import ./channel_set { ChannelSet }
import ./levels { Levels }
import ./meaning { Assignment, stated_level }
import ./show { Channel, Level, Overlap, Range, Setting }

// Every mention of a group shares its members, since a copy for each would let a small file fill
// the memory.
pub type Group { pub readonly members: Frozen<ChannelSet> }

pub spec fn Group.has(self, channel: Channel) -> Bool { @members.has(channel) }

pub fn Group.of(ranges: [Range]) -> Group {
  claim every channel: Channel {
    result.has(channel) == any range in ranges { range.has(channel) }
  }

  Group { members: Frozen.of(ChannelSet.of(ranges)) }
}

pub type Selection = range(Range) | group(Group)

pub spec fn Selection.has(self, channel: Channel) -> Bool {
  match self {
    :range(range) => range.has(channel)
    :group(group) => group.has(channel)
  }
}

// One level for a range or a group.
pub data Command { selection: Selection, level: Level }

pub Command is Assignment {
  spec fn covers(self, channel: Channel) -> Bool { @selection.has(channel) }
  spec fn given(self) -> Level { @level }
}

pub fn Command.levels(self) -> Levels {
  claim every channel: Channel {
    result.get(channel) == if @selection.has(channel) { @level } else { none }
  }

  match @selection {
    :range(range) => Levels.of(Setting { first: range.first, last: range.last, level: @level })
    :group(group) => group.members.all_at(@level)
  }
}

// Works out what one cue's commands give each channel. It merges halves, since adding the commands
// one at a time would take quadratic time on a cue that lists every lamp.
pub fn settle(commands: [Command], overlap: Overlap) -> Levels {
  decreases commands.size
  claim every channel: Channel {
    result.get(channel) == stated_level(commands, overlap, channel)
  }

  if commands.is_empty() { return Levels.new() }
  if commands.size == 1 { return commands[0].levels() }

  half = commands.size / 2
  earlier = settle(commands[..half], overlap)
  later = settle(commands[half..], overlap)
  prove every channel: Channel {
    stated_level(commands, overlap, channel)
      == winner(earlier.get(channel), later.get(channel), overlap)
  } by {
    settles_in_halves(commands, half, overlap, channel)
  }

  earlier.merge(later, (a, b) => winner(a, b, overlap))
}

fn winner(earlier: Level?, later: Level?, overlap: Overlap) -> Level? {
  a = earlier else return later
  b = later else return earlier
  match overlap {
    :highest => max(a, b)
    :latest => b
  }
}

// Either rule gives the same answer wherever the commands are split.
proof fn settles_in_halves(commands: [Command], half: Size, overlap: Overlap, channel: Channel) {
  require half <= commands.size
  claim stated_level(commands, overlap, channel) == winner(
    stated_level(commands[..half], overlap, channel),
    stated_level(commands[half..], overlap, channel),
    overlap,
  )

  if half < commands.size {
    settles_in_halves(commands[..commands.size - 1], half, overlap, channel)
  }
}
