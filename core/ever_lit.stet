// Finds the channels that a run of cues lights, without playing every one of them.

import ./channel_set { ChannelSet }
import ./command { Command, settle }
import ./levels { Levels }
import ./meaning { level_in_show, stated_level }
import ./scene { holds, play }
import ./show { Channel, Cue, Desk, Overlap }

// Returns the channels that any cue from `start` on lights.
pub fn ever_lit(cues: [Cue<Command>], start: Size, desk: Desk) -> ChannelSet {
  require start <= cues.size
  claim every channel: Channel {
    result.has(channel) == any at in start..cues.size { level_in_show(cues, at, desk, channel) > 0 }
  }

  if start == cues.size { return ChannelSet.new() }

  var opening = Levels.new()
  for at, cue in cues[..=start] {
    invariant holds(opening, cues, at - 1, desk)

    opening = play(opening, settle(cue.settings, desk.overlap), desk.storage)
  }

  prove every channel: Channel {
    (any at in start..cues.size { level_in_show(cues, at, desk, channel) > 0 })
      == (level_in_show(cues, start, desk, channel) > 0
        or raises(cues[start + 1..], desk.overlap, channel))
  } by {
    lit_later_if_raised(cues, start, cues.size, desk, channel)
  }

  raised_by(cues[start + 1..], desk.overlap).with_lit(opening)
}

// It merges halves, since adding one cue at a time would take quadratic time on a long show that
// lights few of its many channels at once.
fn raised_by(cues: [Cue<Command>], overlap: Overlap) -> ChannelSet {
  decreases cues.size
  claim every channel: Channel { result.has(channel) == raises(cues, overlap, channel) }

  if cues.is_empty() { return ChannelSet.new() }
  if cues is [only] {
    return ChannelSet.new().with_lit(settle(only.settings, overlap))
  }

  if cues is [a, b] {
    return ChannelSet.lit_in_either(settle(a.settings, overlap), settle(b.settings, overlap))
  }

  // An even half keeps the cues in pairs, and one pass over a pair is quicker than one over each.
  half = (cues.size / 2).round_up(2)
  raised_by(cues[..half], overlap).union(raised_by(cues[half..], overlap))
}

// One of the cues gives the channel a level above zero.
spec fn raises(cues: [Cue<Command>], overlap: Overlap, channel: Channel) -> Bool {
  any cue in cues { (stated_level(cue.settings, overlap, channel) else 0) > 0 }
}

// A channel that's dark in the cue at `start` is only lit later by a cue that raises it.
proof fn lit_later_if_raised(
  cues: [Cue<Command>],
  start: Size,
  end: Size,
  desk: Desk,
  channel: Channel,
) {
  require start < end <= cues.size
  decreases end
  claim (any at in start..end { level_in_show(cues, at, desk, channel) > 0 })
    == (level_in_show(cues, start, desk, channel) > 0
      or raises(cues[start + 1..end], desk.overlap, channel))

  if end > start + 1 { lit_later_if_raised(cues, start, end - 1, desk, channel) }
}
