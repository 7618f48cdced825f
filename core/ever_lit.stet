// Finds the channels that a run of cues lights, without playing every one of them.

import ./command { Command, settle }
import ./levels { Levels }
import ./meaning { level_in_show, stated_level }
import ./scene { holds, play }
import ./show { Channel, Cue, Desk, Level, Overlap }

// Returns the channels that any cue from `start` on lights, all at one level.
pub fn ever_lit(cues: [Cue<Command>], start: Size, desk: Desk) -> Levels {
  require start <= cues.size
  claim every channel: Channel {
    result.get(channel)
      == if any at in start..cues.size { level_in_show(cues, at, desk, channel) > 0 } {
        100
      } else {
        none
      }
  }

  if start == cues.size { return Levels.new() }

  var opening = Levels.new()
  for at, cue in cues[..=start] {
    invariant holds(opening, cues, at - 1, desk)

    opening = play(opening, settle(cue.settings, desk.overlap), desk.storage)
  }

  prove every channel: Channel {
    (any at in start..cues.size { level_in_show(cues, at, desk, channel) > 0 })
      == (level_in_show(cues, start, desk, channel) > 0
        or raises(cues[start + 1..], desk.overlap, channel))
  } by {
    lit_later_if_raised(cues, start, cues.size, desk, channel)
  }

  opening.merge(raised_by(cues[start + 1..], desk.overlap), either_lit)
}

// It merges halves, since adding one cue at a time would take quadratic time on a long show that
// lights few of its many channels at once.
fn raised_by(cues: [Cue<Command>], overlap: Overlap) -> Levels {
  decreases cues.size
  claim every channel: Channel {
    ((result.get(channel) else 0) > 0) == raises(cues, overlap, channel)
  }

  if cues.is_empty() { return Levels.new() }
  if cues.size == 1 { return settle(cues[0].settings, overlap) }

  half = cues.size / 2
  raised_by(cues[..half], overlap).merge(raised_by(cues[half..], overlap), either_lit)
}

fn either_lit(a: Level?, b: Level?) -> Level? {
  if (a else 0) > 0 or (b else 0) > 0 { 100 } else { none }
}

// One of the cues gives the channel a level above zero.
spec fn raises(cues: [Cue<Command>], overlap: Overlap, channel: Channel) -> Bool {
  any cue in cues { (stated_level(cue.settings, overlap, channel) else 0) > 0 }
}

// A channel that's dark in the cue at `start` is only lit later by a cue that raises it.
proof fn lit_later_if_raised(
  cues: [Cue<Command>],
  start: Size,
  end: Size,
  desk: Desk,
  channel: Channel,
) {
  require start < end <= cues.size
  decreases end
  claim (any at in start..end { level_in_show(cues, at, desk, channel) > 0 })
    == (level_in_show(cues, start, desk, channel) > 0
      or raises(cues[start + 1..end], desk.overlap, channel))

  if end > start + 1 { lit_later_if_raised(cues, start, end - 1, desk, channel) }
}
