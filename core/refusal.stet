// When a cue can't be written for the target desk, and which cue and channel the refusal names.

import ./command { Command }
import ./meaning { level_in_show }
import ./patch { Misfit, Patch }
import ./show { Channel, Cue, CueNumber, Desk }

// Why a cue can't be written for the target desk.
pub data Refusal { cue: CueNumber, misfit: Misfit }

pub spec fn can_patch(cues: [Cue<Command>], at: Int, desk: Desk, patch: Patch) -> Bool {
  every channel: Channel {
    not is_lost(cues, at, desk, patch, channel)
      and not has_two_levels(cues, at, desk, patch, channel)
  }
}

// The cue at position `at` lights source channel `from`, which has no place.
pub spec fn is_lost(
  cues: [Cue<Command>],
  at: Int,
  desk: Desk,
  patch: Patch,
  from: Channel,
) -> Bool {
  patch.has_no_place(from) and level_in_show(cues, at, desk, from) > 0
}

// Sources that share target channel `to` differ in the cue at position `at`.
pub spec fn has_two_levels(
  cues: [Cue<Command>],
  at: Int,
  desk: Desk,
  patch: Patch,
  to: Channel,
) -> Bool {
  any from: Channel, other: Channel {
    patch.sends(from, to)
      and patch.sends(other, to)
      and level_in_show(cues, at, desk, from) != level_in_show(cues, at, desk, other)
  }
}

// The cue at position `at` lights a channel above `limit`. With no patch, nothing else stops a cue.
pub spec fn lights_above(cues: [Cue<Command>], at: Int, desk: Desk, limit: Channel) -> Bool {
  any channel: Channel {
    channel > limit and level_in_show(cues, at, desk, channel) > 0
  }
}

// `refusal` names the first cue from `start` on that can't be patched, and the channel to report.
pub spec fn is_earliest(
  refusal: Refusal,
  cues: [Cue<Command>],
  start: Int,
  desk: Desk,
  patch: Patch,
) -> Bool {
  0 <= start and any at in start..cues.size {
    refusal.cue == cues[at].heading.number
      and (every earlier in start..at { can_patch(cues, earlier, desk, patch) })
      and is_lowest(refusal.misfit, cues, at, desk, patch)
  }
}

// `misfit` names the cue's lowest channel that's lost, or if none is, its lowest with two levels.
pub spec fn is_lowest(
  misfit: Misfit,
  cues: [Cue<Command>],
  at: Int,
  desk: Desk,
  patch: Patch,
) -> Bool {
  match misfit {
    :no_place(lowest) => is_lost(cues, at, desk, patch, lowest)
      and every from: Channel { from >= lowest or not is_lost(cues, at, desk, patch, from) }
    :two_levels(lowest) => has_two_levels(cues, at, desk, patch, lowest)
      and (every to: Channel {
        to >= lowest or not has_two_levels(cues, at, desk, patch, to)
      })
      and every from: Channel { not is_lost(cues, at, desk, patch, from) }
  }
}

// What's earliest in the cues up to `end` is earliest in the whole show.
pub proof fn later_cues_keep_the_earliest(
  refusal: Refusal,
  cues: [Cue<Command>],
  start: Size,
  end: Size,
  desk: Desk,
  patch: Patch,
) {
  require end <= cues.size and is_earliest(refusal, cues[..end], start, desk, patch)
  claim is_earliest(refusal, cues, start, desk, patch)

  prove every at in 0..end {
    every channel: Channel {
      level_in_show(cues[..end], at, desk, channel) == level_in_show(cues, at, desk, channel)
    }
  }
}
