// The library's main promise, `is_faithful`, and then the terms that it uses. Nothing here is built
// into the library.

import ./command { Command }
import ./meaning { ascends, level_after, level_in_show, opens_with_zero, stated_level }
import ./patch { Patch }
import ./show { Channel, Cue, Desk, Level, Overlap, Setting }

// `written` does on `target` what the cues from `start` on do on `source`, in the patch's numbers.
pub spec fn is_faithful(
  written: [Cue],
  cues: [Cue<Command>],
  start: Int,
  source: Desk,
  target: Desk,
  patch: Patch,
) -> Bool {
  0 <= start <= cues.size - written.size
    and (every at in 0..written.size { written[at].heading == cues[start + at].heading })
    // Every channel has its level in every cue, whatever was on stage before, and even if the desk
    // is swapped for one with the other overlap rule.
    and (every at in 0..written.size {
      every channel: Channel, opening: Level, overlap: Overlap {
        level_after(
          written[..at + 1],
          Desk { ..target, overlap },
          channel,
          if channel <= target.channels { opening } else { 0 },
        ) == patched_level(cues, start + at, source, patch, channel)
      }
    })
    // No cue names a channel that the target lacks. Nor does it name one twice, except in the
    // opening zeros of a desk that stores changes.
    and (every cue in written { fits(cue, target) })
    and (every at in 0..written.size {
      if at == 0 and target.storage is :changes {
        has_one_range_of_zeros(written[at].settings, target.channels)
      } else {
        ascends(written[at].settings)
      }
    })
    // After its first cue, a desk that stores changes is given the changes and nothing else.
    and if target.storage is :changes {
      every at in 1..written.size { names_changes(written[at], cues, start + at, source, patch) }
    }
}

// The level that target channel `to` should have in the cue at position `at`. If the cue can be
// patched, it doesn't matter which of its sources is asked.
pub spec fn patched_level(
  cues: [Cue<Command>],
  at: Int,
  desk: Desk,
  patch: Patch,
  to: Channel,
) -> Level {
  if patch.source_of(to) is some(from) { level_in_show(cues, at, desk, from) } else { 0 }
}

// `cue` names no channel that the desk lacks.
spec fn fits(cue: Cue, desk: Desk) -> Bool {
  every channel: Channel {
    channel <= desk.channels or stated_level(cue.settings, desk.overlap, channel) is none
  }
}

// If the settings leave one of a desk's channels dark, their only zero comes first and covers the
// whole desk. Otherwise they have no zero.
pub spec fn has_one_range_of_zeros(settings: [Setting], channels: Channel) -> Bool {
  if any channel: Channel {
    channel <= channels and (stated_level(settings, :highest, channel) else 0) == 0
  } {
    opens_with_zero(settings) and settings[0] == Setting { first: 1, last: channels, level: 0 }
  } else {
    ascends(settings) and every setting in settings { setting.level > 0 }
  }
}

// `cue` mentions just the channels that change at position `at`.
pub spec fn names_changes(
  cue: Cue,
  cues: [Cue<Command>],
  at: Int,
  desk: Desk,
  patch: Patch,
) -> Bool {
  every channel: Channel {
    (stated_level(cue.settings, desk.overlap, channel) is none)
      == (patched_level(cues, at, desk, patch, channel)
        == patched_level(cues, at - 1, desk, patch, channel))
  }
}
