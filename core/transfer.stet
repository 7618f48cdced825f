// Stores what each cue puts on stage as another desk would.

import ./command { Command, settle }
import ./levels { Levels }
import ./meaning { ascends, if_lit, level_after, level_in_show, opens_with_zero, stated_level }
import ./patch { Misfit, Patch }
import ./scene { holds, play }
import ./show { Channel, Cue, CueNumber, Desk, Level, Overlap, Setting }

// Why a cue can't be written for the target desk.
pub data Refusal { cue: CueNumber, misfit: Misfit }

// Returns cues that look on `target` as those from `start` on do on `source`. The cues before
// `start` are only played, for the levels that they leave behind.
pub fn transfer(
  cues: [Cue<Command>],
  start: Size,
  source: Desk,
  target: Desk,
  patch: Patch,
) -> List<Cue> {
  proved require patch.channels == target.channels
  require start <= cues.size
  claim if succeeds { result.size == cues.size - start }
  claim if succeeds { is_faithful(result, cues, start, source, target, patch) }

  // It refuses exactly when a lit channel would be lost, or a target would get two levels.
  claim fails == any at in start..cues.size { not can_patch(cues, at, source, patch) }
  claim if fails refusal { is_earliest(refusal, cues, start, source, patch) }

  // `before` is in the source's numbers, and `shown` in the target's.
  var written = List<Cue>(), before = Levels.new(), shown = Levels.new()
  for at, cue in cues {
    invariant holds(before, cues, at - 1, source)
    invariant written.size == max(at - start, 0)
    invariant every done in start..at { can_patch(cues, done, source, patch) }
    invariant if at > start { holds_patched(shown, cues, at - 1, source, patch) }
    invariant if target.storage is :changes {
      every done in 1..written.size {
        names_changes(written[done], cues, start + done, source, patch)
      }
    }

    scene = play(before, settle(cue.settings, source.overlap), source.storage)
    if at >= start {
      prove every from: Channel {
        patch.loses(scene, from) == is_lost(cues, at, source, patch, from)
      }

      prove every to: Channel {
        patch.mixes(scene, to) == has_two_levels(cues, at, source, patch, to)
      }

      placed = patch.place(scene) catch misfit {
        prove is_lowest(misfit, cues, at, source, patch)
        prove not can_patch(cues, at, source, patch)

        fail Refusal { cue: cue.heading.number, misfit }
      }

      prove can_patch(cues, at, source, patch)
      prove holds_patched(placed, cues, at, source, patch)

      settings = match target.storage {
        :scenes => placed.settings()
        :changes => if at == start {
          in_full(placed, target.channels)
        } else {
          changes(shown, placed)
        }
      }

      written.push(Cue { heading: cue.heading, settings })
      shown = placed
    }

    before = scene
  }

  written
}

// Sets every channel of the desk, dark ones too, so that nothing is left of an earlier scene. The
// zeros come first, where neither overlap rule lets them beat a lit level.
fn in_full(scene: Levels, channels: Channel) -> List<Setting> {
  proved require every channel: Channel { scene.get(channel) != 0 }
  proved require every channel: Channel { channel <= channels or scene.get(channel) is none }
  claim has_one_range_of_zeros(result, channels)
  claim every channel: Channel, overlap: Overlap {
    stated_level(result, overlap, channel)
      == if channel <= channels { scene.get(channel) else 0 } else { none }
  }

  blackout = Setting { first: 1, last: channels, level: 0 }
  unlit = Levels.of(blackout).merge(scene, (dark, lit) => if lit is none { dark } else { none })
  if unlit.first() is none { scene.settings() } else { [blackout] + scene.settings() }
}

fn changes(before: Levels, after: Levels) -> List<Setting> {
  before.merge(after, changed_level).settings()
}

fn changed_level(before: Level?, after: Level?) -> Level? {
  if before == after { none } else { after else 0 }
}

// `written` does on `target` what the cues from `start` on do on `source`, in the patch's numbers.
pub spec fn is_faithful(
  written: [Cue],
  cues: [Cue<Command>],
  start: Int,
  source: Desk,
  target: Desk,
  patch: Patch,
) -> Bool {
  0 <= start <= cues.size - written.size
    and (every at in 0..written.size { written[at].heading == cues[start + at].heading })
    // Every channel has its level in every cue, whatever was on stage before, and even if the desk
    // is swapped for one with the other overlap rule.
    and (every at in 0..written.size {
      every channel: Channel, opening: Level, overlap: Overlap {
        level_after(
          written[..at + 1],
          Desk { ..target, overlap },
          channel,
          if channel <= target.channels { opening } else { 0 },
        ) == patched_level(cues, start + at, source, patch, channel)
      }
    })
    // No cue names a channel that the target lacks. Nor does it name one twice, except in the
    // opening zeros of a desk that stores changes.
    and (every cue in written { fits(cue, target) })
    and (every at in 0..written.size {
      if at == 0 and target.storage is :changes {
        has_one_range_of_zeros(written[at].settings, target.channels)
      } else {
        ascends(written[at].settings)
      }
    })
    // After its first cue, a desk that stores changes is given the changes and nothing else.
    and if target.storage is :changes {
      every at in 1..written.size { names_changes(written[at], cues, start + at, source, patch) }
    }
}

// The level that target channel `to` should have in the cue at position `at`. If the cue can be
// patched, it doesn't matter which of its sources is asked.
pub spec fn patched_level(
  cues: [Cue<Command>],
  at: Int,
  desk: Desk,
  patch: Patch,
  to: Channel,
) -> Level {
  if patch.source_of(to) is some(from) { level_in_show(cues, at, desk, from) } else { 0 }
}

// The cue at position `at` lights source channel `from`, which has no place.
pub spec fn is_lost(
  cues: [Cue<Command>],
  at: Int,
  desk: Desk,
  patch: Patch,
  from: Channel,
) -> Bool {
  patch.has_no_place(from) and level_in_show(cues, at, desk, from) > 0
}

// Sources that share target channel `to` differ in the cue at position `at`.
pub spec fn has_two_levels(
  cues: [Cue<Command>],
  at: Int,
  desk: Desk,
  patch: Patch,
  to: Channel,
) -> Bool {
  any from: Channel, other: Channel {
    patch.sends(from, to)
      and patch.sends(other, to)
      and level_in_show(cues, at, desk, from) != level_in_show(cues, at, desk, other)
  }
}

pub spec fn can_patch(cues: [Cue<Command>], at: Int, desk: Desk, patch: Patch) -> Bool {
  every channel: Channel {
    not is_lost(cues, at, desk, patch, channel)
      and not has_two_levels(cues, at, desk, patch, channel)
  }
}

// `refusal` names the first cue from `start` on that can't be patched, and the channel to report.
pub spec fn is_earliest(
  refusal: Refusal,
  cues: [Cue<Command>],
  start: Int,
  desk: Desk,
  patch: Patch,
) -> Bool {
  0 <= start and any at in start..cues.size {
    refusal.cue == cues[at].heading.number
      and (every earlier in start..at { can_patch(cues, earlier, desk, patch) })
      and is_lowest(refusal.misfit, cues, at, desk, patch)
  }
}

pub proof fn later_cues_keep_the_earliest(
  refusal: Refusal,
  cues: [Cue<Command>],
  start: Size,
  end: Size,
  desk: Desk,
  patch: Patch,
) {
  require end <= cues.size and is_earliest(refusal, cues[..end], start, desk, patch)
  claim is_earliest(refusal, cues, start, desk, patch)

  prove every at in 0..end {
    every channel: Channel {
      level_in_show(cues[..end], at, desk, channel) == level_in_show(cues, at, desk, channel)
    }
  }
}

// `misfit` names the cue's lowest channel that's lost, or if none is, its lowest with two levels.
spec fn is_lowest(misfit: Misfit, cues: [Cue<Command>], at: Int, desk: Desk, patch: Patch) -> Bool {
  match misfit {
    :no_place(lowest) => is_lost(cues, at, desk, patch, lowest)
      and every from: Channel { from >= lowest or not is_lost(cues, at, desk, patch, from) }
    :two_levels(lowest) => has_two_levels(cues, at, desk, patch, lowest)
      and (every to: Channel {
        to >= lowest or not has_two_levels(cues, at, desk, patch, to)
      })
      and every from: Channel { not is_lost(cues, at, desk, patch, from) }
  }
}

// `scene` is what the cue at position `at` puts on stage, in the target's numbers.
spec fn holds_patched(
  scene: Levels,
  cues: [Cue<Command>],
  at: Int,
  desk: Desk,
  patch: Patch,
) -> Bool {
  every to: Channel {
    scene.get(to) == if_lit(patched_level(cues, at, desk, patch, to))
  }
}

spec fn fits(cue: Cue, desk: Desk) -> Bool {
  every channel: Channel {
    channel <= desk.channels or stated_level(cue.settings, desk.overlap, channel) is none
  }
}

// If the settings leave one of a desk's channels dark, their only zero comes first and covers the
// whole desk. Otherwise they have no zero.
spec fn has_one_range_of_zeros(settings: [Setting], channels: Channel) -> Bool {
  if any channel: Channel {
    channel <= channels and (stated_level(settings, :highest, channel) else 0) == 0
  } {
    opens_with_zero(settings) and settings[0] == Setting { first: 1, last: channels, level: 0 }
  } else {
    ascends(settings) and every setting in settings { setting.level > 0 }
  }
}

// `cue` mentions just the channels that change at position `at`.
spec fn names_changes(cue: Cue, cues: [Cue<Command>], at: Int, desk: Desk, patch: Patch) -> Bool {
  every channel: Channel {
    (stated_level(cue.settings, desk.overlap, channel) is none)
      == (patched_level(cues, at, desk, patch, channel)
        == patched_level(cues, at - 1, desk, patch, channel))
  }
}

pub spec fn lights_above(cues: [Cue<Command>], at: Int, desk: Desk, limit: Channel) -> Bool {
  any channel: Channel {
    channel > limit and level_in_show(cues, at, desk, channel) > 0
  }
}
