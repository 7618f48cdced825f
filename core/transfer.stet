// Stores what each cue puts on stage as another desk would. faithful.stet says what that promises,
// and refusal.stet says when it can't be done.

import ./channel_set { ChannelSet }
import ./command { Command, settle }
import ./faithful { has_one_range_of_zeros, is_faithful, names_changes, patched_level }
import ./levels { Levels }
import ./meaning { if_lit, stated_level }
import ./patch { Patch }
import ./refusal { Refusal, can_patch, has_two_levels, is_earliest, is_lost, is_lowest }
import ./scene { holds, play }
import ./show { Channel, Cue, Desk, Level, Overlap, Setting }

// Returns cues that look on `target` as those from `start` on do on `source`. The cues before
// `start` are only played, for the levels that they leave behind.
pub fn transfer(
  cues: [Cue<Command>],
  start: Size,
  source: Desk,
  target: Desk,
  patch: Patch,
) -> List<Cue> {
  proved require patch.channels == target.channels
  require start <= cues.size
  claim if succeeds { result.size == cues.size - start }
  claim if succeeds { is_faithful(result, cues, start, source, target, patch) }

  // It refuses exactly when a lit channel would be lost, or a target would get two levels.
  claim fails == any at in start..cues.size { not can_patch(cues, at, source, patch) }
  claim if fails refusal { is_earliest(refusal, cues, start, source, patch) }

  // `before` is in the source's numbers, and `shown` in the target's.
  var written = List<Cue>(), before = Levels.new(), shown = Levels.new()
  for at, cue in cues {
    invariant holds(before, cues, at - 1, source)
    invariant written.size == max(at - start, 0)
    invariant every done in start..at { can_patch(cues, done, source, patch) }
    invariant if at > start { holds_patched(shown, cues, at - 1, source, patch) }
    invariant if target.storage is :changes {
      every done in 1..written.size {
        names_changes(written[done], cues, start + done, source, patch)
      }
    }

    scene = play(before, settle(cue.settings, source.overlap), source.storage)
    if at >= start {
      prove every from: Channel {
        patch.loses(scene, from) == is_lost(cues, at, source, patch, from)
      }

      prove every to: Channel {
        patch.mixes(scene, to) == has_two_levels(cues, at, source, patch, to)
      }

      placed = patch.place(scene) catch misfit {
        prove is_lowest(misfit, cues, at, source, patch)
        prove not can_patch(cues, at, source, patch)

        fail Refusal { cue: cue.heading.number, misfit }
      }

      prove can_patch(cues, at, source, patch)
      prove holds_patched(placed, cues, at, source, patch)

      settings = match target.storage {
        :scenes => placed.settings()
        :changes => if at == start {
          first_cue_settings(placed, target.channels)
        } else {
          later_cue_settings(shown, placed)
        }
      }

      written.push(Cue { heading: cue.heading, settings })
      shown = placed
    }

    before = scene
  }

  written
}

// Sets every channel of the desk, dark ones too, so that nothing is left of an earlier scene. The
// zeros come first, where neither overlap rule lets them beat a lit level.
fn first_cue_settings(scene: Levels, channels: Channel) -> List<Setting> {
  proved require every channel: Channel { scene.get(channel) != 0 }
  proved require every channel: Channel { channel <= channels or scene.get(channel) is none }
  claim has_one_range_of_zeros(result, channels)
  claim every channel: Channel, overlap: Overlap {
    stated_level(result, overlap, channel)
      == if channel <= channels { scene.get(channel) else 0 } else { none }
  }

  blackout = Setting { first: 1, last: channels, level: 0 }
  dark = ChannelSet.up_to(channels).missing_from(scene)
  if dark.is_empty() { scene.settings() } else { [blackout] + scene.settings() }
}

// Mentions just the channels that change, with a zero for each that goes out.
fn later_cue_settings(before: Levels, after: Levels) -> List<Setting> {
  before.merge(after, changed_level).settings()
}

fn changed_level(before: Level?, after: Level?) -> Level? {
  if before == after { none } else { after else 0 }
}

// `scene` is what the cue at position `at` puts on stage, in the target's numbers.
spec fn holds_patched(
  scene: Levels,
  cues: [Cue<Command>],
  at: Int,
  desk: Desk,
  patch: Patch,
) -> Bool {
  every to: Channel {
    scene.get(to) == if_lit(patched_level(cues, at, desk, patch, to))
  }
}
