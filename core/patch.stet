// Puts a scene into the target desk's channel numbers.

import ./channel_set { ChannelSet }
import ./levels { Levels }
import ./link { Link }
import ./meaning { gives, if_lit }
import ./overlay { overlay }
import ./show { Channel, Level, Range, Setting }

// A patch to a desk whose last channel is `channels`.
pub type Patch {
  pub readonly links: List<Link>,
  pub readonly cuts: List<Range>,
  pub readonly channels: Channel,
  // The source channels that keep their numbers.
  kept: ChannelSet,
  // Those that have no place.
  pub readonly unplaced: ChannelSet,
}
  claim every link in @links { link.targets.last <= @channels }
  claim every from: Channel { @kept.has(from) == (not @names(from) and @is_free(from)) }
  claim every from: Channel { @unplaced.has(from) == @has_no_place(from) }

// Why a scene can't be patched: a lit source channel has no place, or a target would get two
// levels.
pub type Misfit = no_place(Channel) | two_levels(Channel)

pub fn Patch.new(take links: List<Link>, take cuts: List<Range>, channels: Channel) -> Patch {
  proved require every link in links { link.targets.last <= channels }
  claim is_permutation(result.links, old links)
    and result.cuts == cuts
    and result.channels == channels

  // The order is only for the speed of `overlay`.
  links.sort_by_int(link => link.targets.first)

  named = ChannelSet.of(links.map(link => link.sources) + cuts)
  unnamed = ChannelSet.up_to(u32.max_value()).without(named)
  free = ChannelSet.up_to(channels).without(ChannelSet.of(links.map(link => link.targets)))
  Patch { links, cuts, channels, kept: unnamed.intersection(free), unplaced: unnamed.without(free) }
}

// Returns the scene in the target's numbers. In both, only the lit channels have a level.
pub fn Patch.place(self, scene: Levels) -> Levels fails Misfit {
  proved require every from: Channel { scene.get(from) != 0 }
  claim if succeeds {
    every to: Channel {
      result.get(to) == if @source_of(to) is some(from) { scene.get(from) } else { none }
    }
  }

  claim if fails :no_place(lowest) { @loses(scene, lowest) }
  claim if fails :two_levels(lowest) { @mixes(scene, lowest) }
  claim every from: Channel {
    if @loses(scene, from) { fails :no_place(lowest) and lowest <= from }
  }

  claim every to: Channel {
    if @mixes(scene, to) {
      fails misfit and (if misfit is :two_levels(lowest) { lowest <= to })
    }
  }

  // Most conversions have no patch, and shouldn't pay for the merges below.
  if @links.is_empty() and @cuts.is_empty() {
    if scene.first_above(@channels) is some(channel) { fail :no_place(channel) }
    return scene
  }

  if @unplaced.select(scene).first() is some(channel) { fail :no_place(channel) }

  var sent = List<Setting>()
  for at, link in @links {
    invariant every to: Channel, level: Level {
      gives(sent, to, level)
        == any done in @links[..at] { done.brings(scene, done.sources.last, to, level) }
    }

    link.carry(scene, edit sent)
  }

  prove every from: Channel, to: Channel {
    if @sends(from, to) and not @is_free(to) { gives(sent, to, scene.get(from) else 0) }
  }

  moved = overlay(sent)
  if moved.clash is some(channel) { fail :two_levels(channel) }

  @kept.select(scene)
    .merge(moved.levels, (kept, level) => if level == 0 { none } else { level else kept })
}

pub spec fn Patch.names(self, from: Channel) -> Bool {
  (any link in @links { link.sources.has(from) }) or @leaves_out(from)
}

pub spec fn Patch.leaves_out(self, from: Channel) -> Bool {
  any range in @cuts { range.has(from) }
}

// The target desk has this number, and the patch doesn't list it as a target.
pub spec fn Patch.is_free(self, to: Channel) -> Bool {
  to <= @channels and every link in @links { not link.targets.has(to) }
}

pub spec fn Patch.has_no_place(self, from: Channel) -> Bool {
  not @names(from) and not @is_free(from)
}

// Source channel `from` goes to target channel `to`.
pub spec fn Patch.sends(self, from: Channel, to: Channel) -> Bool {
  (any link in @links { link.joins(from, to) })
    or (from == to and not @names(from) and @is_free(to))
}

// The scene lights `from`, which has no place.
pub spec fn Patch.loses(self, scene: Levels, from: Channel) -> Bool {
  @has_no_place(from) and scene.get(from) is not none
}

// Sources that share `to` differ in the scene.
pub spec fn Patch.mixes(self, scene: Levels, to: Channel) -> Bool {
  any from: Channel, other: Channel {
    @sends(from, to) and @sends(other, to) and scene.get(from) != scene.get(other)
  }
}

// One of the source channels that go to `to`, or none if nothing does.
pub spec fn Patch.source_of(self, to: Channel) -> Channel? {
  claim match result {
    some(from) => @sends(from, to)
    none => every from: Channel { not @sends(from, to) }
  }

  if @links.first_where(link => link.targets.has(to)) is some(link) {
    Channel(min(Int(link.sources.first) + to - link.targets.first, link.sources.last))
  } else if to <= @channels and not @names(to) {
    to
  } else {
    none
  }
}
