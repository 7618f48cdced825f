// Works out which channel goes to which on one line of a patch. Ranges are kept whole, so a wide
// one costs no more than a single lamp.

import ./levels { Levels }
import ./meaning { gives }
import ./show { Channel, Level, Range, Setting }

// One source goes to every target, every source goes to one target, or they pair off in order.
pub data Link { sources: Range, targets: Range }
  where sources.first == sources.last
    or targets.first == targets.last
    or sources.last - sources.first == targets.last - targets.first

pub spec fn Link.joins(self, from: Channel, to: Channel) -> Bool {
  @sources.has(from)
    and @targets.has(to)
    and (@sources.first == @sources.last
      or @targets.first == @targets.last
      or from - @sources.first == to - @targets.first)
}

// One of its sources, no higher than `limit`, goes to `to` and is at `level`.
pub spec fn Link.brings(self, scene: Levels, limit: Int, to: Channel, level: Level) -> Bool {
  any from: Channel {
    from <= limit and @joins(from, to) and (scene.get(from) else 0) == level
  }
}

// The source that's paired with `to`. In a split or a share, any `chosen` source goes there.
spec fn Link.source_for(self, to: Channel, chosen: Channel) -> Channel {
  require @targets.has(to)

  if @sources.first == @sources.last or @targets.first == @targets.last { return chosen }
  @sources.first + (to - @targets.first)
}

// Adds what the link gives its targets in a scene. A dark source gives them 0.
pub fn Link.carry(self, scene: Levels, edit sent: List<Setting>) {
  claim every to: Channel, level: Level {
    gives(sent, to, level)
      == (gives(old sent, to, level) or @brings(scene, @sources.last, to, level))
  }

  var from = @sources.first
  loop {
    invariant every to: Channel, level: Level {
      gives(sent, to, level) == (gives(old sent, to, level) or @brings(scene, from - 1, to, level))
    }

    run = scene.run_from(from)
    last = min(run.last, @sources.last)
    targets = @targets_of(Range { first: from, last })
    prove every to: Channel {
      if targets.has(to) {
        from <= @source_for(to, from) <= last
          and @joins(@source_for(to, from), to)
          and (scene.get(@source_for(to, from)) else 0) == run.level
          and @brings(scene, last, to, run.level)
      }
    }

    sent.push(Setting { first: targets.first, last: targets.last, level: run.level })
    if last == @sources.last { return }
    from = last + 1
  }
}

// Returns the targets that some of the link's sources go to.
fn Link.targets_of(self, part: Range) -> Range {
  require @sources.first <= part.first and part.last <= @sources.last

  if @sources.first == @sources.last or @targets.first == @targets.last { return @targets }
  Range {
    first: @targets.first + (part.first - @sources.first),
    last: @targets.first + (part.last - @sources.first),
  }
}

// Returns the links between the two sides of a line, or none if their counts don't allow any.
pub fn link_up(sources: [Range], targets: [Range]) -> List<Link>? {
  spec left = listed(sources)
  spec right = listed(targets)
  claim (result is not none) == (left.size == right.size or left.size == 1 or right.size == 1)
  claim if result is some(links) {
    if left.size == 1 or right.size == 1 {
      joins_all(links, sources, targets)
    } else {
      pairs_in_order(links, sources, targets)
    }
  }

  // A side that counts as one channel can only be a single range of one.
  proof counts_one(sources)
  if sources is [only] and only.first == only.last {
    targets.map(range => Link { sources: only, targets: range })
  } else if targets is [only] and only.first == only.last {
    sources.map(range => Link { sources: range, targets: only })
  } else {
    pair_off(sources, targets)
  }
}

// Returns none if one side has more channels than the other.
fn pair_off(sources: [Range], targets: [Range]) -> List<Link>? {
  claim (result is not none) == (listed(sources).size == listed(targets).size)
  claim if result is some(links) { pairs_in_order(links, sources, targets) }

  var links = List<Link>(), from = Cursor {}, to = Cursor {}
  while from.at < sources.size and to.at < targets.size {
    invariant from.is_in(sources) and to.is_in(targets)
    invariant every link in links { link.is_even() }
    invariant listed(links.map(link => link.sources)) == from.passed(sources)
    invariant listed(links.map(link => link.targets)) == to.passed(targets)
    invariant from.passed(sources).size == to.passed(targets).size

    count = min(from.left_in(sources), to.left_in(targets))
    links.push(Link { sources: from.advance(sources, count), targets: to.advance(targets, count) })
  }

  proof passes_all_at_the_end(from, sources)
  proof passes_all_at_the_end(to, targets)
  if from.at == sources.size and to.at == targets.size { links } else { none }
}

// A place on one side of a line: `used` channels into the range at position `at`.
data Cursor { at: Size = 0, used: Size = 0 }

// Returns how many channels are left in the cursor's range.
fn Cursor.left_in(self, ranges: [Range]) -> Int {
  require @at < ranges.size

  Int(ranges[@at].last) - ranges[@at].first + 1 - @used
}

// Moves past the next `count` channels, and returns them.
fn Cursor.advance(edit self, ranges: [Range], count: Int) -> Range {
  require @at < ranges.size and 1 <= count <= @left_in(ranges)
  claim @is_in(ranges) and result.last - result.first + 1 == count
  claim @passed(ranges) == (old self).passed(ranges) + range_list(result.first, result.last + 1)

  first = ranges[@at].first + @used
  self = if count == @left_in(ranges) {
    Cursor { at: @at + 1 }
  } else {
    Cursor { at: @at, used: @used + count }
  }

  Range { first: Channel(first), last: Channel(first + count - 1) }
}

// Every channel of the ranges, in the order written.
pub spec fn listed(ranges: [Range]) -> [Int] {
  claim result.size >= ranges.size

  last = ranges.last() else return []
  listed(ranges[..ranges.size - 1]) + range_list(last.first, last.last + 1)
}

// Every source goes to every target, and nothing else goes anywhere.
pub spec fn joins_all(links: [Link], sources: [Range], targets: [Range]) -> Bool {
  every from: Channel, to: Channel {
    (any link in links { link.joins(from, to) })
      == ((any range in sources { range.has(from) }) and any range in targets { range.has(to) })
  }
}

// The links cut both sides at the same counts, and keep their order.
pub spec fn pairs_in_order(links: [Link], sources: [Range], targets: [Range]) -> Bool {
  listed(links.map(link => link.sources)) == listed(sources)
    and listed(links.map(link => link.targets)) == listed(targets)
    and every link in links { link.is_even() }
}

spec fn Link.is_even(self) -> Bool {
  @sources.last - @sources.first == @targets.last - @targets.first
}

spec fn Cursor.is_in(self, ranges: [Range]) -> Bool {
  if @at < ranges.size { ranges[@at].first + @used <= ranges[@at].last } else { @at == ranges.size }
}

// The channels before the cursor.
spec fn Cursor.passed(self, ranges: [Range]) -> [Int] {
  range = ranges.get(@at) else return listed(ranges)
  listed(ranges[..@at]) + range_list(range.first, range.first + @used)
}

proof fn counts_one(ranges: [Range]) {
  claim (listed(ranges).size == 1) == (ranges.size == 1 and ranges[0].first == ranges[0].last)
}

proof fn passes_all_at_the_end(cursor: Cursor, ranges: [Range]) {
  require cursor.is_in(ranges)
  decreases ranges.size
  claim if cursor.at < ranges.size { cursor.passed(ranges).size < listed(ranges).size }

  if cursor.at + 1 < ranges.size { passes_all_at_the_end(cursor, ranges[..ranges.size - 1]) }
}
