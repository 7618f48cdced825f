import ../tests/helpers { last_channel, span }

test "sides of equal count pair off in the order written" {
  expect link_up([span(2, 3), span(1, 1)], [span(7, 7), span(10, 11)]) == [
    Link { sources: span(2, 2), targets: span(7, 7) },
    Link { sources: span(3, 3), targets: span(10, 10) },
    Link { sources: span(1, 1), targets: span(11, 11) },
  ]
}

test "the widest ranges are linked whole" {
  all = span(1, last_channel)
  expect link_up([all], [all]) == [Link { sources: all, targets: all }]
  expect link_up([all], [all, all]) is none
  expect link_up([span(1, 1)], [all]) == [Link { sources: span(1, 1), targets: all }]
}

type FewChannels = u32 where 1 <= it <= 4

fn channels_of(ranges: [Range]) -> List<Int> {
  ranges.flat_map(range => List.filled_by(range.last - range.first + 1, at => range.first + at))
}

// Returns each source channel with a target that it goes to.
fn pairs(sources: [Int], targets: [Int]) -> List<(Int, Int)>? {
  if sources.size == targets.size {
    List.filled_by(sources.size, at => (sources[at], targets[at]))
  } else if sources is [only] {
    targets.map(target => (only, target))
  } else if targets is [only] {
    sources.map(source => (source, only))
  } else {
    none
  }
}

test "linking agrees with a list of the channels on each side" (
  left: List<(FewChannels, FewChannels)>,
  right: List<(FewChannels, FewChannels)>,
) {
  sources = left.map(((a, b)) => span(min(a, b), max(a, b)))

  // The sources in another order have an equal count, which is otherwise rare.
  targets = each(right.map(((a, b)) => span(min(a, b), max(a, b))), sources.reversed())
  linked = link_up(sources, targets).map(links => links.flat_map(link => {
    pairs(channels_of([link.sources]), channels_of([link.targets]))
      else panic("a link's counts match")
  }))

  expect linked == pairs(channels_of(sources), channels_of(targets))
}
