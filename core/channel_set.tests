type FewChannels = u32 where 1 <= it <= 8

fn ranges_of(ends: [(FewChannels, FewChannels)]) -> List<Range> {
  ends.map(((a, b)) => Range { first: min(a, b), last: max(a, b) })
}

fn covers(ranges: [Range], channel: Int) -> Bool {
  ranges.any(range => range.first <= channel <= range.last)
}

fn lists(channels: ChannelSet, channel: Int) -> Bool {
  channels.all_at(0).settings().any(setting => setting.first <= channel <= setting.last)
}

test "sets combine as they would channel by channel" (
  left: List<(FewChannels, FewChannels)>,
  right: List<(FewChannels, FewChannels)>,
) {
  a = ChannelSet.of(ranges_of(left))
  b = ChannelSet.of(ranges_of(right))
  for channel in 1..=9 {
    is_in_a = covers(ranges_of(left), channel)
    is_in_b = covers(ranges_of(right), channel)
    expect lists(a.union(b), channel) == (is_in_a or is_in_b)
    expect lists(a.intersection(b), channel) == (is_in_a and is_in_b)
    expect lists(a.without(b), channel) == (is_in_a and not is_in_b)
  }
}

test "a set selects its members' levels, zeros included" {
  level = each(Level(0), 50)
  levels = Levels.of(Setting { first: 3, last: 9, level })
  expect ChannelSet.up_to(5).select(levels).settings() == [Setting { first: 3, last: 5, level }]
}
