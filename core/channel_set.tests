import ../tests/helpers { set, span }

type FewChannels = u32 where 1 <= it <= 8

fn ranges_of(ends: [(FewChannels, FewChannels)]) -> List<Range> {
  ends.map(((a, b)) => span(min(a, b), max(a, b)))
}

fn covers(ranges: [Range], channel: Int) -> Bool {
  ranges.any(range => range.first <= channel <= range.last)
}

test "sets combine as they would channel by channel" (
  left: List<(FewChannels, FewChannels)>,
  right: List<(FewChannels, FewChannels)>,
) {
  a = ChannelSet.of(ranges_of(left))
  b = ChannelSet.of(ranges_of(right))
  expect a.is_empty() == left.is_empty()
  for channel in 1..=9 {
    is_in_a = covers(ranges_of(left), channel)
    is_in_b = covers(ranges_of(right), channel)
    expect covers(a.union(b).ranges(), channel) == (is_in_a or is_in_b)
    expect covers(a.intersection(b).ranges(), channel) == (is_in_a and is_in_b)
    expect covers(a.without(b).ranges(), channel) == (is_in_a and not is_in_b)
  }
}

test "a set selects its members' levels, zeros included" {
  level = each(Level(0), 50)
  levels = Levels.of(set(3, 9, level))
  expect ChannelSet.up_to(5).select(levels).settings() == [set(3, 5, level)]
}

test "lit neighbors are one range whatever their levels, and a zero isn't lit" {
  levels = Levels.of_ascending([set(1, 2, 1), set(3, 3, 100), set(4, 9, 0)])
    else panic("the settings ascend")
  lit = each(ChannelSet.new().with_lit(levels), ChannelSet.lit_in_either(levels, levels))
  expect lit.ranges() == [span(1, 3)]
}
