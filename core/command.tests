import ../tests/helpers { as_commands, last_channel, set }

test "an overlap goes to the highest or the latest level" {
  settings = [set(1, 6, 80), set(4, 9, 30)]
  expect settle(as_commands(settings), :highest).settings() == [set(1, 6, 80), set(7, 9, 30)]
  expect settle(as_commands(settings), :latest).settings() == [set(1, 3, 80), set(4, 9, 30)]
}

test "a zero is a level, and a gap isn't" {
  settings = [set(1, 1, 0), set(3, 3, 0)]
  expect settle(as_commands(settings), each(Overlap.all)).settings() == settings
}

test "neighbors at one level become one range" {
  settings = [set(3, 4, 50), set(1, 2, 50), set(5, 5, 50)]
  expect settle(as_commands(settings), each(Overlap.all)).settings() == [set(1, 5, 50)]
}

test "a range may end at the last channel" {
  settings = [set(1, last_channel, 10), set(last_channel, last_channel, 20)]
  expect settle(as_commands(settings), each(Overlap.all)).settings()
    == [set(1, last_channel - 1, 10), set(last_channel, last_channel, 20)]
}

type FewChannels = u32 where 1 <= it <= 8

test "settling agrees with a look at each channel" (
  drawn: List<(FewChannels, FewChannels, Level)>,
  overlap: Overlap,
) {
  settings = drawn.map(((a, b, level)) => set(min(a, b), max(a, b), level))
  settled = settle(as_commands(settings), overlap).settings()
  for channel in 1..=9 {
    given = settings.filter(s => s.first <= channel <= s.last).map(s => s.level)
    found = settled.filter(s => s.first <= channel <= s.last).map(s => s.level)
    expect found.size <= 1
    expect found.first() == if overlap is :highest { given.max() } else { given.last() }
  }
}

test "no two ranges could be written as one" (
  drawn: List<(FewChannels, FewChannels, Bool)>,
  overlap: Overlap,
) {
  settings = drawn.map(((a, b, is_on)) => set(min(a, b), max(a, b), if is_on { 100 } else { 0 }))
  settled = settle(as_commands(settings), overlap).settings()
  for at in 1..settled.size {
    expect settled[at - 1].level != settled[at].level
      or settled[at - 1].last + 1 < settled[at].first
  }
}
