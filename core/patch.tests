import ../tests/helpers { last_channel, set }
import ../text/patch_reader { read_patch }

fn placed(patch: Str, lit: [Setting], channels: Channel = 24) -> List<Setting> {
  scene = Levels.of_ascending(lit) else panic("a test's scene ascends")
  read_patch(patch, last_channel, channels).place(scene).settings()
}

test "channels pair off, split and share, and the others keep their numbers" {
  patch = "501-504 > 11-14\n600 > 20, 22-23\n1-4 > 9"
  expect placed(patch, [set(1, 5, 80)]) == [set(5, 5, 80), set(9, 9, 80)]
  expect placed(patch, [set(502, 503, 30), set(600, 600, 10)])
    == [set(12, 13, 30), set(20, 20, 10), set(22, 23, 10)]
}

test "all lines act at once" {
  expect placed("1 > 2\n2 > 3\n3 > 1", [set(1, 1, 10), set(2, 2, 20)])
    == [set(2, 2, 10), set(3, 3, 20)]
}

test "a channel that's cut is left out, and its number can go to another" {
  expect placed("2-3, 600 > cut\n7 > 3", [set(1, 4, 50), set(7, 7, 10), set(600, 600, 10)])
    == [set(1, 1, 50), set(3, 3, 10), set(4, 4, 50)]
}

test "neighbors at one level become one range, wherever they came from" {
  expect placed("30 > 3\n40 > 2", [set(1, 1, 50), set(4, 4, 50), set(30, 30, 50), set(40, 40, 50)])
    == [set(1, 4, 50)]
}

test "the lowest lit channel with no place is refused, ahead of any two levels" {
  expect placed(each("", "1-2 > 3"), [set(2, 2, 50), set(20, 30, 50)]) fails :no_place(25)
  expect placed("1-2 > 3\n501-504 > 11-14", [set(2, 2, 50), set(12, 30, 50)]) fails :no_place(12)
}

test "the lowest target whose sources differ is refused, and dark counts as 0" {
  expect placed("1-4 > 9", [set(1, 3, 80)]) fails :two_levels(9)
  expect placed("1-2 > 20\n31-34 > 5-8\n40 > 6-9", [
    set(1, 1, 50),
    set(32, 32, 50),
    set(40, 40, 50),
  ]) fails :two_levels(7)
}

test "the widest ranges are patched whole" {
  patch = "1-{last_channel} > 2-{last_channel}, 1"
  expect placed(patch, [set(5, last_channel, 50)], last_channel)
    == [set(1, 1, 50), set(6, last_channel, 50)]
  expect placed("1-{last_channel} > 9", [set(1, last_channel, 50)]) == [set(9, 9, 50)]
}
