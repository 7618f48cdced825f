// The show of demo/wide.cues, made on the arena's desk and repatched for a smaller one.

import ../cues { Excerpt, list_unplaced, repatch }
import ./demo { arena, house, large_studio, wide_show }

fn refusal(patch: Str, excerpt: Excerpt = Excerpt {}, text: Str = wide_show) -> Text {
  _ = repatch(text, patch, arena, house, excerpt) catch problem { return problem.message() }
  "accepted"
}

test "channels pair off or split, and the rest keep their numbers" {
  expect repatch(wide_show, "501-504 > 11-14\n600 > 20, 22", arena, house) == """
    cue 1 fade 3 "Dawn"
      1-4 @ 80
      11-14 @ 30
    cue 2
      20,22 @ 100
      1,3-4 @ 80
      11-14 @ 30
    cue 3
      1,3-4 @ 80

    """
}

test "an excerpt swaps, shares and cuts, and its changes are in the target's numbers" {
  patch = "1, 2 > 2, 1\n501-504 > 11\n600 > CUT"
  expect repatch(wide_show, patch, arena, large_studio, Excerpt { first: 2 }) == """
    cue 2
      1-24 @ 0
      2-4 @ 80
      11 @ 30
    cue 3
      11 @ 0

    """
}

test "a channel whose number is given to another needs a new one" {
  patch = "501-504 > 4-7\n600 > cut"
  expect refusal(patch)
    == "cue 1 lights channel 4, which has no place, since the patch gives its number to another channel"
  expect repatch(wide_show, "{patch}\n4 > 8", arena, house, Excerpt { first: 3, last: 3 })
    == "cue 3\n  1,3,8 @ 80\n"
}

test "a channel that the desk lacks is refused as it is with no patch" {
  expect refusal("501-504 > 11-14") == "cue 2 lights channel 600, which the target desk lacks"
  expect refusal(each("", "# To come\n")) == "cue 1 lights channel 501, which the target desk lacks"
}

test "channels that share a target have to agree in the cues asked for" {
  patch = "1-4 > 9\n501-504, 600 > cut"
  expect refusal(patch) == "cue 2 gives target channel 9 two levels"
  expect repatch(wide_show, patch, arena, house, Excerpt { last: 1 })
    == "cue 1 fade 3 \"Dawn\"\n  9 @ 80\n"
  expect refusal("1 > 9\n600 > 9\n501-504 > cut", Excerpt { first: 2, last: 2 })
    == "cue 2 gives target channel 9 two levels"
}

test "overlaps are settled first, on the source's numbers" {
  text = "cue 1\n1-3 @ 80\n2 @ 30"
  patch = "2-3, 1 > 7, 10-11"
  expect repatch(text, patch, arena, house) == "cue 1\n  10-11 @ 80\n  7 @ 30\n"
  expect repatch(text, patch, house, house) == "cue 1\n  7,10-11 @ 80\n"
}

test "a bad patch is refused before the show is read" {
  text = each(wide_show, "cue 1\n?")
  patch = each("1-3 > 5-6", "1 > 25", "601 > cut", "4-1 > 5-8", "front > 5-8", "1 >", "1, 1 > 5, 6")
  expect refusal(patch, text: text).starts_with("patch line 1, column ")
  expect refusal("1-4 > 5-8\n4 > cut", text: text)
    == "patch line 2, column 1: a source channel can be named only once"
}

test "a bad show or excerpt is refused in the same words as with no patch" {
  expect refusal("1 > 2", text: "cue 1\n?") == "line 2, column 1: expected a channel number"
  expect refusal("1 > 2", Excerpt { first: 4 }) == "the show has no cue 4"
}

test "the unplaced channels are those that the cues asked for light" {
  expect list_unplaced(wide_show, "", arena, house) == "501-504,600"
  expect list_unplaced(wide_show, "", arena, house, Excerpt { last: 1 }) == "501-504"
  expect list_unplaced(wide_show, "", arena, house, Excerpt { first: 2 }) == "501-504,600"
  expect list_unplaced(wide_show, "", arena, house, Excerpt { first: 3 }) == ""
  expect list_unplaced(wide_show, "501-504 > 4-7", arena, house) == "4,600"
  expect list_unplaced("", "", arena, house) == ""
}

test "the unplaced channels are joined across levels and cues, and sharing isn't checked" {
  text = "cue 1\n1, 24-25 @ 10\n26 @ 20\ncue 2\n27 @ 30\n28 @ 50\n28-29 @ 0"
  expect list_unplaced(text, "1-2 > 9", arena, house) == "25-27"
}

test "asking for the unplaced channels refuses bad lines and excerpts" {
  expect list_unplaced("?", "1 >", arena, house) fails :bad_patch_line(_)
  expect list_unplaced("{wide_show}\n?", "", arena, house, Excerpt { last: 1 }) fails :bad_line(_)
  expect list_unplaced(wide_show, "", arena, house, Excerpt { first: 4 }) fails :no_such_cue(_)
  expect list_unplaced(wide_show, "", arena, house, Excerpt {
    first: 3,
    last: 2,
  }) fails :backward_excerpt
}
