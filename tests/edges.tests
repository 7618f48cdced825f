// Shows and patches at the edges of the rules, where another desk might answer differently.

import ../cues { Excerpt, convert, list_unplaced, parse_cue_number, repatch }
import ./demo { arena, house, studio, tour_show, touring }
import ./helpers { convert_refusal }

test "a channel's own line doesn't beat its group's, but a later cue can lower it" {
  text = "group wash = 1-4\ncue 1\nwash @ 80\n3 @ 0\ncue 2\n3 @ 0"
  expect convert(text, studio, house) == "cue 1\n  1-4 @ 80\ncue 2\n  1-2,4 @ 80\n"
  expect convert(text, touring, touring) == "cue 1\n  1-24 @ 0\n  1-2,4 @ 80\ncue 2\n"
}

test "a fade of zero is kept, an empty label isn't, and numbers are written plainly" {
  text = "cue 0 fade 0 \"\"\n007 @ 050\ncue 0.50 fade 0/2.50"
  expect convert(text, touring, house) == "cue 0 fade 0\n  7 @ 50\ncue 0.5 fade 0/2.5\n  7 @ 50\n"
  expect convert(text, touring, house, Excerpt { first: parse_cue_number("00.500") })
    == "cue 0.5 fade 0/2.5\n  7 @ 50\n"
}

test "only A to Z ignore case" {
  text = "group bühne = 1\ngroup BÜHNE = 2\ncue 1\nBühne @ 10\nbÜhne @ 20"
  expect convert(text, touring, house) == "cue 1\n  2 @ 20\n  1 @ 10\n"
}

test "a form feed or a U+2028 doesn't end a line" {
  expect convert("cue 1\n1 @ 5 # a{each("\u{C}", "\u{2028}")}2 @ 50", touring, house)
    == "cue 1\n  1 @ 5\n"
  expect convert_refusal("cue 1\n1 @ 5\u{C}2 @ 50", touring, house)
    == "line 2, column 6: expected the end of the line"
}

test "a target that's listed twice is shared" {
  text = "cue 1\n1-2 @ 40\ncue 2\n2 @ 60"
  patch = "1-2 > 5, 5"
  expect repatch(text, patch, touring, house, Excerpt { last: 1 }) == "cue 1\n  5 @ 40\n"
  expect (repatch(text, patch, touring, house) catch problem { problem.message() })
    == "cue 2 gives target channel 5 two levels"
  expect list_unplaced(text, patch, touring, house) == ""
}

test "a channel that a desk lacks may be dark on the target, but can't be named on the source" {
  text = "cue 1\n1 @ 50\ncue 2\n25 @ 0"
  expect convert(text, arena, touring) == "cue 1\n  1-24 @ 0\n  1 @ 50\ncue 2\n"
  expect convert_refusal(text, touring, arena, Excerpt { first: 1, last: 1 })
    == "line 4, column 1: the source desk has no such channel"
}

test "a missing cue is reported ahead of a backward excerpt, and the first end ahead of the last" {
  expect convert_refusal(tour_show, touring, house, Excerpt { first: 9, last: 2 })
    == "the show has no cue 9"
  expect convert_refusal(tour_show, touring, house, Excerpt { first: 3, last: 2 })
    == "the show has no cue 2"
  expect convert_refusal(tour_show, touring, house, Excerpt { first: 3, last: 2.5 })
    == "the excerpt's last cue comes before its first"
}
