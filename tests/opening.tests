// The line of zeros that opens the first cue for a desk that stores changes.

import ../core/show { Desk, Overlap }
import ../cues { Excerpt, convert, repatch }
import ./demo { arena, house, large_studio, studio, tour_show, touring }

const second_cue = Excerpt { first: 2.5, last: 2.5 }

test "a show opens with one range of zeros, and later cues list just what goes out" {
  expect convert(tour_show, arena, large_studio) == """
    cue 1 fade 3 "Dawn"
      1-24 @ 0
      1-4 @ 80
      5-8,12 @ 30
    cue 2.5 fade 1/4.5
      20 @ 100
      3 @ 0
    cue 3 "Blackout"
      1-2,4-8,12,20 @ 0

    """
}

test "an excerpt opens with one range of zeros" {
  expect convert(tour_show, arena, large_studio, second_cue)
    == "cue 2.5 fade 1/4.5\n  1-24 @ 0\n  20 @ 100\n  1-2,4 @ 80\n  5-8,12 @ 30\n"
  expect convert(tour_show, house, large_studio, Excerpt { first: 2.5 })
    == "cue 2.5 fade 1/4.5\n  1-24 @ 0\n  20 @ 100\ncue 3 \"Blackout\"\n  20 @ 0\n"
}

test "a patched excerpt opens with one range of zeros" {
  expect repatch(tour_show, "1, 3 > 3, 1\n12 > cut\n20 > 22, 24", arena, large_studio, second_cue)
    == "cue 2.5 fade 1/4.5\n  1-24 @ 0\n  22,24 @ 100\n  2-4 @ 80\n  5-8 @ 30\n"
}

test "a desk that stores scenes is given no zeros" {
  expect convert(tour_show, arena, house, Excerpt { last: 1 })
    == "cue 1 fade 3 \"Dawn\"\n  1-4 @ 80\n  5-8,12 @ 30\n"
}

test "the range of zeros reaches the last channel of the largest desk" {
  expect convert(tour_show, arena, Desk { ..studio, channels: 4_294_967_295 }, Excerpt { last: 1 })
    == "cue 1 fade 3 \"Dawn\"\n  1-4294967295 @ 0\n  1-4 @ 80\n  5-8,12 @ 30\n"
}

test "a first cue that lights every channel has no zeros" {
  text = "cue 1\n1-3 @ 50\n4 @ full\ncue 2\n1, 3 @ 0"
  small = Desk { ..studio, overlap: each(Overlap.all), channels: 4 }
  expect convert(text, arena, small) == "cue 1\n  4 @ 100\n  1-3 @ 50\ncue 2\n  1,3 @ 0\n"
  expect convert(text, arena, small, Excerpt { first: 2 })
    == "cue 2\n  1-4 @ 0\n  4 @ 100\n  2 @ 50\n"
}

test "a later cue's zeros come last, even if they begin at channel 1" {
  text = "cue 1\n1-3 @ 50\n4 @ full\ncue 2\n1, 3 @ 0\n2 @ 70"
  small = Desk { ..studio, overlap: each(Overlap.all), channels: 4 }
  expect convert(text, touring, small)
    == "cue 1\n  4 @ 100\n  1-3 @ 50\ncue 2\n  2 @ 70\n  1,3 @ 0\n"
  expect convert(text, touring, small, Excerpt { first: 2 })
    == "cue 2\n  1-4 @ 0\n  4 @ 100\n  2 @ 70\n"
}

test "a first cue that lights nothing has only its zeros" {
  target = Desk { ..large_studio, overlap: each(Overlap.all) }
  expect convert(tour_show, arena, target, Excerpt { first: 3 })
    == "cue 3 \"Blackout\"\n  1-24 @ 0\n"
  expect convert(tour_show, arena, Desk { ..target, channels: 1 }, Excerpt { first: 3 })
    == "cue 3 \"Blackout\"\n  1 @ 0\n"
}

test "the zeros come first under either overlap rule" {
  expect convert(tour_show, touring, each(touring, large_studio), Excerpt { first: 2.5 }) == """
    cue 2.5 fade 1/4.5
      1-24 @ 0
      20 @ 100
      1-2,4 @ 80
      5-8,12 @ 30
    cue 3 "Blackout"
      1-2,4-8,12,20 @ 0

    """
}

test "a show that was converted for one desk isn't dark on a desk with the other overlap rule" {
  written = convert("cue 1\n1-4 @ 80\ncue 2\n5 @ 30", touring, studio)
  expect convert(written, each(studio, touring), house)
    == "cue 1\n  1-4 @ 80\ncue 2\n  1-4 @ 80\n  5 @ 30\n"
  expect written == "cue 1\n  1-12 @ 0\n  1-4 @ 80\ncue 2\n  5 @ 30\n"
}
