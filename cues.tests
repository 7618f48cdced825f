import ./tests/demo { house, touring }
import ./tests/helpers { convert_refusal, set }

// This is demo/tour.cues with an empty last cue, which the two kinds of desk play differently.
const no_blackout_show = """
  # Two groups share channels 5 and 6.
  group front = 1-6
  group side = 5-8, 12

  cue 1 fade 3 "Dawn"
    front @ 80
    side @ 30
  cue 2.5 fade 1/4.5
    3 @ out
    20 @ full
  cue 3
  """

test "scenes become changes" {
  expect convert(no_blackout_show, house, touring) == """
    cue 1 fade 3 "Dawn"
      1-24 @ 0
      1-6 @ 80
      7-8,12 @ 30
    cue 2.5 fade 1/4.5
      20 @ 100
      1-8,12 @ 0
    cue 3
      20 @ 0

    """
}

test "changes become scenes" {
  expect convert(no_blackout_show, touring, house) == """
    cue 1 fade 3 "Dawn"
      1-4 @ 80
      5-8,12 @ 30
    cue 2.5 fade 1/4.5
      20 @ 100
      1-2,4 @ 80
      5-8,12 @ 30
    cue 3
      20 @ 100
      1-2,4 @ 80
      5-8,12 @ 30

    """
}

test "an excerpt carries the levels of the cues before it" {
  expect convert(no_blackout_show, touring, touring, Excerpt { first: 2.5, last: 2.5 }) == """
    cue 2.5 fade 1/4.5
      1-24 @ 0
      20 @ 100
      1-2,4 @ 80
      5-8,12 @ 30

    """
}

test "a deliberate zero is told from an unmentioned channel" {
  scenes = read_scenes("cue 1\n1-2 @ 50\ncue 2\n1 @ 0", touring)
  expect scenes[1].heading.number == 2
  expect scenes[1].stated == [set(1, 1, 0)]
  expect scenes[1].lit == [set(2, 2, 50)]
}

test "scenes are read by the desk's overlap rule" {
  highest = read_scenes(no_blackout_show, Desk { ..each(house, touring), overlap: :highest })[0]
  expect highest.stated[0] == set(1, 6, 80)
  expect highest.lit == highest.stated

  latest = read_scenes(no_blackout_show, Desk { ..each(house, touring), overlap: :latest })[0]
  expect latest.stated[0] == set(1, 4, 80)
  expect latest.lit == latest.stated
}

test "a file with no cues converts to none" { expect convert("# To come\n", house, touring) == "" }

test "a label ends at its second quote, and a comment after it may hold anything" {
  expect convert(`cue 1 "Spot 6" #2 up"`, touring, house) == "cue 1 \"Spot 6\"\n"
  expect convert(`cue 1 "Dawn" # the 6" spot`, touring, house) == "cue 1 \"Dawn\"\n"
}

test "each refusal says what's wrong" {
  expect convert_refusal("cue 1\n  25 @ 50", touring, house)
    == "line 2, column 3: the source desk has no such channel"
  expect convert_refusal(no_blackout_show, touring, house, Excerpt { first: 2 })
    == "the show has no cue 2"
  expect convert_refusal(no_blackout_show, touring, house, Excerpt { last: 3.25 })
    == "the show has no cue 3.25"
  expect convert_refusal(no_blackout_show, touring, house, Excerpt { first: 3, last: 2.5 })
    == "the excerpt's last cue comes before its first"
  expect convert_refusal(no_blackout_show, touring, Desk { ..house, channels: 12 })
    == "cue 2.5 lights channel 20, which the target desk lacks"
}

test "a smaller desk takes an excerpt that fits it" {
  small = Desk { ..house, channels: 12 }
  expect convert_refusal(no_blackout_show, touring, small, Excerpt { last: 1 }) == "accepted"
}

test parse_cue_number {
  "12.50" => 12.5
  "0"     => 0
  ""      => none
  "."     => none
  "1.2.3" => none
  "+1"    => none
}
