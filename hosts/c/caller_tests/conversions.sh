# Converting with no patch. ../test_caller.sh runs these, and has their helpers.

test_whole_show() {
  converts_the_tour $desks
}

test_readme_first_example() {
  converts_four_ways $desks touring house $tour 2.5 3 <<END
cue 2.5 fade 1/4.5
  20 @ 100
  1-2,4 @ 80
  5-8,12 @ 30
cue 3 "Blackout"
END
}

test_empty_show() {
  converts_four_ways $desks house touring /dev/null </dev/null
}

test_opening_zeros_come_first_under_either_rule() {
  converts_four_ways $desks house touring $tour 2.5 <<END
cue 2.5 fade 1/4.5
  1-24 @ 0
  20 @ 100
cue 3 "Blackout"
  20 @ 0
END

  converts_four_ways $desks house studio $tour 1 1 <<END
cue 1 fade 3 "Dawn"
  1-12 @ 0
  1-6 @ 80
  7-8,12 @ 30
END
}

test_excerpt_takes_a_number_as_a_file_has_it() {
  printf 'cue 0 fade 0 ""\n007 @ 050\ncue 0.50 fade 0/2.50\n' >"$work/show"
  printf 'cue 0.5 fade 0/2.5\n  7 @ 50\n' | converts_four_ways $desks touring house "$work/show" 00.500
}

test_bad_excerpts() {
  refuses 1 "$tour: the show has no cue 2" $desks touring house $tour 2
  refuses 1 "$tour: the show has no cue 9" $desks touring house $tour 9 2
  refuses 1 "$tour: the show has no cue 2" $desks touring house $tour 3 2
  refuses 1 "$tour: the excerpt's last cue comes before its first" $desks touring house $tour 3 2.5
}

test_channels_that_a_desk_lacks() {
  refuses 1 "$tour: cue 2.5 lights channel 20, which the target desk lacks" $desks touring studio $tour
  refuses 1 "$tour: line 10, column 3: the source desk has no such channel" $desks studio house $tour
}

test_show_that_cannot_be_opened() {
  refuses 1 "$work/none: No such file or directory" $desks touring house "$work/none"
  refuses 1 "demo: Is a directory" $desks touring house demo
}

# In a file of several megabytes, each cue moves the light on to the next lamp.
test_long_show() {
  printf 'big changes latest 4294967295\nlarge scenes highest 70000\nsmall scenes highest 24\n' >"$work/desks"
  awk 'BEGIN { for (n = 1; n <= 70000; n++) printf "cue %d\n1-70000 @ out\n%d @ full\n", n, n }' >"$work/show"
  awk 'BEGIN { for (n = 1; n <= 70000; n++) printf "cue %d\n  %d @ 100\n", n, n }' |
    converts_four_ways "$work/desks" big large "$work/show"

  # Each of its cues lights another channel that a small desk lacks.
  echo 25-70000 | prints --unplaced "$work/desks" big small "$work/show"
}

# A full disk mustn't pass for a finished file.
test_full_disk() {
  if [ -w /dev/full ]; then
    status=0
    "$program" $desks touring house $tour >/dev/full 2>/dev/null || status=$?
    [ $status = 1 ]
  fi
}
