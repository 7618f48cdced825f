# Repatching, and listing the unplaced channels. ../test_caller.sh runs these, and has their helpers.

test_readme_repatch_from_start_to_end() {
  refuses 1 "$wide: cue 1 lights channel 501, which the target desk lacks" $desks arena house $wide
  echo 501-504,600 | prints --unplaced $desks arena house $wide
  prints --unplaced --patch $patch $desks arena house $wide </dev/null
  prints --patch $patch $desks arena house $wide <<END
cue 1 fade 3 "Dawn"
  1-4 @ 80
  11-14 @ 30
cue 2
  20,22 @ 100
  1,3-4 @ 80
  11-14 @ 30
cue 3
  1,3-4 @ 80
END
}

test_options_go_with_an_excerpt() {
  prints --patch $patch $desks arena touring $wide 2 <<END
cue 2
  1-24 @ 0
  20,22 @ 100
  1,3-4 @ 80
  11-14 @ 30
cue 3
  11-14,20,22 @ 0
END
  prints --unplaced $desks arena house $wide 3 </dev/null
  printf 'cue 3\n  1,3-4 @ 80\n' | prints --patch $patch $desks arena house $wide 3 3
}

# The options go in either order, and a patch may be a pipe.
test_displaced_channel() {
  echo '501-504 > 4-7' >"$work/patch"
  echo 4,600 | prints --patch "$work/patch" --unplaced $desks arena house $wide
  echo 4 | prints --unplaced --patch "$work/patch" $desks arena house $wide 1 1
  [ "$(cat "$work/patch" | "$program" --patch /dev/stdin --unplaced $desks arena house $wide)" = 4,600 ]
  refuses 1 "$wide: cue 1 lights channel 4, which has no place, since the patch gives its number to another channel" \
    --patch "$work/patch" $desks arena house $wide
}

test_two_levels_on_one_target() {
  printf '1-4 > 9\n501-504, 600 > cut\n' >"$work/patch"
  refuses 1 "$wide: cue 2 gives target channel 9 two levels" --patch "$work/patch" $desks arena house $wide
}

# A target that's listed twice is shared, which --unplaced doesn't check.
test_target_that_is_listed_twice() {
  printf 'cue 1\n1-2 @ 40\ncue 2\n2 @ 60\n' >"$work/show"
  echo '1-2 > 5, 5' >"$work/patch"
  refuses 1 "$work/show: cue 2 gives target channel 5 two levels" --patch "$work/patch" $desks touring house "$work/show"
  prints --unplaced --patch "$work/patch" $desks touring house "$work/show" </dev/null
}

test_bad_patch_is_refused_even_if_the_show_is_bad_or_missing() {
  printf '1 > 2\n3 > 25\n' >"$work/patch"
  for option in "" --unplaced; do
    for show in $wide $desks "$work/none"; do
      refuses 1 "$work/patch: patch line 2, column 5: the target desk has no such channel" \
        $option --patch "$work/patch" $desks arena house "$show"
    done
  done
}

test_missing_patch_bad_show_or_bad_excerpt() {
  for option in "" --unplaced; do
    refuses 1 "$work/none: No such file or directory" $option --patch "$work/none" $desks arena house $wide
    refuses 1 "$desks: line 2, column 1: levels have to come after a cue line" $option --patch $patch $desks arena house $desks
    refuses 1 "$wide: the show has no cue 4" $option --patch $patch $desks arena house $wide 4
  done
}
