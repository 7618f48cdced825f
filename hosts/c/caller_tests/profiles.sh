# Reading the desks' profiles. ../test_caller.sh runs these, and has their helpers.

bad_profile="expected NAME scenes|changes highest|latest CHANNELS"

# A profile may have tabs, a comment or CR LF, and a name that begins like another.
test_profiles_of_large_desks() {
  printf 'big\tchanges latest 4294967295\r\nbig2 scenes highest 70000 # Spare\n' >"$work/desks"
  echo "big3 changes highest 4294967295" >>"$work/desks"
  printf 'cue 1\n70000 @ 50\n' >"$work/show"
  for name in big big3; do
    printf 'cue 1\n  1-4294967295 @ 0\n  70000 @ 50\n' | converts_four_ways "$work/desks" big2 $name "$work/show"
  done
}

test_unknown_desk() {
  refuses 1 "$desks: no desk is named opera" $desks touring opera $tour
}

test_bad_profiles() {
  for profile in "scenes highest" "scenes highest 0" "scenes highest 4294967296" "scenes highest 24x" \
    "scenes lowest 24" "cues highest 24" "scenes highest 24 48"; do
    echo "a $profile" >"$work/desks"
    refuses 1 "$work/desks: line 1: $bad_profile" "$work/desks" a a $tour
  done
}

test_only_used_profiles_are_checked_and_names_keep_their_case() {
  printf 'a scenes highest 24\nspare broken\nspare scenes latest 6\n' >"$work/desks"
  echo 'cue 3 "Blackout"' | converts_four_ways "$work/desks" a a $tour 3 3
  refuses 1 "$work/desks: line 2: $bad_profile" "$work/desks" a spare $tour
  refuses 1 "$work/desks: no desk is named A" "$work/desks" A a $tour
}

test_two_profiles_for_one_desk() {
  printf 'a scenes highest 24\na changes highest 24\n' >"$work/desks"
  refuses 1 "$work/desks: line 2: a already has a profile" "$work/desks" a a $tour

  # Some editors begin a file with a byte order mark, which mustn't hide the first profile.
  printf '\357\273\277a scenes highest 24\r\na changes highest 24\r\n' >"$work/desks"
  refuses 1 "$work/desks: line 2: a already has a profile" "$work/desks" a a $tour
}

# However the profiles are saved, every line counts: the first, the last, and one after a comment.
test_every_line_counts() {
  for mark in '' '\357\273\277'; do
    for end in '\n' '\r\n' '\r'; do
      for ending in '' "$end"; do
        lines="${mark}touring changes latest 24 # Hired$end${end}house scenes highest 24"
        printf "$lines$ending" >"$work/desks"
        converts_the_tour "$work/desks"

        for name in touring house; do
          printf "$lines$end$name scenes latest 24$ending" >"$work/desks"
          refuses 1 "$work/desks: line 4: $name already has a profile" "$work/desks" touring house $tour
        done
      done
    done
  done
}

# Profiles that are damaged or in UTF-16 have zero bytes. One is refused wherever it is.
test_zero_bytes() {
  for at in $(seq 0 "$(wc -c <$desks)"); do
    { dd if=$desks bs=1 count="$at"; printf '\0'; dd if=$desks bs=1 skip="$at"; } >"$work/desks" 2>/dev/null
    refuses 1 "$work/desks: expected plain text, with no zero bytes" "$work/desks" touring house $tour
  done
}

# A profile is taken as it reads. Without the last two bytes, the arena has 60 channels.
test_profile_that_is_cut_short() {
  dd if=$desks of="$work/desks" bs=1 count=$(($(wc -c <$desks) - 2)) 2>/dev/null
  printf 'cue 3 "Blackout"\n  1-60 @ 0\n' | converts_four_ways "$work/desks" touring arena $tour 3
}
