# Wrong arguments, and one file that's named twice. ../test_caller.sh runs these, and has their helpers.

usage="usage: cue-transfer [--patch FILE] [--unplaced] PROFILES SOURCE TARGET FILE [FIRST_CUE [LAST_CUE]]"
twice="one pipe can't be read twice"

# Expects two names for one pipe to be refused, whichever files they're given as.
refuses_as_any_two() {
  for option in "" --unplaced; do
    refuses 2 "$twice: $1 is the patch, and $2 is the show" $option --patch "$1" $desks arena house "$2"
    for other in "" "--patch $patch"; do
      refuses 2 "$twice: $1 is the profiles, and $2 is the show" $option $other "$1" arena house "$2"
    done
    for show in $wide "$1" "$work/none"; do
      refuses 2 "$twice: $1 is the profiles, and $2 is the patch" $option --patch "$2" "$1" arena house "$show"
    done
  done
}

test_wrong_arguments() {
  refuses 2 "$usage" $desks
  refuses 2 "$usage" $desks touring house $tour 1 2.5 3
  refuses 2 "two isn't a cue number" $desks touring house $tour two
}

test_wrong_options() {
  for options in --help -- --patch=$patch "--unplaced --unplaced" "--patch $patch --unplaced --patch $patch"; do
    refuses 2 "$usage" $options $desks arena house $wide
  done
  refuses 2 "$usage" --patch
  refuses 2 "$usage" --patch $desks arena house $wide
  refuses 2 "--unplaced isn't a cue number" $desks arena house $wide --unplaced
}

# One pipe can't be two files, since the second would be empty.
test_one_pipe_for_two_files() {
  cat $patch | refuses 2 "$twice: /dev/stdin is the patch, and /dev/stdin is the show" \
    --unplaced --patch /dev/stdin $desks arena house /dev/stdin
  cat $desks | refuses 2 "$twice: /dev/stdin is the profiles, and /dev/stdin is the patch" \
    --patch /dev/stdin /dev/stdin touring house $tour
}

test_one_pipe_under_two_names() {
  ln -s /dev/stdin "$work/input"
  for one in /dev/stdin /dev/fd/0 /dev/fd/3 "$work/input"; do
    for two in /dev/stdin /dev/fd/0 /dev/fd/3 "$work/input"; do
      cat $desks | refuses_as_any_two "$one" "$two" 3<&0
    done
  done
}

# Nothing writes to this pipe, so opening it would hang.
test_named_pipe_is_refused_unopened() {
  mkfifo "$work/pipe"
  ln "$work/pipe" "$work/link"
  ln -s pipe "$work/symlink"
  for name in pipe ./pipe link symlink; do
    refuses_as_any_two "$work/pipe" "$work/$name"
  done
}

# The pipes may have names or not.
test_each_file_may_have_its_own_pipe() {
  printf 'cue 3\n  1,3-4 @ 80\n' >"$work/last_cue"
  cat $desks | { cat $patch | { cat $wide | "$program" --patch /dev/fd/4 /dev/fd/3 arena house /dev/stdin 3; } 4<&0; } 3<&0 >"$work/out"
  diff "$work/last_cue" "$work/out"

  mkfifo "$work/pipe" "$work/other_pipe"
  timeout 20 cp $patch "$work/pipe" &
  timeout 20 cp $wide "$work/other_pipe" &
  prints --patch "$work/pipe" $desks arena house "$work/other_pipe" 3 <"$work/last_cue"
  wait
}

test_ordinary_file_or_null_device_can_be_read_twice() {
  echo '# To come' >"$work/blank"
  for file in "$work/blank" /dev/null /dev/stdin; do
    prints --patch "$file" $desks arena house "$file" </dev/null
    prints --unplaced --patch "$file" $desks arena house "$file" </dev/null
  done
}
