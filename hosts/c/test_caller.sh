#!/bin/sh
# Tests the cue-transfer program whose path is given. It runs in the package's folder.
set -eu
program=$1
work=$(mktemp -d)
trap 'rm -r "$work"' EXIT

# Expects the conversion to print what's on standard input. It has to do the same when either file
# is a pipe, which can be read only once, has no size, and arrives in pieces, and with an
# empty patch.
prints() {
  profiles=$1 source=$2 target=$3 show=$4
  shift 4
  cat >"$work/wanted"
  "$program" "$profiles" "$source" "$target" "$show" "$@" >"$work/out"
  diff "$work/wanted" "$work/out"
  cat "$profiles" | "$program" /dev/stdin "$source" "$target" "$show" "$@" >"$work/out"
  diff "$work/wanted" "$work/out"
  cat "$show" | "$program" "$profiles" "$source" "$target" /dev/stdin "$@" >"$work/out"
  diff "$work/wanted" "$work/out"
  "$program" --patch /dev/null "$profiles" "$source" "$target" "$show" "$@" >"$work/out"
  diff "$work/wanted" "$work/out"
}

# Expects the program to print what's on standard input, whatever its arguments are.
answers() {
  "$program" "$@" >"$work/out" </dev/null
  diff - "$work/out"
}

# Expects an exit status and a message, and no cues.
refuses() {
  wanted=$1 message=$2
  shift 2
  status=0
  timeout 20 "$program" "$@" >"$work/out" 2>"$work/error" || status=$?
  echo "$wanted $message" >"$work/wanted"
  echo "$status $(cat "$work/error")" | diff "$work/wanted" -
  diff /dev/null "$work/out"
}

desks=demo/desks.txt
tour=demo/tour.cues

prints $desks touring house $tour <<END
cue 1 fade 3 "Dawn"
  1-4 @ 80
  5-8,12 @ 30
cue 2.5 fade 1/4.5
  20 @ 100
  1-2,4 @ 80
  5-8,12 @ 30
cue 3 "Blackout"
END

# The opening zeros come first, whether the latest or the highest level wins.
prints $desks house touring $tour 2.5 <<END
cue 2.5 fade 1/4.5
  1-24 @ 0
  20 @ 100
cue 3 "Blackout"
  20 @ 0
END

prints $desks house studio $tour 1 1 <<END
cue 1 fade 3 "Dawn"
  1-12 @ 0
  1-6 @ 80
  7-8,12 @ 30
END

prints $desks house touring /dev/null </dev/null

# A profile may have tabs, a comment or CR LF, and a name that begins like another.
printf 'big\tchanges latest 4294967295\r\nbig2 scenes highest 70000 # Spare\n' >"$work/desks"
printf 'cue 1\n70000 @ 50\n' >"$work/show"
prints "$work/desks" big2 big "$work/show" <<END
cue 1
  1-4294967295 @ 0
  70000 @ 50
END

echo "big3 changes highest 4294967295" >>"$work/desks"
prints "$work/desks" big2 big3 "$work/show" <<END
cue 1
  1-4294967295 @ 0
  70000 @ 50
END

# Profiles may come from a pipe, which can be read only once.
"$program" $desks touring house $tour >"$work/converted"
cat $desks | "$program" /dev/stdin touring house $tour | diff "$work/converted" -

# In a file of several megabytes, each cue moves the light on to the next lamp.
awk 'BEGIN { for (n = 1; n <= 70000; n++) printf "cue %d\n1-70000 @ out\n%d @ full\n", n, n }' >"$work/show"
awk 'BEGIN { for (n = 1; n <= 70000; n++) printf "cue %d\n  %d @ 100\n", n, n }' |
  prints "$work/desks" big big2 "$work/show"

# Each of its cues lights another channel that a small desk lacks.
echo "small scenes highest 24" >>"$work/desks"
echo 25-70000 | answers --unplaced "$work/desks" big small "$work/show"

usage="usage: cue-transfer [--patch FILE] [--unplaced] PROFILES SOURCE TARGET FILE [FIRST_CUE [LAST_CUE]]"
refuses 2 "$usage" $desks
refuses 2 "$usage" $desks touring house $tour 1 2.5 3
refuses 2 "two isn't a cue number" $desks touring house $tour two
refuses 1 "$tour: the show has no cue 2" $desks touring house $tour 2
refuses 1 "$tour: cue 2.5 lights channel 20, which the target desk lacks" $desks touring studio $tour
refuses 1 "$tour: line 10, column 3: the source desk has no such channel" $desks studio house $tour
refuses 1 "$desks: no desk is named opera" $desks touring opera $tour
refuses 1 "$work/none: No such file or directory" $desks touring house "$work/none"
refuses 1 "demo: Is a directory" $desks touring house demo

for profile in "scenes highest" "scenes highest 0" "scenes highest 4294967296" "scenes highest 24x" \
  "scenes lowest 24" "cues highest 24" "scenes highest 24 48"; do
  echo "a $profile" >"$work/desks"
  refuses 1 "$work/desks: line 1: expected NAME scenes|changes highest|latest CHANNELS" "$work/desks" a a $tour
done

printf 'a scenes highest 24\na changes highest 24\n' >"$work/desks"
refuses 1 "$work/desks: line 2: a already has a profile" "$work/desks" a a $tour

# Some editors begin a file with a byte order mark, which mustn't hide the first profile.
printf '\357\273\277a scenes highest 24\r\na changes highest 24\r\n' >"$work/desks"
refuses 1 "$work/desks: line 2: a already has a profile" "$work/desks" a a $tour

# However the profiles are saved, every line counts: the first, the last, and one after a comment.
for mark in '' '\357\273\277'; do
  for end in '\n' '\r\n' '\r'; do
    for ending in '' "$end"; do
      lines="${mark}touring changes latest 24 # Hired$end${end}house scenes highest 24"
      printf "$lines$ending" >"$work/desks"
      prints "$work/desks" touring house $tour <"$work/converted"

      for name in touring house; do
        printf "$lines$end$name scenes latest 24$ending" >"$work/desks"
        refuses 1 "$work/desks: line 4: $name already has a profile" "$work/desks" touring house $tour
      done
    done
  done
done

# Profiles that are damaged or in UTF-16 have zero bytes. One is refused wherever it is.
for at in $(seq 0 "$(wc -c <$desks)"); do
  { dd if=$desks bs=1 count="$at"; printf '\0'; dd if=$desks bs=1 skip="$at"; } >"$work/desks" 2>/dev/null
  refuses 1 "$work/desks: expected plain text, with no zero bytes" "$work/desks" touring house $tour
done

# A profile is taken as it reads. Without the last two bytes, the arena has 60 channels.
dd if=$desks of="$work/desks" bs=1 count=$(($(wc -c <$desks) - 2)) 2>/dev/null
printf 'cue 3 "Blackout"\n  1-60 @ 0\n' | prints "$work/desks" touring arena $tour 3

# README.md's repatch, from start to end.
wide=demo/wide.cues
patch=demo/house.patch
refuses 1 "$wide: cue 1 lights channel 501, which the target desk lacks" $desks arena house $wide
echo 501-504,600 | answers --unplaced $desks arena house $wide
answers --unplaced --patch $patch $desks arena house $wide </dev/null
answers --patch $patch $desks arena house $wide <<END
cue 1 fade 3 "Dawn"
  1-4 @ 80
  11-14 @ 30
cue 2
  20,22 @ 100
  1,3-4 @ 80
  11-14 @ 30
cue 3
  1,3-4 @ 80
END

# The options go with an excerpt, and in either order. A patch may be a pipe.
answers --patch $patch $desks arena touring $wide 2 <<END
cue 2
  1-24 @ 0
  20,22 @ 100
  1,3-4 @ 80
  11-14 @ 30
cue 3
  11-14,20,22 @ 0
END
answers --unplaced $desks arena house $wide 3 </dev/null
printf 'cue 3\n  1,3-4 @ 80\n' | answers --patch $patch $desks arena house $wide 3 3
echo '501-504 > 4-7' >"$work/patch"
echo 4,600 | answers --patch "$work/patch" --unplaced $desks arena house $wide
echo 4 | answers --unplaced --patch "$work/patch" $desks arena house $wide 1 1
[ "$(cat "$work/patch" | "$program" --patch /dev/stdin --unplaced $desks arena house $wide)" = 4,600 ]

refuses 1 "$wide: cue 1 lights channel 4, which has no place, since the patch gives its number to another channel" \
  --patch "$work/patch" $desks arena house $wide
printf '1-4 > 9\n501-504, 600 > cut\n' >"$work/patch"
refuses 1 "$wide: cue 2 gives target channel 9 two levels" --patch "$work/patch" $desks arena house $wide

printf '1 > 2\n3 > 25\n' >"$work/patch"
for option in "" --unplaced; do
  # A bad patch is refused first, even if the show is bad or missing.
  for show in $wide $desks "$work/none"; do
    refuses 1 "$work/patch: patch line 2, column 5: the target desk has no such channel" \
      $option --patch "$work/patch" $desks arena house "$show"
  done
  refuses 1 "$work/none: No such file or directory" $option --patch "$work/none" $desks arena house $wide
  refuses 1 "$desks: line 2, column 1: levels have to come after a cue line" $option --patch $patch $desks arena house $desks
  refuses 1 "$wide: the show has no cue 4" $option --patch $patch $desks arena house $wide 4
done

for options in --help -- --patch=$patch "--unplaced --unplaced" "--patch $patch --unplaced --patch $patch"; do
  refuses 2 "$usage" $options $desks arena house $wide
done
refuses 2 "$usage" --patch
refuses 2 "$usage" --patch $desks arena house $wide
refuses 2 "--unplaced isn't a cue number" $desks arena house $wide --unplaced

# One pipe can't be two files, since the second would be empty.
twice="one pipe can't be read twice"
cat $patch | refuses 2 "$twice: /dev/stdin is the patch, and /dev/stdin is the show" \
  --unplaced --patch /dev/stdin $desks arena house /dev/stdin
cat $desks | refuses 2 "$twice: /dev/stdin is the profiles, and /dev/stdin is the patch" \
  --patch /dev/stdin /dev/stdin touring house $tour

# Expects two names for one pipe to be refused, whichever files they're given as.
refuses_as_any_two() {
  for option in "" --unplaced; do
    refuses 2 "$twice: $1 is the patch, and $2 is the show" $option --patch "$1" $desks arena house "$2"
    for other in "" "--patch $patch"; do
      refuses 2 "$twice: $1 is the profiles, and $2 is the show" $option $other "$1" arena house "$2"
    done
    for show in $wide "$1" "$work/none"; do
      refuses 2 "$twice: $1 is the profiles, and $2 is the patch" $option --patch "$2" "$1" arena house "$show"
    done
  done
}

ln -s /dev/stdin "$work/input"
for one in /dev/stdin /dev/fd/0 /dev/fd/3 "$work/input"; do
  for two in /dev/stdin /dev/fd/0 /dev/fd/3 "$work/input"; do
    cat $desks | refuses_as_any_two "$one" "$two" 3<&0
  done
done

# Nothing writes to this pipe, so opening it would hang.
mkfifo "$work/pipe"
ln "$work/pipe" "$work/link"
ln -s pipe "$work/symlink"
for name in pipe ./pipe link symlink; do
  refuses_as_any_two "$work/pipe" "$work/$name"
done

# Each file may have a pipe of its own, with or without a name.
printf 'cue 3\n  1,3-4 @ 80\n' >"$work/last_cue"
cat $desks | { cat $patch | { cat $wide | "$program" --patch /dev/fd/4 /dev/fd/3 arena house /dev/stdin 3; } 4<&0; } 3<&0 >"$work/out"
diff "$work/last_cue" "$work/out"
mkfifo "$work/other_pipe"
timeout 20 cp $patch "$work/pipe" &
timeout 20 cp $wide "$work/other_pipe" &
answers --patch "$work/pipe" $desks arena house "$work/other_pipe" 3 <"$work/last_cue"
wait

# An ordinary file or the null device can be read twice.
echo '# To come' >"$work/blank"
for file in "$work/blank" /dev/null /dev/stdin; do
  answers --patch "$file" $desks arena house "$file" </dev/null
  answers --unplaced --patch "$file" $desks arena house "$file" </dev/null
done

# Only the profiles of the desks that are used are checked, and their names keep their case.
printf 'a scenes highest 24\nspare broken\nspare scenes latest 6\n' >"$work/desks"
echo 'cue 3 "Blackout"' | prints "$work/desks" a a $tour 3 3
refuses 1 "$work/desks: line 2: expected NAME scenes|changes highest|latest CHANNELS" "$work/desks" a spare $tour
refuses 1 "$work/desks: no desk is named A" "$work/desks" A a $tour

# An excerpt's ends are cue numbers as a file would have them, and have to be cues of the show, in order.
printf 'cue 0 fade 0 ""\n007 @ 050\ncue 0.50 fade 0/2.50\n' >"$work/show"
printf 'cue 0.5 fade 0/2.5\n  7 @ 50\n' | prints $desks touring house "$work/show" 00.500
refuses 1 "$tour: the show has no cue 9" $desks touring house $tour 9 2
refuses 1 "$tour: the show has no cue 2" $desks touring house $tour 3 2
refuses 1 "$tour: the excerpt's last cue comes before its first" $desks touring house $tour 3 2.5

# A target that's listed twice is shared, which --unplaced doesn't check.
printf 'cue 1\n1-2 @ 40\ncue 2\n2 @ 60\n' >"$work/show"
echo '1-2 > 5, 5' >"$work/patch"
refuses 1 "$work/show: cue 2 gives target channel 5 two levels" --patch "$work/patch" $desks touring house "$work/show"
answers --unplaced --patch "$work/patch" $desks touring house "$work/show" </dev/null

# A full disk mustn't pass for a finished file.
if [ -w /dev/full ]; then
  status=0
  "$program" $desks touring house $tour >/dev/full 2>/dev/null || status=$?
  [ $status = 1 ]
fi
