# Lighting Cue Transfer

This program rewrites a show's lighting cues so that they look the same on another desk. On a desk
that stores **scenes**, a lamp that a cue doesn't mention goes dark. On one that stores **changes**, it
keeps its level. So one file can play differently on the two, and after conversion every channel has
the same level in every cue. A **patch** can also move the levels to the other desk's channel numbers.

The work is done by a library, which is written in Stet and called from C. It comes with a small C
program, `cue-transfer`.

## Converting a show

Build the library and the program from the top of this folder:

    stet release cues.stet --lib c -o out
    cc -O2 -iquote out hosts/c/cue_transfer.c out/cues_rt.c out/cues_try.c out/libcues.a -pthread -o out/cue-transfer

This converts cues 2.5 to 3 of the demo's show, from the `touring` desk to the `house` desk:

    $ out/cue-transfer demo/desks.txt touring house demo/tour.cues 2.5 3
    cue 2.5 fade 1/4.5
      20 @ 100
      1-2,4 @ 80
      5-8,12 @ 30
    cue 3 "Blackout"

The program's arguments are:

    cue-transfer [--patch FILE] [--unplaced] PROFILES SOURCE TARGET FILE [FIRST_CUE [LAST_CUE]]

- `PROFILES` is a file that describes the desks, and `SOURCE` and `TARGET` name two of them.
- `FILE` is the cue file, as the source desk has it. The converted cues go to standard output.
- `FIRST_CUE` and `LAST_CUE` choose an **excerpt**, and have to be cues of the show. Leave out the last
  to go on to the end, or both for the whole show.
- `--patch` and `--unplaced` are described under "Repatching a show".

Any file may be a pipe, begin with a UTF-8 byte order mark, and end its lines with LF, CR LF or CR.
The program exits with 1 if it refuses a file, and with 2 if its arguments are wrong. They're wrong if
two of the files are the same pipe, even under different names, since one pipe can't be read twice.

## Desk profiles

Each desk has one line, of the form `NAME scenes|changes highest|latest CHANNELS`. This is
demo/desks.txt:

    # name   stores   overlap  channels
    touring  changes  latest   24
    house    scenes   highest  24
    studio   changes  highest  12
    arena    changes  latest   600

The third word is the desk's **overlap rule**. If one cue gives a channel several levels, it says
whether the highest or the latest wins. A desk's channels are numbered from 1, and it may have up to
4,294,967,295. A `#` begins a comment. Case matters in a profile, and only the profiles of the two
desks that are used are checked.

## Cue files

A cue file defines groups and lists cues, each with its lines of levels:

    # A comment runs to the end of its line.
    group front = 1-6
    group side = 5-8, 12

    cue 2.5 fade 1/4.5 "Dawn"
      front, 20 @ 80
      side @ full
      3 @ out

- A **cue** has a number, then an optional fade, and then an optional label in quotes. Numbers have
  to rise. A fade is in seconds: one time, or up/down. Both take up to three decimal places.
- A **level** is a whole percent, `full` or `out`. It goes to a list of channels, ranges and groups.
- A **group** lists channels and ranges. It's defined once, before it's used. Its name begins with a
  letter, and may go on with letters, digits, `_` and `.`. Every byte outside ASCII counts as a letter.
- If a cue gives a channel several levels, the source desk's overlap rule decides.
- Keywords and names ignore the case of A to Z. Labels are UTF-8.

A written cue has one line for each level, brightest first, with channels joined into ranges. Groups
are written as their channels, and comments are left out. For a desk that stores changes, the first
cue sets every channel of that desk, dark ones too, so that nothing is left of what was on stage.
Unless it lights them all, its first line is one range of zeros over the whole desk, and the lit lines
follow. Later cues list just what changes, with what goes out last:

    $ out/cue-transfer demo/desks.txt touring touring demo/tour.cues 2.5
    cue 2.5 fade 1/4.5
      1-24 @ 0
      20 @ 100
      1-2,4 @ 80
      5-8,12 @ 30
    cue 3 "Blackout"
      1-2,4-8,12,20 @ 0

What's written doesn't depend on the target desk's overlap rule, and plays the same under either.

## Repatching a show

demo/wide.cues was made on the `arena` desk, which has 600 channels. The `house` desk has 24, and
refuses it. Ask which lit channels have no place there:

    $ out/cue-transfer --unplaced demo/desks.txt arena house demo/wide.cues
    501-504,600

Write a patch that gives each of them a place, or cuts it. This is demo/house.patch:

    501-504 > 11-14
    600 > 20, 22

Ask again with the patch, and nothing is printed. Then convert:

    $ out/cue-transfer --patch demo/house.patch --unplaced demo/desks.txt arena house demo/wide.cues
    $ out/cue-transfer --patch demo/house.patch demo/desks.txt arena house demo/wide.cues
    cue 1 fade 3 "Dawn"
      1-4 @ 80
      11-14 @ 30
    cue 2
      20,22 @ 100
      1,3-4 @ 80
      11-14 @ 30
    cue 3
      1,3-4 @ 80

The options come before the other arguments, in either order, and work with an excerpt too.

Each line of a patch has source channels, `>`, and then target channels or `cut`. Each side lists
channels and ranges, but no groups. Blanks, comments, case and line ends are as in a cue file.

    501-504 > 11-14   # Sides of equal count pair off, in the order written.
    600 > 20, 22      # One source goes to every target.
    1-4 > 9           # Every source goes to one target, which they share.
    7 > cut           # This is left out on purpose, lit or not.

- All lines act at once, so two channels can swap. Overlaps are settled first, on the source's numbers.
- A source channel that the patch doesn't name keeps its number. It has **no place** if the target desk
  lacks that number, or the patch lists it as a target. A target that nothing goes to is dark.
- A conversion is refused if a cue that's asked for lights a channel with no place, or if channels that
  share a target differ in it, with dark counted as 0. The message names the earliest such cue, and its
  lowest channel with no place, or else its lowest target with two levels. `--unplaced` doesn't check
  sharing.
- A patch is refused, before the show is read, for a line that can't be read, any other pair of counts,
  a downward range, a channel beyond its own desk, or a source channel that's named twice. The message
  gives the first bad line and its column.

## Limits

- A cue file or a patch that's cut short isn't noticed. `1-24 @ 100` that has lost its last byte is
  read as 10.
- A profile is taken as it reads, so one that's cut short isn't noticed either. If demo/desks.txt loses
  its last two bytes, `arena` has 60 channels, and an excerpt for it leaves 61-600 as they were.
- A label ends at its second quote, and a comment after it may hold anything. So
  `cue 1 "Spot 6" #2 up"` is written as `cue 1 "Spot 6"`, with no warning.
- Restated levels aren't passed on. After the first cue, a desk that stores changes isn't given a level
  that changes nothing, even a deliberate zero.
- Only LF, CR LF and CR end a line. What follows a U+2028 or a form feed in a comment is still comment.
- Names are compared as bytes, ignoring the case of A to Z. So `bühne` and `BÜHNE` are two groups, and
  two Shift JIS names can be taken for one.
- With a patch, the time grows with the number of cues times the number of patch lines. With a line for
  each channel, two to a target, 800 cues on 2,048 channels take about 0.2 s, and 1,000 cues on 32,768
  take about 5 s.
- Memory grows with the result, so a 127 KB file that sets a scattered group in every cue can take 555 MB.

## Calling it from C

The build writes the library's header to out/cues.h. This program converts a show of two cues:

```c
#include <stdio.h>
#include <string.h>
#include "cues.h"

// Writes the converted cues to `out`, or else says why it can't. It keeps no memory either way.
static bool write_converted(FILE *out, cues_Bytes text, const cues_Desk *source, const cues_Desk *target,
                            const cues_Excerpt *excerpt) {
  cues_Heap heap = {0};
  cues_TextOrProblem result;
  cues_Text message;
  bool has_returned = cues_try_convert(&heap, text, source, target, excerpt, &result) == cues_RETURNED;
  bool is_ok = has_returned && result.kind == cues_TextOrProblem_ok;
  if (is_ok)
    fwrite(result.ok.data, 1, result.ok.size, out);
  else if (has_returned && cues_try_Problem_message(&heap, &result.failed, &message) == cues_RETURNED)
    fprintf(stderr, "%.*s\n", (int)message.size, message.data);
  else
    fprintf(stderr, "%s\n", cues_stopped());
  cues_free_heap(&heap);
  return is_ok;
}

int main(void) {
  const char *file = "cue 1\n1-4 @ 50\ncue 2\n2 @ 0\n";
  cues_Bytes text = {(const uint8_t *)file, strlen(file)};
  cues_Desk source = {.storage = cues_Storage_changes, .overlap = cues_Overlap_latest, .channels = 24};
  cues_Desk target = {.storage = cues_Storage_scenes, .overlap = cues_Overlap_highest, .channels = 24};
  cues_Excerpt whole_show = {0};
  return !write_converted(stdout, text, &source, &target, &whole_show);
}
```

| Function | What it returns |
|-|-|
| `cues_convert` | The converted file or excerpt. |
| `cues_repatch` | The same, with a patch's text after the file's. The patch may be empty. |
| `cues_list_unplaced` | For the same arguments, the lit channels with no place, as in `4,501-504`, with no line end. |
| `cues_check_patch` | The problem with a patch, if it has one, without a show. |
| `cues_read_scenes` | For each cue, the levels that it states, zeros included, and the channels that are then lit. |
| `cues_parse_cue_number` | A cue number for an excerpt. In C, cue numbers and seconds are in thousandths. |
| `cues_Problem_message` | Why a file was refused. |

The library keeps no state, and opens no files. Each function has a `cues_try_` form, which returns a
status, such as `cues_OUT_OF_MEMORY`, if memory or stack runs out, or if a profile is invalid, such as
one with no channels. To get the memory back and carry on, a host has to do as the example and
hosts/c/cue_transfer.c do:

1. **Give each conversion a new, zeroed `cues_Heap`, and never `NULL`.** With `NULL`, a call that runs
   out keeps all that it took, for good. With a heap it frees all that's in the heap, earlier results
   too, and that heap takes no more calls. To cap the memory, set the heap's `limit`, in bytes.
2. **Read the result only if the status is `cues_RETURNED`.** Otherwise `cues_stopped()` says why.
3. **Call `cues_free_heap` when you've finished with the result,** whatever the status was. That frees
   the result too, so copy what you want to keep, and don't pass it to a `cues_drop_` function.

The plain forms in the table abort the process where those would return a status. They have no heap, so
free their results with `cues_drop_Text` or `cues_drop_SceneList`.

Stet asks that a calling thread have just over 1 MB of stack. In practice 128 KB is enough for a very
large cue, and 64 KB isn't.

## What's proved, and what's only tested

A conversion reads the files, works out the new cues, and writes them as text. **The middle step is
proved. Reading and writing are mostly only tested.** So the rules that are proved take the cues and
the patch as they were read, and describe the result just before it becomes text.

These are proved for every file, patch, pair of desks and excerpt, as long as the call finishes:

- **Cues.** The result has just the cues asked for, in order, with their numbers, fades and labels.
- **Levels.** In every cue, each source channel's level is on every target that it goes to, and no
  other target is lit. That holds whatever was on stage, and whichever overlap rule the result is
  played by. Overlaps are settled by the source's rule, and only a cut leaves out a lit channel.
  In `cues_convert`, every channel keeps its number.
- **Lines.** A desk that stores changes gets its opening zeros as one range that comes first, unless
  the cue lights every channel. After that it gets exactly the channels that change. Apart from that
  range, no cue names a channel twice.
- **Refusals.** Files that can be read are refused exactly when the excerpt is bad, or a cue asked for
  lights a channel with no place or gives a target two levels. The `Problem` is true of the files,
  and `cues_repatch` names the earliest cue and the lowest channel, as described above.
- **Unplaced channels.** The list has exactly the channels with no place that the cues asked for
  light. Once they're cut, none is left. Files that can be read are refused only for a bad excerpt.
- **Scenes.** `cues_read_scenes` gives the levels that each cue states and lights, by the desk's own
  rules. A channel is unmentioned only if the cue gives it no level, not even zero.
- **Parts of reading.** Every `cue` line that's read becomes a cue, their numbers rise, and none names
  a channel that the source lacks. A group has just the channels that are read for it, and a level
  goes to just the ranges and groups that are read on its line. The step that matches a patch line's
  two sides pairs them off in order, splits or shares, and finds no match for any other counts.
- **Parts of writing.** The format can hold every heading that's written. Ordering a cue's lines
  leaves the opening zeros first, and changes no level under either overlap rule.
- **Safety.** No file makes the library's own code index out of range or overflow.

These are only tested:

- **Reading a show.** Good lines are accepted and bad ones refused, each word is read as it's written,
  groups are kept from line to line, and each line goes under its cue.
- **Reading a patch.** Each line and cut takes effect, and the first bad line is reported, by
  `cues_check_patch` too. That includes uneven sides, and a source that's named twice.
- **Writing.** The text says what the new cues, the unplaced list or the refusal say, with channels
  joined into ranges and the brightest lines first. The target's overlap rule changes no byte of it.
- **Time and memory.** Every call finishes, naming a group doesn't copy it, and a call that runs out of
  memory gives it all back.
- **The C program.** It reads its arguments and profiles as described above. It always converts with
  `cues_repatch`, with an empty patch if it's given none.

That a profile from C is valid is checked at run time, on every call.

The tests compare the library with a lamp-by-lamp model on generated shows and patches. From C, they
convert shows of up to 70,000 cues, shuffle 32,768 channels, and run the program and the example above
out of memory at each request in turn. To check all of this, run `stet prove --thorough` and then
`stet test --thorough --scripts`.
