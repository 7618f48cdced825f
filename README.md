# Lighting Cue Transfer

A library for C that rewrites lighting cue files between two kinds of desk. On a desk that stores
**scenes**, a lamp that a cue doesn't mention goes dark. On one that stores **changes**, it keeps its
level. After conversion, every channel has the same level in every cue. A **patch** can also move the
levels to the other desk's channel numbers.

## Try it

    stet release cues.stet --lib c -o out
    cc -O2 -iquote out hosts/c/cue_transfer.c out/cues_rt.c out/cues_try.c out/libcues.a -pthread -o out/cue-transfer
    out/cue-transfer demo/desks.txt touring house demo/tour.cues 2.5 3

That converts cues 2.5 to 3 from the `touring` desk to the `house` desk, and prints:

    cue 2.5 fade 1/4.5
      20 @ 100
      1-2,4 @ 80
      5-8,12 @ 30
    cue 3 "Blackout"

Leave out the last number to go on to the end, or both for the whole show. demo/desks.txt has the
desks' profiles. Any file may be a pipe, begin with a UTF-8 byte order mark, and end its lines with
LF, CR LF or CR. The program exits with 1 if it refuses a file, and 2 if its arguments are wrong.
They're wrong if two of the files are the same pipe, even under different names, since one pipe can't
be read twice.

## Cue files

    # A comment runs to the end of its line.
    group front = 1-6
    group side = 5-8, 12

    cue 2.5 fade 1/4.5 "Dawn"
      front, 20 @ 80
      side @ full
      3 @ out

- A **cue** has a number, then an optional fade, and then an optional label in quotes. Numbers have
  to rise. A fade is in seconds: one time, or up/down. Both take up to three decimal places.
- A **level** is a whole percent, `full` or `out`. It goes to a list of channels, ranges and groups.
- A **group** lists channels and ranges. It's defined once, before it's used. Its name begins with a
  letter, and may go on with letters, digits, `_` and `.`. Every byte outside ASCII counts as a letter.
- If a cue gives a channel several levels, the source desk's profile says whether the `highest` or
  the `latest` wins.
- Keywords and names ignore the case of A to Z. Lines may end with LF, CR LF or CR. Labels are UTF-8.

A written cue has one line for each level, brightest first, with channels joined into ranges. Groups
are written as their channels, and comments are left out. For a desk that stores changes, the first
cue sets every channel of that desk, dark ones too, so that nothing is left of what was on stage.
Unless it lights them all, its first line is one range of zeros over the whole desk, and the lit lines
follow. Later cues list just what changes, with what goes out last:

    $ out/cue-transfer demo/desks.txt touring touring demo/tour.cues 2.5
    cue 2.5 fade 1/4.5
      1-24 @ 0
      20 @ 100
      1-2,4 @ 80
      5-8,12 @ 30
    cue 3 "Blackout"
      1-2,4-8,12,20 @ 0

What's written doesn't depend on the target desk's overlap rule, and plays the same under either.

## Repatching a show

demo/wide.cues was made on the `arena` desk, which has 600 channels. The `house` desk has 24, and
refuses it. Ask which lit channels have no place there:

    $ out/cue-transfer --unplaced demo/desks.txt arena house demo/wide.cues
    501-504,600

Write a patch that gives each of them a place, or cuts it. This is demo/house.patch:

    501-504 > 11-14
    600 > 20, 22

Ask again with the patch, and nothing is printed. Then convert:

    $ out/cue-transfer --patch demo/house.patch --unplaced demo/desks.txt arena house demo/wide.cues
    $ out/cue-transfer --patch demo/house.patch demo/desks.txt arena house demo/wide.cues
    cue 1 fade 3 "Dawn"
      1-4 @ 80
      11-14 @ 30
    cue 2
      20,22 @ 100
      1,3-4 @ 80
      11-14 @ 30
    cue 3
      1,3-4 @ 80

The options come before the other arguments, in either order, and work with an excerpt too.

Each line of a patch has source channels, `>`, and then target channels or `cut`. Each side lists
channels and ranges, but no groups. Blanks, comments, case and line ends are as in a cue file.

    501-504 > 11-14   # Sides of equal count pair off, in the order written.
    600 > 20, 22      # One source goes to every target.
    1-4 > 9           # Every source goes to one target, which they share.
    7 > cut           # This is left out on purpose, lit or not.

- All lines act at once, so two channels can swap. Overlaps are settled first, on the source's numbers.
- A source channel that the patch doesn't name keeps its number. It has **no place** if the target desk
  lacks that number, or the patch lists it as a target. A target that nothing goes to is dark.
- A conversion is refused if a cue that's asked for lights a channel with no place, or if channels that
  share a target differ in it, with dark counted as 0. The message names the earliest such cue, and its
  lowest channel with no place, or else its lowest target with two levels. `--unplaced` doesn't check
  sharing.
- A patch is refused, before the show is read, for a line that can't be read, any other pair of counts,
  a downward range, a channel beyond its own desk, or a source channel that's named twice. The message
  gives the first bad line and its column.

## Limits

- A cue file or a patch that's cut short isn't noticed. `1-24 @ 100` that has lost its last byte is
  read as 10.
- A profile is taken as it reads, so one that's cut short isn't noticed either. If demo/desks.txt loses
  its last two bytes, `arena` has 60 channels, and an excerpt for it leaves 61-600 as they were.
- A label ends at its second quote, and a comment after it may hold anything. So
  `cue 1 "Spot 6" #2 up"` is written as `cue 1 "Spot 6"`, with no warning.
- Restated levels aren't passed on. After the first cue, a desk that stores changes isn't given a level
  that changes nothing, even a deliberate zero.
- Only LF, CR LF and CR end a line. What follows a U+2028 or a form feed in a comment is still comment.
- Names are compared as bytes, ignoring the case of A to Z. So `bühne` and `BÜHNE` are two groups, and
  two Shift JIS names can be taken for one.

## Calling it from C

```c
#include <stdio.h>
#include <string.h>
#include "cues.h"

// Writes the converted cues to `out`, or else says why it can't. It keeps no memory either way.
static bool write_converted(FILE *out, cues_Bytes text, const cues_Desk *source, const cues_Desk *target,
                            const cues_Excerpt *excerpt) {
  cues_Heap heap = {0};
  cues_TextOrProblem result;
  cues_Text message;
  bool has_returned = cues_try_convert(&heap, text, source, target, excerpt, &result) == cues_RETURNED;
  bool is_ok = has_returned && result.kind == cues_TextOrProblem_ok;
  if (is_ok)
    fwrite(result.ok.data, 1, result.ok.size, out);
  else if (has_returned && cues_try_Problem_message(&heap, &result.failed, &message) == cues_RETURNED)
    fprintf(stderr, "%.*s\n", (int)message.size, message.data);
  else
    fprintf(stderr, "%s\n", cues_stopped());
  cues_free_heap(&heap);
  return is_ok;
}

int main(void) {
  const char *file = "cue 1\n1-4 @ 50\ncue 2\n2 @ 0\n";
  cues_Bytes text = {(const uint8_t *)file, strlen(file)};
  cues_Desk source = {.storage = cues_Storage_changes, .overlap = cues_Overlap_latest, .channels = 24};
  cues_Desk target = {.storage = cues_Storage_scenes, .overlap = cues_Overlap_highest, .channels = 24};
  cues_Excerpt whole_show = {0};
  return !write_converted(stdout, text, &source, &target, &whole_show);
}
```

| Function | What it returns |
|-|-|
| `cues_convert` | The converted file or excerpt. |
| `cues_repatch` | The same, with a patch's text after the file's. The patch may be empty. |
| `cues_list_unplaced` | For the same arguments, the lit channels with no place, as in `4,501-504`, with no line end. |
| `cues_check_patch` | The problem with a patch, if it has one, without a show. |
| `cues_read_scenes` | For each cue, the levels that it states, zeros included, and the channels that are then lit. |
| `cues_parse_cue_number` | A cue number for an excerpt. In C, cue numbers and seconds are in thousandths. |
| `cues_Problem_message` | Why a file was refused. |

The library keeps no state, and opens no files. Each function has a `cues_try_` form, which returns a
status, such as `cues_OUT_OF_MEMORY`, if memory or stack runs out, or if a profile is invalid, such as
one with no channels. To get the memory back and carry on, a host has to do as the example and
hosts/c/cue_transfer.c do:

1. **Give each conversion a new, zeroed `cues_Heap`, and never `NULL`.** With `NULL`, a call that runs
   out keeps all that it took, for good. With a heap it frees all that's in the heap, earlier results
   too, and that heap takes no more calls. To cap the memory, set the heap's `limit`, in bytes.
2. **Read the result only if the status is `cues_RETURNED`.** Otherwise `cues_stopped()` says why.
3. **Call `cues_free_heap` when you've finished with the result,** whatever the status was. That frees
   the result too, so copy what you want to keep, and don't pass it to a `cues_drop_` function.

The plain forms in the table abort the process where those would return a status. They have no heap, so
free their results with `cues_drop_Text` or `cues_drop_SceneList`.

Stet asks that a calling thread have just over 1 MB of stack. In practice 128 KB is enough for a very
large cue, and 64 KB isn't.

## What's proved, and what's tested

A conversion has three steps: it reads the files, works out the new cues, and writes them as text.
**The middle step is proved. Reading and writing are mostly only tested.** So the rules below take the
cues and the patch as they were read, and describe the result just before it becomes text. They hold
for every file, patch, pair of desks and excerpt, as long as the call finishes.

`cues_convert`:

- The result has just the cues asked for, in order, with their numbers, fades and labels.
- Every channel has the same level in every cue. That holds for an excerpt too, whatever the target
  desk had on stage before it, and whichever overlap rule the result is played by.
- Overlaps are settled by the source desk's rule.
- If the target stores changes, the first cue's only zero is one range over the whole desk, and comes
  first. It's left out if the cue lights every channel.
- Apart from that range, no converted cue names a channel twice.
- After the first cue, a desk that stores changes is given exactly the channels that change.
- A file that can be read is refused exactly when an end of the excerpt isn't a cue of the show, the
  excerpt runs backward, or a cue asked for lights a channel that the target lacks. The `Problem`
  that's returned is true of the file.

`cues_repatch`:

- The rules above on which cues are written, overlaps, the opening zeros and later changes hold here
  too. What's written is in the target's numbers.
- In every cue, each source channel's level is on every target that it goes to, and no other target is
  lit. That holds for an excerpt too, whatever was on stage, and under either overlap rule.
- A lit channel is left out only where the patch cuts it.
- Files that can be read are refused exactly when the excerpt is bad, or a cue asked for lights a
  channel with no place or gives a target two levels. The `Problem` names the earliest such cue, and
  its lowest channel with no place, or else its lowest target with two levels. It only says that the
  desk lacks a number if it does.

`cues_list_unplaced`:

- It lists exactly the channels with no place that the cues asked for light. Files that can be read are
  refused only for a bad excerpt.
- Cutting a channel takes no other's place away. So once the listed channels are cut, none is left to
  list.

`cues_read_scenes`:

- A file that can be read gives one scene for each cue, with the levels that the cue states and
  lights by that desk's own rules.
- A channel counts as unmentioned only if the cue gives it no level, not even zero.

Some steps of reading and writing are proved too:

- A group has just the channels that are read for it. A line's level goes to every range that's read
  on it and every member of the groups that it names, however many there are, and to nothing else.
- Every `cue` line that's read becomes a cue. The cues' numbers rise, and no cue names a channel that
  the source desk lacks.
- The step that matches a patch line's two sides pairs them off in order, splits or shares, and finds
  no match for any other counts.
- Every cue number, fade and label that's to be written is one that the format can hold.
- Putting a cue's levels in the order that they're written leaves the opening zeros first, and changes
  no channel's level under either overlap rule.
- No file makes the library's own code index out of range or overflow.

These are only tested:

- Splitting a file into lines, accepting good lines and refusing bad ones. The tests try every byte at
  several places in a line.
- That each name, range, level, cue number, fade and label is read as it's written, with `out` as 0
  and `full` as 100.
- Keeping the groups from one line to the next, and putting each line under its cue. The tests have
  5,000 groups, and a group of 5,000 members.
- Reading a patch: that each line and cut takes effect, that uneven sides or a source that's named
  twice are refused, which bad line is reported, and `cues_check_patch`.
- Writing cues and the unplaced list as text, joining channels into ranges, and the words of a refusal.
- That the target's overlap rule changes no byte of the text, and that the other lines go brightest
  first.
- That every call finishes.
- That naming a group doesn't copy it. The tests name large groups thousands of times, in no more
  memory than 50 times the file's size, but each of their cues lights just one range. Memory also grows
  with the result, so a 127 KB file that sets a scattered group in every cue can take 555 MB.
- That a call which runs out of memory gives it all back. The tests run the example above and the C
  program out of memory at each request in turn. They also convert 100 cues of that 127 KB file in
  300 MB, before and after the whole of it runs out.
- The C program, its arguments and its profiles. It always converts with `cues_repatch`, with an empty
  patch if it's given none.

The tests compare conversions, patches, unplaced channels and scenes with a lamp-by-lamp model, on
small generated shows and on shows with dozens of large groups. From C, they take 1,000 cues on 32,768
channels there and back, with and without a patch that shuffles every channel, and convert a file of
70,000 cues.

That a profile from C is valid is checked at run time, on every call.
