# Reviews

## 2027-01-09, of 3374d64

**I found no bug in the program.** One sentence of README.md was false: see "Memory" below.

### What I tried
All of it was on a release build, called from C.

- 270,000 generated shows and patches, many with damaged bytes, against a reader and a lamp-by-lamp
  model of my own. Conversions, repatches, unplaced lists and scenes agreed byte for byte, and so did
  refusals (a bad line by its number only). The cases had both rules and both kinds of desk, excerpts,
  channels up to 4,294,967,295, cue numbers near the limit, groups named like keywords, and labels
  that look like cues or comments.
- Every repatched result converts to itself, and cutting the unplaced list always left none.
- A cue of 1,000,000 channels with a patch of as many lines, on a 128 KB stack. Several threads at
  once. Twelve million calls, most of them refusals, with no leak. An invalid profile, and too little
  memory.
- README.md's C example, a link, the program piped into itself, UTF-16, a repeated cue, and two files
  joined with a byte order mark between them. The last three are refused.

### For the owner to decide
README.md or NOTES.md names the first five. Each exits with 0, and gives no warning.

1. **A file written for a `highest` desk plays its first cue dark on a `latest` one.** `cue 1`,
   `1-4 @ 80` converted for `studio` ends with `1-12 @ 0`. Read as a `touring` file, that cue lights
   nothing. Nothing in the file says which desk it's for. With the range as the cue's first line, it
   would play the same on both kinds. That bears on the open question in NOTES.md.
2. **A patch that's cut short loses lamps.** If demo/house.patch ends at `600 > 20`, channel 22 stays
   dark in cue 2. You accepted this for cue files (`1-24 @ 100` read as 10), before there were patches.
3. **A comment can swallow a whole show.** A file whose lines end with U+2028, and whose first line
   is a comment, converts to an empty file. After `1 @ 5 # a`, a form feed and `2 @ 50`, channel 2 is
   dark. You accepted this limit.
4. **A mistyped Shift JIS name can light another group.** With only the name `83 41` (in hex) defined,
   a level for `83 61` goes to that group. You accepted this limit.
5. **A restated level is dropped,** so it no longer shields its cue from a later edit to an earlier
   one. From `touring` to itself, a second cue of `1 @ 5` and `2 @ 0` that changes nothing becomes
   just its heading. You accepted this limit.
6. **A large patch is slow on a very long show.** These are on 32,768 channels. I don't count them as
   bugs, since the shows are far larger than the tickets' 800 cues on 2,048 channels.

   | Show | Patch | With it | Without |
   |-|-|-|-|
   | 1,000 cues, ten changes each | a line for each channel, two to a target | 8 s | 0.2 s |
   | 10,000 such cues | the same | 72 s | 1.7 s |
   | 10,000 such cues | `1-16384 > 1-16384` and `16385-32768 > 1-16384` | 26 s | 2.7 s |
   | 70,000 cues, one lamp each | a line for each channel, shuffled | 33 s | 0.07 s |

### Memory
README.md said that shows which name large groups thousands of times convert in 50 times their
file's size. A group of the odd channels up to 32,767, set to a new level in each of 2,000 cues, is a
file of 127 KB, and took 555 MB. Its output alone is 186 MB, so the sentence was at fault, and not
the program. The next commit corrects it.

## 2027-01-09, of 076fe14

**I found no bug in the program.** This second review looked where the one above didn't.

### What I tried
All of it was on a release build, called from C.

- **The column and the words of a refusal.** 12,000 shows and patches, each with one of 61 mistakes
  planted at a known place, among varied blanks, comments and line ends. Every refusal was right.
- **Profiles and arguments.** 6,000 generated and damaged profile files against a reader of my own,
  under the address and undefined-behavior sanitizers. The program also takes a count that begins
  with `+` or a vertical tab, and reads it correctly. Misplaced options, each kind of file in another's
  place, a folder, a full disk and a closed output are all refused.
- **Numbers** that would wrap at 8, 32, 64 or 128 bits, and spellings such as `.5`, `5.` and `1.2000`.
- **Life inside a host.** Memory running out at each allocation, and under 37,500 heap limits. Stacks
  of 16 to 64 KB, which give a status and no crash. Coroutines, C++, null input, negative cue numbers
  in an excerpt, and every prefix of a show and a patch beside an unmapped page.
- **Size.** A show of over 4 GiB, 200,000 groups, a million nested ranges, a million cuts in falling
  order, and the last cue alone of 10,000 on 32,768 lit channels. All but the first were timed, and
  none took 3 s.

### For the owner to decide
README.md and NOTES.md warn of none of these.

1. **A `cues_try_` call that runs out of memory keeps that memory, if its heap is `NULL`.** README.md
   points to hosts/c/cue_transfer.c, which passes `NULL`, and is safe only because it then exits. With
   a limit of 300 MB, the first 100 cues of the 127 KB show above converted. The whole show then ran
   out and left 297 MB held, so the same 100 cues failed too. With a `cues_Heap`, nothing was held and
   they converted. Stet documents this, but README.md could tell a long-running host to pass a heap.
2. **A profile that's cut short leaves lamps on.** If demo/desks.txt loses its last two bytes, `arena`
   has 60 channels. An excerpt for it then clears only those, and 61-600 keep what was on stage. It
   exits with 0. README.md gives this limit only for cue files and patches.
3. **A quote in a label isn't refused if `#` comes next.** `cue 1 "Spot 6" #2 up"` is written as
   `cue 1 "Spot 6"`, since the rest reads as a comment. That follows the format, and no level changes.
4. **One pipe that's named for two files gives the second nothing.** With the profiles piped to
   `--patch /dev/stdin /dev/stdin touring house demo/tour.cues`, the show comes out unpatched. With a
   patch piped in, and `/dev/stdin` as the show too, nothing is written. Both exit with 0.
