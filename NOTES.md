# Notes

## Open questions
None.

## Rules that must always hold
1. In every cue written, each source channel's level is on every target channel that it goes to, and
   no other target channel is lit. With no patch, a channel goes to its own number.
2. An excerpt looks as it did in the whole show, whatever was on stage before it.
3. A lamp that a cue sets to zero is never mistaken for one that the cue doesn't mention.
4. Where groups overlap, the source desk's rule decides, and never the target's. That's settled on
   the source's numbers, before a patch is applied.
5. No cue is lost or moved, and each keeps its number, fade times and label.
6. Nothing is guessed or rounded, and a lit channel is left out only where the patch cuts it. A line
   that can't be read, a lit channel with no place, or a target channel that would get two levels
   stops the conversion.
7. The list of unplaced channels is exact: cut just those, and the conversion isn't refused for a
   channel with no place.
8. What's written never depends on the target desk's overlap rule, and plays the same under either
   rule, whatever was on stage.
9. A call that runs out of memory, made as README.md says, leaves the host able to convert what it
   could before.

## Other rules
- The stage is dark before a file's first cue.
- The overlap rule works within one cue. A cue can always lower what an earlier cue set.
- A channel's own line doesn't beat its group's. Where the highest level wins, `wash @ 80` and `3 @ 0`
  in one cue leave channel 3 at 80 if it's in the wash.
- An excerpt's first and last numbers have to be cues of the show. The nearest cue isn't taken.
- A bad line anywhere in a file refuses an excerpt too, even if it comes after the excerpt.
- A channel beyond the source desk's last is a bad line, even at zero. One with no place is left
  out as long as it's dark in every cue that's written.
- A downward range, such as 21-3, is refused. So is a group that names another group, or that's
  named `cue` or `group`.
- A label can't hold a line break.
- A file with no cues converts to an empty file.
- The opening zeros cover the whole desk even if only one channel is dark.
- After the first cue, a level that changes nothing isn't written for a desk that stores changes. So
  a zero on a lamp that's already dark is dropped, and a cue that changes nothing is just its heading.
- A desk that's used has to have just one profile. Profiles with a zero byte in them are refused.
- A patch's channels are counted as they're written, and a target may be listed twice. So `1-2 > 5, 5`
  shares channel 5, and `1-3 > 5, 5` is refused.
- A source channel that's named twice is reported at the channel or range that names it again. Counts
  that don't match are reported at the line's first target.
- One pipe that's given for two files is reported before any file is opened, so ahead of a file that's
  missing or bad. A terminal isn't a pipe, and may be named twice.
- Only the arguments before the profiles can be options, and only if they begin with `--`.
