# Notes

## Rules that must always hold
1. In every cue written, each source channel's level is on every target channel that it goes to, and
   no other target channel is lit. With no patch, a channel goes to its own number. An excerpt has the
   levels that it had in the whole show. All of this holds whatever was on stage before, and whichever
   overlap rule the cues are played by.
2. Only the source desk's overlap rule has a say in what's written, and never the target's. Overlaps
   are settled on the source's numbers, before a patch is applied.
3. A lamp that a cue sets to zero is never mistaken for one that the cue doesn't mention.
4. No cue is lost or moved, and each keeps its number, fade times and label.
5. Nothing is guessed or rounded, and a lit channel is left out only where the patch cuts it. A line
   that can't be read, a lit channel with no place, or a target channel that would get two levels
   stops the conversion.
6. The list of unplaced channels is exact: cut just those, and the conversion isn't refused for a
   channel with no place.
7. A call that runs out of memory, made as README.md says, leaves the host able to convert what it
   could before.

## Other rules
- The stage is dark before a file's first cue.
- The overlap rule settles every line of one cue alike, so a channel's own line doesn't beat its
  group's. Where the highest level wins, `wash @ 80` and `3 @ 0` in one cue leave channel 3 at 80 if
  it's in the wash. A later cue can always lower it.
- A bad line anywhere in a cue file refuses an excerpt too, even if it comes after the excerpt.
- These are bad lines in a cue file: a channel beyond the source desk's last, even at zero; a downward
  range, such as 21-3; a group that names another group, or that's named `cue` or `group`; and a label
  with a line break.
- A fade of zero is written, and an empty label isn't. Numbers are written with no spare zeros.
- A file with no cues converts to an empty file.
- An excerpt's missing cue is reported ahead of its running backward, and its first end ahead of its last.
- A desk that's used has to have just one profile. Profiles with a zero byte in them are refused.
- A patch's channels are counted as they're written, and a target may be listed twice. So `1-2 > 5, 5`
  shares channel 5, and `1-3 > 5, 5` is refused.
- A source channel that's named twice is reported at the channel or range that names it again. Counts
  that don't match are reported at the line's first target.
- One pipe that's given for two files is reported before any file is opened, so ahead of a file that's
  missing or bad. A terminal isn't a pipe, and may be named twice.
- Only the arguments before the profiles can be options, and only if they begin with `--`.
