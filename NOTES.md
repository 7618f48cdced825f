# Notes

## Open questions
- **Which text do the touring desks write?** SPEC.md names no format, and gives no sample. So the
  library has a small one of its own, which README.md describes, with levels in whole percent.
- **Does a channel's own line beat its group's?** Some desks say so. Here the desk's overlap rule
  settles every line of a cue alike. So where the highest level wins, `wash @ 80` and `3 @ 0` in one
  cue leave channel 3 at 80 if it's in the wash.
- **Should group definitions reach the other desk?** Here they don't. A written cue names channels,
  so that the target's overlap rule can't change it.
- **Should a file have to say where it ends?** Here it needn't, so one that's cut short can convert
  with no warning: `1-24 @ 100` that has lost its last byte is read as 10. A closing line would catch
  that, if the desks write one.
- **Should a level that changes nothing reach a desk that stores changes?** Here it doesn't, and the
  show looks the same. But designers restate a level, often a zero, so that a later edit to an earlier
  cue stops there, and that protection is lost.
- **Do any desks end lines in other ways,** such as U+2028 or a form feed? Here those don't end a
  comment, so levels that an editor shows on the next line are taken as part of it. They could be
  refused instead, but comments could then no longer be in any encoding.
- **Should group names have to be UTF-8 letters?** Here they're compared byte by byte, ignoring
  the case of A to Z. So `bühne` and `BÜHNE` are two groups, a no-break space is part of a name, and
  two Shift JIS names can be taken for one.

## Rules that must always hold
1. Every channel has the same level in every cue after conversion as it had before.
2. An excerpt looks as it did in the whole show, whatever was on stage before it.
3. A lamp that a cue sets to zero is never mistaken for one that the cue doesn't mention.
4. Where groups overlap, the source desk's rule decides, and never the target's.
5. No cue is lost or moved, and each keeps its number, fade times and label.
6. Nothing is guessed, rounded or dropped. A line that can't be read, or a lit channel that the
   target desk doesn't have, stops the conversion.

## Other rules
- The stage is dark before a file's first cue.
- The overlap rule works within one cue. A cue can always lower what an earlier cue set.
- An excerpt's first and last numbers have to be cues of the show. The nearest cue isn't taken.
- A bad line anywhere in a file refuses an excerpt too, even if it comes after the excerpt.
- A channel beyond the source desk's last is a bad line, even at zero. One beyond the target's last
  is left out as long as it's dark in every cue that's written.
- A downward range, such as 21-3, is refused. So is a group that names another group, or that's
  named `cue` or `group`.
- A label can't hold a quote or a line break.
- A file with no cues converts to an empty file.
- After the first cue, a level that changes nothing isn't written for a desk that stores changes. So
  a zero on a lamp that's already dark is dropped, and a cue that changes nothing is just its heading.
- A desk that's used has to have just one profile. Profiles with a zero byte in them are refused.
