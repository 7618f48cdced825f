// Rewrites lighting cues between desks that store complete scenes and desks that store only
// changes. The caller keeps the files and the desks' profiles.

// A panic would end the C program, so every index and sum has to be proved.
must only panic explicitly

import ./core/command { Command }
import ./core/ever_lit { ever_lit }
import ./core/faithful { is_faithful, patched_level }
import ./core/meaning { level_in_show }
import ./core/patch { Patch }
import ./core/refusal {
  Refusal, can_patch, is_earliest, is_lost, later_cues_keep_the_earliest, lights_above,
}
import ./core/scene { Scene, reconstruct, shows }
import ./core/show { Channel, Cue, CueNumber, Desk }
import ./core/transfer { transfer }
import ./text/line { BadLine }
import ./text/patch_reader { read_patch }
import ./text/reader { parse_decimal, read_cues }
import ./text/writer { decimal_text, selection_text, write_cues }

// The cues from `first` to `last`, both included. With no `first` it begins at the start of the
// show, and with no `last` it runs to the end.
pub data Excerpt { first: CueNumber? = none, last: CueNumber? = none }

// A cue lights a channel that the target desk doesn't have. It has the same fields as CueChannel,
// which came later, with patches. Both stay, since C callers use both names.
pub data MissingChannel { cue: CueNumber, channel: Channel }

// A cue, and a channel in it that can't be patched.
pub data CueChannel { cue: CueNumber, channel: Channel }

// Why a file was refused.
pub type Problem =
  | bad_line(BadLine)
  | no_such_cue(CueNumber)
  | backward_excerpt
  | missing_channel(MissingChannel)
  | bad_patch_line(BadLine)
  // A lit source channel has no place, since the patch lists its number as a target.
  | displaced_channel(CueChannel)
  // The sources that share this target channel differ.
  | two_levels(CueChannel)

// Returns a sentence for the operator.
export fn Problem.message(self) -> Text {
  match self {
    :bad_line(bad) => "line {bad.line}, column {bad.column}: {bad.fault.message}"
    :no_such_cue(number) => "the show has no cue {decimal_text(number)}"
    :backward_excerpt => "the excerpt's last cue comes before its first"
    :missing_channel(missing) => "cue {decimal_text(missing.cue)} lights channel {missing.channel}, which the target desk lacks"
    :bad_patch_line(bad) => "patch line {bad.line}, column {bad.column}: {bad.fault.message}"
    :displaced_channel(lit) => "cue {decimal_text(lit.cue)} lights channel {lit.channel}, which has no place, since the patch gives its number to another channel"
    :two_levels(shared) =>
      "cue {decimal_text(shared.cue)} gives target channel {shared.channel} two levels"
  }
}

// Rewrites a cue file of the `source` desk, or an excerpt of it, for the `target` desk.
export fn convert(text: [u8], source: Desk, target: Desk, excerpt: Excerpt = Excerpt {}) -> Text
    fails Problem {
  claim if read_cues(text, source.channels) fails bad { fails :bad_line(found) and found == bad }

  // The result is the text of just the cues that were asked for, with every level kept.
  claim if succeeds and read_cues(text, source.channels) returns show {
    last write_cues(rewritten) returned output
      and result == output
      and excerpt.spans(show, excerpt.start_in(show), rewritten.size)
      and is_faithful(rewritten, show, excerpt.start_in(show), source, target, no_patch(target))
      and every at, cue in show {
        every channel: Channel {
          if excerpt.has(cue.heading.number) {
            patched_level(show, at, source, no_patch(target), channel)
              == level_in_show(show, at, source, channel)
          }
        }
      }
  }

  // A file that can be read is refused only for a bad excerpt, or a lit channel that would be lost.
  claim if read_cues(text, source.channels) returns show {
    succeeds
      == (excerpt.is_in(show) and every at, cue in show {
        if excerpt.has(cue.heading.number) { not lights_above(show, at, source, target.channels) }
      })
  }

  // The reason that's given is true.
  claim if read_cues(text, source.channels) returns show and fails problem {
    if problem is :missing_channel(missing) {
      excerpt.has(missing.cue) and missing.channel > target.channels and any at, cue in show {
        cue.heading.number == missing.cue and level_in_show(show, at, source, missing.channel) > 0
      }
    } else {
      excerpt.is_refused_for(problem, show)
    }
  }

  rewrite(text, no_patch(target), source, target, excerpt)
}

// Converts as `convert` does, and moves the levels to the target's channel numbers as `patch` says.
export fn repatch(
  text: [u8],
  patch: [u8],
  source: Desk,
  target: Desk,
  excerpt: Excerpt = Excerpt {},
) -> Text fails Problem {
  claim if read_patch(patch, source.channels, target.channels) fails bad {
    fails :bad_patch_line(found) and found == bad
  }

  claim if read_patch(patch, source.channels, target.channels) returns _
      and read_cues(text, source.channels) fails bad {
    fails :bad_line(found) and found == bad
  }

  // The result is the text of just the cues that were asked for, with every level on its targets.
  claim if succeeds
      and read_patch(patch, source.channels, target.channels) returns wiring
      and read_cues(text, source.channels) returns show {
    last write_cues(rewritten) returned output
      and result == output
      and excerpt.spans(show, excerpt.start_in(show), rewritten.size)
      and is_faithful(rewritten, show, excerpt.start_in(show), source, target, wiring)
  }

  // Files that can be read are refused only for a bad excerpt, or a cue that can't be patched.
  claim if read_patch(patch, source.channels, target.channels) returns wiring
      and read_cues(text, source.channels) returns show {
    succeeds
      == (excerpt.is_in(show) and every at, cue in show {
        if excerpt.has(cue.heading.number) { can_patch(show, at, source, wiring) }
      })
  }

  // The reason that's given is true, and is the first one.
  claim if read_patch(patch, source.channels, target.channels) returns wiring
      and read_cues(text, source.channels) returns show
      and fails problem {
    if problem.refusal(target) is some(refusal) {
      excerpt.has(refusal.cue)
        and is_earliest(refusal, show, excerpt.start_in(show), source, wiring)
    } else {
      excerpt.is_refused_for(problem, show)
    }
  }

  rewrite(text, read_patch_file(patch, source, target), source, target, excerpt)
}

// Returns the source channels that have no place and that the excerpt lights, as in `4,501-504`,
// with no line end. It's empty if there are none. The patch may be empty, and sharing isn't
// checked.
export fn list_unplaced(
  text: [u8],
  patch: [u8],
  source: Desk,
  target: Desk,
  excerpt: Excerpt = Excerpt {},
) -> Text fails Problem {
  claim if read_patch(patch, source.channels, target.channels) fails bad {
    fails :bad_patch_line(found) and found == bad
  }

  claim if read_patch(patch, source.channels, target.channels) returns _
      and read_cues(text, source.channels) fails bad {
    fails :bad_line(found) and found == bad
  }

  // Files that can be read are refused only for a bad excerpt.
  claim if read_patch(patch, source.channels, target.channels) returns _
      and read_cues(text, source.channels) returns show {
    succeeds == excerpt.is_in(show) and if fails problem { excerpt.is_refused_for(problem, show) }
  }

  // It lists just the channels that a cue which was asked for would lose.
  claim if succeeds
      and read_patch(patch, source.channels, target.channels) returns wiring
      and read_cues(text, source.channels) returns show {
    last selection_text(listed) returned output and result == output and every channel: Channel {
      (any range in listed { range.has(channel) }) == any at, cue in show {
        excerpt.has(cue.heading.number) and is_lost(show, at, source, wiring, channel)
      }
    }
  }

  plan = read_patch_file(patch, source, target)
  cues = read_file(text, source)
  (start, end) = locate(cues, excerpt)
  selection_text(ever_lit(cues[..end], start, source).intersection(plan.unplaced).ranges())
}

// Returns why a patch would be refused, if it would, for a caller that hasn't opened the show yet.
export fn check_patch(patch: [u8], source: Desk, target: Desk) -> Problem? {
  _ = read_patch_file(patch, source, target) catch problem { return problem }
  none
}

// Reads a cue file of `desk`, and returns what each cue says and what it puts on stage.
export fn read_scenes(text: [u8], desk: Desk) -> List<Scene> fails Problem {
  claim if read_cues(text, desk.channels) fails bad { fails :bad_line(found) and found == bad }
  claim if read_cues(text, desk.channels) returns cues {
    succeeds
      and result.size == cues.size
      and every at in 0..cues.size { shows(result[at], cues, at, desk) }
  }

  reconstruct(read_file(text, desk), desk)
}

// Reads a cue number, such as 12.5, as a file would have it.
export fn parse_cue_number(text: [u8]) -> CueNumber? { parse_decimal<CueNumber>(text) }

fn rewrite(text: [u8], patch: Patch, source: Desk, target: Desk, excerpt: Excerpt) -> Text {
  proved require patch.channels == target.channels

  cues = read_file(text, source)
  (start, end) = locate(cues, excerpt)
  written = transfer(cues[..end], start, source, target, patch) catch refusal {
    // These steps are for `repatch`'s claim about the reason, which is stated of the whole show.
    prove start == excerpt.start_in(cues) and excerpt.has(refusal.cue)
    prove is_earliest(refusal, cues, start, source, patch) by {
      later_cues_keep_the_earliest(refusal, cues, start, end, source, patch)
    }

    fail problem_of(refusal, target)
  }

  write_cues(written)
}

fn problem_of(refusal: Refusal, target: Desk) -> Problem {
  cue = refusal.cue
  match refusal.misfit {
    :no_place(channel) if channel > target.channels =>
      :missing_channel(MissingChannel { cue, channel })
    :no_place(channel) => :displaced_channel(CueChannel { cue, channel })
    :two_levels(channel) => :two_levels(CueChannel { cue, channel })
  }
}

fn no_patch(target: Desk) -> Patch { Patch.new([], [], target.channels) }

fn read_patch_file(text: [u8], source: Desk, target: Desk) -> Patch {
  read_patch(text, source.channels, target.channels) catch bad { fail Problem.bad_patch_line(bad) }
}

fn read_file(text: [u8], desk: Desk) -> List<Cue<Command>> {
  read_cues(text, desk.channels) catch bad { fail Problem.bad_line(bad) }
}

// Returns the position of the excerpt's first cue, and the one after its last.
fn locate(cues: [Cue<Command>], excerpt: Excerpt) -> (Size, Size) {
  claim if succeeds and result is (from, to) {
    from <= to <= cues.size
      and (if excerpt.first is some(number) {
        from < to and cues[from].heading.number == number
      } else {
        from == 0
      })
      and (if excerpt.last is some(number) {
        from < to and cues[to - 1].heading.number == number
      } else {
        to == cues.size
      })
  }

  start = if excerpt.first is some(first) { position_of(cues, first) } else { 0 }
  last = excerpt.last else return (start, cues.size)
  end = position_of(cues, last) + 1
  if end <= start { fail Problem.backward_excerpt }
  (start, end)
}

// The number has to be in the show, since taking the nearest cue would hide a typing mistake.
fn position_of(cues: [Cue<Command>], number: CueNumber) -> Size {
  cues.find_where(cue => cue.heading.number == number) else fail Problem.no_such_cue(number)
}

// What a problem says of a cue, if it's about one. It may only say that the target desk lacks a
// channel if it does.
spec fn Problem.refusal(self, target: Desk) -> Refusal? {
  match self {
    :missing_channel(lit) if lit.channel > target.channels => Refusal {
      cue: lit.cue,
      misfit: :no_place(lit.channel),
    }
    :displaced_channel(lit) if lit.channel <= target.channels => Refusal {
      cue: lit.cue,
      misfit: :no_place(lit.channel),
    }
    :two_levels(shared) => Refusal { cue: shared.cue, misfit: :two_levels(shared.channel) }
    else => none
  }
}

// `problem` is about the excerpt, and is true of it.
spec fn Excerpt.is_refused_for(self, problem: Problem, cues: [Cue<Command>]) -> Bool {
  match problem {
    :no_such_cue(number) => (@first == number or @last == number) and not has_cue(cues, number)
    :backward_excerpt => @is_backward()
    else => false
  }
}

spec fn has_cue(cues: [Cue<Command>], number: CueNumber) -> Bool {
  any cue in cues { cue.heading.number == number }
}

spec fn Excerpt.has(self, number: CueNumber) -> Bool {
  (@first else number) <= number <= (@last else number)
}

spec fn Excerpt.is_backward(self) -> Bool {
  @first is some(first) and @last is some(last) and last < first
}

// Its ends are cues of the show, and in order.
spec fn Excerpt.is_in(self, cues: [Cue<Command>]) -> Bool {
  (if @first is some(number) { has_cue(cues, number) })
    and (if @last is some(number) { has_cue(cues, number) })
    and not @is_backward()
}

spec fn Excerpt.start_in(self, cues: [Cue<Command>]) -> Int {
  cues.find_where(cue => @has(cue.heading.number)) else 0
}

// It has the `count` cues from position `start` on, and no others.
spec fn Excerpt.spans(self, cues: [Cue<Command>], start: Int, count: Int) -> Bool {
  every at, cue in cues { @has(cue.heading.number) == (start <= at < start + count) }
}
