// Rewrites lighting cues between desks that store complete scenes and desks that store only
// changes. The caller keeps the files and the desks' profiles.

// A panic would end the C program, so every index and sum has to be proved.
must only panic explicitly

import ./core/command { Command }
import ./core/show { Cue, CueNumber, Desk }
import ./core/transfer {
  MissingChannel, Scene, is_faithful, is_lost, lights_above, reconstruct, shows, transfer,
}
import ./text/line { BadLine }
import ./text/reader { parse_decimal, read_cues }
import ./text/writer { decimal_text, write_cues }

// The cues from `first` to `last`, both included. With no `first` it begins at the start of the
// show, and with no `last` it runs to the end.
pub data Excerpt { first: CueNumber? = none, last: CueNumber? = none }

// Why a file was refused.
pub type Problem =
  | bad_line(BadLine)
  | no_such_cue(CueNumber)
  | backward_excerpt
  | missing_channel(MissingChannel)

// Returns a sentence for the operator.
export fn Problem.message(self) -> Text {
  match self {
    :bad_line(bad) => "line {bad.line}, column {bad.column}: {bad.fault.message}"
    :no_such_cue(number) => "the show has no cue {decimal_text(number)}"
    :backward_excerpt => "the excerpt's last cue comes before its first"
    :missing_channel(missing) => "cue {decimal_text(missing.cue)} lights channel {missing.channel}, which the target desk lacks"
  }
}

// Rewrites a cue file of the `source` desk, or an excerpt of it, for the `target` desk.
export fn convert(text: [u8], source: Desk, target: Desk, excerpt: Excerpt = Excerpt {}) -> Text
    fails Problem {
  claim if read_cues(text, source.channels) fails bad { fails :bad_line(found) and found == bad }

  // The result is the text of just the cues that were asked for, with every level kept.
  claim if succeeds and read_cues(text, source.channels) returns show {
    last write_cues(rewritten) returned output
      and result == output
      and excerpt.spans(show, excerpt.start_in(show), rewritten.size)
      and is_faithful(rewritten, show, excerpt.start_in(show), source, target)
  }

  // A file that can be read is refused only for a bad excerpt, or a lit channel that would be lost.
  claim if read_cues(text, source.channels) returns show {
    succeeds
      == (excerpt.is_in(show) and every at, cue in show {
        if excerpt.has(cue.heading.number) { not lights_above(show, at, source, target.channels) }
      })
  }

  // The reason that's given is true.
  claim if read_cues(text, source.channels) returns show and fails problem {
    match problem {
      :bad_line(_) => false
      :no_such_cue(number) =>
        (excerpt.first == number or excerpt.last == number) and not has_cue(show, number)
      :backward_excerpt => excerpt.is_backward()
      :missing_channel(missing) => excerpt.has(missing.cue)
        and any at in 0..show.size { is_lost(missing, show, at, source, target) }
    }
  }

  cues = read_file(text, source)
  (start, end) = locate(cues, excerpt)
  written = transfer(cues[..end], start, source, target) catch missing {
    fail Problem.missing_channel(missing)
  }

  write_cues(written)
}

// Reads a cue file of `desk`, and returns what each cue says and what it puts on stage.
export fn read_scenes(text: [u8], desk: Desk) -> List<Scene> fails Problem {
  claim if read_cues(text, desk.channels) fails bad { fails :bad_line(found) and found == bad }
  claim if read_cues(text, desk.channels) returns cues {
    succeeds
      and result.size == cues.size
      and every at in 0..cues.size { shows(result[at], cues, at, desk) }
  }

  reconstruct(read_file(text, desk), desk)
}

// Reads a cue number, such as 12.5, as a file would have it.
export fn parse_cue_number(text: [u8]) -> CueNumber? { parse_decimal<CueNumber>(text) }

fn read_file(text: [u8], desk: Desk) -> List<Cue<Command>> {
  read_cues(text, desk.channels) catch bad { fail Problem.bad_line(bad) }
}

// Returns the position of the excerpt's first cue, and the one after its last.
fn locate(cues: [Cue<Command>], excerpt: Excerpt) -> (Size, Size) {
  claim if succeeds and result is (from, to) {
    from <= to <= cues.size
      and (if excerpt.first is some(number) {
        from < to and cues[from].heading.number == number
      } else {
        from == 0
      })
      and (if excerpt.last is some(number) {
        from < to and cues[to - 1].heading.number == number
      } else {
        to == cues.size
      })
  }

  start = if excerpt.first is some(first) { position_of(cues, first) } else { 0 }
  last = excerpt.last else return (start, cues.size)
  end = position_of(cues, last) + 1
  if end <= start { fail Problem.backward_excerpt }
  (start, end)
}

// The number has to be in the show, since taking the nearest cue would hide a typing mistake.
fn position_of(cues: [Cue<Command>], number: CueNumber) -> Size {
  cues.find_where(cue => cue.heading.number == number) else fail Problem.no_such_cue(number)
}

spec fn has_cue(cues: [Cue<Command>], number: CueNumber) -> Bool {
  any cue in cues { cue.heading.number == number }
}

spec fn Excerpt.has(self, number: CueNumber) -> Bool {
  (@first else number) <= number <= (@last else number)
}

spec fn Excerpt.is_backward(self) -> Bool {
  @first is some(first) and @last is some(last) and last < first
}

// Its ends are cues of the show, and in order.
spec fn Excerpt.is_in(self, cues: [Cue<Command>]) -> Bool {
  (if @first is some(number) { has_cue(cues, number) })
    and (if @last is some(number) { has_cue(cues, number) })
    and not @is_backward()
}

spec fn Excerpt.start_in(self, cues: [Cue<Command>]) -> Int {
  cues.find_where(cue => @has(cue.heading.number)) else 0
}

// It has the `count` cues from position `start` on, and no others.
spec fn Excerpt.spans(self, cues: [Cue<Command>], start: Int, count: Int) -> Bool {
  every at, cue in cues { @has(cue.heading.number) == (start <= at < start + count) }
}
