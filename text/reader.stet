// Reads a cue file into the cues that it states. README.md describes the format.

import ../core/command { Command, Group, Selection }
import ../core/meaning { numbers_rise, stays_within }
import ../core/show { Channel, Cue, CueNumber, Fade, Heading, Level, Range, Seconds }
import ./line { Fault, Line, split_lines }
import ./writer { is_writable }

// Each group, under its name in lower case.
type Groups = Map<List<u8>, Group>

// Reads the file of a desk whose last channel is `channels`. Overlaps are left as they're written.
pub fn read_cues(text: [u8], channels: Channel) -> List<Cue<Command>> {
  claim if succeeds { numbers_rise(result) }
  claim if succeeds {
    every cue in result { stays_within(cue, channels) and is_writable(cue.heading) }
  }

  // No cue that was read is lost or moved.
  claim if succeeds {
    result.map(cue => cue.heading) == read_heading.calls.filter_map(call => call.result)
  }

  var cues = List<Cue<Command>>(), groups: Groups = Map(), lines = split_lines(text)
  for edit line in lines {
    invariant cues.map(cue => cue.heading) == read_heading.calls.filter_map(call => call.result)
    invariant numbers_rise(cues)
    invariant every cue in cues { stays_within(cue, channels) and is_writable(cue.heading) }
    invariant all_within(groups, channels)

    if line.is_at_end() { continue }

    if line.skip_keyword("cue") {
      heading = read_heading(edit line, cues.last()?.heading.number)
      cues.push(Cue { heading, settings: [] })
    } else if line.skip_keyword("group") {
      define_group(edit line, edit groups, channels)
    } else {
      edit cue = cues.last() else fail line.error(:outside_cue)
      add_levels(edit line, edit cue.settings, groups, channels)
    }

    if not line.is_at_end() { fail line.error(:extra_text) }
  }

  cues
}

// Reads a cue number or a time. It takes no sign or exponent, and never rounds.
pub fn parse_decimal<D: Decimal>(word: [u8]) -> D? {
  claim if result is some(number) { number.units >= 0 }

  if not word.all(byte => byte.is_digit() or byte == '.') { return none }
  D.read(try word.utf8())
}

fn read_heading(edit line: Line, previous: CueNumber?) -> Heading {
  claim if succeeds { is_writable(result) }

  number = parse_decimal<CueNumber>(line.word()) else fail line.error(:bad_cue_number)

  // A desk would sort the cues, and that would change which levels each one inherits.
  if previous is some(earlier) and number <= earlier { fail line.error(:cue_out_of_order) }

  fade: Fade? = if line.skip_keyword("fade") { read_fade(edit line) } else { none }
  Heading { number, fade, label: line.quoted() else "" }
}

fn read_fade(edit line: Line) -> Fade {
  up = read_seconds(edit line)
  Fade { up, down: if line.skip_sign('/') { read_seconds(edit line) } else { up } }
}

fn read_seconds(edit line: Line) -> Seconds {
  parse_decimal<Seconds>(line.word()) else fail line.error(:bad_fade)
}

fn define_group(edit line: Line, edit groups: Groups, channels: Channel) {
  claim if all_within(old groups, channels) { all_within(groups, channels) }

  // The group has just the channels that were read, and no other group changes.
  claim if succeeds {
    last Line.name returned some(defined)
      and not (old groups).has(defined)
      and groups.get(defined) is some(group)
      and (every channel: Channel {
        group.has(channel)
          == any range in read_range.calls.filter_map(call => call.result) { range.has(channel) }
      })
      and every other: List<u8> {
        other == defined or groups.get(other) == (old groups).get(other)
      }
  }

  name = line.name() else fail line.error(:bad_group_name)
  if name == "cue" or name == "group" { fail line.error(:bad_group_name) }

  // Desks differ on whether a new definition changes the cues that came before it.
  if groups.has(name) { fail line.error(:repeated_group) }
  if not line.skip_sign('=') { fail line.error(:missing_members) }

  var members = List<Range>()
  loop {
    invariant every range in members { range.last <= channels }
    invariant members == read_range.calls.filter_map(call => call.result)

    members.push(read_range(edit line, channels))
    if not line.skip_sign(',') { break }
  }

  groups[name] = Group.of(members)
}

// Reads a line of levels, and adds them to a cue's settings.
fn add_levels(edit line: Line, edit settings: List<Command>, groups: Groups, channels: Channel) {
  // Earlier lines are kept, and all that this one selects gets its level.
  claim if succeeds {
    last read_selections returned selected
      and last read_level returned given
      and settings == old settings + selected.map(selection => Command { selection, level: given })
  }

  selections = read_selections(edit line, groups, channels)
  level = read_level(edit line)
  for at, selection in selections {
    invariant settings
      == old settings + selections[..at].map(done => Command { selection: done, level })

    settings.push(Command { selection, level })
  }
}

fn read_selections(edit line: Line, groups: Groups, channels: Channel) -> List<Selection> {
  claim if succeeds and all_within(groups, channels) {
    every selection in result { is_within(selection, channels) }
  }

  // No lamp is lost: it has every range that was read, and each group that's named.
  claim if succeeds {
    every read_range returned range { result.has(:range(range)) }
  }

  claim if succeeds {
    every Line.name returned found {
      if found is some(name) {
        groups.get(name) is some(group) and result.has(:group(group))
      }
    }
  }

  // Nor is one added.
  claim if succeeds {
    every selection in result {
      match selection {
        :range(range) => read_range returned range
        :group(group) => any Line.name returned some(name) { groups.get(name) == group }
      }
    }
  }

  var selections = List<Selection>()
  loop {
    if line.name() is some(name) {
      group = groups.get(name) else fail line.error(:unknown_group)
      selections.push(:group(group))
    } else {
      selections.push(:range(read_range(edit line, channels)))
    }

    if not line.skip_sign(',') { return selections }
  }
}

// `unknown` is the fault for a number that isn't one of the desk's `channels`.
pub fn read_range(edit line: Line, channels: Channel, unknown: Fault = :no_such_channel) -> Range {
  first = read_channel(edit line, channels, unknown)
  last = if line.skip_sign('-') { read_channel(edit line, channels, unknown) } else { first }

  // 21-3 is as likely to be a slip for 21-30 as for 3-21.
  if last < first { fail line.error(:backward_range) }
  Range { first, last }
}

fn read_channel(edit line: Line, channels: Channel, unknown: Fault) -> Channel {
  number = line.word().parse_digits(10) else fail line.error(:bad_channel)
  if not 1 <= number <= channels { fail line.error(unknown) }
  Channel(number)
}

fn read_level(edit line: Line) -> Level {
  if not line.skip_sign('@') { fail line.error(:missing_level) }
  if line.skip_keyword("full") { return 100 }
  if line.skip_keyword("out") { return 0 }
  number = line.word().parse_digits(10) else fail line.error(:bad_level)
  Level.of(number) else fail line.error(:bad_level)
}

spec fn is_within(selection: Selection, channels: Channel) -> Bool {
  every channel: Channel {
    if selection.has(channel) { channel <= channels }
  }
}

spec fn all_within(groups: Groups, channels: Channel) -> Bool {
  every _, group in groups { is_within(:group(group), channels) }
}
