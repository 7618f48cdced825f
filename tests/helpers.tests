// Short ways to write a test's values, and checks that several files of tests make.

import ../core/command { Command }
import ../core/show { Channel, Cue, CueNumber, Desk, Level, Range, Setting }
import ../cues { Excerpt, convert }
import ../text/reader { read_cues }

pub const last_channel: Channel = u32.max_value()

pub fn span(first: Channel, last: Channel) -> Range { Range { first, last } }

pub fn set(first: Channel, last: Channel, level: Level) -> Setting {
  Setting { first, last, level }
}

pub fn cue_number(whole: Int) -> CueNumber { CueNumber.units(1000 * whole) }

pub fn as_commands(settings: [Setting]) -> List<Command> {
  settings.map(setting => Command { selection: :range(setting.range()), level: setting.level })
}

// Reads a file, and puts each group's ranges where it's named.
pub fn cues_in(text: [u8], channels: Channel) -> List<Cue> {
  read_cues(text, channels).map(cue => Cue {
    heading: cue.heading,
    settings: cue.settings.flat_map(command => command.levels().settings()),
  })
}

// Returns the message that a conversion is refused with, or "accepted".
pub fn convert_refusal(
  text: Str,
  source: Desk,
  target: Desk,
  excerpt: Excerpt = Excerpt {},
) -> Text {
  _ = convert(text, source, target, excerpt) catch problem { return problem.message() }
  "accepted"
}

// Returns each byte that `refusal` calls "accepted" when it's put between `before` and `after`.
pub fn accepted_between(before: Str, after: Str, refusal: fn([u8]) -> Text) -> List<u8> {
  List
    .filled_by(256, byte => u8(byte))
    .filter(byte => refusal(concat([before, [byte], after])) == "accepted")
}
