// Converts between commands and plain settings, which are easier to write in a test.

import ../core/command { Command }
import ../core/show { Channel, Cue, Range, Setting }
import ../text/reader { read_cues }

pub fn as_commands(settings: [Setting]) -> List<Command> {
  settings.map(setting => Command {
    selection: :range(Range { first: setting.first, last: setting.last }),
    level: setting.level,
  })
}

// Reads a file, and puts each group's ranges where it's named.
pub fn cues_in(text: [u8], channels: Channel) -> List<Cue> {
  read_cues(text, channels).map(cue => Cue {
    heading: cue.heading,
    settings: cue.settings.flat_map(command => command.levels().settings()),
  })
}
