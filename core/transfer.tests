import ../tests/helpers { as_commands }

const scene_desk = Desk { storage: :scenes, overlap: :highest, channels: 8 }
const change_desk = Desk { storage: :changes, overlap: :latest, channels: 8 }

fn set(first: Channel, last: Channel, level: Level) -> Setting { Setting { first, last, level } }

// Numbers the cues from 1.
fn show_of(settings: [List<Setting>]) -> List<Cue> {
  List.filled_by(settings.size, at => Cue {
    heading: Heading { number: CueNumber.units(1000 * (at + 1)), fade: none, label: "" },
    settings: settings[at],
  })
}

fn as_read(cues: [Cue]) -> List<Cue<Command>> {
  cues.map(cue => Cue { heading: cue.heading, settings: as_commands(cue.settings) })
}

const three_cues = show_of([[set(1, 4, 50)], [set(2, 2, 0), set(4, 5, 50)], []])

test "a lamp that a scene leaves out is put out on a desk that stores changes" {
  expect transfer(as_read(three_cues), 0, scene_desk, change_desk)
    == show_of([[set(1, 4, 50), set(5, 8, 0)], [set(1, 3, 0), set(5, 5, 50)], [set(4, 5, 0)]])
}

test "a lamp that keeps its level is repeated on a desk that stores scenes" {
  expect transfer(as_read(three_cues), 0, change_desk, scene_desk)
    == show_of([[set(1, 4, 50)], [set(1, 1, 50), set(3, 5, 50)], [set(1, 1, 50), set(3, 5, 50)]])
}

test "an excerpt begins by setting every channel" {
  expect transfer(as_read(three_cues), 2, change_desk, change_desk) == [
    Cue {
      heading: three_cues[2].heading,
      settings: [set(1, 1, 50), set(2, 2, 0), set(3, 5, 50), set(6, 8, 0)],
    },
  ]
}

test "a smaller desk is refused only if a written cue lights a channel that it lacks" {
  small = Desk { ..each(scene_desk, change_desk), channels: 4 }
  cues = as_read(show_of([[set(3, 7, 50)], [], [set(5, 8, 0)]]))
  expect transfer(cues, 0, change_desk, small) fails MissingChannel { cue: 1, channel: 5 }
  expect transfer(cues, 1, change_desk, small) fails MissingChannel { cue: 2, channel: 5 }
  expect transfer(cues, 2, change_desk, small)[0].settings.last() == set(3, 4, 50)
}
