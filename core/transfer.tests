import ../tests/helpers { as_commands, cue_number, set }
import ./show { Heading }

const scene_desk = Desk { storage: :scenes, overlap: :highest, channels: 8 }
const change_desk = Desk { storage: :changes, overlap: :latest, channels: 8 }

// Numbers the cues from 1.
fn show_of(settings: [List<Setting>]) -> List<Cue> {
  List.filled_by(settings.size, at => Cue {
    heading: Heading { number: cue_number(at + 1), fade: none, label: "" },
    settings: settings[at],
  })
}

fn as_read(cues: [Cue]) -> List<Cue<Command>> {
  cues.map(cue => Cue { heading: cue.heading, settings: as_commands(cue.settings) })
}

fn unpatched(cues: [Cue<Command>], start: Size, source: Desk, target: Desk) -> List<Cue> {
  transfer(cues, start, source, target, Patch.new([], [], target.channels))
}

const three_cues = show_of([[set(1, 4, 50)], [set(2, 2, 0), set(4, 5, 50)], []])

test "a lamp that a scene leaves out is put out on a desk that stores changes" {
  expect unpatched(as_read(three_cues), 0, scene_desk, change_desk)
    == show_of([[set(1, 8, 0), set(1, 4, 50)], [set(1, 3, 0), set(5, 5, 50)], [set(4, 5, 0)]])
}

test "a lamp that keeps its level is repeated on a desk that stores scenes" {
  expect unpatched(as_read(three_cues), 0, change_desk, scene_desk)
    == show_of([[set(1, 4, 50)], [set(1, 1, 50), set(3, 5, 50)], [set(1, 1, 50), set(3, 5, 50)]])
}

test "an excerpt begins by setting every channel" {
  expect unpatched(as_read(three_cues), 2, change_desk, change_desk) == [
    Cue { heading: three_cues[2].heading, settings: [set(1, 8, 0), set(1, 1, 50), set(3, 5, 50)] },
  ]
}

test "a smaller desk is refused only if a written cue lights a channel that it lacks" {
  small = Desk { ..each(scene_desk, change_desk), channels: 4 }
  cues = as_read(show_of([[set(3, 7, 50)], [], [set(5, 8, 0)]]))
  expect unpatched(cues, 0, change_desk, small) fails Refusal { cue: 1, misfit: :no_place(5) }
  expect unpatched(cues, 1, change_desk, small) fails Refusal { cue: 2, misfit: :no_place(5) }
  expect unpatched(cues, 2, change_desk, small)[0].settings.last() == set(3, 4, 50)
}
