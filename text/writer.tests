import ../core/show { CueNumber, Fade, Level, Seconds }
import ../tests/helpers { cues_in }

test "channels at one level share a line" {
  cues = cues_in("cue 010.50 fade 2.0/2\n1-3 @ 50\n4 @ out\n5-5 @ 50\n8-9 @ full\ncue 20", 9)
  expect write_cues(cues) == "cue 10.5 fade 2\n  8-9 @ 100\n  1-3,5 @ 50\n  4 @ 0\ncue 20\n"
}

test "a zero that covers the lit channels stays ahead of them" {
  cues = cues_in("cue 1\n1-9 @ 0\n1-3 @ 50\n9 @ full", 9)
  expect write_cues(cues) == "cue 1\n  1-9 @ 0\n  9 @ 100\n  1-3 @ 50\n"
}

type Thousandths = Int where it >= 0

// The reader gives no other labels.
type Label = Text where not it.has('"') and not it.has('\n') and not it.has('\r')

// The settings may overlap more freely than a real caller's, since this only checks their spelling.
test "what's written reads back the same" (
  number: Thousandths,
  times: (Thousandths, Thousandths)?,
  label: Label,
  settings: List<Setting>,
) {
  fade = times.map(((up, down)) => Fade { up: Seconds.units(up), down: Seconds.units(down) })
  heading = Heading { number: CueNumber.units(number), fade, label }
  zeros = if settings is [a, b, ..] and a.level == 0 and b.first <= a.last { 1 } else { 0 }
  in_order = settings[..zeros] + settings[zeros..].sorted_by(setting => 100 - setting.level)
  expect cues_in(write_cues([Cue { heading, settings }]), u32.max_value())
    == [Cue { heading, settings: in_order }]
}

fn cue_of(number: Int, settings: [Setting]) -> Cue {
  Cue { heading: Heading { number: CueNumber.units(number), fade: none, label: "" }, settings }
}

fn lamp_at(channel: Int, level: Level) -> Setting {
  Setting { first: Channel(channel), last: Channel(channel), level }
}

test "a very long line reads back whole" {
  cues = [cue_of(1, List.filled_by(70_000, at => lamp_at(2 * at + 1, 50)))]
  expect cues_in(write_cues(cues), 140_000) == cues
}

test "a very long show reads back whole" {
  cues = List.filled_by(70_000, at => cue_of(at, [lamp_at(at + 1, Level(at % 101))]))
  expect cues_in(write_cues(cues), 70_000) == cues
}
