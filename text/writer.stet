// Writes cues in the format that reader.stet reads.

import ../core/meaning { ascends, order_is_ignored, stated_level }
import ../core/show { Channel, Cue, Heading, Overlap, Setting }

// Gives each level of a cue one line, brightest first.
pub fn write_cues(cues: [Cue]) -> Text {
  proved require every cue in cues { ascends(cue.settings) }

  var text = ""
  for cue in cues {
    write_heading(edit text, cue.heading)

    settings = brightest_first(cue.settings)
    for alike in settings.chunks_by(setting => setting.level) {
      text.add("  ")
      write_selection(edit text, alike)
      text.add(" @ {alike[0].level}\n")
    }
  }

  text
}

// Writes a cue number or a time with no more places than it needs.
pub fn decimal_text<D: Decimal>(number: D) -> Text { number.text().without_trailing_zeros() }

// If a channel were named twice, this could change which of its levels is the latest.
fn brightest_first(settings: [Setting]) -> List<Setting> {
  proved require ascends(settings)
  claim every channel: Channel, overlap: Overlap {
    stated_level(result, overlap, channel) == stated_level(settings, overlap, channel)
  } by {
    order_is_ignored(settings, result, overlap, channel)
  }

  var sorted = copy settings
  sorted.sort_by_int(setting => -Int(setting.level))
  sorted
}

fn write_heading(edit text: Text, heading: Heading) {
  text.add("cue {decimal_text(heading.number)}")
  if heading.fade is some(fade) {
    text.add(" fade {decimal_text(fade.up)}")
    if fade.down != fade.up { text.add("/{decimal_text(fade.down)}") }
  }

  if not heading.label.is_empty() { text.add(" \"{heading.label}\"") }
  text.push('\n')
}

fn write_selection(edit text: Text, settings: [Setting]) {
  for at, setting in settings {
    if at > 0 { text.push(',') }
    text.add("{setting.first}")
    if setting.last > setting.first { text.add("-{setting.last}") }
  }
}
