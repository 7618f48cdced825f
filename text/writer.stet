// Writes cues in the format that reader.stet reads.

import ../core/show { Cue, Heading, Setting }

// Gives each level of a cue one line, brightest first. That reorders the settings, so it's only
// right for cues that name no channel twice.
pub fn write_cues(cues: [Cue]) -> Text {
  var text = ""
  for cue in cues {
    write_heading(edit text, cue.heading)

    var settings = copy cue.settings
    settings.sort_by_int(setting => -Int(setting.level))
    for alike in settings.chunks_by(setting => setting.level) {
      text.add("  ")
      write_selection(edit text, alike)
      text.add(" @ {alike[0].level}\n")
    }
  }

  text
}

// Writes a cue number or a time with no more places than it needs.
pub fn decimal_text<D: Decimal>(number: D) -> Text { number.text().without_trailing_zeros() }

fn write_heading(edit text: Text, heading: Heading) {
  text.add("cue {decimal_text(heading.number)}")
  if heading.fade is some(fade) {
    text.add(" fade {decimal_text(fade.up)}")
    if fade.down != fade.up { text.add("/{decimal_text(fade.down)}") }
  }

  if not heading.label.is_empty() { text.add(" \"{heading.label}\"") }
  text.push('\n')
}

fn write_selection(edit text: Text, settings: [Setting]) {
  for at, setting in settings {
    if at > 0 { text.push(',') }
    text.add("{setting.first}")
    if setting.last > setting.first { text.add("-{setting.last}") }
  }
}
