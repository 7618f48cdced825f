// Writes cues in the format that reader.stet reads.

import ../core/meaning {
  a_first_zero_never_wins, ascends, numbers_rise, opens_with_zero, order_is_ignored, stated_level,
}
import ../core/show { Channel, Cue, Heading, Overlap, Range, Setting }
import ./line { is_one_line }

// Gives each level of a cue one line.
pub fn write_cues(cues: [Cue]) -> Text {
  proved require every cue in cues { ascends(cue.settings) or opens_with_zero(cue.settings) }

  // The reader would refuse or misread any other headings.
  proved require numbers_rise(cues)
  proved require every cue in cues { is_writable(cue.heading) }

  var text = ""
  for cue in cues {
    write_heading(edit text, cue.heading)

    settings = in_written_order(cue.settings)
    for alike in settings.chunks_by(setting => setting.level) {
      text.add("  ")
      write_selection(edit text, alike, setting => setting.range())
      text.add(" @ {alike[0].level}\n")
    }
  }

  text
}

// The format has no minus sign, and no way to escape a quote or a line break.
pub spec fn is_writable(heading: Heading) -> Bool {
  heading.number >= 0
    and (if heading.fade is some(fade) { fade.up >= 0 and fade.down >= 0 })
    and not heading.label.bytes.has('"')
    and is_one_line(heading.label.bytes)
}

// Writes a cue number or a time with no more places than it needs.
pub fn decimal_text<D: Decimal>(number: D) -> Text { number.text().without_trailing_zeros() }

// The brightest come first, except that a zero stays ahead of lit channels that it also names.
// After them, it would put them out on a desk where the latest level wins.
fn in_written_order(settings: [Setting]) -> List<Setting> {
  proved require ascends(settings) or opens_with_zero(settings)
  claim every channel: Channel, overlap: Overlap {
    stated_level(result, overlap, channel) == stated_level(settings, overlap, channel)
  } by {
    if ascends(settings) {
      order_is_ignored(settings, result, overlap, channel)
    } else {
      order_is_ignored(settings[1..], result[1..], overlap, channel)
      a_first_zero_never_wins(settings, overlap, channel)

      // The result begins with the same zero.
      a_first_zero_never_wins(result, overlap, channel)
    }
  }

  claim if opens_with_zero(settings) { result[0] == settings[0] }

  zero_leads = settings is [first, second, ..] and first.level == 0 and first.last >= second.first
  var sorted = copy settings
  sorted[if zero_leads { 1 } else { 0 }..].sort_by_int(setting => -Int(setting.level))
  sorted
}

fn write_heading(edit text: Text, heading: Heading) {
  text.add("cue {decimal_text(heading.number)}")
  if heading.fade is some(fade) {
    text.add(" fade {decimal_text(fade.up)}")
    if fade.down != fade.up { text.add("/{decimal_text(fade.down)}") }
  }

  if not heading.label.is_empty() { text.add(" \"{heading.label}\"") }
  text.push('\n')
}

// Lists channels as a cue's line does, as in `4,501-504`.
pub fn selection_text(ranges: [Range]) -> Text {
  var text = ""
  write_selection(edit text, ranges, range => range)
  text
}

fn write_selection<T>(edit text: Text, items: [T], range_of: fn(T) -> Range) {
  for at, item in items {
    range = range_of(item)
    if at > 0 { text.push(',') }
    text.add("{range.first}")
    if range.last > range.first { text.add("-{range.last}") }
  }
}
