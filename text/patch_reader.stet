// Reads a patch. README.md describes the format.

import sorted { SortedMap }
import ../core/link { Link, link_up }
import ../core/patch { Patch }
import ../core/show { Channel, Range }
import ./line { Line, split_lines }
import ./reader { read_range }

// The source ranges that have been named, each as its first channel under its last. None overlap.
type Named = SortedMap<Channel, Channel>

// Reads a patch between two desks, whose last channels are `last_source` and `last_target`.
pub fn read_patch(text: [u8], last_source: Channel, last_target: Channel) -> Patch {
  claim if succeeds { result.channels == last_target }

  var links = List<Link>()
  var cuts = List<Range>()
  var named: Named = SortedMap.new()
  var lines = split_lines(text)
  for edit line in lines {
    if line.is_at_end() { continue }

    sources = read_sources(edit line, edit named, last_source)
    if not line.skip_sign('>') { fail line.error(:missing_targets) }

    if line.skip_keyword("cut") {
      if not line.is_at_end() { fail line.error(:extra_text) }
      cuts.extend(sources)
    } else {
      links.append(read_links(edit line, sources, last_target))
    }
  }

  Patch.new(links, cuts, last_target)
}

fn read_sources(edit line: Line, edit named: Named, channels: Channel) -> List<Range> {
  var sources = List<Range>()
  loop {
    repeated = line.error_ahead(:repeated_source)
    range = read_range(edit line, channels)
    if overlaps(named, range) { fail repeated }
    _ = named.put(range.last, range.first)
    sources.push(range)
    if not line.skip_sign(',') { return sources }
  }
}

// Of the ranges that don't end before `range`, the first one begins earliest.
fn overlaps(named: Named, range: Range) -> Bool {
  var later = named.iter().at_least(range.first)
  later.next() is some(entry) and entry.value <= range.last
}

// Reads the rest of a line as the targets of `sources`.
fn read_links(edit line: Line, sources: [Range], channels: Channel) -> List<Link> {
  claim if succeeds {
    every link in result { link.targets.last <= channels }
  }

  uneven = line.error_ahead(:uneven_sides)
  var targets = List<Range>()
  loop {
    invariant every range in targets { range.last <= channels }

    targets.push(read_range(edit line, channels, :no_such_target))
    if not line.skip_sign(',') { break }
  }

  // This comes first, since a missing comma would make the counts wrong too.
  if not line.is_at_end() { fail line.error(:extra_text) }
  link_up(sources, targets) else fail uneven
}
