import ../tests/helpers { accepted_between, span }

// Returns where and why a patch is refused, from a desk with 600 channels to one with 24.
fn refusal(text: [u8]) -> Text {
  _ = read_patch(text, 600, 24) catch e { return "{e.line}:{e.column} {e.fault.name}" }
  "accepted"
}

test "reads pairs, splits, shares and cuts" {
  text = """
    # For the house
    1-4>9             # shares
    501 - 504 > 11-14 # pairs

    600 > 20, 22      # splits
    7, 30-40 > Cut
    """
  patch = read_patch(text, 600, 24)
  expect patch.cuts == [span(7, 7), span(30, 40)]
  expect patch.links == [
    Link { sources: span(1, 4), targets: span(9, 9) },
    Link { sources: span(501, 504), targets: span(11, 14) },
    Link { sources: span(600, 600), targets: span(20, 20) },
    Link { sources: span(600, 600), targets: span(22, 22) },
  ]
}

test "any system's line ends are read, with or without a byte order mark" {
  end = each("\n", "\r\n", "\r")
  text = "{each("", "\u{FEFF}")}1 > 2 # Moved{end}{end}\t3 > cut{end}"
  expect read_patch(text, 600, 24).links == [Link { sources: span(1, 1), targets: span(2, 2) }]
  expect read_patch(text, 600, 24).cuts == [span(3, 3)]
  expect refusal("{text}?") == "4:1 bad_channel"
}

test "no stray byte is passed over" {
  expect accepted_between("", "99 > 5", refusal) == "\t\n\r #012345"
  expect accepted_between("100", "200 > 5", refusal) == ",-"
  expect accepted_between("100 ", " 5", refusal) == ">"
  expect accepted_between("100 >", "5", refusal) == "\t 01"
  expect accepted_between("100 > 10", "20", refusal) == "#,-"
  expect accepted_between("100 > 10", "", refusal) == "\t\n\r #"
  expect accepted_between("100 > cut", "", refusal) == "\t\n\r #"
}

type FewChannels = u32 where 1 <= it <= 30

test "the first line to name a source again is refused" (drawn: List<(FewChannels, FewChannels)>) {
  var text = "", seen = Set<Int>(), wanted = "accepted"
  for at, (first, other) in drawn {
    last = first + other % 4
    text.add("{first}-{last} > {if at % 2 == 0 { "1" } else { "cut" }}\n")
    for channel in first..=last {
      if seen.has(channel) and wanted == "accepted" { wanted = "{at + 1}:1 repeated_source" }
      seen.add(channel)
    }
  }

  expect refusal(text) == wanted
}

test refusal {
  ""                       => "accepted"
  "1-2 > 5, 5"             => "accepted"
  "1 > 5\n2 > 5"           => "accepted"
  "1-3 > 5-6"              => "1:7 uneven_sides"
  "1-2 > 5-7"              => "1:7 uneven_sides"
  "1-3 > 5, 5"             => "1:7 uneven_sides"
  "1 > 25"                 => "1:5 no_such_target"
  "1 > 20-25"              => "1:8 no_such_target"
  "1 > 0"                  => "1:5 no_such_target"
  "0 > 1"                  => "1:1 no_such_channel"
  "601 > cut"              => "1:1 no_such_channel"
  "4-1 > 5-8"              => "1:3 backward_range"
  "1-4 > 8-5"              => "1:9 backward_range"
  "front > 5-8"            => "1:1 bad_channel"
  "1-4 > front"            => "1:7 bad_channel"
  "> 1"                    => "1:1 bad_channel"
  "1 >"                    => "1:4 bad_channel"
  "1 > 5, cut"             => "1:8 bad_channel"
  "1 > cuts"               => "1:5 bad_channel"
  "1"                      => "1:2 missing_targets"
  "1 2 > 5"                => "1:3 missing_targets"
  "1 > cut, 5"             => "1:8 extra_text"
  "1 > 2 > 3"              => "1:7 extra_text"
  "1-3 > 5-6 7"            => "1:11 extra_text"
  "1, 1 > 5, 6"            => "1:4 repeated_source"
  "1-4 > 5-8\n4 > cut"     => "2:1 repeated_source"
  "4 > cut\n9, 1-8 > 1\n?" => "2:4 repeated_source"
}
