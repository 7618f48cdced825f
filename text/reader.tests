import ../tests/helpers { accepted_between, cues_in, set }

// Returns where and why a file is refused, on a desk with 48 channels.
fn refusal(text: [u8]) -> Text {
  _ = read_cues(text, 48) catch e { return "{e.line}:{e.column} {e.fault.name}" }
  "accepted"
}

test "reads headings, ranges and levels" {
  text = """
    # Act one
    cue 1 fade 3/0.25 "Bühne #1"  # A comment
      1-4, 7 @ 50
      48@FULL

    CUE 1.5 Fade 2
      2 - 3 @ out
    cue 2
    """
  expect cues_in(text, 48) == [
    Cue {
      heading: Heading { number: 1, fade: Fade { up: 3, down: 0.25 }, label: "Bühne #1" },
      settings: [set(1, 4, 50), set(7, 7, 50), set(48, 48, 100)],
    },
    Cue {
      heading: Heading { number: 1.5, fade: Fade { up: 2, down: 2 }, label: "" },
      settings: [set(2, 3, 0)],
    },
    Cue { heading: Heading { number: 2, fade: none, label: "" }, settings: [] },
  ]
}

test "a group stands for its channels, in the order that it's named" {
  text = """
    group Front = 1-6, 11
    cue 1
      20, FRONT @ 80
    group bühne_2 = 4-9
      bühne_2 @ 30
    """
  expect cues_in(text, 48)[0].settings
    == [set(20, 20, 80), set(1, 6, 80), set(11, 11, 80), set(4, 9, 30)]
}

test "a group keeps every member, however many it lists" {
  lamps = List.filled_by(each(1, 5, 48, 300, 5000), at => Channel(2 * at + 1))
  text = "group wash = {lamps.map(lamp => "{lamp}").join(", ")}\ncue 1\n2, wash, 4, wash @ 50"
  wash = lamps.map(lamp => set(lamp, lamp, 50))
  expect cues_in(text, 10_000)[0].settings == [set(2, 2, 50)] + wash + [set(4, 4, 50)] + wash
}

test "groups with long names that are nearly the same are told apart" {
  lamps = List.filled_by(5000, at => Channel(at + 1))
  names = lamps.map(lamp => "{"front_of_house.".repeat(20)}{lamp}")
  var text = ""
  for at, name in names { text.add("group {name} = {lamps[at]}\n") }
  text.add("cue 1\n{names.join(", ")} @ 50")
  expect cues_in(text, 5000)[0].settings == lamps.map(lamp => set(lamp, lamp, 50))
}

test "any system's line ends are read, with or without a byte order mark" {
  end = each("\n", "\r\n", "\r")
  text = "{each("", "\u{FEFF}")}# Tour{end}cue 1{end}{end}3 @ 0{end}"
  expect cues_in(text, 48)[0].settings == [set(3, 3, 0)]
  expect refusal("{text}?") == "5:1 bad_channel"
}

test "a comment may be in any encoding, but a label is UTF-8" {
  expect refusal(concat(["cue 1 # ", [0xFC]])) == "accepted"
  expect refusal(concat(["cue 1 \"", [0xFC], "\""])) == "1:7 bad_label"
}

test "a name may begin with a keyword, or with a letter of any language" {
  name = each("cue_lights", "Cue2", "groups", "full", "out", "fade", "écran", "舞台")
  expect cues_in("group {name} = 3\ncue 1\n{name} @ 50", 48)[0].settings == [set(3, 3, 50)]
}

test "no stray byte is passed over" {
  expect accepted_between("cue 1\n", "3 @ 5", refusal) == "\t\n\r #01234"
  expect accepted_between("cue 1\n3", "4 @ 5", refusal) == ",-"
  expect accepted_between("cue 1\n30 ", " 5", refusal) == "@"
  expect accepted_between("cue 1\n30 @", "5", refusal) == "\t 0123456789"
  expect accepted_between("cue 1\n3 @ 50", "", refusal) == "\t\n\r #"
  expect accepted_between("cue 1\n3 @ full", "", refusal) == "\t\n\r #"
  expect accepted_between("cue 1.125", "", refusal) == "\t\n\r #0"
  expect accepted_between("group a = 30", "", refusal) == "\t\n\r #"
}

test "a name has just the bytes that README.md lists" {
  capitals = "ABCDEFGHIJKLMNOPQRSTUVWXYZ"
  small = capitals.lower_ascii()
  outside_ascii = List.filled_by(128, at => u8(128 + at))
  expect accepted_between("group ", " = 1", refusal) == concat([capitals, small, outside_ascii])
  expect accepted_between("group a", "z = 1", refusal)
    == concat([".0123456789", capitals, "_", small, outside_ascii])
}

test refusal {
  ""                                 => "accepted"
  "cue"                              => "1:4 bad_cue_number"
  "cue -1"                           => "1:5 bad_cue_number"
  "cue 1e3"                          => "1:5 bad_cue_number"
  "cue 1.0001"                       => "1:5 bad_cue_number"
  "cue 99999999999999999999"         => "1:5 bad_cue_number"
  "cue 1.5\ncue 1.50"                => "2:5 cue_out_of_order"
  "cue 1.9\ncue 1.10"                => "2:5 cue_out_of_order"
  "cue 1 fade"                       => "1:11 bad_fade"
  "cue 1 fade 2/"                    => "1:14 bad_fade"
  "cue 1 fade 1:30"                  => "1:13 extra_text"
  "cue 1 \"Dawn"                     => "1:7 bad_label"
  "cue 1 delay 2"                    => "1:7 extra_text"
  "1 @ 50"                           => "1:1 outside_cue"
  "group 1 = 2"                      => "1:7 bad_group_name"
  "group Cue = 2"                    => "1:7 bad_group_name"
  "group GROUP = 2"                  => "1:7 bad_group_name"
  "group a = 1 2"                    => "1:13 extra_text"
  "group a = 1,"                     => "1:13 bad_channel"
  "group a = 1\ngroup A = 2"         => "2:7 repeated_group"
  "group a 1"                        => "1:9 missing_members"
  "group a ="                        => "1:10 bad_channel"
  "group a = 49"                     => "1:11 no_such_channel"
  "group a = 1\ngroup b = a"         => "2:11 bad_channel"
  "cue 1\na @ 50\ngroup a = 1"       => "2:1 unknown_group"
  "cue 1\n1, @ 50"                   => "2:4 bad_channel"
  "cue 1\n1.5 @ 50"                  => "2:1 bad_channel"
  "cue 1\n99999999999999999999 @ 50" => "2:1 bad_channel"
  "cue 1\n0 @ 50"                    => "2:1 no_such_channel"
  "cue 1\n40-49 @ 50"                => "2:4 no_such_channel"
  "cue 1\n4294967297 @ 50"           => "2:1 no_such_channel"
  "cue 1\n4-3 @ 50"                  => "2:3 backward_range"
  "cue 1\n21-3 @ 50"                 => "2:4 backward_range"
  "cue 1\n1 2 @ 50"                  => "2:3 missing_level"
  "cue 1\n1"                         => "2:2 missing_level"
  "cue 1\n1 @"                       => "2:4 bad_level"
  "cue 1\n1 @ 101"                   => "2:5 bad_level"
  "cue 1\n1 @ 256"                   => "2:5 bad_level"
  "cue 1\n1 @ outer"                 => "2:5 bad_level"
  "cue 1\n1 @ 2.5"                   => "2:5 bad_level"
  "cue 1\n1 @ 50 2 @ 60"             => "2:8 extra_text"
}
