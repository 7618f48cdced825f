// Splits a cue file or a patch into lines, and a line into words and signs.

// Why a line can't be read.
pub table Fault    | message: Str {
  bad_cue_number   | "expected a cue number, with at most three decimal places"
  cue_out_of_order | "a cue's number has to be higher than the one before"
  bad_fade         | "expected a fade time in seconds, with at most three decimal places"
  bad_label        | "a label has to be UTF-8, and end with a quote on the same line"
  outside_cue      | "levels have to come after a cue line"
  bad_group_name   | "expected a group's name, which begins with a letter and isn't cue or group"
  repeated_group   | "there's already a group with this name"
  missing_members  | "expected = and the group's channels"
  unknown_group    | "no group with this name has been defined"
  bad_channel      | "expected a channel number"
  no_such_channel  | "the source desk has no such channel"
  backward_range   | "a range has to go upward"
  missing_level    | "expected a comma, or @ and a level"
  bad_level        | "expected a whole level from 0 to 100, full or out"
  extra_text       | "expected the end of the line"
  missing_targets  | "expected a comma, or > and the target channels or cut"
  no_such_target   | "the target desk has no such channel"
  repeated_source  | "a source channel can be named only once"
  uneven_sides     | "expected as many channels on each side, or just one on either"
}

// Lines and columns count from 1, and a column is a byte.
pub data BadLine { line: Int, column: Int, fault: Fault }

const blank = ascii_set(" \t")
const line_break = ascii_set("\r\n")
const byte_order_mark: [u8; 3] = [0xEF, 0xBB, 0xBF]

// `start` is where the last word or sign was looked for, which is where a fault is reported.
pub type Line { number: Int, bytes: [u8], start: Size = 0, position: Size = 0 }
  where position <= bytes.size
  claim is_one_line(@bytes)

pub spec fn is_one_line(bytes: [u8]) -> Bool {
  every byte in bytes { byte is not '\r' | '\n' }
}

// A lone CR ends a line too, or an old Mac's file that begins with a comment would read as empty.
pub fn split_lines(text: [u8]) -> List<Line> {
  var lines = List<Line>(), rest = text.strip_prefix(byte_order_mark) else text
  while not rest.is_empty() {
    end = rest.find_in(line_break) else rest.size
    lines.push(Line { number: lines.size + 1, bytes: rest[..end] })
    if end == rest.size { break }
    rest = rest[end..].strip_prefix("\r\n") else rest[end + 1..]
  }

  lines
}

pub fn Line.error(self, fault: Fault) -> BadLine {
  BadLine { line: @number, column: @start + 1, fault }
}

// The error to report at the next word, for a fault that's only found once more has been read.
pub fn Line.error_ahead(edit self, fault: Fault) -> BadLine {
  @skip_blanks()
  @error(fault)
}

// Returns true if no more than a comment is left.
pub fn Line.is_at_end(edit self) -> Bool {
  @skip_blanks()
  @position == @bytes.size or @bytes[@position] == '#'
}

// Reads a name or a number. The result is empty if something else comes next.
pub fn Line.word(edit self) -> [u8] {
  @skip_blanks()
  rest = @bytes[@position..]
  size = rest.find_where(byte => not is_in_word(byte)) else rest.size
  @position += size
  rest[..size]
}

// Reads a name, if that comes next, and returns it in lower case.
pub fn Line.name(edit self) -> List<u8>? {
  @skip_blanks()
  first = try @bytes.get(@position)
  if not is_letter(first) { return none }
  @word().lower_ascii()
}

// Reads `keyword`, in either case, if that's the next word.
pub fn Line.skip_keyword(edit self, keyword: Str) -> Bool {
  before = @position
  if @word().equals_no_case_ascii(keyword) { return true }
  @position = before
  false
}

// Reads `sign`, if that comes next.
pub fn Line.skip_sign(edit self, sign: u8) -> Bool {
  @skip_blanks()
  if @bytes.get(@position) != sign { return false }
  @position += 1
  true
}

// Reads text in quotes, if that comes next.
pub fn Line.quoted(edit self) -> Text? {
  if not @skip_sign('"') { return none }
  rest = @bytes[@position..]
  size = rest.find('"') else fail @error(:bad_label)
  text = rest[..size].utf8() else fail @error(:bad_label)
  @position += size + 1
  text
}

fn Line.skip_blanks(edit self) {
  @position = @bytes.skip(@position, blank)
  @start = @position
}

// A point is part of a word, so that a level of 2.5 is refused whole.
fn is_in_word(byte: u8) -> Bool { is_letter(byte) or byte.is_digit() or byte is '_' | '.' }

// Any byte outside ASCII counts, so that a group can be named in any language.
fn is_letter(byte: u8) -> Bool { byte.is_letter() or byte >= 0x80 }
