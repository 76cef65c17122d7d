fn shown(line: Str) -> Text { split(line).map(word => word.text()).join(" ") }

expect shown("N10 G01 X-1.5 Y+2. Z-.25 F0.00125") == "N10 G1 X-1.5 Y2 Z-0.25 F0.00125"
expect shown("g1x1\tf 1 00") == "G1 X1 F100"
expect shown("G1 (F999; größer) X1 ; F888 (") == "G1 X1"
expect shown("X1.2500000") == "X1.25"
expect shown(each("", "  ", "%", "(only a comment)")) == ""

test "what isn't a plain word is refused" {
  line = each(
    "F#1",
    "F[1+2]",
    "F1+2",
    "F--1",
    "F",
    "F.",
    "F1.2.3",
    "F0.000001",
    "F99999999999999999999",
    "12",
    "G1 é",
    "% G1",
    "G1 (open",
    "G1 (a (b) F9)",
    "G1 ) X1",
    "G1 ; then\rF9999",
    "G1 (\0)",
  )
  expect split(line) fails Refusal { .. }
}

test "a line may begin with one slash, after any spaces or tabs" {
  slash = each("/", "  /", "\t/ ", " \t /")
  expect shown("{slash}N5 G1 X1 (1/2) ; a/b") == "N5 G1 X1"
  expect shown("{slash}{each("", "%", "(measure here)", "; measure here")}") == ""
}

test "any other slash is refused, and so is a numbered switch" {
  line = each("//M9", "/ /M9", "/2 M9", "/ 2", "N5 /M9", "(a) /M9", "/M9/", "Z-64/2", "%/", "\r/M9")
  expect split(line) fails Refusal { .. }
}

fn words_or_reason(line: Str) -> Text {
  shown(line) catch Refusal { reason } { reason }
}

test "what follows the slash is read as it is without one" (line: Text) {
  if line.size >= max_line_bytes or line.trim_start().starts_with("/") { return }
  expect words_or_reason("/{line}") == words_or_reason(line)
}

test "a slash counts toward a line's 1,000 bytes, and so do the spaces before it" {
  line = each("/X1", "  /X1")
  expect shown(line.pad_end(1_000)) == "X1"
  expect words_or_reason(line.pad_end(1_001)) == "is over 1000 bytes long"
}

test "a line may have 1,000 bytes" {
  expect shown("X1".pad_end(1_000)) == "X1"
  expect split("X1".pad_end(1_001)) fails Refusal { .. }
}

test "a number reads back as it's written" (number: Number) {
  if number.units == Int.min_value() { return }  // Its digits alone don't fit.
  expect split("X{number}") == [Word { letter: 'X', number }]
}

test "any line is split or refused" (line: Text) {
  words = split(line) catch _ { return }
  expect words.all(word => word.letter is 'A'..='Z')
}

// An editor doesn't show the mark, so no other reason would make sense. Files that have been joined
// can have one on any line.
test "a byte order mark is named, whatever follows it" (rest: Text, is_full: Bool) {
  line = if is_full { rest.pad_end(max_line_bytes) } else { rest }
  expect split("\u{feff}{line}") fails Refusal { reason } and reason.contains("byte order mark")
}
