// Which words a line of G-code has. The claims in words.stet are about these terms, so they call
// none of the code that splits a line.
import ./words { Number, Word }

// Returns none unless all of the line's code is words.
pub spec fn words_of(line: [u8]) -> List<Word>? {
  code = code_of(without_slash(line))
  if code == "%".bytes { [] } else { words_in(code) }
}

// An optional line begins with a slash, after any spaces or tabs.
pub spec fn is_optional(line: [u8]) -> Bool { line.get(indent(line)) == '/' }

pub spec fn without_slash(line: [u8]) -> [u8] {
  if is_optional(line) { line[indent(line) + 1..] } else { line }
}

spec fn indent(line: [u8]) -> Int {
  line.find_where(byte => byte != ' ' and byte != '\t') else line.size
}

// What's left without comments and spaces, in upper case.
pub spec fn code_of(line: [u8]) -> [u8] {
  decreases line.size

  first = line.first() else return []
  match first {
    ';' => []
    '(' => code_of(after_comment(line[1..]))
    ' ' | '\t' => code_of(line[1..])
    else => [first.upper_ascii()] + code_of(line[1..])
  }
}

pub spec fn after_comment(text: [u8]) -> [u8] {
  claim result.size <= text.size

  first = text.first() else return []
  if first == ')' { text[1..] } else { after_comment(text[1..]) }
}

// A word is a letter and a number, which is all that comes before the next letter.
pub spec fn words_in(code: [u8]) -> List<Word>? {
  decreases code.size

  letter = code.first() else return []
  if not letter.is_letter() { return none }
  rest = code[1..]
  end = rest.find_where(byte => byte.is_letter()) else rest.size
  number = number_of(rest[..end]) else return none
  later = words_in(rest[end..]) else return none
  [Word { letter, number }] + later
}

// Returns none for a number that's malformed, too large, or has more than five decimal places.
pub spec fn number_of(text: [u8]) -> Number? {
  unsigned = if text.first() is some('+' | '-') { text[1..] } else { text }
  (whole, after_point) = unsigned.cut('.')
  fraction = after_point else []
  if whole.size + fraction.size == 0 or not are_digits(whole) or not are_digits(fraction) {
    return none
  }

  if any place in 5..fraction.size { fraction[place] != '0' } { return none }
  units = value_of_digits(whole, 10) * 100_000
    + digit_at(fraction, 0) * 10_000
    + digit_at(fraction, 1) * 1_000
    + digit_at(fraction, 2) * 100
    + digit_at(fraction, 3) * 10
    + digit_at(fraction, 4)
  if not 0 <= units <= Int.max_value() { return none }
  Number.units(if text.first() == '-' { -units } else { units })
}

pub spec fn are_digits(text: [u8]) -> Bool {
  every byte in text { '0' <= byte <= '9' }
}

spec fn digit_at(digits: [u8], at: Int) -> Int {
  if digits.get(at) is some(digit) { Int(digit) - Int('0') } else { 0 }
}
