// Splits a line of G-code into words, such as G1 and F0.25.
import ./wording {
  after_comment, are_digits, code_of, is_optional, number_of, without_slash, words_in, words_of,
}

pub const max_line_bytes = 1_000

// Five places are enough for a feed in inches per revolution.
pub type Number = Decimal(5)

// `letter` is in upper case.
pub data Word { letter: u8, number: Number }

// Why a line can't be used, in words for its programmer.
pub data Refusal { reason: Text }

pub fn split(line: Str) -> List<Word> {
  // No word is lost, made up or misread, and nothing is skipped but comments, spaces and an
  // optional line's slash.
  claim if succeeds { words_of(line.bytes) == some(result) }

  rest = after_slash(line) else line
  if rest.starts_with("\u{feff}") {
    fail Refusal {
      reason: "begins with a byte order mark, so save the program as UTF-8 without one",
    }
  }

  if line.size > max_line_bytes {
    fail Refusal { reason: "is over {max_line_bytes} bytes long" }
  }

  // A controller may end the line at a stray CR, and run what looks like the rest of a comment.
  if line.bytes.any(byte => byte < ' ' and byte != '\t') {
    fail Refusal { reason: "has a control character" }
  }

  code = without_comments(rest)
  if code == "%".bytes { return [] }

  var words = List<Word>(), at = 0
  while at < code.size {
    invariant if words_in(code[at..]) is some(later) { words_in(code) == some(words + later) }

    letter = code[at]
    if not letter.is_letter() {
      fail Refusal { reason: "has something other than words such as G1 and X2.5" }
    }

    end = code.skip(at + 1, number_bytes)
    number = read_number(code[at + 1..end])
      else fail Refusal { reason: "needs a number of up to 5 decimal places after {Char(letter)}" }
    words.push(Word { letter, number })
    at = end
  }

  words
}

const number_bytes = ascii_set("0123456789.+-")
const blanks = ascii_set(" \t")

// Returns none unless the line is optional.
pub fn after_slash(line: Str) -> Str? {
  claim (result is not none) == is_optional(line.bytes)
  claim (result else line).bytes == without_slash(line.bytes)

  line.trim_start_chars(blanks).strip_prefix("/")
}

// Also drops spaces, which mean nothing even inside a number, and turns letters to upper case.
fn without_comments(line: Str) -> List<u8> {
  claim if succeeds { result == code_of(line.bytes) }

  var code = List<u8>(), is_in_comment = false
  for at, byte in line.bytes {
    spec rest = line.bytes[at..]

    invariant code_of(line.bytes)
      == code + code_of(if is_in_comment { after_comment(rest) } else { rest })

    match (is_in_comment, byte) {
      (true, '(') => fail Refusal { reason: "has a comment inside a comment" }
      (true, ')') => is_in_comment = false
      (true, _) | (false, ' ' | '\t') => {}
      (false, '(') => is_in_comment = true
      (false, ';') => break
      (false, _) => code.push(byte.upper_ascii())
    }
  }

  if is_in_comment { fail Refusal { reason: "has a comment that isn't closed" } }
  code
}

// G-code allows forms such as "5." and "-.5". Digits that would have to be rounded give none.
fn read_number(text: [u8]) -> Number? {
  claim if result is not none { result == number_of(text) }

  is_negative = text.starts_with("-")
  unsigned = if is_negative or text.starts_with("+") { text[1..] } else { text }
  if not unsigned.any(byte => byte.is_digit()) { return none }

  (whole, after_point) = unsigned.cut('.')
  fraction = after_point else "".bytes
  var units = 0
  for at, byte in whole {
    invariant are_digits(whole[..at]) and units == value_of_digits(whole[..at], 10)

    units = try with_digit(units, byte)
  }

  for place in 0..Number.places { units = try with_digit(units, fraction.get(place) else '0') }
  if fraction.size > Number.places and fraction[Number.places..].any(byte => byte != '0') {
    return none
  }

  Number.units(if is_negative { -units } else { units })
}

fn with_digit(number: Int, digit: u8) -> Int? {
  (try number.checked_mul(10)).checked_add(try digit.to_digit(10))
}

pub fn to_whole(number: Number) -> Int? {
  if number.units % 100_000 == 0 { number.to_int(:down) } else { none }
}

pub fn Word.whole_number(self) -> Int? { to_whole(@number) }

pub fn Word.text(self) -> Text { "{Char(@letter)}{@number.text().without_trailing_zeros()}" }
