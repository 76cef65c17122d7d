// What a caller may ask of the stored program, before a store or a removal replaces it.
import error
import sql
import server/http

pub type Conditions {
  sha256: Text?,           // From If-Match. It needs a stored text with this digest.
  needs_no_program: Bool,  // From If-None-Match.
}

// HTTP has more forms, such as lists and weak tags. They're refused, so that none is ignored.
pub fn read(request: http.Request) -> Conditions {
  none_match = request.header("if-none-match")
  if none_match is some(value) and value != "*" {
    fail error.bad_request("If-None-Match can only be *")
  }

  sha256: Text? = if request.header("if-match") is some(tag) { digest_in(tag) } else { none }
  Conditions { sha256, needs_no_program: none_match is not none }
}

pub fn tag_of(sha256: Str) -> Text { "\"{sha256}\"" }

fn digest_in(tag: Str) -> Str {
  if tag.strip_prefix("\"")?.strip_suffix("\"") is some(digest)
      and digest.size == 64
      and digest.bytes.all(byte => byte is '0'..='9' | 'a'..='f') {
    return digest
  }

  fail error.bad_request("If-Match has to be 64 lower-case hex digits, in quotes")
}

// Whether the row `program` may be replaced or removed. It's SQL so that an insert can ask it too,
// of a row that another caller has only just added.
pub fn Conditions.are_met_by_row(self) -> sql.Fragment<Conditions> {
  "(not {@needs_no_program} and program.sha256 = coalesce({@sha256}, program.sha256))"
}

pub fn Conditions.need_a_program(self) -> Bool { @sha256 is not none }

pub fn unmet() -> error.Error {
  error.new(412, "the stored program isn't the one that was expected", code: "program_changed")
}
