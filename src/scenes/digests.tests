// Which text a range is for.
import sql
import server/db { Schema }
import server/scenarios { Reply }
import server/test_db
import ../database
import ../main
import ./helpers {
  Caller, Edit, Fetcher, Worker, by_hand, cut_at, digest_of, first_feed, open_shop, outcome, shaft,
  shaft_range, stocked_shop, with_server,
}

with scenarios

// Expects the list and both range routes to give this digest of the shaft. Returns the reports.
fn expect_digest(owner: Worker, askers: [Fetcher], digest: Str) -> List<Reply> {
  expect owner.get("/programs").text_at("items.0.sha256") == digest
  reports = askers.map(asker => asker.fetch())
  for report in reports { expect report.text_at("program_sha256") == digest }
  reports
}

test "a report tells apart texts that had the same name and revision" {
  with_server(() => {
    ann = open_shop("ann")
    machine = ann.add_machine()
    askers = ann.fetchers(machine)
    for (source, expected, digest) in [
      (
        cut_at("0.28"),
        "68-101 68-101",
        "faa744ef00e1972f8ca8b6b75ad63bf4e808d18320e5ea08e75bc57d6ce63178",
      ),
      (
        cut_at("0.2"),
        "80-120 80-120",
        "ccbe0ee171d99d7527c6a00d0f95f31ab8172d8edafc0953024ad88f018cb62c",
      ),
      (
        cut_at("0.3"),
        "tool_max_feed",
        "9f25a464ed5ce516f4ce79faec10cc858a92d1a0f08c8254ceb5dcaf378bfffe",
      ),
      (
        cut_at("0.2").replace("\n", "\r\n"),
        "80-120 80-120",
        "2413fe4c95a0940a5a5eaab845472b64ded7c8b407aede47fe40f6bc5eb4f7ce",
      ),
    ] {
      saved = ann.put_program("shaft", source)
      expect saved.int_at("revision") == 1 and saved.text_at("sha256") == digest
      for report in expect_digest(ann, askers, digest) {
        expect outcome(report) == expected and report.int_at("program_revision") == 1
        if report.text_at("status") == "unsafe" { expect report.int_at("line") == 4 }
      }

      expect ann.delete("/programs/shaft").status() == 204
    }
  })
}

test "a program is stored, returned, digested and checked with its slashes" {
  with_server(() => {
    ann = open_shop("ann")
    machine = ann.add_machine()
    fetchers = ann.fetchers(machine)
    source = "G21 G95\nT1 M6\nS1000 M3\n/M8\nG1 Z-30 F0.2\n/M1\nM30\n"
    expect ann.put_program("shaft", source).text_at("sha256") == digest_of(source)
    expect ann.get("/programs/shaft").body == source
    for report in expect_digest(ann, fetchers, digest_of(source)) {
      expect outcome(report) == "80-120 80-120"
    }

    _ = ann.put_program("shaft", source.replace("/M1", "/G1 Z-32 F0.3"))
    for report in fetchers.map(asker => asker.fetch()) {
      expect outcome(report) == "tool_max_feed" and report.int_at("line") == 6
      expect report.text_at("block") == "/G1 Z-32 F0.3"
    }
  })
}

// What a database might escape, trim or normalize.
table Piece | text: Str {
  backslash | `\`
  octal     | `\101`
  hex       | `\x41`
  quote     | "'"
  space     | " "
  tab       | "\t"
  accent    | "é"
  combining | "e\u{301}"
  emoji     | "🔧"
  new_line  | "\n;"
  cr_lf     | "\r\n;"
}

data Draft { comment: [Piece; 6], is_too_fast: Bool, removes_first: Bool }

fn Draft.source(self) -> Text {
  cut = cut_at(if @is_too_fast { "0.3" } else { "0.2" })
  "{cut};{@comment.map(piece => piece.text).join("")}"
}

test "whatever is stored and removed, each digest is that of the bytes that were last sent" (
  drafts: [Draft; 4],
) {
  set_time_limit(5m)
  with_server(() => {
    (ann, machine) = stocked_shop("ann")
    askers = ann.fetchers(machine)
    for draft in drafts {
      if draft.removes_first { expect ann.delete("/programs/shaft").status() == 204 }
      digest = digest_of(draft.source())
      expect ann.put_program("shaft", draft.source()).text_at("sha256") == digest
      for report in expect_digest(ann, askers, digest) {
        expect outcome(report) == if draft.is_too_fast { "tool_max_feed" } else { shaft_range }
      }
    }
  })
}

test "a report has the digest of the text that it's from, when that's replaced during the fetch" {
  change = each(Edit.replace_program, Edit.recreate_program)
  (caller, is_cached) = (each(Caller.all), each(false, true))
  with_server(() => {
    (ann, machine) = stocked_shop("ann")
    asker = ann.fetcher(caller, machine)
    if is_cached {
      expect asker.fetch().text_at("program_sha256") == digest_of(shaft)
    }

    for report in asker.replies_during(change.locked, () => change.make(ann, machine)) {
      expect report.text_at("block") == "G1 Z-30 F2 (turn)"
      expect report.text_at("program_sha256") == digest_of(shaft.replace("F0.2", "F2"))
    }
  })
}

// The migrations ahead of "add_program_sha256". The server runs the rest when it starts.
const steps_before_digests = 16

test "programs from before there were digests have them, and keep their revisions" {
  readable = "{shaft} ; {Piece.all.map(piece => piece.text).join("")}"
  inserts: List<Sql> = [
    "insert into shop values ('tenant:old', 'Old')",
    "insert into program (shop_id, name, revision, source) values ('tenant:old', 'shaft', 7, {readable})",
    "insert into program (shop_id, name, source) values ('tenant:old', 'unread', {first_feed})",
  ]
  test_db.run(
    main.main,
    database.Migrations.steps[..steps_before_digests],
    inserts: inserts,
    () => {
      ann = Worker { ..open_shop("ann"), path: "/shops/tenant:old" }
      by_hand("update st_seat set tenant = 'tenant:old'")
      machine = ann.add_machine()
      askers = ann.fetchers(machine)
      for report in expect_digest(ann, askers, digest_of(readable)) {
        expect outcome(report) == shaft_range and report.int_at("program_revision") == 7
      }

      expect ann.get("/programs").text_at("items.1.sha256") == digest_of(first_feed)
      expect ann.delete("/programs/unread").status() == 204
    },
  )
}
