// These tests run the real server beside an empty database, on a simulated network and clock.
import sql
import tasks
import server/access_test { Customer }
import server/db { Schema }
import server/scenarios { Reply, TestClient, allow_wrong_statements, anonymous, as_user, wait }
import server/test_db
import ./scenes/helpers {
  Caller, Edit, Fetcher, Lathe, Tool, Worker, by_hand, by_hand_together, controller, cut_at,
  derated, digest_of, expect_unreadable, first_feed, first_feed_error, hold_slow_programs,
  key_request, lock_table, login_body, narrowed, open_shop, outcome, range_in, revised, shaft,
  shaft_range, sign_up, slow_down_saves, stocked_shop, with_server,
}

with scenarios

test "a session ends at a logout or a new password" {
  with_server(() => {
    first = sign_up("ann")
    second = as_user("ann").with_login(anonymous().post("/login", login_body("ann")))
    expect first.post("/logout", "").status() == 204
    expect first.get("/shops").status() == 401 and second.get("/shops").status() == 200

    passwords = `{"old_password":"ann's password","new_password":"a better password"}`
    third = as_user("ann").with_login(second.put("/password", passwords))
    expect second.get("/shops").status() == 401 and third.get("/shops").status() == 200
    expect anonymous().post("/login", login_body("ann")).status() == 401
  })
}

test "someone who has signed up can open a shop" {
  with_server(() => {
    opened = sign_up("ann").post("/shops", `{"name":"Ann's"}`)
    expect opened.status() == 201 and opened.text_at("name") == "Ann's"
    expect anonymous().post("/shops", `{"name":"Nobody's"}`).status() == 401
  })
}

test "a range follows each edit to the program, the machine and its tools" {
  with_server(() => {
    (ann, machine) = stocked_shop("ann")
    path = "{machine}/ranges/shaft"
    expect ann.get(path).body.trim()
      == `{"status":"safe","program_revision":1,"program_sha256":"`
        + digest_of(shaft)
        + `","machine_revision":1,`
        + `"feed":{"min":80,"max":120},"spindle":{"min":80,"max":120}}`
    expect ann.get(path).header("cache-control") == "no-store"

    _ = ann.put(machine, revised(1, derated(1_100, 288)))
    expect range_in(ann.get(path)) == "80-130 80-110"
    _ = ann.put(machine, revised(2, derated(1_100, 242)))
    expect range_in(ann.get(path)) == "80-110 80-110"
    by_minute = shaft.replace("G95", "G94").replace("F0.2", "F200")
    _ = ann.put_program("shaft", by_minute)
    expect range_in(ann.get(path)) == "64-121 50-110"

    _ = ann.put(machine, revised(3, derated(1_100, 199)))
    expect ann.get(path).body.trim()
      == `{"status":"unsafe","program_revision":2,"program_sha256":"`
        + digest_of(by_minute)
        + `","machine_revision":4,"line":5,`
        + `"block":"G1 Z-30 F200 (turn)","tool":1,"limit":"tool_max_feed",`
        + `"reason":"200 mm/min is over the maximum of 199 mm/min"}`
  })
}

test "a range doesn't outlive its program or its machine" {
  with_server(() => {
    (ann, machine) = stocked_shop("ann")
    path = "{machine}/ranges/shaft"
    expect ann.get(path).text_at("status") == "safe"
    _ = ann.delete("/programs/shaft")
    expect ann.get(path).status() == 404

    // It has the same name and revision as the one that was removed.
    expect ann.put_program("shaft", shaft.replace("F0.2", "F2")).int_at("revision") == 1
    expect ann.get(path).text_at("status") == "unsafe"
    _ = ann.delete(machine)
    expect ann.get(path).status() == 404
  })
}

test "a range is kept through time and through edits to other things" {
  with_server(() => {
    (ann, machine) = stocked_shop("ann")
    other = ann.add_machine(derated(1_100, 288))
    expect range_in(ann.get("{machine}/ranges/shaft")) == "80-120 80-120"
    _ = ann.put_program("pin")
    _ = ann.put(other, revised(1, derated(1_200, 288)))
    wait(1h)

    // From here on, no range can be worked out.
    allow_wrong_statements()
    by_hand("alter table program rename column source to hidden")
    expect range_in(ann.get("{machine}/ranges/shaft")) == "80-120 80-120"
    expect ann.get("{other}/ranges/shaft").status() == 500
  })
}

test "an edit that's made outside this server ends a range too" {
  with_server(() => {
    (ann, machine) = stocked_shop("ann")
    expect ann.get("{machine}/ranges/shaft").text_at("status") == "safe"

    // Even one that gets around the database's rules, and leaves the revision as it was.
    by_hand("alter table tool disable trigger user")
    by_hand("update tool set max_feed = 199")
    expect ann.get("{machine}/ranges/shaft").text_at("status") == "unsafe"
    expect by_hand("update program set source = 'M30'") fails error.Error { status: 500, .. }
  })
}

test "a program that got into the database unread is never given a range" {
  with_server(() => {
    (ann, machine) = stocked_shop("ann")
    expect ann.get("{machine}/ranges/shaft").text_at("status") == "safe"
    by_hand("update program set revision = 2, source = {shaft.replace("S1000", "G33 S180")}")
    refused = ann.get("{machine}/ranges/shaft")
    expect_unreadable(refused, "line 3 has G33, which isn't supported")
  })
}

test "an F gets a range once an earlier line has set its units" {
  with_server(() => {
    ann = open_shop("ann")
    machine = ann.add_machine()
    for source in [
      "G21 G94\nF200\nT1 M6\nS1000 M3\nG1 Z-30\nM30\n",
      "G21 G94\nT1 M6\nS1000 M3\nG21 G1 Z-30 F200\nM30\n",
    ] {
      expect ann.put_program("shaft", source).status() == 200
      expect outcome(ann.get("{machine}/ranges/shaft")) == "64-144 50-150"
    }
  })
}

test "a stored program whose first F has no units has no range, until it's mended" {
  with_server(() => {
    (ann, machine) = stocked_shop("ann")
    by_hand("update program set revision = 2, source = {first_feed}")
    for caller in Caller.all {
      expect_unreadable(ann.fetcher(caller, machine).fetch(), first_feed_error)
    }

    expect ann.get("/programs/shaft").body == first_feed

    expect ann.put_program("shaft", "G21\n{first_feed}").int_at("revision") == 3
    expect outcome(ann.get("{machine}/ranges/shaft")) == "64-144 50-150"
  })
}

// The lathe, with more tools that allow 100 to 600 mm/min.
fn lathe_with(numbers: [Int]) -> Lathe {
  Lathe { tools: numbers.map(number => Tool { number, min_feed: 100, max_feed: 600 }) + [Tool {}] }
}

// It faces to the center.
const facing: Str =
  "G18 G21 G7 G90 G91.1 G95\nT2 M6\nG96 D2500 S200 M3\nG0 X50 Z0\nG1 X-1 F0.2\nM30\n"

test "turning at constant surface speed has a range, or an unsafe line, on both routes" {
  with_server(() => {
    ann = open_shop("ann")
    machine = ann.add_machine(lathe_with([2]))
    fetchers = ann.fetchers(machine)
    _ = ann.put_program("shaft", facing)
    for asker in fetchers { expect outcome(asker.fetch()) == "63-120 63-150" }

    _ = ann.put_program("shaft", facing.replace("D2500", "D3500"))
    for asker in fetchers {
      expect outcome(asker.fetch()) == "tool_max_rpm" and asker.fetch().int_at("line") == 3
    }
  })
}

test "a program is stored, returned, digested and checked with its slashes" {
  with_server(() => {
    ann = open_shop("ann")
    machine = ann.add_machine()
    fetchers = ann.fetchers(machine)
    source = "G21 G95\nT1 M6\nS1000 M3\n/M8\nG1 Z-30 F0.2\n/M1\nM30\n"
    expect ann.put_program("shaft", source).text_at("sha256") == digest_of(source)
    expect ann.get("/programs/shaft").body == source
    for report in expect_digest(ann, fetchers, digest_of(source)) {
      expect outcome(report) == "80-120 80-120"
    }

    _ = ann.put_program("shaft", source.replace("/M1", "/G1 Z-32 F0.3"))
    for report in fetchers.map(asker => asker.fetch()) {
      expect outcome(report) == "tool_max_feed" and report.int_at("line") == 6
      expect report.text_at("block") == "/G1 Z-32 F0.3"
    }
  })
}

test "a program that's only safe with its optional lines run is never given a range" {
  with_server(() => {
    (ann, machine) = stocked_shop("ann")
    source = "G21 G95\nT1 M6\nS1000 M3 F0.3\n/F0.2\nG1 Z-30\nM30\n"
    _ = ann.put_program("shaft", source)
    for caller in Caller.all {
      report = ann.fetcher(caller, machine).fetch()
      expect outcome(report) == "tool_max_feed" and report.int_at("line") == 5
    }
  })
}

// It cuts with tool 2, before and after `line_5`.
fn two_cuts(line_5: Str) -> Text {
  "G21 G95\nT2 M6\nS1000 M3\nG1 Z-5 F0.2\n{line_5}\nG1 Z-30 F0.5\nM30\n"
}

test "a T without M6 is unsafe if the machine doesn't have its tool, on both routes" {
  with_server(() => {
    ann = open_shop("ann")
    machine = ann.add_machine(lathe_with([2]))
    fetchers = ann.fetchers(machine)
    for (block, tool) in [("T0101", 101), ("/T7", 7), ("T7", 7)] {
      expect ann.put_program("shaft", two_cuts(block)).status() == 200
      for report in fetchers.map(asker => asker.fetch()) {
        expect outcome(report) == "tool_table" and report.int_at("line") == 5
        expect report.text_at("block") == block and report.int_at("tool") == tool
        expect report.text_at("reason") == "tool {tool} isn't in the tool table"
      }
    }

    expect ann.put(machine, revised(1, lathe_with([2, 7]))).status() == 200
    for asker in fetchers { expect outcome(asker.fetch()) == "71-110 71-109" }
  })
}

test "T0, or a T that's in the tool table, changes nothing until M6" {
  with_server(() => {
    ann = open_shop("ann")
    path = "{ann.add_machine(lathe_with([2]))}/ranges/shaft"
    for block in ["T1", "T2", "T0"] {
      _ = ann.put_program("shaft", two_cuts(block))
      expect outcome(ann.get(path)) == "71-110 71-109"
    }

    _ = ann.put_program("shaft", two_cuts("T7 M6"))
    expect outcome(ann.get(path)) == "tool_table" and ann.get(path).int_at("line") == 6
  })
}

const range_narrowed: Str = "72-130 90-110"

test "whatever fails, an edit is saved whole or not at all, and the range agrees" {
  set_time_limit(5m)
  with_server(() => {
    (ann, machine) = stocked_shop("ann")
    path = "{machine}/ranges/shaft"
    expect range_in(ann.get(path)) == shaft_range

    edit_reply = simulate(() => ann.put(machine, revised(1, narrowed())))
    stored = ann.get(machine).body.trim()
    if edit_reply.end is :status(200) or stored != revised(1, Lathe {}) {
      expect stored == revised(2, narrowed()) and range_in(ann.get(path)) == range_narrowed
    } else {
      expect range_in(ann.get(path)) == shaft_range
    }
  })
}

test "whatever fails, a controller gets the range of the program that's stored" {
  set_time_limit(5m)
  with_server(() => {
    (ann, machine) = stocked_shop("ann")
    panel = ann.fetcher(:controller, machine)
    too_fast = shaft.replace("F0.2", "F2")
    replies = simulate(() => tasks.map_index(2, task => {
      if task == 0 { ann.put_program("shaft", too_fast) } else { panel.fetch() }
    }))

    stored = ann.get("/programs/shaft").body
    if replies[0].end is :status(200) or stored != shaft {
      expect stored == too_fast and outcome(panel.fetch()) == "tool_max_feed"
    } else {
      expect outcome(panel.fetch()) == shaft_range
    }
  })
}

test "a controller's key fetches its own machine's ranges, and nothing else" {
  with_server(() => {
    (ann, machine) = stocked_shop("ann")
    slow = ann.add_machine(derated(1_100, 288))
    _ = open_shop("bo").put_program("secret")
    first = controller(ann.issue_key(machine))
    second = controller(ann.issue_key(slow))
    expect range_in(first.get("/controller/ranges/shaft")) == "80-120 80-120"
    expect range_in(second.get("/controller/ranges/shaft")) == "80-130 80-110"
    expect first.get("/controller/ranges/secret").status() == 404
    expect ann.client.get("/controller/ranges/shaft").status() == 401

    in_shop = Worker { name: "panel", client: first, path: ann.path }
    expect in_shop.get("{slow}/ranges/shaft").status() == 401
    expect in_shop.put(machine, revised(1, Lathe {})).status() == 401
    expect first.post("/shops", `{"name":"Robots"}`).status() == 401
  })
}

test "a key needs its maker's password, and is shown once" {
  with_server(() => {
    (ann, machine) = stocked_shop("ann")
    expect ann.post("{machine}/keys", key_request("thief")).status() == 403
    issued = ann.issue_key(machine)
    listing = ann.get("{machine}/keys")
    expect listing.int_at("items.size") == 1
      and listing.text_at("items.0.id") == issued.text_at("id")
    expect not listing.contains(issued.text_at("key"))
  })
}

test "a key ends when it's revoked, or its machine is removed" {
  with_server(() => {
    (ann, machine) = stocked_shop("ann")
    old_key = ann.issue_key(machine)
    new_key = ann.issue_key(machine)
    expect controller(old_key).get("/controller/ranges/shaft").status() == 200

    expect ann.delete("{machine}/keys/mistyped").status() == 404
    expect ann.delete("{machine}/keys/{old_key.text_at("id")}").status() == 204
    expect controller(old_key).get("/controller/ranges/shaft").status() == 401
    expect controller(new_key).get("/controller/ranges/shaft").status() == 200
    _ = ann.delete(machine)
    expect controller(new_key).get("/controller/ranges/shaft").status() == 401
  })
}

fn Edit.make_during_fetch(self, ann: Worker, machine: Str, asker: Fetcher) -> Text {
  asker.fetch_during(@locked, () => @make(ann, machine))
}

test "a range that was being worked out when an edit committed isn't served" {
  (change, caller, is_cached) = (each(Edit.all), each(Caller.all), each(false, true))
  with_server(() => {
    (ann, machine) = stocked_shop("ann")
    asker = ann.fetcher(caller, machine)
    if is_cached { expect outcome(asker.fetch()) == shaft_range }

    is_revoked = change is :remove_machine and caller is :controller
    expected = if is_revoked { "401" } else { change.outcome }
    expect change.make_during_fetch(ann, machine, asker) == expected
    expect outcome(asker.fetch()) == expected
  })
}

// A restore or a failover can lose the latest saves, while the server and its cache carry on.
fn restore_first_shaft() {
  by_hand("alter table program disable trigger user")
  by_hand("update program set revision = 1, source = {shaft}")
  by_hand("alter table program enable trigger user")
}

test "after a restore, a range doesn't pass to another text that gets the same revision" {
  with_server(() => {
    (ann, machine) = stocked_shop("ann")
    path = "{machine}/ranges/shaft"
    expect ann.put_program("shaft").int_at("revision") == 2
    expect outcome(ann.get(path)) == shaft_range

    restore_first_shaft()
    expect ann.put_program("shaft", shaft.replace("F0.2", "F2")).int_at("revision") == 2
    expect outcome(ann.get(path)) == "tool_max_feed"
  })
}

test "after a restore, a revision that a fetch once found gone has its range" {
  with_server(() => {
    (ann, machine) = stocked_shop("ann")
    asker = ann.fetcher(:programmer, machine)
    _ = Edit.replace_program.make_during_fetch(ann, machine, asker)
    restore_first_shaft()
    expect outcome(asker.fetch()) == shaft_range
  })
}

// The machine's even revisions are narrowed, and the program's cut by the minute.
table range_at(has_even_machine: Bool, has_even_program: Bool) -> Str {
  false | false => shaft_range
  true  | false => range_narrowed
  false | true  => "64-144 50-150"
  true  | true  => "64-144 90-110"
}

test "fetches that race with edits never see half of one, or miss one that's been answered" {
  with_server(() => {
    (ann, machine) = stocked_shop("ann")
    askers = ann.fetchers(machine)
    by_minute = shaft.replace("G95", "G94").replace("F0.2", "F200")
    _ = tasks.map_index(6, task => {
      for revision in 1..=10 {
        if task == 0 {
          body = if revision % 2 == 1 { narrowed() } else { Lathe {} }
          expect ann.put(machine, revised(revision, body)).status() == 200
        } else if task == 1 {
          source = if revision % 2 == 1 { by_minute[..] } else { shaft }
          expect ann.put_program("shaft", source).int_at("revision") == revision + 1
        }

        least_machine = ann.get(machine).int_at("revision")
        least_program = ann.get("/programs").int_at("items.0.revision")
        reply = askers[(task + revision) % 2].fetch()
        (of_machine, of_program) =
          (reply.int_at("machine_revision"), reply.int_at("program_revision"))
        expect of_machine >= least_machine and of_program >= least_program
        expect range_in(reply) == range_at(of_machine % 2 == 0, of_program % 2 == 0)
      }
    })
  })
}

test "a key that's issued as its machine is removed doesn't outlast it" {
  with_server(() => {
    (ann, machine) = stocked_shop("ann")
    replies = simulate(only: [], () => tasks.map_index(2, task => {
      if task == 0 { ann.issue_key(machine) } else { ann.delete(machine) }
    }))

    expect replies[1].status() == 204
    if replies[0].status() != 404 {
      expect controller(replies[0]).get("/controller/ranges/shaft").status() == 401
    }
  })
}

// Expects the list and both range routes to give this digest of the shaft. Returns the reports.
fn expect_digest(ann: Worker, askers: [Fetcher], digest: Str) -> List<Reply> {
  expect ann.get("/programs").text_at("items.0.sha256") == digest
  reports = askers.map(asker => asker.fetch())
  for report in reports { expect report.text_at("program_sha256") == digest }
  reports
}

test "a report tells apart texts that had the same name and revision" {
  with_server(() => {
    ann = open_shop("ann")
    machine = ann.add_machine()
    askers = ann.fetchers(machine)
    for (source, expected, digest) in [
      (
        cut_at("0.28"),
        "68-101 68-101",
        "faa744ef00e1972f8ca8b6b75ad63bf4e808d18320e5ea08e75bc57d6ce63178",
      ),
      (
        cut_at("0.2"),
        "80-120 80-120",
        "ccbe0ee171d99d7527c6a00d0f95f31ab8172d8edafc0953024ad88f018cb62c",
      ),
      (
        cut_at("0.3"),
        "tool_max_feed",
        "9f25a464ed5ce516f4ce79faec10cc858a92d1a0f08c8254ceb5dcaf378bfffe",
      ),
      (
        cut_at("0.2").replace("\n", "\r\n"),
        "80-120 80-120",
        "2413fe4c95a0940a5a5eaab845472b64ded7c8b407aede47fe40f6bc5eb4f7ce",
      ),
    ] {
      saved = ann.put_program("shaft", source)
      expect saved.int_at("revision") == 1 and saved.text_at("sha256") == digest
      for report in expect_digest(ann, askers, digest) {
        expect outcome(report) == expected and report.int_at("program_revision") == 1
        if report.text_at("status") == "unsafe" { expect report.int_at("line") == 4 }
      }

      expect ann.delete("/programs/shaft").status() == 204
    }
  })
}

// What a database might escape, trim or normalize.
table Piece | text: Str {
  backslash | `\`
  octal     | `\101`
  hex       | `\x41`
  quote     | "'"
  space     | " "
  tab       | "\t"
  accent    | "é"
  combining | "e\u{301}"
  emoji     | "🔧"
  new_line  | "\n;"
  cr_lf     | "\r\n;"
}

data Draft { comment: [Piece; 6], is_too_fast: Bool, removes_first: Bool }

fn Draft.source(self) -> Text {
  cut = cut_at(if @is_too_fast { "0.3" } else { "0.2" })
  "{cut};{@comment.map(piece => piece.text).join("")}"
}

test "whatever is stored and removed, each digest is that of the bytes that were last sent" (
  drafts: [Draft; 4],
) {
  set_time_limit(5m)
  with_server(() => {
    (ann, machine) = stocked_shop("ann")
    askers = ann.fetchers(machine)
    for draft in drafts {
      if draft.removes_first { expect ann.delete("/programs/shaft").status() == 204 }
      digest = digest_of(draft.source())
      expect ann.put_program("shaft", draft.source()).text_at("sha256") == digest
      for report in expect_digest(ann, askers, digest) {
        expect outcome(report) == if draft.is_too_fast { "tool_max_feed" } else { shaft_range }
      }
    }
  })
}

test "a report has the digest of the text that it's from, when that's replaced during the fetch" {
  change = each(Edit.replace_program, Edit.recreate_program)
  (caller, is_cached) = (each(Caller.all), each(false, true))
  with_server(() => {
    (ann, machine) = stocked_shop("ann")
    asker = ann.fetcher(caller, machine)
    if is_cached {
      expect asker.fetch().text_at("program_sha256") == digest_of(shaft)
    }

    for report in asker.replies_during(change.locked, () => change.make(ann, machine)) {
      expect report.text_at("block") == "G1 Z-30 F2 (turn)"
      expect report.text_at("program_sha256") == digest_of(shaft.replace("F0.2", "F2"))
    }
  })
}

// The migrations ahead of "add_program_sha256". The server runs the rest when it starts.
const steps_before_digests = 16

test "programs from before there were digests have them, and keep their revisions" {
  readable = "{shaft} ; {Piece.all.map(piece => piece.text).join("")}"
  inserts: List<Sql> = [
    "insert into shop values ('tenant:old', 'Old')",
    "insert into program (shop_id, name, revision, source) values ('tenant:old', 'shaft', 7, {readable})",
    "insert into program (shop_id, name, source) values ('tenant:old', 'unread', {first_feed})",
  ]
  test_db.run(main, database.Migrations.steps[..steps_before_digests], inserts: inserts, () => {
    ann = Worker { ..open_shop("ann"), path: "/shops/tenant:old" }
    by_hand("update st_seat set tenant = 'tenant:old'")
    machine = ann.add_machine()
    askers = ann.fetchers(machine)
    for report in expect_digest(ann, askers, digest_of(readable)) {
      expect outcome(report) == shaft_range and report.int_at("program_revision") == 7
    }

    expect ann.get("/programs").text_at("items.1.sha256") == digest_of(first_feed)
    expect ann.delete("/programs/unread").status() == 204
  })
}

// The pool has room for every fetch, so it isn't what holds any of them back.
fn with_large_pool(scene: fn()) {
  test_db.run(main, database.Migrations.steps, settings: ["SQL_POOL=64"], scene)
}

data Asker { fetcher: Fetcher, range: Text }

// Opens a shop whose shaft has its name in a comment. The first machine's range ends at `first_top`
// on both knobs, and each other's a point higher. Half are asked about by their controllers.
fn open_floor(name: Str, machines: Size, first_top: Int) -> List<Asker> {
  owner = open_shop(name)
  _ = owner.put_program("shaft", shaft.replace("turn", name))
  List.filled_by(machines, n => {
    top = first_top + n
    machine = owner.add_machine(derated(4_000, (200 * top * top).ceil_div(100 * 100)))
    Asker { fetcher: owner.fetcher(Caller.all[n % 2], machine), range: "80-{top} 80-{top}" }
  })
}

fn fetch_together(askers: [Asker]) {
  outcomes = tasks.map_index(askers.size, n => outcome(askers[n].fetcher.fetch()))
  expect outcomes == askers.map(asker => asker.range)
}

// Work takes no time in a scene, so this stands in for long programs. From here on, reading a text
// that has the word "slow" needs an advisory lock, of which each shop has its own.
fn slow_down_programs() {
  by_hand_together([
    "alter table program rename to stored_program",
    """
      create function when_let_go(shop text, source text) returns text stable language sql as $$
        select pg_advisory_xact_lock_shared(hashtext(shop), 0) where source like '%slow%';
        select source
      $$
      """,
    """
      create view program as
      select id, shop_id, name, revision, sha256, when_let_go(shop_id, source) as source
      from stored_program
      """,
  ])
}

// Calls `meanwhile` once they have all begun to fetch, and before any slow program is finished.
fn fetch_slowly(askers: [Asker], meanwhile: concurrent fn()) {
  slow_down_programs()
  _ = tasks.map_index(3, task => {
    wait(500ms * task)
    match task {
      0 => hold_slow_programs(2s)
      1 => fetch_together(askers)
      else => meanwhile()
    }
  })
}

// Returns how many ranges are being worked out for each shop that has any.
fn ranges_under_way() -> List<Int> {
  test_db.rows("""
    select count(*) from pg_locks join pg_database on pg_database.oid = database
    where datname = current_database() and locktype = 'advisory' and not granted
    group by classid
    """)
    .map(row => row[0]?.to_int() else panic("a count is a number"))
}

test "of five shops' 40 ranges, 16 are worked out at once, and at most 4 for one shop" {
  with_large_pool(() => {
    askers =
      [0, 1, 2, 3, 4].flat_map(shop => open_floor("slow{shop}", 8, first_top: 101 + 8 * shop))
    fetch_slowly(askers, () => {
      counts = ranges_under_way()
      expect counts.sum() == 16 and counts.all(count => count <= 4)
    })
  })
}

test "one shop's ranges are worked out 4 at once, and another's don't wait for them" {
  // With 20, those that wait would hold all 16 slots, if they took one before their shop's.
  machines = each(8, 20)
  with_large_pool(() => {
    others = open_floor("quick", 2, first_top: 130)
    fetch_slowly(open_floor("slow", machines, first_top: 101), () => {
      expect ranges_under_way() == [4]
      fetch_together(others)
      expect ranges_under_way() == [4]
    })
  })
}

type Chore = add_slow | replace_slow | add_quick | replace_quick | remove | edit_machine

// Each caller has a program and a machine of their own. Quick chores go on for 40 s.
fn Chore.do_as(self, ann: Worker, name: Str, machine: Str) {
  slow = shaft.replace("turn", "slow")
  match self {
    :add_slow => expect ann.put_program("new-{name}", slow).int_at("revision") == 1
    :replace_slow => expect ann.put_program(name, slow).int_at("revision") == 2
    else => for round in 1..=20 {
      wait(2s)
      match self {
        :add_quick => expect ann.put_program("{name}-{round}").int_at("revision") == 1
        :replace_quick => {
          expect ann.put_program(name, "{shaft};{round}").int_at("revision") == round + 1
        }
        :remove => {
          expect ann.delete("/programs/{name}").status() == 204
          expect ann.put_program(name).int_at("revision") == 1
        }
        else => expect ann.put(machine, revised(round, Lathe {})).status() == 200
      }
    }
  }
}

test "however long its saves take, no write in a shop is turned away for the others" (
  chores: [Chore; 5],
) {
  set_time_limit(5m)
  with_server(() => {
    ann = open_shop("ann")
    machines = chores.map(_ => ann.add_machine())
    for n in 0..chores.size { _ = ann.put_program("{n}") }
    slow_down_saves()
    _ = tasks.map_index(chores.size + 1, n => {
      if n == chores.size {
        for _ in 0..14 { hold_slow_programs(2900ms) }
      } else {
        wait(100ms * (n + 1))
        chores[n].do_as(ann, "{n}", machines[n])
      }
    })
  })
}

test "someone who loses access while their store waits for the database isn't let in by it" {
  is_removed = each(false, true)
  with_server(() => {
    (ann, _) = stocked_shop("ann")
    (cy, person) = ann.hire("cy")
    _ = tasks.map_index(3, task => {
      wait(500ms * task)
      match task {
        0 => lock_table("acted_once", 2s)
        1 => {
          keyed = cy.sending("idempotency-key", "k")
          expect keyed.put_program("shaft", "M30").status() == if is_removed { 404 } else { 401 }
        }
        else => {
          ended = if is_removed { ann.delete(person) } else { cy.client.post("/logout", "") }
          expect ended.status() == 204
        }
      }
    })

    expect ann.get("/programs/shaft").body == shaft
  })
}

test "a programmer edits the shop's machines until they're removed, but not its keys or people" {
  with_server(() => {
    (ann, machine) = stocked_shop("ann")
    (cy, person) = ann.hire("cy")
    expect cy.get("/people").int_at("items.size") == 2
    expect cy.put(machine, revised(1, Lathe {})).status() == 200
    expect cy.issue_key(machine).status() == 403
    expect cy.put(person, "").status() == 403 and cy.delete(person).status() == 403

    expect ann.delete(person).status() == 204
    expect cy.get("{machine}/ranges/shaft").status() == 404
    expect cy.client.get("/shops").int_at("items.size") == 0
  })
}

test "a shop keeps its owner, and only takes on real accounts" {
  with_server(() => {
    ann = open_shop("ann")
    herself = "/people/{ann.get("/people").text_at("items.0.id")}"
    expect ann.put(herself, "").status() == 204 and ann.delete(herself).status() == 404
    expect ann.get("/people").text_at("items.0.role") == "owner"
    expect ann.put("/people/nobody", "").status() == 404
  })
}

test "a fetch whose key is revoked doesn't go on to quote a program that's stored after that" {
  with_server(() => {
    (ann, machine) = stocked_shop("ann")
    panel = ann.fetcher(:controller, machine)
    key = "{machine}/keys/{ann.get("{machine}/keys").text_at("items.0.id")}"
    expect panel.fetch_during("tool", () => {
      expect ann.delete(key).status() == 204
      Edit.replace_program.make(ann, machine)
    }) == "401"
  })
}

test "someone who loses access while their range is being worked out isn't sent it" {
  (caller, is_cached) = (each(Caller.all), each(false, true))
  with_server(() => {
    (ann, machine) = stocked_shop("ann")
    (cy, person) = ann.hire("cy")
    asker = (if caller is :programmer { cy } else { ann }).fetcher(caller, machine)
    (permission, refusal) = match caller {
      :programmer => (person, "404")
      :controller => ("{machine}/keys/{ann.get("{machine}/keys").text_at("items.0.id")}", "401")
    }

    if is_cached { expect outcome(asker.fetch()) == shaft_range }
    expect asker.fetch_during("tool", () => expect ann.delete(permission).status() == 204)
      == refusal
  })
}

fn set_up_shop(name: Str) -> Customer {
  owner = open_shop(name)
  (programmer, _) = owner.hire("{name}-programmer")
  (leaver, person) = owner.hire("{name}-leaver")
  machine = owner.add_machine(Lathe { name })
  _ = owner.put(machine, revised(1, Lathe { name }))

  // It's unsafe, so that its report quotes the name.
  _ = owner.put_program(name, shaft.replace("F0.2 (turn)", "F2 ({name})"))
  _ = owner.get("{machine}/ranges/{name}")
  panel = controller(owner.issue_key(machine))
  _ = panel.get("/controller/ranges/{name}")

  Customer {
    people: [owner.client, programmer.client, panel],
    refused: [
      (programmer.client, "/shops/:shop/machines/:id/keys/*"),
      (programmer.client, "PUT DELETE /shops/:shop/people/:account"),
      (panel, "/shops/*"),
    ],
    leavers: [(leaver.client, owner.client.new_request("DELETE", "{owner.path}{person}", ""))],
  }
}

// This finds each route by itself, and fails if one shop can see or change another's data.
test "each route keeps shops apart" {
  set_time_limit(5m)
  access_test.run(with_server, set_up_shop, [
    // An owner may take on anyone who gives them their id.
    :shared_input("PUT /shops/:shop/people/:account", "account"),
  ])
}

// What an outsider is sent when they try to read or change the first few machines, and the program
// "secret", in each of these shops. None of that should change anything.
fn probe(outsider: TestClient, shop_paths: [Text]) -> List<Text> {
  var replies = ["/shops", "/controller/ranges/shaft", "/controller/ranges/secret"].map(
    path => outsider.get(path)
  )
  for path in shop_paths {
    prober = Worker { name: "outsider", client: outsider, path }
    for page in ["/people", "/machines", "/programs", "/programs/secret"] {
      replies.push(prober.get(page))
    }

    replies.push(prober.delete("/programs/secret"))
    for id in 1..=3 {
      for page in ["", "/keys", "/ranges/shaft", "/ranges/secret"] {
        replies.push(prober.get("/machines/{id}{page}"))
      }

      replies.push(prober.put("/machines/{id}", revised(99, Lathe {})))
    }
  }

  replies.map(reply => "{reply.status()} {reply.body}")
}

// This compares one world before and after, since server/two_worlds takes minutes on these routes.
test "no reply or refusal tells an outsider what a shop has stored" {
  with_server(() => {
    (bo, his_machine) = stocked_shop("bo")
    (ann, machine) = stocked_shop("ann")
    his_panel = controller(bo.issue_key(his_machine))

    // The panel goes first, since Bo is shown when its key was last used.
    outsiders = [his_panel, bo.client, anonymous()]
    paths = [bo.path, ann.path]
    before = outsiders.flat_map(outsider => probe(outsider, paths))

    expect ann.put(machine, revised(1, narrowed())).status() == 200
    expect ann.put_program("shaft", shaft.replace("F0.2", "F2")).status() == 200
    expect ann.put_program("secret").status() == 200
    expect outcome(ann.get("{machine}/ranges/shaft")) == "tool_max_feed"
    expect outcome(ann.get("{ann.add_machine()}/ranges/secret")) == shaft_range
    expect ann.issue_key(machine).status() == 201
    _ = ann.hire("cy")

    for at, reply in outsiders.flat_map(outsider => probe(outsider, paths)) {
      expect reply == before[at]
    }
  })
}
