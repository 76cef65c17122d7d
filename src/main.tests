// These tests run the real server beside an empty database, on a simulated network and clock.
import sql
import tasks
import server/access_test { Customer }
import server/db { Schema }
import server/scenarios { Reply, TestClient, anonymous, as_user, wait }
import server/test_db
import ./scenes/helpers {
  Caller, Edit, Fetcher, Lathe, Worker, by_hand, by_hand_together, controller, cut_at, derated,
  digest_of, first_feed, hold_slow_programs, key_request, lock_table, login_body, narrowed,
  open_shop, outcome, range_in, revised, shaft, shaft_range, sign_up, slow_down_saves, stocked_shop,
  with_server,
}

with scenarios

test "a session ends at a logout or a new password" {
  with_server(() => {
    first = sign_up("ann")
    second = as_user("ann").with_login(anonymous().post("/login", login_body("ann")))
    expect first.post("/logout", "").status() == 204
    expect first.get("/shops").status() == 401 and second.get("/shops").status() == 200

    passwords = `{"old_password":"ann's password","new_password":"a better password"}`
    third = as_user("ann").with_login(second.put("/password", passwords))
    expect second.get("/shops").status() == 401 and third.get("/shops").status() == 200
    expect anonymous().post("/login", login_body("ann")).status() == 401
  })
}

test "someone who has signed up can open a shop" {
  with_server(() => {
    opened = sign_up("ann").post("/shops", `{"name":"Ann's"}`)
    expect opened.status() == 201 and opened.text_at("name") == "Ann's"
    expect anonymous().post("/shops", `{"name":"Nobody's"}`).status() == 401
  })
}

test "a program is stored, returned, digested and checked with its slashes" {
  with_server(() => {
    ann = open_shop("ann")
    machine = ann.add_machine()
    fetchers = ann.fetchers(machine)
    source = "G21 G95\nT1 M6\nS1000 M3\n/M8\nG1 Z-30 F0.2\n/M1\nM30\n"
    expect ann.put_program("shaft", source).text_at("sha256") == digest_of(source)
    expect ann.get("/programs/shaft").body == source
    for report in expect_digest(ann, fetchers, digest_of(source)) {
      expect outcome(report) == "80-120 80-120"
    }

    _ = ann.put_program("shaft", source.replace("/M1", "/G1 Z-32 F0.3"))
    for report in fetchers.map(asker => asker.fetch()) {
      expect outcome(report) == "tool_max_feed" and report.int_at("line") == 6
      expect report.text_at("block") == "/G1 Z-32 F0.3"
    }
  })
}

test "a controller's key fetches its own machine's ranges, and nothing else" {
  with_server(() => {
    (ann, machine) = stocked_shop("ann")
    slow = ann.add_machine(derated(1_100, 288))
    _ = open_shop("bo").put_program("secret")
    first = controller(ann.issue_key(machine))
    second = controller(ann.issue_key(slow))
    expect range_in(first.get("/controller/ranges/shaft")) == "80-120 80-120"
    expect range_in(second.get("/controller/ranges/shaft")) == "80-130 80-110"
    expect first.get("/controller/ranges/secret").status() == 404
    expect ann.client.get("/controller/ranges/shaft").status() == 401

    in_shop = Worker { name: "panel", client: first, path: ann.path }
    expect in_shop.get("{slow}/ranges/shaft").status() == 401
    expect in_shop.put(machine, revised(1, Lathe {})).status() == 401
    expect first.post("/shops", `{"name":"Robots"}`).status() == 401
  })
}

test "a key needs its maker's password, and is shown once" {
  with_server(() => {
    (ann, machine) = stocked_shop("ann")
    expect ann.post("{machine}/keys", key_request("thief")).status() == 403
    issued = ann.issue_key(machine)
    listing = ann.get("{machine}/keys")
    expect listing.int_at("items.size") == 1
      and listing.text_at("items.0.id") == issued.text_at("id")
    expect not listing.contains(issued.text_at("key"))
  })
}

test "a key ends when it's revoked, or its machine is removed" {
  with_server(() => {
    (ann, machine) = stocked_shop("ann")
    old_key = ann.issue_key(machine)
    new_key = ann.issue_key(machine)
    expect controller(old_key).get("/controller/ranges/shaft").status() == 200

    expect ann.delete("{machine}/keys/mistyped").status() == 404
    expect ann.delete("{machine}/keys/{old_key.text_at("id")}").status() == 204
    expect controller(old_key).get("/controller/ranges/shaft").status() == 401
    expect controller(new_key).get("/controller/ranges/shaft").status() == 200
    _ = ann.delete(machine)
    expect controller(new_key).get("/controller/ranges/shaft").status() == 401
  })
}

test "a key that's issued as its machine is removed doesn't outlast it" {
  with_server(() => {
    (ann, machine) = stocked_shop("ann")
    replies = simulate(only: [], () => tasks.map_index(2, task => {
      if task == 0 { ann.issue_key(machine) } else { ann.delete(machine) }
    }))

    expect replies[1].status() == 204
    if replies[0].status() != 404 {
      expect controller(replies[0]).get("/controller/ranges/shaft").status() == 401
    }
  })
}

// Expects the list and both range routes to give this digest of the shaft. Returns the reports.
fn expect_digest(ann: Worker, askers: [Fetcher], digest: Str) -> List<Reply> {
  expect ann.get("/programs").text_at("items.0.sha256") == digest
  reports = askers.map(asker => asker.fetch())
  for report in reports { expect report.text_at("program_sha256") == digest }
  reports
}

test "a report tells apart texts that had the same name and revision" {
  with_server(() => {
    ann = open_shop("ann")
    machine = ann.add_machine()
    askers = ann.fetchers(machine)
    for (source, expected, digest) in [
      (
        cut_at("0.28"),
        "68-101 68-101",
        "faa744ef00e1972f8ca8b6b75ad63bf4e808d18320e5ea08e75bc57d6ce63178",
      ),
      (
        cut_at("0.2"),
        "80-120 80-120",
        "ccbe0ee171d99d7527c6a00d0f95f31ab8172d8edafc0953024ad88f018cb62c",
      ),
      (
        cut_at("0.3"),
        "tool_max_feed",
        "9f25a464ed5ce516f4ce79faec10cc858a92d1a0f08c8254ceb5dcaf378bfffe",
      ),
      (
        cut_at("0.2").replace("\n", "\r\n"),
        "80-120 80-120",
        "2413fe4c95a0940a5a5eaab845472b64ded7c8b407aede47fe40f6bc5eb4f7ce",
      ),
    ] {
      saved = ann.put_program("shaft", source)
      expect saved.int_at("revision") == 1 and saved.text_at("sha256") == digest
      for report in expect_digest(ann, askers, digest) {
        expect outcome(report) == expected and report.int_at("program_revision") == 1
        if report.text_at("status") == "unsafe" { expect report.int_at("line") == 4 }
      }

      expect ann.delete("/programs/shaft").status() == 204
    }
  })
}

// What a database might escape, trim or normalize.
table Piece | text: Str {
  backslash | `\`
  octal     | `\101`
  hex       | `\x41`
  quote     | "'"
  space     | " "
  tab       | "\t"
  accent    | "é"
  combining | "e\u{301}"
  emoji     | "🔧"
  new_line  | "\n;"
  cr_lf     | "\r\n;"
}

data Draft { comment: [Piece; 6], is_too_fast: Bool, removes_first: Bool }

fn Draft.source(self) -> Text {
  cut = cut_at(if @is_too_fast { "0.3" } else { "0.2" })
  "{cut};{@comment.map(piece => piece.text).join("")}"
}

test "whatever is stored and removed, each digest is that of the bytes that were last sent" (
  drafts: [Draft; 4],
) {
  set_time_limit(5m)
  with_server(() => {
    (ann, machine) = stocked_shop("ann")
    askers = ann.fetchers(machine)
    for draft in drafts {
      if draft.removes_first { expect ann.delete("/programs/shaft").status() == 204 }
      digest = digest_of(draft.source())
      expect ann.put_program("shaft", draft.source()).text_at("sha256") == digest
      for report in expect_digest(ann, askers, digest) {
        expect outcome(report) == if draft.is_too_fast { "tool_max_feed" } else { shaft_range }
      }
    }
  })
}

test "a report has the digest of the text that it's from, when that's replaced during the fetch" {
  change = each(Edit.replace_program, Edit.recreate_program)
  (caller, is_cached) = (each(Caller.all), each(false, true))
  with_server(() => {
    (ann, machine) = stocked_shop("ann")
    asker = ann.fetcher(caller, machine)
    if is_cached {
      expect asker.fetch().text_at("program_sha256") == digest_of(shaft)
    }

    for report in asker.replies_during(change.locked, () => change.make(ann, machine)) {
      expect report.text_at("block") == "G1 Z-30 F2 (turn)"
      expect report.text_at("program_sha256") == digest_of(shaft.replace("F0.2", "F2"))
    }
  })
}

// The migrations ahead of "add_program_sha256". The server runs the rest when it starts.
const steps_before_digests = 16

test "programs from before there were digests have them, and keep their revisions" {
  readable = "{shaft} ; {Piece.all.map(piece => piece.text).join("")}"
  inserts: List<Sql> = [
    "insert into shop values ('tenant:old', 'Old')",
    "insert into program (shop_id, name, revision, source) values ('tenant:old', 'shaft', 7, {readable})",
    "insert into program (shop_id, name, source) values ('tenant:old', 'unread', {first_feed})",
  ]
  test_db.run(main, database.Migrations.steps[..steps_before_digests], inserts: inserts, () => {
    ann = Worker { ..open_shop("ann"), path: "/shops/tenant:old" }
    by_hand("update st_seat set tenant = 'tenant:old'")
    machine = ann.add_machine()
    askers = ann.fetchers(machine)
    for report in expect_digest(ann, askers, digest_of(readable)) {
      expect outcome(report) == shaft_range and report.int_at("program_revision") == 7
    }

    expect ann.get("/programs").text_at("items.1.sha256") == digest_of(first_feed)
    expect ann.delete("/programs/unread").status() == 204
  })
}

// The pool has room for every fetch, so it isn't what holds any of them back.
fn with_large_pool(scene: fn()) {
  test_db.run(main, database.Migrations.steps, settings: ["SQL_POOL=64"], scene)
}

data Asker { fetcher: Fetcher, range: Text }

// Opens a shop whose shaft has its name in a comment. The first machine's range ends at `first_top`
// on both knobs, and each other's a point higher. Half are asked about by their controllers.
fn open_floor(name: Str, machines: Size, first_top: Int) -> List<Asker> {
  owner = open_shop(name)
  _ = owner.put_program("shaft", shaft.replace("turn", name))
  List.filled_by(machines, n => {
    top = first_top + n
    machine = owner.add_machine(derated(4_000, (200 * top * top).ceil_div(100 * 100)))
    Asker { fetcher: owner.fetcher(Caller.all[n % 2], machine), range: "80-{top} 80-{top}" }
  })
}

fn fetch_together(askers: [Asker]) {
  outcomes = tasks.map_index(askers.size, n => outcome(askers[n].fetcher.fetch()))
  expect outcomes == askers.map(asker => asker.range)
}

// Work takes no time in a scene, so this stands in for long programs. From here on, reading a text
// that has the word "slow" needs an advisory lock, of which each shop has its own.
fn slow_down_programs() {
  by_hand_together([
    "alter table program rename to stored_program",
    """
      create function when_let_go(shop text, source text) returns text stable language sql as $$
        select pg_advisory_xact_lock_shared(hashtext(shop), 0) where source like '%slow%';
        select source
      $$
      """,
    """
      create view program as
      select id, shop_id, name, revision, sha256, when_let_go(shop_id, source) as source
      from stored_program
      """,
  ])
}

// Calls `meanwhile` once they have all begun to fetch, and before any slow program is finished.
fn fetch_slowly(askers: [Asker], meanwhile: concurrent fn()) {
  slow_down_programs()
  _ = tasks.map_index(3, task => {
    wait(500ms * task)
    match task {
      0 => hold_slow_programs(2s)
      1 => fetch_together(askers)
      else => meanwhile()
    }
  })
}

// Returns how many ranges are being worked out for each shop that has any.
fn ranges_under_way() -> List<Int> {
  test_db.rows("""
    select count(*) from pg_locks join pg_database on pg_database.oid = database
    where datname = current_database() and locktype = 'advisory' and not granted
    group by classid
    """)
    .map(row => row[0]?.to_int() else panic("a count is a number"))
}

test "of five shops' 40 ranges, 16 are worked out at once, and at most 4 for one shop" {
  with_large_pool(() => {
    askers =
      [0, 1, 2, 3, 4].flat_map(shop => open_floor("slow{shop}", 8, first_top: 101 + 8 * shop))
    fetch_slowly(askers, () => {
      counts = ranges_under_way()
      expect counts.sum() == 16 and counts.all(count => count <= 4)
    })
  })
}

test "one shop's ranges are worked out 4 at once, and another's don't wait for them" {
  // With 20, those that wait would hold all 16 slots, if they took one before their shop's.
  machines = each(8, 20)
  with_large_pool(() => {
    others = open_floor("quick", 2, first_top: 130)
    fetch_slowly(open_floor("slow", machines, first_top: 101), () => {
      expect ranges_under_way() == [4]
      fetch_together(others)
      expect ranges_under_way() == [4]
    })
  })
}

type Chore = add_slow | replace_slow | add_quick | replace_quick | remove | edit_machine

// Each caller has a program and a machine of their own. Quick chores go on for 40 s.
fn Chore.do_as(self, ann: Worker, name: Str, machine: Str) {
  slow = shaft.replace("turn", "slow")
  match self {
    :add_slow => expect ann.put_program("new-{name}", slow).int_at("revision") == 1
    :replace_slow => expect ann.put_program(name, slow).int_at("revision") == 2
    else => for round in 1..=20 {
      wait(2s)
      match self {
        :add_quick => expect ann.put_program("{name}-{round}").int_at("revision") == 1
        :replace_quick => {
          expect ann.put_program(name, "{shaft};{round}").int_at("revision") == round + 1
        }
        :remove => {
          expect ann.delete("/programs/{name}").status() == 204
          expect ann.put_program(name).int_at("revision") == 1
        }
        else => expect ann.put(machine, revised(round, Lathe {})).status() == 200
      }
    }
  }
}

test "however long its saves take, no write in a shop is turned away for the others" (
  chores: [Chore; 5],
) {
  set_time_limit(5m)
  with_server(() => {
    ann = open_shop("ann")
    machines = chores.map(_ => ann.add_machine())
    for n in 0..chores.size { _ = ann.put_program("{n}") }
    slow_down_saves()
    _ = tasks.map_index(chores.size + 1, n => {
      if n == chores.size {
        for _ in 0..14 { hold_slow_programs(2900ms) }
      } else {
        wait(100ms * (n + 1))
        chores[n].do_as(ann, "{n}", machines[n])
      }
    })
  })
}

test "someone who loses access while their store waits for the database isn't let in by it" {
  is_removed = each(false, true)
  with_server(() => {
    (ann, _) = stocked_shop("ann")
    (cy, person) = ann.hire("cy")
    _ = tasks.map_index(3, task => {
      wait(500ms * task)
      match task {
        0 => lock_table("acted_once", 2s)
        1 => {
          keyed = cy.sending("idempotency-key", "k")
          expect keyed.put_program("shaft", "M30").status() == if is_removed { 404 } else { 401 }
        }
        else => {
          ended = if is_removed { ann.delete(person) } else { cy.client.post("/logout", "") }
          expect ended.status() == 204
        }
      }
    })

    expect ann.get("/programs/shaft").body == shaft
  })
}

test "a programmer edits the shop's machines until they're removed, but not its keys or people" {
  with_server(() => {
    (ann, machine) = stocked_shop("ann")
    (cy, person) = ann.hire("cy")
    expect cy.get("/people").int_at("items.size") == 2
    expect cy.put(machine, revised(1, Lathe {})).status() == 200
    expect cy.issue_key(machine).status() == 403
    expect cy.put(person, "").status() == 403 and cy.delete(person).status() == 403

    expect ann.delete(person).status() == 204
    expect cy.get("{machine}/ranges/shaft").status() == 404
    expect cy.client.get("/shops").int_at("items.size") == 0
  })
}

test "a shop keeps its owner, and only takes on real accounts" {
  with_server(() => {
    ann = open_shop("ann")
    herself = "/people/{ann.get("/people").text_at("items.0.id")}"
    expect ann.put(herself, "").status() == 204 and ann.delete(herself).status() == 404
    expect ann.get("/people").text_at("items.0.role") == "owner"
    expect ann.put("/people/nobody", "").status() == 404
  })
}

test "a fetch whose key is revoked doesn't go on to quote a program that's stored after that" {
  with_server(() => {
    (ann, machine) = stocked_shop("ann")
    panel = ann.fetcher(:controller, machine)
    key = "{machine}/keys/{ann.get("{machine}/keys").text_at("items.0.id")}"
    expect panel.fetch_during("tool", () => {
      expect ann.delete(key).status() == 204
      Edit.replace_program.make(ann, machine)
    }) == "401"
  })
}

test "someone who loses access while their range is being worked out isn't sent it" {
  (caller, is_cached) = (each(Caller.all), each(false, true))
  with_server(() => {
    (ann, machine) = stocked_shop("ann")
    (cy, person) = ann.hire("cy")
    asker = (if caller is :programmer { cy } else { ann }).fetcher(caller, machine)
    (permission, refusal) = match caller {
      :programmer => (person, "404")
      :controller => ("{machine}/keys/{ann.get("{machine}/keys").text_at("items.0.id")}", "401")
    }

    if is_cached { expect outcome(asker.fetch()) == shaft_range }
    expect asker.fetch_during("tool", () => expect ann.delete(permission).status() == 204)
      == refusal
  })
}

fn set_up_shop(name: Str) -> Customer {
  owner = open_shop(name)
  (programmer, _) = owner.hire("{name}-programmer")
  (leaver, person) = owner.hire("{name}-leaver")
  machine = owner.add_machine(Lathe { name })
  _ = owner.put(machine, revised(1, Lathe { name }))

  // It's unsafe, so that its report quotes the name.
  _ = owner.put_program(name, shaft.replace("F0.2 (turn)", "F2 ({name})"))
  _ = owner.get("{machine}/ranges/{name}")
  panel = controller(owner.issue_key(machine))
  _ = panel.get("/controller/ranges/{name}")

  Customer {
    people: [owner.client, programmer.client, panel],
    refused: [
      (programmer.client, "/shops/:shop/machines/:id/keys/*"),
      (programmer.client, "PUT DELETE /shops/:shop/people/:account"),
      (panel, "/shops/*"),
    ],
    leavers: [(leaver.client, owner.client.new_request("DELETE", "{owner.path}{person}", ""))],
  }
}

// This finds each route by itself, and fails if one shop can see or change another's data.
test "each route keeps shops apart" {
  set_time_limit(5m)
  access_test.run(with_server, set_up_shop, [
    // An owner may take on anyone who gives them their id.
    :shared_input("PUT /shops/:shop/people/:account", "account"),
  ])
}

// What an outsider is sent when they try to read or change the first few machines, and the program
// "secret", in each of these shops. None of that should change anything.
fn probe(outsider: TestClient, shop_paths: [Text]) -> List<Text> {
  var replies = ["/shops", "/controller/ranges/shaft", "/controller/ranges/secret"].map(
    path => outsider.get(path)
  )
  for path in shop_paths {
    prober = Worker { name: "outsider", client: outsider, path }
    for page in ["/people", "/machines", "/programs", "/programs/secret"] {
      replies.push(prober.get(page))
    }

    replies.push(prober.delete("/programs/secret"))
    for id in 1..=3 {
      for page in ["", "/keys", "/ranges/shaft", "/ranges/secret"] {
        replies.push(prober.get("/machines/{id}{page}"))
      }

      replies.push(prober.put("/machines/{id}", revised(99, Lathe {})))
    }
  }

  replies.map(reply => "{reply.status()} {reply.body}")
}

// This compares one world before and after, since server/two_worlds takes minutes on these routes.
test "no reply or refusal tells an outsider what a shop has stored" {
  with_server(() => {
    (bo, his_machine) = stocked_shop("bo")
    (ann, machine) = stocked_shop("ann")
    his_panel = controller(bo.issue_key(his_machine))

    // The panel goes first, since Bo is shown when its key was last used.
    outsiders = [his_panel, bo.client, anonymous()]
    paths = [bo.path, ann.path]
    before = outsiders.flat_map(outsider => probe(outsider, paths))

    expect ann.put(machine, revised(1, narrowed())).status() == 200
    expect ann.put_program("shaft", shaft.replace("F0.2", "F2")).status() == 200
    expect ann.put_program("secret").status() == 200
    expect outcome(ann.get("{machine}/ranges/shaft")) == "tool_max_feed"
    expect outcome(ann.get("{ann.add_machine()}/ranges/secret")) == shaft_range
    expect ann.issue_key(machine).status() == 201
    _ = ann.hire("cy")

    for at, reply in outsiders.flat_map(outsider => probe(outsider, paths)) {
      expect reply == before[at]
    }
  })
}
