// What the scenes in this folder share. Each runs the real server beside an empty database, on a
// simulated network and clock. A helper that only one subject needs is in that subject's file.
import codec
import json { Json }
import sha256
import sql
import tasks
import server/db { Schema }
import server/scenarios { Reply, TestClient, anonymous, as_user, wait }
import server/test_db
import ../database
import ../main

pub fn with_server(scene: fn()) { test_db.run(main.main, database.Migrations.steps, scene) }

// ## People

pub fn login_body(name: Str) -> Text {
  json.object().text("name", name).text("password", "{name}'s password").finish()
}

pub fn sign_up(name: Str) -> TestClient {
  as_user(name).with_login(anonymous().post("/signup", login_body(name)))
}

// Someone who calls a shop's routes. `path` is the shop's.
pub data Worker { name: Text, client: TestClient, path: Text }

pub fn open_shop(name: Str) -> Worker {
  client = sign_up(name)
  id = client.post("/shops", json.object().text("name", name).finish()).text_at("id")
  Worker { name, client, path: "/shops/{id}" }
}

// A shop with the lathe and the shaft. Returns the lathe's path too.
pub fn stocked_shop(name: Str) -> (Worker, Text) {
  owner = open_shop(name)
  _ = owner.put_program("shaft")
  (owner, owner.add_machine())
}

// Returns the new programmer, and their path in the shop.
pub fn Worker.hire(self, name: Str) -> (Worker, Text) {
  signed_up = anonymous().post("/signup", login_body(name))
  person = "/people/{signed_up.text_at("id")}"
  expect @put(person, "").status() == 204
  (Worker { name, client: as_user(name).with_login(signed_up), path: @path }, person)
}

pub fn Worker.get(self, path: Str) -> Reply { @client.get("{@path}{path}") }
pub fn Worker.post(self, path: Str, body: Str) -> Reply { @client.post("{@path}{path}", body) }
pub fn Worker.put(self, path: Str, body: Str) -> Reply { @client.put("{@path}{path}", body) }
pub fn Worker.delete(self, path: Str) -> Reply { @client.delete("{@path}{path}") }

pub fn Worker.sending(self, header: Str, value: Str) -> Worker {
  Worker { name: @name, client: @client.with_header(header, value), path: @path }
}

// ## Machines

// A machine as a caller sends it. These aren't the service's own types, so that a scene can send
// limits that those refuse. By default it's the lathe in README.md.
pub data Lathe is Json {
  name: Text = "Lathe",
  limits: Limits = Limits {},
  tools: List<Tool> = [Tool {}],
}

pub data Limits is Json {
  min_rpm: Int = 50,
  max_rpm: Int = 4_000,
  max_feed_x: Int = 3_000,
  max_feed_z: Int = 6_000,
  feed_knob: Knob = Knob { min: 0, max: 200 },
  spindle_knob: Knob = Knob { min: 50, max: 150 },
}

pub data Knob is Json { min: Int, max: Int }

pub data Tool is Json {
  number: Int = 1,
  min_rpm: Int = 1,
  max_rpm: Int = 3_000,
  min_feed: Int = 128,
  max_feed: Int = 288,
}

// The lathe, with more tools that allow 100 to 600 mm/min.
pub fn lathe_with(numbers: [Int]) -> Lathe {
  Lathe { tools: numbers.map(number => Tool { number, min_feed: 100, max_feed: 600 }) + [Tool {}] }
}

// The lathe, with one of its limits and one of its tool's changed.
pub fn derated(max_rpm: Int, max_feed: Int) -> Lathe {
  Lathe { limits: Limits { max_rpm }, tools: [Tool { max_feed }] }
}

// Half of this edit would give a third range: the spindle's minimum comes from the machine's
// limits, and its maximum from the tool's.
pub fn narrowed() -> Lathe {
  Lathe { limits: Limits { min_rpm: 900 }, tools: [Tool { max_rpm: 1_100 }] }
}

// What's shown of a machine at that revision, or sent to edit it from there.
pub fn revised(revision: Int, machine: Lathe) -> Text {
  "\{\"revision\":{revision},{json.encode(machine)[1..]}"
}

// Returns the machine's path in the shop.
pub fn Worker.add_machine(self, machine: Lathe = Lathe {}) -> Text {
  "/machines/{@post("/machines", json.encode(machine)).int_at("id")}"
}

// ## Programs

// It cuts at 200 mm/min, by the revolution.
pub const shaft: Str = """
  G21 G95 G18
  T1 M6
  S1000 M3
  G0 X20 Z1
  G1 Z-30 F0.2 (turn)
  M30
  """

// Its range on the lathe.
pub const shaft_range: Str = "80-120 80-120"

// With a feed of 0.2, it's the program in README.md.
pub fn cut_at(feed: Str) -> Text { "G21 G95\nT1 M6\nS1000 M3\nG1 Z-30 F{feed}\nM30\n" }

// It cuts at 200 mm/min only if the controller was left in millimeters, so it's refused.
pub const first_feed: Str = "G21 G94 F200\nT1 M6\nS1000 M3\nG1 Z-30\nM30\n"

pub const first_feed_error: Str =
  "line 1 has an F that would be read before its G20 or G21, so set the units on an earlier line"

pub fn Worker.put_program(self, name: Str, source: Str = shaft) -> Reply {
  @client.put("{@path}/programs/{name}", source, :text)
}

// Worked out here, and not by the database.
pub fn digest_of(source: Str) -> Text { codec.hex(sha256.sha256(source)) }

pub fn expect_unreadable(reply: Reply, error: Str) {
  expect reply.status() == 422 and reply.text_at("code") == "unreadable_program"
  expect reply.text_at("error") == error
}

// ## Keys

pub fn key_request(name: Str) -> Text {
  json.object().text("label", "{name}'s panel").text("password", "{name}'s password").finish()
}

pub fn Worker.issue_key(self, machine: Str) -> Reply { @post("{machine}/keys", key_request(@name)) }

pub fn controller(issued: Reply) -> TestClient {
  as_user("controller").with_header("authorization", "Bearer {issued.text_at("key")}")
}

// ## Ranges

pub type Caller = programmer | controller

// Asks for the shaft's range on one machine.
pub data Fetcher { client: TestClient, path: Text }

// A controller gets a new key, which only an owner can issue.
pub fn Worker.fetcher(self, caller: Caller, machine: Str) -> Fetcher {
  match caller {
    :programmer => Fetcher { client: @client, path: "{@path}{machine}/ranges/shaft" }
    :controller => {
      Fetcher { client: controller(@issue_key(machine)), path: "/controller/ranges/shaft" }
    }
  }
}

// One for each of the two routes.
pub fn Worker.fetchers(self, machine: Str) -> List<Fetcher> {
  Caller.all.map(caller => @fetcher(caller, machine))
}

pub fn Fetcher.fetch(self) -> Reply { @client.get(@path) }

// Returns the feed's range and then the spindle's.
pub fn range_in(reply: Reply) -> Text {
  ["feed", "spindle"]
    .map(knob => "{reply.int_at("{knob}.min")}-{reply.int_at("{knob}.max")}")
    .join(" ")
}

// Returns the range, or else why there's none.
pub fn outcome(reply: Reply) -> Text {
  if reply.status() != 200 { return "{reply.status()}" }
  if reply.text_at("status") == "safe" { range_in(reply) } else { reply.text_at("limit") }
}

// ## The database

// Changes the database as another program might.
pub fn by_hand(statement: Sql) { by_hand_together([statement]) }

pub fn by_hand_together(statements: [Sql]) {
  with db.Pool = db.new_pool(), db.Db = test_db.of_scene() {
    db.transaction(tx => for statement in statements { tx.execute(db.unchecked(statement)) })
  }
}

pub fn lock_table(name: Str, time: Duration) {
  by_hand("""
    create function hold(name text) returns int language plpgsql as
      'begin execute ''lock table '' || name; return 1; end'
    """)
  with db.Pool = db.new_pool(), db.Db = test_db.of_scene() {
    db.snapshot(tx => {
      _ = tx.one<Int>(db.unchecked("select hold({name})"))
      _ = tasks.sleep(time)
    })
  }
}

// Holds every shop's advisory lock, which a scene can make its slow programs wait for.
pub fn hold_slow_programs(time: Duration) {
  with db.Pool = db.new_pool(), db.Db = test_db.of_scene() {
    db.snapshot(tx => {
      _ = tx.all<Text>(
        db.unchecked("select pg_advisory_xact_lock(hashtext(id), 0)::text from shop")
      )
      _ = tasks.sleep(time)
    })
  }
}

// From here on, saving a text that has the word "slow" waits for `hold_slow_programs`.
pub fn slow_down_saves() {
  by_hand_together([
    """
      create function wait_if_slow() returns trigger language plpgsql as $$ begin
        if new.source like '%slow%' then
          perform pg_advisory_xact_lock_shared(hashtext(new.shop_id), 0);
        end if;
        return new;
      end $$
      """,
    "create trigger wait_if_slow before insert on program for each row execute function wait_if_slow()",
  ])
}

// ## Edits during a fetch

// Each edit has a table that a fetch reads, and that the edit doesn't need. Locking it holds a
// fetch up, once that has begun to see the database as it was before the edit.
pub table Edit     | locked: Literal | outcome: Str {
  replace_machine  | "program"       | "80-110 80-110"
  remove_machine   | "program"       | "404"
  replace_program  | "tool"          | "tool_max_feed"
  remove_program   | "tool"          | "404"
  recreate_program | "tool"          | "tool_max_feed"
}

pub fn Edit.make(self, owner: Worker, machine: Str) {
  too_fast = shaft.replace("F0.2", "F2")
  match self {
    :replace_machine => expect owner.put(machine, revised(1, derated(1_100, 242))).status() == 200
    :remove_machine => expect owner.delete(machine).status() == 204
    :replace_program => expect owner.put_program("shaft", too_fast).int_at("revision") == 2
    :remove_program => expect owner.delete("/programs/shaft").status() == 204
    :recreate_program => {
      expect owner.delete("/programs/shaft").status() == 204
      expect owner.put_program("shaft", too_fast).int_at("revision") == 1
    }
  }
}

// Calls `meanwhile` while several fetches wait for a locked table, and returns their replies.
pub fn Fetcher.replies_during(self, locked: Str, meanwhile: concurrent fn()) -> List<Reply> {
  ends = tasks.map_index(3, task => {
    wait(500ms * task)
    var replies = List<Reply>()
    match task {
      0 => lock_table(locked, 2s)
      1 => replies = tasks.map_index(3, _ => @fetch())
      else => meanwhile()
    }

    (Clock.now(), replies)
  })

  expect ends[1].0 - ends[2].0 > 500ms  // They were still held up when `meanwhile` returned.
  ends[1].1
}

// Returns those replies' one outcome.
pub fn Fetcher.fetch_during(self, locked: Str, meanwhile: concurrent fn()) -> Text {
  outcomes = @replies_during(locked, meanwhile).map(reply => outcome(reply))
  expect outcomes.all(other => other == outcomes[0])
  outcomes[0]
}
