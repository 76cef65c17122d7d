// Long work doesn't crowd out other callers. Work takes no time in a scene, so locks stand in for
// it.
import tasks
import server/db { Schema }
import server/scenarios { wait }
import server/test_db
import ../database
import ../main
import ./helpers {
  Caller, Fetcher, Lathe, Worker, by_hand_together, derated, hold_slow_programs, open_shop, outcome,
  revised, shaft, slow_down_saves, with_server,
}

with scenarios

// ## Fetches that take turns

// The pool has room for every fetch, so it isn't what holds any of them back.
fn with_large_pool(scene: fn()) {
  test_db.run(main.main, database.Migrations.steps, settings: ["SQL_POOL=64"], scene)
}

data Asker { fetcher: Fetcher, range: Text }

// Opens a shop whose shaft has its name in a comment. The first machine's range ends at `first_top`
// on both knobs, and each other's a point higher. Half are asked about by their controllers.
fn open_floor(name: Str, machines: Size, first_top: Int) -> List<Asker> {
  owner = open_shop(name)
  _ = owner.put_program("shaft", shaft.replace("turn", name))
  List.filled_by(machines, n => {
    top = first_top + n
    machine = owner.add_machine(derated(4_000, (200 * top * top).ceil_div(100 * 100)))
    Asker { fetcher: owner.fetcher(Caller.all[n % 2], machine), range: "80-{top} 80-{top}" }
  })
}

fn fetch_together(askers: [Asker]) {
  outcomes = tasks.map_index(askers.size, n => outcome(askers[n].fetcher.fetch()))
  expect outcomes == askers.map(asker => asker.range)
}

// Work takes no time in a scene, so this stands in for long programs. From here on, reading a text
// that has the word "slow" needs an advisory lock, of which each shop has its own.
fn slow_down_programs() {
  by_hand_together([
    "alter table program rename to stored_program",
    """
      create function when_let_go(shop text, source text) returns text stable language sql as $$
        select pg_advisory_xact_lock_shared(hashtext(shop), 0) where source like '%slow%';
        select source
      $$
      """,
    """
      create view program as
      select id, shop_id, name, revision, sha256, when_let_go(shop_id, source) as source
      from stored_program
      """,
  ])
}

// Calls `meanwhile` once they have all begun to fetch, and before any slow program is finished.
fn fetch_slowly(askers: [Asker], meanwhile: concurrent fn()) {
  slow_down_programs()
  _ = tasks.map_index(3, task => {
    wait(500ms * task)
    match task {
      0 => hold_slow_programs(2s)
      1 => fetch_together(askers)
      else => meanwhile()
    }
  })
}

// Returns how many ranges are being worked out for each shop that has any.
fn ranges_under_way() -> List<Int> {
  test_db.rows("""
    select count(*) from pg_locks join pg_database on pg_database.oid = database
    where datname = current_database() and locktype = 'advisory' and not granted
    group by classid
    """)
    .map(row => row[0]?.to_int() else panic("a count is a number"))
}

test "of five shops' 40 ranges, 16 are worked out at once, and at most 4 for one shop" {
  with_large_pool(() => {
    askers =
      [0, 1, 2, 3, 4].flat_map(shop => open_floor("slow{shop}", 8, first_top: 101 + 8 * shop))
    fetch_slowly(askers, () => {
      counts = ranges_under_way()
      expect counts.sum() == 16 and counts.all(count => count <= 4)
    })
  })
}

test "one shop's ranges are worked out 4 at once, and another's don't wait for them" {
  // With 20, those that wait would hold all 16 slots, if they took one before their shop's.
  machines = each(8, 20)
  with_large_pool(() => {
    others = open_floor("quick", 2, first_top: 130)
    fetch_slowly(open_floor("slow", machines, first_top: 101), () => {
      expect ranges_under_way() == [4]
      fetch_together(others)
      expect ranges_under_way() == [4]
    })
  })
}

// ## Stores that overlap

type Chore = add_slow | replace_slow | add_quick | replace_quick | remove | edit_machine

// Each caller has a program and a machine of their own. Quick chores go on for 40 s.
fn Chore.do_as(self, ann: Worker, name: Str, machine: Str) {
  slow = shaft.replace("turn", "slow")
  match self {
    :add_slow => expect ann.put_program("new-{name}", slow).int_at("revision") == 1
    :replace_slow => expect ann.put_program(name, slow).int_at("revision") == 2
    else => for round in 1..=20 {
      wait(2s)
      match self {
        :add_quick => expect ann.put_program("{name}-{round}").int_at("revision") == 1
        :replace_quick => {
          expect ann.put_program(name, "{shaft};{round}").int_at("revision") == round + 1
        }
        :remove => {
          expect ann.delete("/programs/{name}").status() == 204
          expect ann.put_program(name).int_at("revision") == 1
        }
        else => expect ann.put(machine, revised(round, Lathe {})).status() == 200
      }
    }
  }
}

test "however long its saves take, no write in a shop is turned away for the others" (
  chores: [Chore; 5],
) {
  set_time_limit(5m)
  with_server(() => {
    ann = open_shop("ann")
    machines = chores.map(_ => ann.add_machine())
    for n in 0..chores.size { _ = ann.put_program("{n}") }
    slow_down_saves()
    _ = tasks.map_index(chores.size + 1, n => {
      if n == chores.size {
        for _ in 0..14 { hold_slow_programs(2900ms) }
      } else {
        wait(100ms * (n + 1))
        chores[n].do_as(ann, "{n}", machines[n])
      }
    })
  })
}
