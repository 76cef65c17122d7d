// A range is kept until its program or its machine changes, and is never served after that.
import error
import tasks
import server/scenarios { allow_wrong_statements, wait }
import ./helpers {
  Caller, Edit, Fetcher, Lathe, Worker, by_hand, derated, digest_of, narrowed, outcome, range_in,
  revised, shaft, shaft_range, stocked_shop, with_server,
}

with scenarios

// The shaft's range on the lathe once that's narrowed.
const range_narrowed: Str = "72-130 90-110"

test "a range follows each edit to the program, the machine and its tools" {
  with_server(() => {
    (ann, machine) = stocked_shop("ann")
    path = "{machine}/ranges/shaft"
    expect ann.get(path).body.trim()
      == `{"status":"safe","program_revision":1,"program_sha256":"`
        + digest_of(shaft)
        + `","machine_revision":1,`
        + `"feed":{"min":80,"max":120},"spindle":{"min":80,"max":120}}`
    expect ann.get(path).header("cache-control") == "no-store"

    _ = ann.put(machine, revised(1, derated(1_100, 288)))
    expect range_in(ann.get(path)) == "80-130 80-110"
    _ = ann.put(machine, revised(2, derated(1_100, 242)))
    expect range_in(ann.get(path)) == "80-110 80-110"
    by_minute = shaft.replace("G95", "G94").replace("F0.2", "F200")
    _ = ann.put_program("shaft", by_minute)
    expect range_in(ann.get(path)) == "64-121 50-110"

    _ = ann.put(machine, revised(3, derated(1_100, 199)))
    expect ann.get(path).body.trim()
      == `{"status":"unsafe","program_revision":2,"program_sha256":"`
        + digest_of(by_minute)
        + `","machine_revision":4,"line":5,`
        + `"block":"G1 Z-30 F200 (turn)","tool":1,"limit":"tool_max_feed",`
        + `"reason":"200 mm/min is over the maximum of 199 mm/min"}`
  })
}

test "a range doesn't outlive its program or its machine" {
  with_server(() => {
    (ann, machine) = stocked_shop("ann")
    path = "{machine}/ranges/shaft"
    expect ann.get(path).text_at("status") == "safe"
    _ = ann.delete("/programs/shaft")
    expect ann.get(path).status() == 404

    // It has the same name and revision as the one that was removed.
    expect ann.put_program("shaft", shaft.replace("F0.2", "F2")).int_at("revision") == 1
    expect ann.get(path).text_at("status") == "unsafe"
    _ = ann.delete(machine)
    expect ann.get(path).status() == 404
  })
}

test "a range is kept through time and through edits to other things" {
  with_server(() => {
    (ann, machine) = stocked_shop("ann")
    other = ann.add_machine(derated(1_100, 288))
    expect range_in(ann.get("{machine}/ranges/shaft")) == "80-120 80-120"
    _ = ann.put_program("pin")
    _ = ann.put(other, revised(1, derated(1_200, 288)))
    wait(1h)

    // From here on, no range can be worked out.
    allow_wrong_statements()
    by_hand("alter table program rename column source to hidden")
    expect range_in(ann.get("{machine}/ranges/shaft")) == "80-120 80-120"
    expect ann.get("{other}/ranges/shaft").status() == 500
  })
}

test "an edit that's made outside this server ends a range too" {
  with_server(() => {
    (ann, machine) = stocked_shop("ann")
    expect ann.get("{machine}/ranges/shaft").text_at("status") == "safe"

    // Even one that gets around the database's rules, and leaves the revision as it was.
    by_hand("alter table tool disable trigger user")
    by_hand("update tool set max_feed = 199")
    expect ann.get("{machine}/ranges/shaft").text_at("status") == "unsafe"
    expect by_hand("update program set source = 'M30'") fails error.Error { status: 500, .. }
  })
}

// ## Crashes and lost replies

test "whatever fails, an edit is saved whole or not at all, and the range agrees" {
  set_time_limit(5m)
  with_server(() => {
    (ann, machine) = stocked_shop("ann")
    path = "{machine}/ranges/shaft"
    expect range_in(ann.get(path)) == shaft_range

    edit_reply = simulate(() => ann.put(machine, revised(1, narrowed())))
    stored = ann.get(machine).body.trim()
    if edit_reply.end is :status(200) or stored != revised(1, Lathe {}) {
      expect stored == revised(2, narrowed()) and range_in(ann.get(path)) == range_narrowed
    } else {
      expect range_in(ann.get(path)) == shaft_range
    }
  })
}

test "whatever fails, a controller gets the range of the program that's stored" {
  set_time_limit(5m)
  with_server(() => {
    (ann, machine) = stocked_shop("ann")
    panel = ann.fetcher(:controller, machine)
    too_fast = shaft.replace("F0.2", "F2")
    replies = simulate(() => tasks.map_index(2, task => {
      if task == 0 { ann.put_program("shaft", too_fast) } else { panel.fetch() }
    }))

    stored = ann.get("/programs/shaft").body
    if replies[0].end is :status(200) or stored != shaft {
      expect stored == too_fast and outcome(panel.fetch()) == "tool_max_feed"
    } else {
      expect outcome(panel.fetch()) == shaft_range
    }
  })
}

// ## Fetches that race with edits

fn Edit.make_during_fetch(self, owner: Worker, machine: Str, asker: Fetcher) -> Text {
  asker.fetch_during(@locked, () => @make(owner, machine))
}

test "a range that was being worked out when an edit committed isn't served" {
  (change, caller, is_cached) = (each(Edit.all), each(Caller.all), each(false, true))
  with_server(() => {
    (ann, machine) = stocked_shop("ann")
    asker = ann.fetcher(caller, machine)
    if is_cached { expect outcome(asker.fetch()) == shaft_range }

    is_revoked = change is :remove_machine and caller is :controller
    expected = if is_revoked { "401" } else { change.outcome }
    expect change.make_during_fetch(ann, machine, asker) == expected
    expect outcome(asker.fetch()) == expected
  })
}

// The machine's even revisions are narrowed, and the program's cut by the minute.
table range_at(has_even_machine: Bool, has_even_program: Bool) -> Str {
  false | false => shaft_range
  true  | false => range_narrowed
  false | true  => "64-144 50-150"
  true  | true  => "64-144 90-110"
}

test "fetches that race with edits never see half of one, or miss one that's been answered" {
  with_server(() => {
    (ann, machine) = stocked_shop("ann")
    askers = ann.fetchers(machine)
    by_minute = shaft.replace("G95", "G94").replace("F0.2", "F200")
    _ = tasks.map_index(6, task => {
      for revision in 1..=10 {
        if task == 0 {
          body = if revision % 2 == 1 { narrowed() } else { Lathe {} }
          expect ann.put(machine, revised(revision, body)).status() == 200
        } else if task == 1 {
          source = if revision % 2 == 1 { by_minute[..] } else { shaft }
          expect ann.put_program("shaft", source).int_at("revision") == revision + 1
        }

        least_machine = ann.get(machine).int_at("revision")
        least_program = ann.get("/programs").int_at("items.0.revision")
        reply = askers[(task + revision) % 2].fetch()
        (of_machine, of_program) =
          (reply.int_at("machine_revision"), reply.int_at("program_revision"))
        expect of_machine >= least_machine and of_program >= least_program
        expect range_in(reply) == range_at(of_machine % 2 == 0, of_program % 2 == 0)
      }
    })
  })
}

// ## Restores

// A restore or a failover can lose the latest saves, while the server and its cache carry on.
fn restore_first_shaft() {
  by_hand("alter table program disable trigger user")
  by_hand("update program set revision = 1, source = {shaft}")
  by_hand("alter table program enable trigger user")
}

test "after a restore, a range doesn't pass to another text that gets the same revision" {
  with_server(() => {
    (ann, machine) = stocked_shop("ann")
    path = "{machine}/ranges/shaft"
    expect ann.put_program("shaft").int_at("revision") == 2
    expect outcome(ann.get(path)) == shaft_range

    restore_first_shaft()
    expect ann.put_program("shaft", shaft.replace("F0.2", "F2")).int_at("revision") == 2
    expect outcome(ann.get(path)) == "tool_max_feed"
  })
}

test "after a restore, a revision that a fetch once found gone has its range" {
  with_server(() => {
    (ann, machine) = stocked_shop("ann")
    asker = ann.fetcher(:programmer, machine)
    _ = Edit.replace_program.make_during_fetch(ann, machine, asker)
    restore_first_shaft()
    expect outcome(asker.fetch()) == shaft_range
  })
}
