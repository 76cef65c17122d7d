// Storing and editing a machine, along with its tool table.
import error
import json
import sql
import tasks
import server/scenarios
import server/test_db
import ./helpers {
  Knob, Lathe, Limits, Tool, by_hand, by_hand_together, derated, open_shop, revised, with_server,
}

with scenarios

test "a machine is stored, replaced and removed along with its tools" {
  with_server(() => {
    ann = open_shop("ann")
    machine = ann.add_machine()
    expect ann.get(machine).body.trim() == revised(1, Lathe {})

    changed = Lathe {
      limits: Limits { max_rpm: 2_000 },
      tools: [Tool { number: 7, max_feed: 250 }],
    }

    expect ann.put(machine, revised(1, changed)).int_at("revision") == 2
    expect ann.get(machine).body.trim() == revised(2, changed)
    expect ann.get("/machines").json_at("items") == `[{"id":1,"name":"Lathe","revision":2}]`

    expect ann.delete(machine).status() == 204
    expect ann.get(machine).status() == 404 and ann.delete(machine).status() == 404
    expect ann.put(machine, revised(2, Lathe {})).status() == 404
    expect test_db.rows("select * from tool").is_empty()
  })
}

test "an edit with a bad limit or a bad tool changes neither" {
  with_server(() => {
    ann = open_shop("ann")
    machine = ann.add_machine()
    good = derated(2_000, 250)
    (limits, tool) = (good.limits, good.tools[0])
    for bad in [
      Lathe { ..good, limits: Limits { ..limits, min_rpm: 2_001 } },
      Lathe { ..good, limits: Limits { ..limits, max_feed_x: -1 } },
      Lathe { ..good, limits: Limits { ..limits, spindle_knob: Knob { min: 50, max: 99 } } },
      Lathe { ..good, tools: [Tool { ..tool, min_feed: 251 }] },
      Lathe { ..good, tools: [Tool { ..tool, number: 0 }] },
      Lathe { ..good, tools: [Tool { max_rpm: 9, min_feed: 0, max_feed: 9 }, tool] },
    ] {
      expect ann.put(machine, revised(1, bad)).status() == 400
    }

    misspelled = revised(1, good).replace("min_feed", "min_fed")
    expect ann.put(machine, misspelled).status() == 400
    expect ann.get(machine).body.trim() == revised(1, Lathe {})
  })
}

fn with_tools_up_to(last: Size) -> Text {
  json.encode(Lathe { tools: List.filled_by(last, at => Tool { number: at + 1 }) })
}

test "a machine can have 1,000 tools" {
  with_server(() => {
    ann = open_shop("ann")
    refused = ann.post("/machines", with_tools_up_to(1_001))
    expect refused.status() == 400 and refused.text_at("field") == "tools"
    expect ann.post("/machines", with_tools_up_to(1_000)).status() == 201
  })
}

test "of two edits from one revision, one is saved whole and the other is refused" {
  with_server(() => {
    ann = open_shop("ann")
    machine = ann.add_machine()
    edits = [derated(2_000, 250), derated(2_500, 200)]
    statuses = tasks.map_index(2, i => ann.put(machine, revised(1, edits[i])).status())
    expect statuses.sorted() == [200, 409]
    expect ann.get(machine).body.trim() == revised(2, edits[if statuses[0] == 200 { 0 } else { 1 }])
  })
}

// ## Changes by hand

test "the database refuses a change to a machine that doesn't raise its revision" {
  with_server(() => {
    ann = open_shop("ann")
    machine = ann.add_machine()
    expect by_hand(
      "update machine set limits = jsonb_set(limits, array['max_rpm'], '9000')"
    ) fails error.Error { status: 500, .. }
    expect by_hand("update machine set revision = 0") fails error.Error { status: 500, .. }
    expect ann.get(machine).body.trim() == revised(1, Lathe {})
  })
}

test "the database takes a change to a tool only with a new revision of its machine" {
  with_server(() => {
    ann = open_shop("ann")
    _ = ann.add_machine()
    _ = ann.add_machine()
    revise_it: Sql = "update machine set revision = revision + 1 where id = 1"
    revise_other: Sql = "update machine set revision = revision + 1 where id = 2"
    changes: List<Sql> = [
      "update tool set max_feed = 999 where machine_id = 1",
      "insert into tool select shop_id, id, 2, 1, 9, 1, 9 from machine where id = 1",
      "update tool set machine_id = 2 where number = 2",
      "update tool set machine_id = 1 where number = 2",
      "delete from tool where machine_id = 1",
    ]
    for change in changes {
      expect by_hand(change) fails error.Error { status: 500, .. }
      expect by_hand_together([change, revise_other]) fails error.Error { status: 500, .. }
      by_hand_together([change, revise_other, revise_it])
    }
  })
}

test "a tool that's changed by hand, with a new revision, isn't undone from an older copy" {
  with_server(() => {
    ann = open_shop("ann")
    machine = ann.add_machine()
    by_hand_together(["update tool set max_feed = 199", "update machine set revision = 2"])
    expect ann.put(machine, revised(1, Lathe {})).status() == 409
    expect ann.get(machine).body.trim() == revised(2, derated(4_000, 199))
  })
}
