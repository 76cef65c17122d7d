// Stores a machine and its tool table as one value, with one revision.
import error
import json
import sql { Row }
import server/db { Tx }
import server/db_group
import server/owned
import ./access { Programmer }
import ./machine { Limits, Machine, Tool }
import ./names { Name }

pub data Stored is json.Json { name: Name, revision: Int, machine: Machine }

data MachineRow is Row { name: Name, revision: Int, limits: json.AsText<Limits> }
data ToolRow is Row { number: Int, tool: Tool }

// The two statements agree, so long as `tx` is a snapshot, or has locked the shop.
pub fn load(edit tx: Tx, shop: owned.Tenant, id: Int) -> Stored {
  row = error.found(tx.one<MachineRow>("select * from {access.machines(shop)} where id = {id}"))
  listed =
    tx.all<ToolRow>("select * from {access.tools(shop)} where machine_id = {id} order by number")
  tools = Map.of(listed, each_row => (each_row.number, each_row.tool))
  Stored {
    name: row.name,
    revision: row.revision,
    machine: Machine { limits: row.limits.value, tools },
  }
}

pub data Saved is json.Json { id: Int, revision: Int }

pub fn add(edit tx: Tx, caller: Programmer, name: Name, machine: Machine) -> Saved {
  id = db_group.next_id(edit tx, "machine (id)")
  update(edit tx, caller, id, group => group = Group.of(name, 1, machine))
  Saved { id, revision: 1 }
}

// `seen` is the revision that the edit began from.
pub fn replace(
  edit tx: Tx,
  caller: Programmer,
  id: Int,
  seen: Int,
  name: Name,
  machine: Machine,
) -> Saved {
  update(edit tx, caller, id, group => group.replace(seen, name, machine))
  Saved { id, revision: seen + 1 }
}

pub fn remove(edit tx: Tx, caller: Programmer, id: Int) {
  update(edit tx, caller, id, group => {
    if group.row is none { fail error.not_found() }
    group = Group {}
  })
}

data Group { row: MachineRow? = none, tools: Map<Int, Tool> = Map() }

fn Group.of(name: Name, revision: Int, machine: Machine) -> Group {
  Group {
    row: MachineRow { name, revision, limits: json.AsText(machine.limits) },
    tools: machine.tools,
  }
}

fn Group.replace(edit self, seen: Int, name: Name, machine: Machine) {
  // An edit from an old copy could put back a limit that someone has since lowered.
  claim succeeds == (old @row is some(before) and before.revision == seen)
  claim if succeeds {
    @row is some(after)
      and after.revision > seen
      and after.limits.value == machine.limits
      and identical(@tools, machine.tools)
  }

  if error.found(@row).revision != seen {
    fail error.conflict("the machine has changed since that revision", code: "stale_revision")
  }

  self = Group.of(name, seen + 1, machine)
}

fn Group.tables(edit self, edit tables: db_group.Tables) {
  tables.row("machine (shop_id, id)", edit @row)
  tables.rows("tool (shop_id, machine_id, number)", edit @tools)
}

fn Group.is_valid(self) -> Bool { @row is not none or @tools.is_empty() }

fn update(edit tx: Tx, caller: Programmer, id: Int, change: pure fn(edit Group) fails error.Error) {
  key = access.machine_group(caller, id)
  _ = db_group.update(edit tx, key, Group {}, Group.tables, Group.is_valid, change)
}
