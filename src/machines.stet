// The routes for machines. Each is sent and shown whole, with its tool table.
import error
import format { Flat }
import json { Json }
import sql { Row }
import server/db { Page, Tx }
import server/http { Created }
import server/owned
import server/verbs { Verbs }
import ./access { Programmer }
import ./controller_keys
import ./machine { Limits, Machine, Tool, ToolNumber }
import ./machine_rows { Saved }
import ./names { Name }

pub fn add_routes(edit router: http.Router<Text>) {
  router.query("GET /shops/:shop/machines", list_machines)
  router.query("GET /shops/:shop/machines/:id", show_machine)
  router.change("DELETE /shops/:shop/machines/:id", remove_machine)

  // A full tool table is over the usual limit on a body.
  router.with(http.Options { max_body: 512 << 10 }, group => {
    group.change("POST /shops/:shop/machines", add_machine)
    group.change("PUT /shops/:shop/machines/:id", replace_machine)
  })
}

const max_tools = 1_000

data ListedTool is Json { number: ToolNumber, tool: Flat<Tool> }
type ToolTable = List<ListedTool> where it.size <= max_tools

data NewMachine is Json { name: Name, limits: Limits, tools: ToolTable }

// What's shown can be edited and sent back as it is.
data Revised is Json { revision: Int, name: Name, limits: Limits, tools: ToolTable }

data Summary is Json, Row { id: Int, name: Text, revision: Int }

fn list_machines(caller: Programmer, edit tx: Tx, paging: owned.Wanted<100>) -> Page<Summary> {
  tx.page<Summary>(access.machines(caller.shop), "id", paging.page())
}

fn show_machine(caller: Programmer, edit tx: Tx, id: Int) -> Revised {
  stored = machine_rows.load(edit tx, caller.shop, id)
  tools = stored.machine.tools.map((number, tool) => ListedTool { number, tool: Flat(tool) })
  Revised { revision: stored.revision, name: stored.name, limits: stored.machine.limits, tools }
}

fn add_machine(caller: Programmer, edit tx: Tx, new: NewMachine) -> Created<Saved> {
  Created(machine_rows.add(edit tx, caller, new.name, to_machine(new.limits, new.tools)))
}

fn replace_machine(caller: Programmer, edit tx: Tx, id: Int, sent: Revised) -> Saved {
  machine = to_machine(sent.limits, sent.tools)
  machine_rows.replace(edit tx, caller, id, sent.revision, sent.name, machine)
}

fn remove_machine(caller: Programmer, edit tx: Tx, id: Int) {
  controller_keys.revoke_all(edit tx, caller, id)
  machine_rows.remove(edit tx, caller, id)
}

fn to_machine(limits: Limits, listed: [ListedTool]) -> Machine {
  // The tool table has just the tools that were sent, each with its own limits.
  claim if succeeds {
    result.limits == limits
      and result.tools.size == listed.size
      and every entry in listed { result.tools.get(entry.number) == entry.tool.value }
  }

  var tools = Map<Int, Tool>()
  for entry in listed {
    if tools.has(entry.number) {
      fail error.bad_request("tool {entry.number} is listed twice", code: "duplicate_tool")
    }

    tools[entry.number] = entry.tool.value
  }

  Machine { limits, tools }
}
