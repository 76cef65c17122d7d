// Serves each pairing's range, and keeps it until the program, the machine or its tools change.
import error
import format { Flat }
import json { Json }
import sql { Row }
import server/cached
import server/db { Tx }
import server/http
import server/owned
import server/row
import server/verbs { Verbs }
import ./access { Programmer }
import ./findings { Finding }
import ./machine_rows
import ./names { Name }

pub fn add_routes(edit router: http.Router<Text>) {
  router.with(http.Options { cpu: 10s }, group => {
    group.read("GET /shops/:shop/machines/:id/ranges/:program", show_to_programmer)
    group.with(access.for_controllers, keyed => {
      keyed.read_with_access("GET /controller/ranges/:program", show_to_controller)
    })
  })
}

fn show_to_programmer(caller: Programmer, id: Int, program: Name) -> Report {
  current_report(caller.shop, id, program)
}

fn show_to_controller(caller: http.SignedIn<Text>, program: Name) -> Report {
  controller = access.controller(caller)
  current_report(controller.shop, controller.machine_id, program)
}

data Report is Json { program_revision: Int, machine_revision: Int, finding: Flat<Finding> }

fn current_report(shop: owned.Tenant, machine_id: Int, program: Str) -> Report {
  loop {
    (pairing, finding) = db.snapshot(tx => {
      asked = load_pairing(edit tx, shop, machine_id, program)
      (asked, cached.get(edit tx, shop, asked))
    })

    // A snapshot doesn't show an edit that commits while a range is being worked out. The request's
    // time limit ends this loop if edits never stop.
    if db.snapshot(tx => load_pairing(edit tx, shop, machine_id, program)) == pairing {
      return Report {
        program_revision: pairing.program.revision,
        machine_revision: pairing.stored.revision,
        finding: Flat(finding),
      }
    }
  }
}

// The cache's key. It has all that a range depends on, so an edit leads to another entry on every
// copy of the server, and nothing has to be told to forget. An id is never used twice, and the
// database refuses a change to a program that doesn't raise its revision.
data Pairing is Json { program: Version, stored: machine_rows.Stored }
data Version is Row { id: Int, revision: Int }

fn load_pairing(edit tx: Tx, shop: owned.Tenant, machine_id: Int, program: Str) -> Pairing {
  stored = machine_rows.load(edit tx, shop, machine_id)
  found = tx.one<Version>("select id, revision from {access.programs(shop)} where name = {program}")
  Pairing { program: error.found(found), stored }
}

Pairing is cached.Question<owned.Tenant> {
  name = "override_ranges"
  ttl = forever

  // Otherwise a write to any of a shop's rows would end all of its ranges.
  ends_at_changes = false

  fn answer(self, shop: owned.Tenant, edit tx: Tx) -> Finding {
    source = row.required(tx.one<Text>("""
      select source from {access.programs(shop)}
      where id = {@program.id} and revision = {@program.revision}
      """))
    findings.find(source, @stored.machine) catch e {
      fail error.other("stored program {@program.id} can't be read at line {e.line}")
    }
  }
}
