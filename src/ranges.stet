// Serves each pairing's range, and keeps it until the program, the machine or its tools change.
import error
import format { Flat }
import json { Json }
import sql { Row }
import server/cached
import server/db
import server/http { Request }
import server/owned
import server/slots
import server/verbs { Verbs }
import ./access { Programmer }
import ./findings { Finding }
import ./machine_rows
import ./names { Name }
import ./whole_program

pub fn add_routes(edit router: http.Router<Text>) {
  router.with(whole_program.options, group => {
    group.read_with_access("GET /shops/:shop/machines/:id/ranges/:program", show_to_programmer)
    group.with(access.for_controllers, keyed => {
      keyed.read_with_access("GET /controller/ranges/:program", show_to_controller)
    })
  })
}

fn show_to_programmer(caller: Programmer, request: Request, id: Int, program: Name) -> Report {
  // Each statement on the shop's rows checks that they still work there.
  current_report(request, caller.shop, id, program, check_access: () => {})
}

fn show_to_controller(caller: http.SignedIn<Text>, request: Request, program: Name) -> Report {
  // The key still worked after the finding had been worked out.
  claim if succeeds {
    after cached_finding returned _ { access.controller(caller) returned _ }
  }

  controller = access.controller(caller)
  current_report(request, controller.shop, controller.machine_id, program, check_access: () => {
    _ = access.controller(caller)
  })
}

data Report is Json {
  program_revision: Int,
  program_sha256: Text,
  machine_revision: Int,
  finding: Flat<Finding>,
}

// While a range is being worked out, the caller may lose access or an edit may commit, so this
// checks for both before it answers. The request's time limit ends the loop if edits never stop.
fn current_report(
  request: Request,
  shop: owned.Tenant,
  machine_id: Int,
  program: Str,
  check_access: fn() fails error.Error,
) -> Report {
  // The finding is for just what the database held when it was last asked, and has those revisions
  // and that text's digest.
  claim if succeeds {
    last cached_finding(_, _, asked) returned some(finding)
      and last load_pairing(shop, machine_id, program) returned latest
      and latest == asked
      and result.finding.value == finding
      and result.program_revision == latest.program.revision
      and result.program_sha256 == latest.program.sha256
      and result.machine_revision == latest.stored.revision
  }

  // And it was asked after the finding had been worked out.
  claim if succeeds {
    after cached_finding returned _ { load_pairing(shop, machine_id, program) returned _ }
  }

  var pairing = load_pairing(shop, machine_id, program)
  loop {
    found = cached_finding(request, shop, pairing)
    check_access()
    latest = load_pairing(shop, machine_id, program)
    if latest == pairing and found is some(finding) {
      return Report {
        program_revision: pairing.program.revision,
        program_sha256: pairing.program.sha256,
        machine_revision: pairing.stored.revision,
        finding: Flat(finding),
      }
    }

    pairing = latest
  }
}

// The cache's key. It has all that a range depends on, so an edit leads to another entry on every
// copy of the server, and nothing has to be told to forget. No two programs have the same id, even
// in different shops, and the database refuses a change that doesn't raise one's revision. But a
// restore or a failover can hand both out again, so the key has a digest of the text too.
data Pairing is Json { program: Version, stored: machine_rows.Stored }
data Version is Row { id: Int, revision: Int, sha256: Text }

fn load_pairing(shop: owned.Tenant, machine_id: Int, name: Str) -> Pairing {
  db.snapshot(tx => {
    stored = machine_rows.load(edit tx, shop, machine_id)
    rows = access.programs(shop)
    found = tx.one<Version>("select id, revision, sha256 from {rows} where name = {name}")
    Pairing { program: error.found(found), stored }
  })
}

// Returns none if that text of the program is gone, which isn't cached. This isn't a
// `cached.Question`, which would hold its core and a connection for as long as a long program
// takes.
fn cached_finding(request: Request, shop: owned.Tenant, pairing: Pairing) -> Finding? {
  cached.any_answer<Pairing, Finding>("override_ranges", forever, pairing, () => {
    in_turn(shop, () => work_out(request, shop, pairing))
  }) catch error.Error { status: 404, .. } {
    return none
  }
}

fn work_out(request: Request, shop: owned.Tenant, pairing: Pairing) -> Finding {
  Version { id, sha256, .. } = pairing.program
  rows = access.programs(shop)
  source =
    error.found(db.one<Text>("select source from {rows} where id = {id} and sha256 = {sha256}"))

  // It may have been stored by hand, or by a release that refused less.
  request.compute(() => {
    findings.find(source, pairing.stored.machine) catch e { fail whole_program.refusal(e) }
  })
}

const max_at_once = 16
const max_at_once_per_shop = 4

// Working a range out holds the whole program in memory, so only a few do that at once. The library
// counts each controller as a tenant of its own, so a shop's share needs slots of its own.
fn in_turn(shop: owned.Tenant, work: fn() -> Finding fails error.Error) -> Finding {
  in_slot("ranges of {shop.id}", max_at_once_per_shop, () => in_slot("ranges", max_at_once, work))
}

fn in_slot(key: Str, count: Int, work: fn() -> Finding fails error.Error) -> Finding {
  slots.run_when_free(key, () => count, whole_program.time_limit, work)
    else fail error.new(503, code: "busy")
}
