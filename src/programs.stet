// The routes for part programs, which are sent and shown as plain G-code.
import error
import json { Json }
import sql { Row }
import server/db { Page, Tx }
import server/http
import server/owned
import server/row_ids
import server/verbs { Verbs }
import ./access { ProgramEditor, Programmer }
import ./conditions { Conditions }
import ./gcode
import ./names { Name }
import ./whole_program

pub fn add_routes(edit router: http.Router<Text>) {
  router.query("GET /shops/:shop/programs", list_programs)
  router.change("DELETE /shops/:shop/programs/:name", remove_program)
  router.with(
    whole_program.options,
    group => group.query("GET /shops/:shop/programs/:name", show_program),
  )
  router.with(http.Options { ..whole_program.options, max_body: max_program_bytes }, group => {
    group.change_after("PUT /shops/:shop/programs/:name", check_upload, save_program)
  })
}

const max_program_bytes = 16 << 20

data Summary is Json, Row { name: Text, revision: Int, sha256: Text }

fn list_programs(caller: Programmer, edit tx: Tx, paging: owned.Wanted<100>) -> Page<Summary> {
  tx.page<Summary>(access.programs(caller.shop), "name", paging.page())
}

data Program is Row { source: Text, sha256: Text }

fn show_program(caller: Programmer, edit tx: Tx, name: Name) -> http.Response {
  programs = access.programs(caller.shop)
  stored = error.found(tx.one<Program>("select source, sha256 from {programs} where name = {name}"))
  http.text(200, stored.source).header("etag", conditions.tag_of(stored.sha256))
}

data Upload { name: Name, source: Text, wanted: Conditions }

// A long program takes a while to read, so this runs before the transaction begins.
fn check_upload(
  _: ProgramEditor,
  take _key: http.CallKey,
  request: http.Request,
  name: Name,
  body: http.Body,
) -> Upload {
  wanted = conditions.read(request)
  source = body.bytes.utf8() else fail error.new(422, "it isn't UTF-8", code: "unreadable_program")
  request.compute(() => {
    gcode.check(source) catch e { fail whole_program.refusal(e) }
  })

  Upload { name, source, wanted }
}

data Saved is Json, Row { revision: Int, sha256: Text }

// A repeat has sent the same text, so its digest gives nothing away once the program is removed.
Saved is row_ids.Searchable { skip sha256 }

fn save_program(caller: ProgramEditor, edit tx: Tx, upload: Upload) -> Saved {
  wanted = upload.wanted

  // The insert takes any name that's free, so a program that has to be there is locked first.
  if wanted.need_a_program() and lock_and_test(edit tx, caller, upload.name, wanted) != true {
    fail conditions.unmet()
  }

  tx.execute_one<Saved>("""
    insert into {access.editable_programs(caller)} (name, source)
    values ({upload.name}, {upload.source})
    on conflict (shop_id, name) do update
    set source = excluded.source, revision = program.revision + 1
    where {wanted.are_met_by_row()}
    returning revision, sha256
    """)
    else fail conditions.unmet()
}

fn remove_program(caller: ProgramEditor, edit tx: Tx, request: http.Request, name: Name) {
  wanted = conditions.read(request)
  if not error.found(lock_and_test(edit tx, caller, name, wanted)) { fail conditions.unmet() }
  tx.must_change("delete from {access.editable_programs(caller)} where name = {name}")
}

// Returns whether the program's latest text meets the conditions, or none if there's no program.
// Nobody else can then change it until the commit.
fn lock_and_test(edit tx: Tx, caller: ProgramEditor, name: Name, wanted: Conditions) -> Bool? {
  programs = access.editable_programs(caller)
  tx.one<Bool>("select {wanted.are_met_by_row()} from {programs} where name = {name} for update")
}
