// Reports how far an operator may turn the feed and spindle override knobs, for a part program on a
// machine. Any number of copies can share the database. NOTES.md has the rules that must hold.

import cores
import error
import json
import settings
import system
import server/config
import server/db { Db }
import server/http
import server/session
import server/session_sql
import ./access
import ./accounts
import ./controller_keys
import ./database
import ./machines
import ./programs
import ./ranges
import ./shops
import ./whole_program

fn add_routes(edit router: http.Router<Text>) {
  claim before http.Router.with(_, options, _) { whole_program.outlasts_a_slow_step(options) }

  accounts.add_routes(edit router)
  shops.add_routes(edit router)
  machines.add_routes(edit router)
  programs.add_routes(edit router)
  ranges.add_routes(edit router)
  controller_keys.add_routes(edit router)
  router.health("/healthz", () => true)
}

// A message that quotes a program is a sentence for the caller, so that it stays out of the log.
fn errors(request: http.Request, e: error.Error) -> http.Response {
  (sentence, values) = e.sentence() else return http.json_errors(request, e)
  var message = copy sentence
  for (name, value) in values { message = message.replace("\{{name}}", value) }
  http.json(e.status, json.object().text("error", message).text("code", e.client_code()).finish())
}

// HOSTS lists the names that the server answers to, and DATABASE_URL names the database.
fn main() {
  system.private_file_modes()  // so that this machine's other users can't read what it saves
  host = settings.host("HOST") else "127.0.0.1"
  port = settings.port("PORT") else 8080
  http_config = http.Config { max_body: 65_536 }
  session.bearer_only()

  // Check the settings first, since a migration can't be undone.
  http_config.validate(host)

  // Only locks keep what a handler has checked true, and access.stet says who takes which. At
  // serializable, a long store would lose every try to the quicker ones in its shop.
  var opened = db.open_from_settings(db.all_read_committed())
  opened.migrate<database.Migrations>()

  // The cores share what's created above. Each has its own copy of what's created in this call.
  cores.each(config.core_count(port), _ => {
    with Db = opened, session.Sessions = session_sql.in_db() {
      http.serve(host, port, http_config, access.sign_in, errors, add_routes)
    }
  })
}
