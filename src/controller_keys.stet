// A shop's owner hands out keys to its machines' controllers. A key belongs to one machine.
import error
import json { Json }
import server/account
import server/api_keys_sql { Key }
import server/auth
import server/db { Tx }
import server/http
import server/idempotency_sql
import server/members
import server/owned
import server/verbs { Verbs }
import ./access { Owner, Programmer }
import ./database { accounts }
import ./names { Name }

pub fn add_routes(edit router: http.Router<Text>) {
  router.with(members.slow, group => group.write("POST /shops/:shop/machines/:id/keys", add_key))
  router.read_with_access("GET /shops/:shop/machines/:id/keys", list_keys)
  router.change_after("DELETE /shops/:shop/machines/:id/keys/:key", find_key, revoke_key)
}

const max_keys_per_machine = 100

data NewKey is Json { label: Name, password: account.Password }
data Listed is Json { id: Text, label: Text, created_at: Moment, last_used_at: Moment? }
data Listing is Json { items: List<Listed> }

fn to_listed(key: Key) -> Listed {
  Listed {
    id: key.id,
    label: key.label,
    created_at: key.created_at,
    last_used_at: key.last_used_at,
  }
}

// A key outlasts the session that makes it, so a stolen session alone mustn't be enough.
fn add_key(caller: Owner, request: http.Request, id: Int, new: NewKey) -> http.Response {
  members.confirm_caller(request, caller.signed_in, new.password, accounts)
  idempotency_sql.write(request, caller.signed_in, tx => {
    // The caller wasn't admitted in this transaction, and the machine has to stay until it commits.
    tx.lock(caller.shop)
    rights = api_keys_sql.device_key_rights(device(edit tx, caller.shop, id))
    token = auth.new_prefixed_token("key_")
    options = api_keys_sql.Options { sessions: accounts.sessions() }
    key = api_keys_sql.add(
      edit tx,
      caller.signed_in,
      new.label,
      token,
      options,
      rights,
      max_keys_per_machine,
    )
    http.json(201, json.encode(to_listed(key))).with_token("key", token)
  })
}

fn list_keys(caller: Owner, id: Int) -> Listing {
  device_id = db.snapshot(tx => device(edit tx, caller.shop, id))
  Listing { items: api_keys_sql.list_device_keys(device_id).map(key => to_listed(key)) }
}

data MachineKey { machine_id: Int, key_id: Text }

// The library revokes an unknown key without complaint, so a mistyped id would seem to have worked.
fn find_key(caller: Owner, take _call: http.CallKey, id: Int, key: Text) -> MachineKey {
  if not list_keys(caller, id).items.any(listed => listed.id == key) { fail error.not_found() }
  MachineKey { machine_id: id, key_id: key }
}

fn revoke_key(caller: Owner, edit tx: Tx, key: MachineKey) {
  api_keys_sql.revoke_device_keys(edit tx, device(edit tx, caller.shop, key.machine_id), key.key_id)
}

pub fn revoke_all(edit tx: Tx, caller: Programmer, machine_id: Int) {
  api_keys_sql.revoke_device_keys(edit tx, device(edit tx, caller.shop, machine_id))
}

// The library takes any device's id, so each comes from here, which fails with 404 unless the
// machine is the shop's.
fn device(edit tx: Tx, shop: owned.Tenant, machine_id: Int) -> Text {
  found = tx.one<Int>("select id from {access.machines(shop)} where id = {machine_id}")
  "{error.found(found)}"
}
