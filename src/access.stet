// Who is calling, and which rows they may reach. A statement takes each table from one of these
// functions, and the library adds the shop's condition, so a handler can't forget it.

import error
import json { Json }
import sql
import server/api_keys_sql
import server/auth
import server/db { Tx }
import server/db_group
import server/http { SignedIn }
import server/members_sql
import server/owned
import server/row
import server/row_ids
import server/tables { Admits }
import server/verbs
import ./database

// ## Callers
// A change by a Programmer or an Owner locks their shop as it admits them, so those take turns, and
// what one has checked is still true when it commits.

// A bearer token is a person's session or a controller's key.
pub fn sign_in(request: http.SignInRequest) -> auth.SignIn<Text> {
  by_session = members_sql.identify_caller(request, database.accounts)
  if by_session is not :unknown { return by_session }
  api_keys_sql.by_api_key(request.bearer(), members_sql.account_of)
}

pub type Role = owner | programmer
pub Role is Json, sql.Row

data Membership is sql.Row { role: Role }
type Members = tables.Seats<Membership>

data InShop { shop: Text }

// Anyone who works in the path's shop, including its owner. Everyone else gets 404.
pub check Programmer { pub readonly shop: owned.Tenant }

pub Programmer is verbs.Caller<Text> {
  checks = ["member"]
  fn admit(take by: SignedIn<Text>, given: InShop, edit tx: Tx) -> Programmer {
    (shop, _) = Members.admit_in(edit tx, by.owner(), given.shop)
    Programmer { shop }
  }
}

// A programmer who stores or removes a program. A long one takes a while to save, so this doesn't
// lock the shop. Lock the program's row to rely on it. The database keeps the quotas by itself.
pub check ProgramEditor { shop: owned.Tenant }

pub ProgramEditor is verbs.Caller<Text> {
  checks = ["member"]
  fn admit(take by: SignedIn<Text>, given: InShop, edit tx: Tx) -> ProgramEditor {
    (shop, _) = Members.admit_in(edit tx, by.owner(), given.shop, lock: false)
    ProgramEditor { shop }
  }
}

pub check Owner { pub readonly shop: owned.Tenant, pub readonly signed_in: SignedIn<Text> }

pub Owner is verbs.Caller<Text> {
  checks = ["member", "owner"]
  fn admit(take by: SignedIn<Text>, given: InShop, edit tx: Tx) -> Owner {
    (shop, membership) = Members.admit_in(edit tx, by.owner(), given.shop)
    if membership.role is not :owner { fail error.forbidden("only the shop's owner may do that") }
    Owner { shop, signed_in: by }
  }
}

// The controller of the machine whose key was sent. Only routes under `for_controllers` take keys.
pub check Controller { pub readonly shop: owned.Tenant, pub readonly machine_id: Int }

pub const for_controllers: http.Options = http.Options { caller_kinds: ["device"] }

// A `verbs.Caller` may not look a key's machine up, so a handler calls this. It fails with 401 if
// the key has been revoked since the request began.
pub fn controller(caller: SignedIn<Text>) -> Controller {
  machine_id = api_keys_sql.device_of(caller).to_int() else panic("a device's id is its machine's")
  shop = error.found(owned.owner_by_row(Machines.whole(), "id", machine_id))
  Controller { shop, machine_id }
}

// ## Tables

pub type Shops {}

Shops is tables.OfTenant {
  name = "shop"
  tenant_column = "id"
}

pub Shops is row_ids.Table {
  fn column() -> row_ids.Column { Shops.whole().ids_in("id") }
}

pub fn own_shops(caller: SignedIn<Text>) -> sql.Rows<Shops> {
  Shops.readable_in(Members.tenants_of(caller.owner()))
}

pub data Person is Json, sql.Row { id: Text, name: Text, role: Role }

pub fn people(caller: Programmer) -> sql.Rows<Person> {
  """
    select who as id, member.name, role from {Members.readable(caller.shop)}
    join {members_sql.member_names()} member on member.id = who
    """
}

// Someone who's in the shop already keeps their role.
pub fn add_programmer(edit tx: Tx, caller: Owner, account: Str) {
  id = error.found(
    tx.one<Text>("select id from {members_sql.member_names()} member where id = {account}")
  )
  tx.execute("""
    insert into {Members.writable(caller.shop)} (who, role) values ({id}, {Role.programmer})
    on conflict (who) do nothing
    """)
}

// The owner isn't found, so a shop always has one.
pub fn remove_programmer(edit tx: Tx, caller: Owner, account: Str) {
  members = Members.writable(caller.shop)
  tx.must_change("delete from {members} where who = {account} and role = {Role.programmer}")
}

const max_shops_owned = 100

// Makes the caller the owner of a new shop, whose row is then added through the result.
pub fn new_shop(edit tx: Tx, caller: SignedIn<Text>) -> sql.Writable<Shops> {
  tx.lock(caller.owner())  // So that the count is still true at the commit.
  seats = Members.rows_naming(caller.owner())
  if row.required(tx.one<Int>("select count(*) from {seats} where role = {Role.owner}"))
      >= max_shops_owned {
    fail error.conflict("An account can own {max_shops_owned} shops.")
  }

  Shops.writable(owned.create_tenant(edit tx, caller.owner(), "owner"))
}

pub type Machines {}

Machines is tables.OfTenant {
  name = "machine"
  tenant_column = "shop_id"
}

pub type Tools {}

Tools is tables.OfTenant {
  name = "tool"
  tenant_column = "shop_id"
}

pub fn machines(shop: owned.Tenant) -> sql.Rows<Machines> { Machines.readable(shop) }
pub fn tools(shop: owned.Tenant) -> sql.Rows<Tools> { Tools.readable(shop) }

// The only way to write either table, so a machine and its tools always change together.
pub fn machine_group(caller: Programmer, id: Int) -> db_group.Key {
  db_group.owned_tables(Machines.writable(caller.shop))
    .with_table(Tools.writable(caller.shop))
    .key(["{id}"])
}

pub type Programs {}

Programs is tables.OfTenant {
  name = "program"
  tenant_column = "shop_id"
}

pub fn programs(shop: owned.Tenant) -> sql.Rows<Programs> { Programs.readable(shop) }

pub fn editable_programs(caller: ProgramEditor) -> sql.Writable<Programs> {
  Programs.writable(caller.shop)
}
