// Who is calling, and which rows they may reach. A statement takes each table from one of these
// functions, and the library adds the shop's condition, so a handler can't forget it.

import sql
import server/auth
import server/db { Tx }
import server/db_group
import server/http { SignedIn }
import server/members_sql
import server/owned
import server/row_ids
import server/tables { Admits }
import server/verbs
import ./database

// ## Callers

pub fn sign_in(request: http.SignInRequest) -> auth.SignIn<Text> {
  members_sql.identify_caller(request, database.accounts)
}

type Role = owner | programmer
Role is sql.Row

data Membership is sql.Row { role: Role }
type Members = tables.Seats<Membership>

data InShop { shop: Text }

// Anyone who works in the path's shop, including its owner. Everyone else gets 404.
pub check Programmer { pub readonly shop: owned.Tenant }

pub Programmer is verbs.Caller<Text> {
  checks = ["member"]
  fn admit(take by: SignedIn<Text>, given: InShop, edit tx: Tx) -> Programmer {
    (shop, _) = Members.admit_in(edit tx, by.owner(), given.shop)
    Programmer { shop }
  }
}

// ## Tables

pub type Shops {}

Shops is tables.OfTenant {
  name = "shop"
  tenant_column = "id"
}

pub Shops is row_ids.Table {
  fn column() -> row_ids.Column { Shops.whole().ids_in("id") }
}

// Makes the caller the owner of a new shop, whose row is then added through the result.
pub fn new_shop(edit tx: Tx, caller: SignedIn<Text>) -> sql.Writable<Shops> {
  Shops.writable(owned.create_tenant(edit tx, caller.owner(), "owner"))
}

pub type Machines {}

Machines is tables.OfTenant {
  name = "machine"
  tenant_column = "shop_id"
}

pub type Tools {}

Tools is tables.OfTenant {
  name = "tool"
  tenant_column = "shop_id"
}

pub fn machines(shop: owned.Tenant) -> sql.Rows<Machines> { Machines.readable(shop) }
pub fn tools(shop: owned.Tenant) -> sql.Rows<Tools> { Tools.readable(shop) }

// The only way to write either table, so a machine and its tools always change together.
pub fn machine_group(caller: Programmer, id: Int) -> db_group.Key {
  db_group.owned_tables(Machines.writable(caller.shop))
    .with_table(Tools.writable(caller.shop))
    .key(["{id}"])
}

pub type Programs {}

Programs is tables.OfTenant {
  name = "program"
  tenant_column = "shop_id"
}

pub fn programs(shop: owned.Tenant) -> sql.Rows<Programs> { Programs.readable(shop) }

pub fn editable_programs(caller: Programmer) -> sql.Writable<Programs> {
  Programs.writable(caller.shop)
}
