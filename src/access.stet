// Who is calling, and which rows they may reach. A statement takes each table from one of these
// functions, and the library adds the shop's condition, so a handler can't forget it.

import sql
import server/auth
import server/db { Tx }
import server/http { SignedIn }
import server/members_sql
import server/owned
import server/row_ids
import server/tables
import ./database

pub fn sign_in(request: http.SignInRequest) -> auth.SignIn<Text> {
  members_sql.identify_caller(request, database.accounts)
}

// ## Tables

pub type Shops {}

Shops is tables.OfTenant {
  name = "shop"
  tenant_column = "id"
}

pub Shops is row_ids.Table {
  fn column() -> row_ids.Column { Shops.whole().ids_in("id") }
}

// Makes the caller the owner of a new shop, whose row is then added through the result.
pub fn new_shop(edit tx: Tx, caller: SignedIn<Text>) -> sql.Writable<Shops> {
  Shops.writable(owned.create_tenant(edit tx, caller.owner(), "owner"))
}
