// A shop owns machines and programs, which its people share.
import json { Json }
import sql { Row }
import server/db { Page, Tx }
import server/http { Created, SignedIn }
import server/owned
import server/row
import server/row_ids { Id }
import server/verbs { Verbs }
import ./access { Shops }
import ./names { Name }

pub fn add_routes(edit router: http.Router<Text>) {
  router.change("POST /shops", add_shop)
  router.read("GET /shops", list_shops)
}

data NewShop is Json { name: Name }
data Shop is Json, Row { id: Id<Shops>, name: Text }

fn add_shop(caller: SignedIn<Text>, edit tx: Tx, new: NewShop) -> Created<Shop> {
  shops = access.new_shop(edit tx, caller)
  Created(
    row.required(tx.execute_one<Shop>("insert into {shops} (name) values ({new.name}) returning *"))
  )
}

fn list_shops(caller: SignedIn<Text>, paging: owned.Wanted<100>) -> Page<Shop> {
  db.page<Shop>(access.own_shops(caller), "id", paging.page())
}
