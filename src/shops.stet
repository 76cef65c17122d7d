// A shop owns machines and programs, which its people share.
import json { Json }
import sql { Row }
import server/db { Page, Tx }
import server/http { Created, SignedIn }
import server/owned
import server/row
import server/row_ids { Id }
import server/verbs { Verbs }
import ./access { Owner, Person, Programmer, Shops }
import ./names { Name }

pub fn add_routes(edit router: http.Router<Text>) {
  router.change("POST /shops", add_shop)
  router.read("GET /shops", list_shops)
  router.read_with_access("GET /shops/:shop/people", list_people)
  router.change("PUT /shops/:shop/people/:account", add_programmer)
  router.change("DELETE /shops/:shop/people/:account", remove_programmer)
}

data NewShop is Json { name: Name }
data Shop is Json, Row { id: Id<Shops>, name: Text }

fn add_shop(caller: SignedIn<Text>, edit tx: Tx, new: NewShop) -> Created<Shop> {
  shops = access.new_shop(edit tx, caller)
  Created(
    row.required(tx.execute_one<Shop>("insert into {shops} (name) values ({new.name}) returning *"))
  )
}

fn list_shops(caller: SignedIn<Text>, paging: owned.Wanted<100>) -> Page<Shop> {
  db.page<Shop>(access.own_shops(caller), "id", paging.page())
}

fn list_people(caller: Programmer, paging: owned.Wanted<100>) -> Page<Person> {
  db.page<Person>(access.people(caller), "id", paging.page())
}

// An account is named by its id, which can't be guessed, so its holder has to hand that over.
fn add_programmer(caller: Owner, edit tx: Tx, account: Text) {
  access.add_programmer(edit tx, caller, account)
}

fn remove_programmer(caller: Owner, edit tx: Tx, account: Text) {
  access.remove_programmer(edit tx, caller, account)
}
