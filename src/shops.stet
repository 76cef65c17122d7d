// A shop owns machines and programs, which its people share.
import json { Json }
import sql { Row }
import server/db { Tx }
import server/http { Created, SignedIn }
import server/row
import server/row_ids { Id }
import server/verbs { Verbs }
import ./access { Shops }
import ./names { Name }

pub fn add_routes(edit router: http.Router<Text>) { router.change("POST /shops", add_shop) }

data NewShop is Json { name: Name }
data Shop is Json, Row { id: Id<Shops>, name: Text }

fn add_shop(caller: SignedIn<Text>, edit tx: Tx, new: NewShop) -> Created<Shop> {
  shops = access.new_shop(edit tx, caller)
  Created(
    row.required(tx.execute_one<Shop>("insert into {shops} (name) values ({new.name}) returning *"))
  )
}
