// How much an account and a shop can have, even when callers race for the last of it.
import json
import tasks
import server/scenarios
import server/test_db
import ./helpers { Lathe, by_hand, open_shop, sign_up, stocked_shop, with_server }

with scenarios

test "an account can own 100 shops" {
  with_server(() => {
    ann = sign_up("ann")
    for _ in 0..97 {
      expect ann.post("/shops", `{"name":"Branch"}`).status() == 201
    }

    statuses = tasks.map_index(8, _ => ann.post("/shops", `{"name":"Branch"}`).status())
    expect statuses.sorted() == [201, 201, 201, 409, 409, 409, 409, 409]
    expect ann.post("/shops", `{"name":"Branch"}`).status() == 409
  })
}

test "a shop can have 1,000 machines and 20,000 programs" {
  with_server(() => {
    (ann, _) = stocked_shop("ann")
    by_hand("""
      insert into machine (shop_id, name, revision, limits)
      select shop_id, name, revision, limits from machine, generate_series(1, 998)
      """)
    statuses = tasks.map_index(4, _ => ann.post("/machines", json.encode(Lathe {})).status())
    expect statuses.sorted() == [201, 409, 409, 409]
    expect ann.post("/machines", json.encode(Lathe {})).status() == 409

    by_hand("""
      insert into program (shop_id, name, source)
      select id, n::text, 'M30' from shop, generate_series(1, 19998) n
      """)
    expect ann.put_program("last").status() == 200 and ann.put_program("extra").status() == 409
    expect ann.put_program("last").status() == 200
  })
}

test "of 8 callers who store at once in a shop with room for 3 more, just 3 get in" {
  with_server(() => {
    ann = open_shop("ann")
    by_hand("""
      insert into program (shop_id, name, source)
      select id, n::text, 'M30' from shop, generate_series(1, 19997) n
      """)
    replies = tasks.map_index(8, n => ann.put_program("new{n}"))
    expect replies.count(reply => reply.status() == 200) == 3
    for refused in replies.filter(reply => reply.status() != 200) {
      expect refused.status() == 409
      expect refused.text_at("error") == "A shop can have 20,000 programs, of 1 GiB in all."
    }

    expect test_db.rows("select count(*) from program")[0][0] == "20000"
  })
}

test "a shop's programs can take 1 GiB" {
  set_time_limit(5m)
  with_server(() => {
    ann = open_shop("ann")
    by_hand("""
      insert into program (shop_id, name, source) select id, 'big', repeat(' ', 1048575) from shop
      """)
    by_hand("""
      insert into program (shop_id, name, source)
      select shop_id, n::text, source from program, generate_series(1, 1023) n
      """)
    last = "M30\n" + "\n".repeat(1_020)
    statuses = tasks.map_index(4, n => ann.put_program("last{n}", last).status())
    expect statuses.sorted() == [200, 409, 409, 409]
    expect ann.put_program("extra", "M30").status() == 409
  })
}
