// These tests run the real server beside an empty database, on a simulated network and clock.
import tasks
import server/access_test { Customer }
import server/scenarios { TestClient, anonymous, as_user, wait }
import ./scenes/helpers {
  Caller, Edit, Lathe, Worker, controller, derated, key_request, lock_table, login_body, narrowed,
  open_shop, outcome, range_in, revised, shaft, shaft_range, sign_up, stocked_shop, with_server,
}

with scenarios

test "a session ends at a logout or a new password" {
  with_server(() => {
    first = sign_up("ann")
    second = as_user("ann").with_login(anonymous().post("/login", login_body("ann")))
    expect first.post("/logout", "").status() == 204
    expect first.get("/shops").status() == 401 and second.get("/shops").status() == 200

    passwords = `{"old_password":"ann's password","new_password":"a better password"}`
    third = as_user("ann").with_login(second.put("/password", passwords))
    expect second.get("/shops").status() == 401 and third.get("/shops").status() == 200
    expect anonymous().post("/login", login_body("ann")).status() == 401
  })
}

test "someone who has signed up can open a shop" {
  with_server(() => {
    opened = sign_up("ann").post("/shops", `{"name":"Ann's"}`)
    expect opened.status() == 201 and opened.text_at("name") == "Ann's"
    expect anonymous().post("/shops", `{"name":"Nobody's"}`).status() == 401
  })
}

test "a controller's key fetches its own machine's ranges, and nothing else" {
  with_server(() => {
    (ann, machine) = stocked_shop("ann")
    slow = ann.add_machine(derated(1_100, 288))
    _ = open_shop("bo").put_program("secret")
    first = controller(ann.issue_key(machine))
    second = controller(ann.issue_key(slow))
    expect range_in(first.get("/controller/ranges/shaft")) == "80-120 80-120"
    expect range_in(second.get("/controller/ranges/shaft")) == "80-130 80-110"
    expect first.get("/controller/ranges/secret").status() == 404
    expect ann.client.get("/controller/ranges/shaft").status() == 401

    in_shop = Worker { name: "panel", client: first, path: ann.path }
    expect in_shop.get("{slow}/ranges/shaft").status() == 401
    expect in_shop.put(machine, revised(1, Lathe {})).status() == 401
    expect first.post("/shops", `{"name":"Robots"}`).status() == 401
  })
}

test "a key needs its maker's password, and is shown once" {
  with_server(() => {
    (ann, machine) = stocked_shop("ann")
    expect ann.post("{machine}/keys", key_request("thief")).status() == 403
    issued = ann.issue_key(machine)
    listing = ann.get("{machine}/keys")
    expect listing.int_at("items.size") == 1
      and listing.text_at("items.0.id") == issued.text_at("id")
    expect not listing.contains(issued.text_at("key"))
  })
}

test "a key ends when it's revoked, or its machine is removed" {
  with_server(() => {
    (ann, machine) = stocked_shop("ann")
    old_key = ann.issue_key(machine)
    new_key = ann.issue_key(machine)
    expect controller(old_key).get("/controller/ranges/shaft").status() == 200

    expect ann.delete("{machine}/keys/mistyped").status() == 404
    expect ann.delete("{machine}/keys/{old_key.text_at("id")}").status() == 204
    expect controller(old_key).get("/controller/ranges/shaft").status() == 401
    expect controller(new_key).get("/controller/ranges/shaft").status() == 200
    _ = ann.delete(machine)
    expect controller(new_key).get("/controller/ranges/shaft").status() == 401
  })
}

test "a key that's issued as its machine is removed doesn't outlast it" {
  with_server(() => {
    (ann, machine) = stocked_shop("ann")
    replies = simulate(only: [], () => tasks.map_index(2, task => {
      if task == 0 { ann.issue_key(machine) } else { ann.delete(machine) }
    }))

    expect replies[1].status() == 204
    if replies[0].status() != 404 {
      expect controller(replies[0]).get("/controller/ranges/shaft").status() == 401
    }
  })
}

test "someone who loses access while their store waits for the database isn't let in by it" {
  is_removed = each(false, true)
  with_server(() => {
    (ann, _) = stocked_shop("ann")
    (cy, person) = ann.hire("cy")
    _ = tasks.map_index(3, task => {
      wait(500ms * task)
      match task {
        0 => lock_table("acted_once", 2s)
        1 => {
          keyed = cy.sending("idempotency-key", "k")
          expect keyed.put_program("shaft", "M30").status() == if is_removed { 404 } else { 401 }
        }
        else => {
          ended = if is_removed { ann.delete(person) } else { cy.client.post("/logout", "") }
          expect ended.status() == 204
        }
      }
    })

    expect ann.get("/programs/shaft").body == shaft
  })
}

test "a programmer edits the shop's machines until they're removed, but not its keys or people" {
  with_server(() => {
    (ann, machine) = stocked_shop("ann")
    (cy, person) = ann.hire("cy")
    expect cy.get("/people").int_at("items.size") == 2
    expect cy.put(machine, revised(1, Lathe {})).status() == 200
    expect cy.issue_key(machine).status() == 403
    expect cy.put(person, "").status() == 403 and cy.delete(person).status() == 403

    expect ann.delete(person).status() == 204
    expect cy.get("{machine}/ranges/shaft").status() == 404
    expect cy.client.get("/shops").int_at("items.size") == 0
  })
}

test "a shop keeps its owner, and only takes on real accounts" {
  with_server(() => {
    ann = open_shop("ann")
    herself = "/people/{ann.get("/people").text_at("items.0.id")}"
    expect ann.put(herself, "").status() == 204 and ann.delete(herself).status() == 404
    expect ann.get("/people").text_at("items.0.role") == "owner"
    expect ann.put("/people/nobody", "").status() == 404
  })
}

test "a fetch whose key is revoked doesn't go on to quote a program that's stored after that" {
  with_server(() => {
    (ann, machine) = stocked_shop("ann")
    panel = ann.fetcher(:controller, machine)
    key = "{machine}/keys/{ann.get("{machine}/keys").text_at("items.0.id")}"
    expect panel.fetch_during("tool", () => {
      expect ann.delete(key).status() == 204
      Edit.replace_program.make(ann, machine)
    }) == "401"
  })
}

test "someone who loses access while their range is being worked out isn't sent it" {
  (caller, is_cached) = (each(Caller.all), each(false, true))
  with_server(() => {
    (ann, machine) = stocked_shop("ann")
    (cy, person) = ann.hire("cy")
    asker = (if caller is :programmer { cy } else { ann }).fetcher(caller, machine)
    (permission, refusal) = match caller {
      :programmer => (person, "404")
      :controller => ("{machine}/keys/{ann.get("{machine}/keys").text_at("items.0.id")}", "401")
    }

    if is_cached { expect outcome(asker.fetch()) == shaft_range }
    expect asker.fetch_during("tool", () => expect ann.delete(permission).status() == 204)
      == refusal
  })
}

fn set_up_shop(name: Str) -> Customer {
  owner = open_shop(name)
  (programmer, _) = owner.hire("{name}-programmer")
  (leaver, person) = owner.hire("{name}-leaver")
  machine = owner.add_machine(Lathe { name })
  _ = owner.put(machine, revised(1, Lathe { name }))

  // It's unsafe, so that its report quotes the name.
  _ = owner.put_program(name, shaft.replace("F0.2 (turn)", "F2 ({name})"))
  _ = owner.get("{machine}/ranges/{name}")
  panel = controller(owner.issue_key(machine))
  _ = panel.get("/controller/ranges/{name}")

  Customer {
    people: [owner.client, programmer.client, panel],
    refused: [
      (programmer.client, "/shops/:shop/machines/:id/keys/*"),
      (programmer.client, "PUT DELETE /shops/:shop/people/:account"),
      (panel, "/shops/*"),
    ],
    leavers: [(leaver.client, owner.client.new_request("DELETE", "{owner.path}{person}", ""))],
  }
}

// This finds each route by itself, and fails if one shop can see or change another's data.
test "each route keeps shops apart" {
  set_time_limit(5m)
  access_test.run(with_server, set_up_shop, [
    // An owner may take on anyone who gives them their id.
    :shared_input("PUT /shops/:shop/people/:account", "account"),
  ])
}

// What an outsider is sent when they try to read or change the first few machines, and the program
// "secret", in each of these shops. None of that should change anything.
fn probe(outsider: TestClient, shop_paths: [Text]) -> List<Text> {
  var replies = ["/shops", "/controller/ranges/shaft", "/controller/ranges/secret"].map(
    path => outsider.get(path)
  )
  for path in shop_paths {
    prober = Worker { name: "outsider", client: outsider, path }
    for page in ["/people", "/machines", "/programs", "/programs/secret"] {
      replies.push(prober.get(page))
    }

    replies.push(prober.delete("/programs/secret"))
    for id in 1..=3 {
      for page in ["", "/keys", "/ranges/shaft", "/ranges/secret"] {
        replies.push(prober.get("/machines/{id}{page}"))
      }

      replies.push(prober.put("/machines/{id}", revised(99, Lathe {})))
    }
  }

  replies.map(reply => "{reply.status()} {reply.body}")
}

// This compares one world before and after, since server/two_worlds takes minutes on these routes.
test "no reply or refusal tells an outsider what a shop has stored" {
  with_server(() => {
    (bo, his_machine) = stocked_shop("bo")
    (ann, machine) = stocked_shop("ann")
    his_panel = controller(bo.issue_key(his_machine))

    // The panel goes first, since Bo is shown when its key was last used.
    outsiders = [his_panel, bo.client, anonymous()]
    paths = [bo.path, ann.path]
    before = outsiders.flat_map(outsider => probe(outsider, paths))

    expect ann.put(machine, revised(1, narrowed())).status() == 200
    expect ann.put_program("shaft", shaft.replace("F0.2", "F2")).status() == 200
    expect ann.put_program("secret").status() == 200
    expect outcome(ann.get("{machine}/ranges/shaft")) == "tool_max_feed"
    expect outcome(ann.get("{ann.add_machine()}/ranges/secret")) == shaft_range
    expect ann.issue_key(machine).status() == 201
    _ = ann.hire("cy")

    for at, reply in outsiders.flat_map(outsider => probe(outsider, paths)) {
      expect reply == before[at]
    }
  })
}
