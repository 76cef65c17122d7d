// Nobody reaches a shop's data from outside it, or after they've lost their access.
import tasks
import server/access_test { Customer }
import server/scenarios { TestClient, anonymous, wait }
import ./helpers {
  Caller, Edit, Lathe, Worker, controller, lock_table, narrowed, open_shop, outcome, revised, shaft,
  shaft_range, stocked_shop, with_server,
}

with scenarios

// ## Losing access during a request

test "someone who loses access while their store waits for the database isn't let in by it" {
  is_removed = each(false, true)
  with_server(() => {
    (ann, _) = stocked_shop("ann")
    (cy, person) = ann.hire("cy")
    _ = tasks.map_index(3, task => {
      wait(500ms * task)
      match task {
        0 => lock_table("acted_once", 2s)
        1 => {
          keyed = cy.sending("idempotency-key", "k")
          expect keyed.put_program("shaft", "M30").status() == if is_removed { 404 } else { 401 }
        }
        else => {
          ended = if is_removed { ann.delete(person) } else { cy.client.post("/logout", "") }
          expect ended.status() == 204
        }
      }
    })

    expect ann.get("/programs/shaft").body == shaft
  })
}

test "a fetch whose key is revoked doesn't go on to quote a program that's stored after that" {
  with_server(() => {
    (ann, machine) = stocked_shop("ann")
    panel = ann.fetcher(:controller, machine)
    key = "{machine}/keys/{ann.get("{machine}/keys").text_at("items.0.id")}"
    expect panel.fetch_during("tool", () => {
      expect ann.delete(key).status() == 204
      Edit.replace_program.make(ann, machine)
    }) == "401"
  })
}

test "someone who loses access while their range is being worked out isn't sent it" {
  (caller, is_cached) = (each(Caller.all), each(false, true))
  with_server(() => {
    (ann, machine) = stocked_shop("ann")
    (cy, person) = ann.hire("cy")
    asker = (if caller is :programmer { cy } else { ann }).fetcher(caller, machine)
    (permission, refusal) = match caller {
      :programmer => (person, "404")
      :controller => ("{machine}/keys/{ann.get("{machine}/keys").text_at("items.0.id")}", "401")
    }

    if is_cached { expect outcome(asker.fetch()) == shaft_range }
    expect asker.fetch_during("tool", () => expect ann.delete(permission).status() == 204)
      == refusal
  })
}

// ## Outsiders

fn set_up_shop(name: Str) -> Customer {
  owner = open_shop(name)
  (programmer, _) = owner.hire("{name}-programmer")
  (leaver, person) = owner.hire("{name}-leaver")
  machine = owner.add_machine(Lathe { name })
  _ = owner.put(machine, revised(1, Lathe { name }))

  // It's unsafe, so that its report quotes the name.
  _ = owner.put_program(name, shaft.replace("F0.2 (turn)", "F2 ({name})"))
  _ = owner.get("{machine}/ranges/{name}")
  panel = controller(owner.issue_key(machine))
  _ = panel.get("/controller/ranges/{name}")

  Customer {
    people: [owner.client, programmer.client, panel],
    refused: [
      (programmer.client, "/shops/:shop/machines/:id/keys/*"),
      (programmer.client, "PUT DELETE /shops/:shop/people/:account"),
      (panel, "/shops/*"),
    ],
    leavers: [(leaver.client, owner.client.new_request("DELETE", "{owner.path}{person}", ""))],
  }
}

// This finds each route by itself, and fails if one shop can see or change another's data.
test "each route keeps shops apart" {
  set_time_limit(5m)
  access_test.run(with_server, set_up_shop, [
    // An owner may take on anyone who gives them their id.
    :shared_input("PUT /shops/:shop/people/:account", "account"),
  ])
}

// What an outsider is sent when they try to read or change the first few machines, and the program
// "secret", in each of these shops. None of that should change anything.
fn probe(outsider: TestClient, shop_paths: [Text]) -> List<Text> {
  var replies = ["/shops", "/controller/ranges/shaft", "/controller/ranges/secret"].map(
    path => outsider.get(path)
  )
  for path in shop_paths {
    prober = Worker { name: "outsider", client: outsider, path }
    for page in ["/people", "/machines", "/programs", "/programs/secret"] {
      replies.push(prober.get(page))
    }

    replies.push(prober.delete("/programs/secret"))
    for id in 1..=3 {
      for page in ["", "/keys", "/ranges/shaft", "/ranges/secret"] {
        replies.push(prober.get("/machines/{id}{page}"))
      }

      replies.push(prober.put("/machines/{id}", revised(99, Lathe {})))
    }
  }

  replies.map(reply => "{reply.status()} {reply.body}")
}

// This compares one world before and after, since server/two_worlds takes minutes on these routes.
test "no reply or refusal tells an outsider what a shop has stored" {
  with_server(() => {
    (bo, his_machine) = stocked_shop("bo")
    (ann, machine) = stocked_shop("ann")
    his_panel = controller(bo.issue_key(his_machine))

    // The panel goes first, since Bo is shown when its key was last used.
    outsiders = [his_panel, bo.client, anonymous()]
    paths = [bo.path, ann.path]
    before = outsiders.flat_map(outsider => probe(outsider, paths))

    expect ann.put(machine, revised(1, narrowed())).status() == 200
    expect ann.put_program("shaft", shaft.replace("F0.2", "F2")).status() == 200
    expect ann.put_program("secret").status() == 200
    expect outcome(ann.get("{machine}/ranges/shaft")) == "tool_max_feed"
    expect outcome(ann.get("{ann.add_machine()}/ranges/secret")) == shaft_range
    expect ann.issue_key(machine).status() == 201
    _ = ann.hire("cy")

    for at, reply in outsiders.flat_map(outsider => probe(outsider, paths)) {
      expect reply == before[at]
    }
  })
}
