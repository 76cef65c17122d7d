// The keys with which controllers fetch their ranges.
import tasks
import server/scenarios
import ./helpers {
  Lathe, Worker, controller, cut_at, derated, key_request, lathe_with, open_shop, range_in, revised,
  stocked_shop, with_server,
}

with scenarios

test "a controller's key fetches its own machine's ranges, and nothing else" {
  with_server(() => {
    (ann, machine) = stocked_shop("ann")
    slow = ann.add_machine(derated(1_100, 288))
    _ = open_shop("bo").put_program("secret")
    first = controller(ann.issue_key(machine))
    second = controller(ann.issue_key(slow))
    expect range_in(first.get("/controller/ranges/shaft")) == "80-120 80-120"
    expect range_in(second.get("/controller/ranges/shaft")) == "80-130 80-110"
    expect first.get("/controller/ranges/secret").status() == 404
    expect ann.client.get("/controller/ranges/shaft").status() == 401

    in_shop = Worker { name: "panel", client: first, path: ann.path }
    expect in_shop.get("{slow}/ranges/shaft").status() == 401
    expect in_shop.put(machine, revised(1, Lathe {})).status() == 401
    expect first.post("/shops", `{"name":"Robots"}`).status() == 401
  })
}

test "a key needs its maker's password, and is shown once" {
  with_server(() => {
    (ann, machine) = stocked_shop("ann")
    expect ann.post("{machine}/keys", key_request("thief")).status() == 403
    issued = ann.issue_key(machine)
    listing = ann.get("{machine}/keys")
    expect listing.int_at("items.size") == 1
      and listing.text_at("items.0.id") == issued.text_at("id")
    expect not listing.contains(issued.text_at("key"))
  })
}

test "a key ends when it's revoked, or its machine is removed" {
  with_server(() => {
    (ann, machine) = stocked_shop("ann")
    old_key = ann.issue_key(machine)
    new_key = ann.issue_key(machine)
    expect controller(old_key).get("/controller/ranges/shaft").status() == 200

    expect ann.delete("{machine}/keys/mistyped").status() == 404
    expect ann.delete("{machine}/keys/{old_key.text_at("id")}").status() == 204
    expect controller(old_key).get("/controller/ranges/shaft").status() == 401
    expect controller(new_key).get("/controller/ranges/shaft").status() == 200
    _ = ann.delete(machine)
    expect controller(new_key).get("/controller/ranges/shaft").status() == 401
  })
}

test "a key outlasts its maker's new password" {
  with_server(() => {
    ann = open_shop("ann")
    _ = ann.put_program("shaft", cut_at("0.2"))
    panel = controller(ann.issue_key(ann.add_machine(lathe_with([2]))))

    passwords = `{"old_password":"ann's password","new_password":"a better password"}`
    expect ann.client.put("/password", passwords).status() == 200
    expect ann.get("/programs").status() == 401
    expect range_in(panel.get("/controller/ranges/shaft")) == "80-120 80-120"
  })
}

test "a key that's issued as its machine is removed doesn't outlast it" {
  with_server(() => {
    (ann, machine) = stocked_shop("ann")
    replies = simulate(only: [], () => tasks.map_index(2, task => {
      if task == 0 { ann.issue_key(machine) } else { ann.delete(machine) }
    }))

    expect replies[1].status() == 204
    if replies[0].status() != 404 {
      expect controller(replies[0]).get("/controller/ranges/shaft").status() == 401
    }
  })
}
