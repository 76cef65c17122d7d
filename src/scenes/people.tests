// Accounts, shops and who works in them.
import server/scenarios { anonymous, as_user }
import ./helpers { Lathe, login_body, open_shop, revised, sign_up, stocked_shop, with_server }

with scenarios

test "a session ends at a logout or a new password" {
  with_server(() => {
    first = sign_up("ann")
    second = as_user("ann").with_login(anonymous().post("/login", login_body("ann")))
    expect first.post("/logout", "").status() == 204
    expect first.get("/shops").status() == 401 and second.get("/shops").status() == 200

    passwords = `{"old_password":"ann's password","new_password":"a better password"}`
    third = as_user("ann").with_login(second.put("/password", passwords))
    expect second.get("/shops").status() == 401 and third.get("/shops").status() == 200
    expect anonymous().post("/login", login_body("ann")).status() == 401
  })
}

test "someone who has signed up can open a shop" {
  with_server(() => {
    opened = sign_up("ann").post("/shops", `{"name":"Ann's"}`)
    expect opened.status() == 201 and opened.text_at("name") == "Ann's"
    expect anonymous().post("/shops", `{"name":"Nobody's"}`).status() == 401
  })
}

test "a programmer edits the shop's machines until they're removed, but not its keys or people" {
  with_server(() => {
    (ann, machine) = stocked_shop("ann")
    (cy, person) = ann.hire("cy")
    expect cy.get("/people").int_at("items.size") == 2
    expect cy.put(machine, revised(1, Lathe {})).status() == 200
    expect cy.issue_key(machine).status() == 403
    expect cy.put(person, "").status() == 403 and cy.delete(person).status() == 403

    expect ann.delete(person).status() == 204
    expect cy.get("{machine}/ranges/shaft").status() == 404
    expect cy.client.get("/shops").int_at("items.size") == 0
  })
}

test "a shop keeps its owner, and only takes on real accounts" {
  with_server(() => {
    ann = open_shop("ann")
    herself = "/people/{ann.get("/people").text_at("items.0.id")}"
    expect ann.put(herself, "").status() == 204 and ann.delete(herself).status() == 404
    expect ann.get("/people").text_at("items.0.role") == "owner"
    expect ann.put("/people/nobody", "").status() == 404
  })
}
