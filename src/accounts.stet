// Signing up and logging in. An account reaches nothing until it's in a shop.
import server/http { Anyone, NoLimit, Request, Response }
import server/members
import server/verbs { Verbs }
import ./database { accounts }

pub fn add_routes(edit router: http.Router<Text>) {
  router.with(members.slow, group => { group.write("POST /signup", sign_up) })
}

// server/members limits the rate of sign-ups and logins itself.
fn sign_up(_: Anyone<NoLimit>, request: Request) -> Response {
  members.sign_up_by_name(request, accounts)
}
