// Signing up, and logging in and out, and appointing reviewers.
import error
import server/http { Anyone, NoLimit, Request, Response, SignedIn, Staff }
import server/members
import server/verbs { Verbs }
import ./roles
import ./state { database }

pub fn add_routes(edit router: http.Router<Text>) {
  router.write("POST /logout", log_out)
  router.write("PUT /reviewers/:id", appoint_reviewer)
  router.write("DELETE /reviewers/:id", dismiss_reviewer)

  // These hash a password, so they get a longer time limit.
  router.with(members.slow, group => {
    group.write("POST /join", join)
    group.write("POST /login", log_in)
  })
}

// server/members limits these two itself.
fn join(_: Anyone<NoLimit>, request: Request) -> Response {
  members.sign_up_by_name(request, database)
}

fn log_in(_: Anyone<NoLimit>, request: Request) -> Response {
  members.log_in_by_name(request, database)
}

fn log_out(caller: SignedIn<Text>, request: Request) -> Response {
  members.log_out(request, caller, database)
}

fn appoint_reviewer(caller: Staff<Text>, request: Request, id: Str) -> Response {
  set_role(caller, request, id, roles.reviewer)
}

fn dismiss_reviewer(caller: Staff<Text>, request: Request, id: Str) -> Response {
  set_role(caller, request, id, roles.advertiser)
}

fn set_role(caller: Staff<Text>, request: Request, id: Str, role: Int) -> Response {
  database.write(request, caller, (_, tx) => {
    if tx.role < roles.admin { fail error.forbidden("only an admin may do that") }
    members.set_role(edit tx, id, role, members.as_staff(caller), database)
    http.empty(204)
  })
}
