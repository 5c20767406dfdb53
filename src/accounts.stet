// Signing up, and logging in and out, and appointing reviewers.
import error
import json { Json }
import system
import server/http { Anyone, NoLimit, Request, Response, SignedIn, Staff }
import server/members { Member, Members }
import server/store
import server/verbs { Verbs }
import ./paging { PageQuery }
import ./roles
import ./state { database }

pub fn add_routes(edit router: http.Router<Text>) {
  router.write("POST /logout", log_out)
  router.read("GET /reviewers", list_reviewers)
  router.write("PUT /reviewers/:id", appoint_reviewer)
  router.write("DELETE /reviewers/:id", dismiss_reviewer)

  // These hash a password, so they get a longer time limit.
  router.with(members.slow, group => {
    group.write("POST /join", join)
    group.write("POST /login", log_in)
  })
}

// A name is only ever added once, so a restart gives no role back.
pub fn add_admin_from_env() {
  staff = find_staff(database.members(), "", system.no_limit).items
  role = roles.for_new_admin(staff.map(member => member.role))
  members.add_admin_from_env("ADMIN_NAME", "ADMIN_PASSWORD", database, role: role)
}

// server/members limits these two itself.
fn join(_: Anyone<NoLimit>, request: Request) -> Response {
  members.sign_up_by_name(request, database)
}

fn log_in(_: Anyone<NoLimit>, request: Request) -> Response {
  members.log_in_by_name(request, database)
}

fn log_out(caller: SignedIn<Text>, request: Request) -> Response {
  members.log_out(request, caller, database)
}

fn appoint_reviewer(caller: Staff<Text>, request: Request, id: Str) -> Response {
  set_role(caller, request, id, roles.reviewer)
}

fn dismiss_reviewer(caller: Staff<Text>, request: Request, id: Str) -> Response {
  set_role(caller, request, id, roles.advertiser)
}

// `as_staff` only lets the caller change someone whose role is lower than their own.
fn set_role(caller: Staff<Text>, request: Request, id: Str, role: Int) -> Response {
  database.write(request, caller, (_, tx) => {
    if tx.role < roles.admin { fail error.forbidden("only an admin may do that") }
    members.set_role(edit tx, id, role, members.as_staff(caller), database)
    http.empty(204)
  })
}

data Reviewer is Json { id: Text, name: Text, admin: Bool }
data Reviewers is Json { reviewers: List<Reviewer>, next: Text? }

fn list_reviewers(
  _: verbs.HasRole<Text, roles.admin>,
  request: Request,
  query: PageQuery,
) -> Reviewers {
  everyone = database.members()
  page = request.compute(() => find_staff(everyone, query.from, query.limit))
  reviewers = page.items.map(member => Reviewer {
    id: member.id,
    name: member.name,
    admin: member.role >= roles.admin,
  })

  Reviewers { reviewers, next: page.next }
}

const members_per_scan = 1_000

// Returns the reviewers and admins in the order that they joined. No index has the roles, so this
// reads past the advertisers.
fn find_staff(everyone: Members, from: Str, limit: Int) -> store.Page<Member> {
  var staff = List<Member>(), cursor: Text = from
  loop {
    scanned = everyone.list(cursor, members_per_scan)
    for at, member in scanned.items {
      if member.role < roles.reviewer { continue }
      if staff.size == limit {
        // The store only gives a cursor for the end of a page, so this asks for one that ends here.
        next = if at == 0 { some(cursor) } else { everyone.list(cursor, at).next }
        return store.Page { items: staff, next }
      }

      staff.push(member)
    }

    cursor = scanned.next else return store.Page { items: staff }
  }
}
