import json { Json }
import server/scenarios { TestClient, anonymous }
import ./clients { admin, id_of, new_reviewer, role_path, sign_up, start_with_admin, with_server }

with scenarios

data Listed is Json { id: Text, name: Text, admin: Bool }
data ListedPage is Json { reviewers: List<Listed>, next: Text? }

fn listed(name: Str, admin: Bool) -> Listed { Listed { id: id_of(name), name, admin } }

// Returns everyone on all the pages. Each page but the last has to be full, and none empty.
fn all_listed(client: TestClient, limit: Int = 50) -> List<Listed> {
  var found = List<Listed>(), cursor: Text = ""
  loop {
    reply = client.get("/reviewers?limit={limit}&from={cursor}")
    expect reply.status() == 200
    page = json.decode_strict<ListedPage>(reply.body)
    expect 1 <= page.reviewers.size <= limit and (page.reviewers.size == limit or page.next is none)
    found.extend(page.reviewers)
    cursor = page.next else return found
  }
}

test "a new admin retires a leaked one for good" {
  with_server(() => {
    (chief, rita, ann) = (admin(), new_reviewer("rita"), sign_up("ann"))
    id = clients.submit(ann, ["script"])
    clients.judge(chief, id, "condemned")
    start_with_admin("deputy")
    deputy = clients.log_in("deputy")

    for caller in [chief, deputy] { expect caller.delete(role_path("deputy")).status() == 403 }
    expect deputy.delete(role_path("chief")).status() == 204
    for restarts in [false, true] {
      if restarts { start_with_admin("chief") }
      for leaked in [chief, admin()] { expect leaked.get("/review/queue").status() == 403 }
      expect all_listed(deputy) == [listed("rita", false), listed("deputy", true)]
      expect clients.statuses(rita, [id]) == ["condemned"]
    }
  })
}

test "only an admin sees who the reviewers are" {
  with_server(() => {
    (rita, ann) = (new_reviewer("rita"), sign_up("ann"))
    start_with_admin("deputy")
    expect all_listed(clients.log_in("deputy"))
      == [listed("chief", true), listed("rita", false), listed("deputy", true)]

    path = each("/reviewers", "/reviewers?limit=0")
    expect anonymous().get(path).status() == 401
    for caller in [rita, ann] { expect caller.get(path).status() == 403 }
  })
}
