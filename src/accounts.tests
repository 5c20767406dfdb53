import json { Json }
import tasks
import server/scenarios { TestClient, anonymous }
import ./clients { admin, id_of, new_reviewer, role_path, sign_up, start_with_admin, with_server }

with scenarios

data Listed is Json { id: Text, name: Text, admin: Bool }
data ListedPage is Json { reviewers: List<Listed>, next: Text? }

fn listed(name: Str, admin: Bool) -> Listed { Listed { id: id_of(name), name, admin } }

// Returns everyone on all the pages. Each page but the last has to be full, and none empty.
fn all_listed(client: TestClient, limit: Int = 50) -> List<Listed> {
  var found = List<Listed>(), cursor: Text = ""
  loop {
    reply = client.get("/reviewers?limit={limit}&from={cursor}")
    expect reply.status() == 200
    page = json.decode_strict<ListedPage>(reply.body)
    expect 1 <= page.reviewers.size <= limit and (page.reviewers.size == limit or page.next is none)
    found.extend(page.reviewers)
    cursor = page.next else return found
  }
}

test "only an admin appoints and dismisses reviewers" {
  with_server(() => {
    (chief, rita, bo) = (admin(), sign_up("rita"), sign_up("bo"))
    expect rita.put(role_path("rita"), "").status() == 403
    expect chief.put("/reviewers/nobody", "").status() == 404
    expect chief.put(role_path("rita"), "").status() == 204

    expect rita.put(role_path("bo"), "").status() == 403
    id = clients.submit(bo, ["script"])
    clients.judge(rita, id, "condemned")

    expect chief.delete(role_path("rita")).status() == 204
    expect clients.send_reversal(rita, id).status() == 403
    expect clients.statuses(chief, [id]) == ["condemned"]
  })
}

test "a reviewer who's dismissed while clearing a bundle either clears it or is refused" {
  with_server(() => {
    (chief, rita) = (admin(), new_reviewer("rita"))
    (id, path) = (clients.submit(chief, ["script"]), role_path("rita"))
    replies = simulate(only: [], () => tasks.map_index(2, i => {
      if i == 0 { chief.delete(path) } else { clients.send_verdict(rita, id, clients.clearing) }
    }))

    expect replies[0].status() == 204
    is_cleared = clients.statuses(chief, [id]) == ["cleared"]
    expect replies[1].status() == if is_cleared { 200 } else { 403 }
  })
}

test "a new admin retires a leaked one for good" {
  with_server(() => {
    (chief, rita, ann) = (admin(), new_reviewer("rita"), sign_up("ann"))
    id = clients.submit(ann, ["script"])
    clients.judge(chief, id, "condemned")
    start_with_admin("deputy")
    deputy = clients.log_in("deputy")

    for caller in [chief, deputy] { expect caller.delete(role_path("deputy")).status() == 403 }
    expect deputy.delete(role_path("chief")).status() == 204
    for restarts in [false, true] {
      if restarts { start_with_admin("chief") }
      for leaked in [chief, admin()] { expect leaked.get("/review/queue").status() == 403 }
      expect all_listed(deputy) == [listed("rita", false), listed("deputy", true)]
      expect clients.statuses(rita, [id]) == ["condemned"]
    }
  })
}

test "a start with a name that's taken changes no password and no role" {
  with_server(() => {
    _ = sign_up("ann")
    for name in ["chief", "ann"] {
      scenarios.start(["ADMIN_NAME={name}", "ADMIN_PASSWORD=another password"])
      for (password, status) in [("another+password", 401), ("{name}+password", 200)] {
        expect anonymous().post("/login", "name={name}&password={password}", :form).status()
          == status
      }

      expect all_listed(admin()) == [listed("chief", true)]
    }
  })
}

test "only an admin sees who the reviewers are" {
  with_server(() => {
    (rita, ann) = (new_reviewer("rita"), sign_up("ann"))
    start_with_admin("deputy")
    expect all_listed(clients.log_in("deputy"))
      == [listed("chief", true), listed("rita", false), listed("deputy", true)]

    path = each("/reviewers", "/reviewers?limit=0")
    expect anonymous().get(path).status() == 401
    for caller in [rita, ann] { expect caller.get(path).status() == 403 }
  })
}

type Person = chief | deputy | third | rita
type Standing = advertiser | reviewer | admin
type Step = start(Person) | appoint(by: Person, Person) | dismiss(by: Person, Person)
type Steps = List<Step> where it.size <= 12

data Account { person: Person, id: Text, client: TestClient, standing: Standing }

// A plain model of the roles. The accounts are in the order that they were added.
data Accounts { all: List<Account> = [] }

fn Accounts.add(edit self, person: Person, standing: Standing) {
  name = person.name
  @all.push(Account { person, id: id_of(name), client: clients.log_in(name), standing })
}

fn Accounts.find(self, person: Person) -> Size? { @all.find_where(it => it.person == person) }

fn Accounts.set_standing(edit self, by: Person, person: Person, standing: Standing) {
  (caller, target) = (@find(by) else return, @find(person) else return)
  is_allowed =
    @all[caller].standing is :admin and (@all[target].standing is not :admin or target < caller)
  method = if standing is :reviewer { "PUT" } else { "DELETE" }
  reply = @all[caller].client.call(method, "/reviewers/{@all[target].id}", "")
  expect reply.status() == if is_allowed { 204 } else { 403 }
  if is_allowed { @all[target].standing = standing }
}

fn Accounts.act(edit self, step: Step) {
  match step {
    :start(person) => {
      scenarios.kill()
      start_with_admin(person.name)
      if @find(person) is none { @add(person, :admin) }
    }
    :appoint(by, person) => @set_standing(by, person, :reviewer)
    :dismiss(by, person) => @set_standing(by, person, :advertiser)
  }
}

fn Accounts.expect_same_access(self) {
  staff = @all
    .filter(it => it.standing is not :advertiser)
    .map(it => Listed { id: it.id, name: it.person.name, admin: it.standing is :admin })
  for account in @all {
    expect account.client.get("/review/queue").status()
      == if account.standing is :advertiser { 403 } else { 200 }
    if account.standing is :admin {
      for limit in 1..=3 { expect all_listed(account.client, limit) == staff }
    } else {
      expect account.client.get("/reviewers").status() == 403
    }
  }
}

fn expect_agreement(steps: [Step]) {
  with_server(() => {
    var accounts = Accounts {}
    _ = sign_up("rita")
    accounts.add(:chief, :admin)
    accounts.add(:rita, :advertiser)
    for step in steps { accounts.act(step) }
    accounts.expect_same_access()
  })
}

const three_admins: List<Step> = [:start(:deputy), :start(:third)]

test "only a later admin takes away an admin's role, and no start gives it back" (steps: Steps) {
  set_time_limit(2m)
  expect_agreement(steps)
  expect_agreement(three_admins + steps)
}

test "among three admins and an advertiser, each may change just the roles that the model says" {
  set_time_limit(2m)
  (by, person) = (each(Person.all), each(Person.all))
  change = each(Step.appoint(by: by, person), Step.dismiss(by: by, person))
  expect_agreement(three_admins + [change, :start(person)])
}

test "the reviewers' pages skip and repeat nobody, wherever a scan of the members ends" {
  set_time_limit(2m)
  with_server(() => {
    // With Chief, the first of these reviewers is a scan's last member, and the second the next's
    // first.
    for i in 0..members_per_scan - 2 {
      if i % 500 == 499 { scenarios.wait(1h) }  // Sign-ups are limited by the hour.
      _ = sign_up("shop{i}")
    }

    names: List<Text> = ["rita", "sam", "tom"]
    for name in names { _ = new_reviewer(name) }
    staff = [listed("chief", true)] + names.map(name => listed(name, false))
    for limit in 1..=5 { expect all_listed(admin(), limit) == staff }
  })
}
