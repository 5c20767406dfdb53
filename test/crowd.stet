// Runs the built server with few open files, and checks that a crowd of uploads stops nothing else.
import exec
import json { Json }
import settings
import tasks
import web
import ./built_server { enter }

data Bundle is Json { id: Text, name: Text }
data Bundles is Json { bundles: List<Bundle> }

// Sends bundles of 200 tiny files one after another, and returns the names of those that were
// saved.
fn send_bundles(client: web.Client, caller: Str, count: Size) -> List<Text> {
  names = List.filled_by(count, number => "{caller} bundle {number}")
  names.filter(name => {
    response = built_server.upload(client, name, List.filled_by(200, i => ("{i}.js", "{name} {i}")))
    is_put_off = response.status == 503 and response.header("retry-after") is not none
    if response.status != 201 and not is_put_off { panic("an upload got {response.status}") }
    response.status == 201
  })
}

// Downloads the ad and clears it, over and over until the task is canceled.
fn keep_using(reviewer: web.Client, id: Str) {
  clearance = web.Request { method: "PUT", body: :json(`{"ruling":"cleared"}`) }
  while tasks.sleep(5ms) is :woke {
    tasks.uncanceled(2m, () => {
      file = reviewer.get("/ads/{id}/files/ad.js") catch e { panic("a download failed: {e}") }
      if file.body != "script".bytes { panic("the ad came back changed") }
      _ = reviewer.request("/review/bundles/{id}/verdict", clearance) catch e {
        panic("a verdict failed: {e}")
      }
    })
  }
}

// One account's callers each send two bundles. Just those that got 201 may be saved.
fn flood(url: Url, callers: Size) {
  client = enter(url, "/join", "flood{callers}")
  accepted = tasks.map_index(callers, i => send_bundles(client, "{i} of {callers}", 2)).join([])
  saved = client.get_json<Bundles>("/bundles?limit=200").bundles.map(it => it.name)
  if saved.sorted() != accepted.sorted() { panic("the saved bundles aren't those that got 201") }
}

fn main() {
  url = settings.url("URL") else panic("URL isn't set")
  server = built_server.start([exec.ResourceLimit { resource: :files, soft: 1_024, hard: 1_024 }])
  reviewer = enter(url, "/login", "chief")
  reply = built_server.upload(enter(url, "/join", "ann"), "sale", [("ad.js", "script")])
  ad = reply.parse_json<Bundle>()
  shops = List.filled_by(4, i => enter(url, "/join", "shop{i}"))
  tasks.cancel_when(
    () => {
      saved = tasks.map_index(shops.size, i => send_bundles(shops[i], "shop {i}", 12).size).sum()
      if saved != 48 { panic("only {saved} of the 48 uploads were saved") }
      flood(url, 32)
    },
    () => keep_using(reviewer, ad.id),
  )

  _ = exec.stop(server, :term, 10s)
}
