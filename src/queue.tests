import server/scenarios
import ./clients { admin, judge, listed_ids, sign_up, submit, submit_copies, with_server }

with scenarios

test "the queue ranks held bundles by score and then by age" {
  with_server(() => {
    (ann, chief) = (sign_up("ann"), admin())
    expect listed_ids(chief, "/review/queue?") == []

    (first, second) = (submit(ann, ["a", "b"]), submit(ann, ["c"]))
    (has_a, has_c) = (submit(ann, ["a"]), submit(ann, ["c", "d"]))
    (has_both, innocent) = (submit(ann, ["b", "a", "a"]), submit(ann, ["d"]))
    for id in [first, second] { judge(chief, id, "condemned") }

    for limit in 1..=4 {
      expect listed_ids(chief, "/review/queue?limit={limit}") == [has_both, has_a, has_c]
    }

    expect listed_ids(chief, "/review/queue?related_to={first}") == [has_both, has_a]
    expect listed_ids(chief, "/review/queue?min_score=200") == [has_both]
    expect listed_ids(chief, "/review/queue?min_score=201") == []
    expect chief.get("/review/queue?related_to=nothing").status() == 404
    expect chief.get("/review/queue?from=nonsense").status() == 400

    expect listed_ids(chief, "/review/bundles?limit=4").size == 6
    expect listed_ids(chief, "/review/bundles?status=condemned&limit=1") == [second, first]
    expect listed_ids(chief, "/review/bundles?status=unreviewed") == [innocent]
  })
}

test "a widespread file is too weak to hold a bundle, but reviewers can still find it" {
  with_server(() => {
    chief = admin()
    ids = submit_copies(12)
    judge(chief, ids[0], "condemned")
    expect listed_ids(chief, "/review/queue?") == []
    expect listed_ids(chief, "/review/queue?min_score=1") == ids[1..]
  })
}
