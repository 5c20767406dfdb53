import server/scenarios { TestClient }
import ./clients { admin, judge, sign_up, statuses, submit, undo_verdict, with_server }

with scenarios

test "a banned ad that returns under another account is held, and reviewers see why" {
  with_server(() => {
    (ann, bo, rae) = (sign_up("ann"), sign_up("bo"), admin())
    original = submit(ann, ["trick", "logo"])
    honest = submit(bo, ["shoes"])
    judge(rae, original, "condemned")

    comeback = submit(bo, ["new logo", "padding", "more padding", "trick"])
    expect statuses(rae, [original, honest, comeback]) == ["condemned", "unreviewed", "held"]

    report = rae.get("/review/bundles/{comeback}")
    expect report.int_at("score") == 100 and report.int_at("evidence.size") == 1
    expect report.text_at("evidence.0.digest") == report.text_at("files.3.digest")
    expect report.text_at("evidence.0.sources.0") == original
    expect rae.get("/review/bundles/{comeback}/files/3.js").body == "trick"
    expect bo.get("/review/bundles/{comeback}").status() == 403
  })
}

test "suspicion doesn't spread from a bundle that's merely held" {
  with_server(() => {
    (ann, rae) = (sign_up("ann"), admin())
    chain = [submit(ann, ["a"]), submit(ann, ["a", "b"]), submit(ann, ["b"])]
    judge(rae, chain[0], "condemned")
    expect statuses(rae, chain) == ["condemned", "held", "unreviewed"]
    judge(rae, chain[1], "condemned")
    expect statuses(rae, chain) == ["condemned", "condemned", "held"]
  })
}

test "reversing a condemnation releases only what the other one doesn't hold" {
  with_server(() => {
    (ann, rae) = (sign_up("ann"), admin())
    (first, second) = (submit(ann, ["a", "both"]), submit(ann, ["b", "both"]))
    others = [submit(ann, ["a"]), submit(ann, ["b"]), submit(ann, ["both"])]
    for id in [first, second] { judge(rae, id, "condemned") }
    expect statuses(rae, others) == ["held", "held", "held"]

    undo_verdict(rae, first)
    expect statuses(rae, others) == ["unreviewed", "held", "held"]
    expect statuses(rae, [first]) == ["held"]
  })
}

test "clearances discount a file, until they're reversed" {
  with_server(() => {
    (ann, rae) = (sign_up("ann"), admin())
    ids = List.filled_by(5, i => submit(ann, ["library", "picture {i}"]))
    judge(rae, ids[0], "condemned")
    for id in ids[2..] { judge(rae, id, "cleared") }
    expect statuses(rae, ids) == ["condemned", "unreviewed", "cleared", "cleared", "cleared"]
    undo_verdict(rae, ids[4])
    expect statuses(rae, ids) == ["condemned", "held", "cleared", "cleared", "held"]
  })
}

test "a verdict needs a bundle and a ruling, and keeps its reason" {
  with_server(() => {
    (id, rae) = (submit(sign_up("ann"), ["a"]), admin())
    path = "/review/bundles/{id}/verdict"
    expect rae.put("/review/bundles/nothing/verdict", `{"ruling":"cleared"}`).status() == 404
    expect rae.delete("/review/bundles/nothing/verdict").status() == 404
    expect rae.put(path, `{"ruling":"held"}`).status() == 400
    expect rae.put(path, `{"ruling":"cleared","reason":"fine"}`).text_at("verdict.reason") == "fine"
  })
}

test "a trusted file doesn't count, for as long as it's trusted" {
  with_server(() => {
    (ann, rae) = (sign_up("ann"), admin())
    library = bundle.digest_of("library")
    expect rae.put("/review/trusted/{library}", `{"reason":"a common player"}`).status() == 200
    expect rae.get("/review/trusted").text_at("files.0.trusted.reason") == "a common player"

    judge(rae, submit(ann, ["library", "trick"]), "condemned")
    others = [submit(ann, ["library", "shoes"]), submit(ann, ["library", "trick", "shoes"])]
    expect statuses(rae, others) == ["unreviewed", "held"]
    expect rae.get("/review/bundles/{others[1]}").int_at("evidence.size") == 1
    expect rae.get("/review/files/{library}").int_at("weight") == 0

    expect rae.delete("/review/trusted/{library}").int_at("weight") == 100
    expect statuses(rae, others) == ["held", "held"]
    expect rae.get("/review/trusted").int_at("files.size") == 0

    expect ann.put("/review/trusted/{library}", `{}`).status() == 403
    expect rae.put("/review/trusted/{library.upper_ascii()}", `{}`).status() == 404
    expect rae.put("/review/trusted/{library}", `{}`).status() == 200
    expect statuses(rae, others) == ["unreviewed", "held"]
  })
}
