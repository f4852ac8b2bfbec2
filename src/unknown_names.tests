// A request that names something that its route doesn't take is refused.
import server/scenarios { Reply }
import ./main
import ./scenes { publish, rules_titled, sign_up, submission }

with scenarios

fn expect_unknown(reply: Reply, name: Str) {
  expect reply.status() == 400
  expect reply.text_at("error") == "unknown_name" and reply.text_at("field") == name
}

test "trying to delete or replace one revision changes none" {
  scenarios.run(main.main, () => {
    ann = sign_up("ann")
    path = "/rule-sets/{publish(ann)}"
    for number in 2..=4 {
      expect ann.put(path, rules_titled("Draft {number}")).status() == 200
    }

    expect_unknown(ann.delete("{path}?revision=2"), "revision")
    expect_unknown(ann.call("DELETE", path, `{"revision": 2}`), "revision")
    expect_unknown(ann.put("{path}?revision=2", rules_titled("Draft 5")), "revision")
    for number in 1..=4 { expect ann.get("{path}?revision={number}").status() == 200 }
    expect ann.get("{path}?revision=5").status() == 404

    expect ann.delete(path).status() == 204
    for number in 1..=4 { expect ann.get("{path}?revision={number}").status() == 404 }
  })
}

test "a parameter that's misspelled, or is another route's, is refused" {
  scenarios.run(main.main, () => {
    ann = sign_up("ann")
    id = publish(ann)
    expect_unknown(ann.post("/verdicts?revision=1", submission(id)), "revision")
    expect ann.get("/verdicts").int_at("items.size") == 0
    expect_unknown(ann.get("/rule-sets/{id}?revison=2"), "revison")
    expect_unknown(ann.get("/verdicts?scholar=ann"), "scholar")

    expect ann.get("/rule-sets/{id}?revision=1").status() == 200
    expect ann.get("/rule-sets?scholar=ann&limit=1").status() == 200
  })
}
