// These tests run the real server on a simulated network, disk and clock.
import tasks
import server/access_test { Customer }
import server/request_search
import server/scenarios { Reply, TestClient, anonymous, as_user, day, kill, start, wait }
import ./samples
import ./scenes { expect_refusal, log_in, publish, rules_titled, sign_up, submission, with_key }

fn with_server(scenario: fn()) { scenarios.run(main, scenario) }

test "a rule set is published under its scholar's name" with scenarios {
  with_server(() => {
    expect anonymous().post("/rule-sets", rules_titled("Court meter")).status() == 401
    published = sign_up("ann").post("/rule-sets", rules_titled("Court meter"))
    expect published.status() == 201
    expect published.text_at("scholar") == "ann" and published.int_at("revision") == 1
    expect published.text_at("rules.title") == "Court meter"
  })
}

test "unusable definitions are refused, with the field that's wrong" with scenarios {
  with_server(() => {
    ann = sign_up("ann")
    id = ann.post("/rule-sets", rules_titled("First")).text_at("id")
    unusable = rules_titled("Second").replace(`"á"`, `"?"`)
    for reply in [ann.post("/rule-sets", unusable), ann.put("/rule-sets/{id}", unusable)] {
      expect reply.status() == 400 and reply.text_at("field") == "sounds.vowels[1]"
      expect reply.text_at("message").contains("must be the letters of one word")
    }
  })
}

test "every revision stays readable by any member, even after a crash" with scenarios {
  with_server(() => {
    (ann, bo) = (sign_up("ann"), sign_up("bo"))
    id = ann.post("/rule-sets", rules_titled("First")).text_at("id")
    expect ann.put("/rule-sets/{id}", rules_titled("Second")).int_at("revision") == 2

    kill()
    start([])
    expect bo.get("/rule-sets/{id}").text_at("rules.title") == "Second"
    expect bo.get("/rule-sets/{id}?revision=1").text_at("rules.title") == "First"
    for number in [-1, 0, 3] {
      expect bo.get("/rule-sets/{id}?revision={number}").status() == 404
    }
  })
}

test "only its scholar can revise or withdraw a rule set" with scenarios {
  with_server(() => {
    (ann, bo) = (sign_up("ann"), sign_up("bo"))
    id = ann.post("/rule-sets", rules_titled("First")).text_at("id")
    expect bo.put("/rule-sets/{id}", rules_titled("Forged")).status() == 403
    expect bo.delete("/rule-sets/{id}").status() == 403
    expect ann.put("/rule-sets/{id}", rules_titled("Second")).status() == 200
    expect ann.delete("/rule-sets/{id}").status() == 204
    expect ann.get("/rule-sets/{id}?revision=1").status() == 404
    expect ann.put("/rule-sets/{id}", rules_titled("Third")).status() == 404
    expect ann.delete("/rule-sets/{id}").status() == 404
  })
}

test "the list has each rule set once, at its latest revision" with scenarios {
  with_server(() => {
    (ann, anna) = (sign_up("ann"), sign_up("anna"))
    id = ann.post("/rule-sets", rules_titled("First")).text_at("id")
    expect ann.put("/rule-sets/{id}", rules_titled("Second")).status() == 200
    expect anna.post("/rule-sets", rules_titled("Other")).status() == 201

    by_ann = anna.get("/rule-sets?scholar=ann")
    expect by_ann.int_at("items.size") == 1 and by_ann.text_at("items.0.title") == "Second"
    next = ann.get("/rule-sets?limit=1").text_at("next")
    rest = ann.get("/rule-sets?from={next}")
    expect rest.int_at("items.size") == 1 and rest.text_at("items.0.scholar") == "anna"
  })
}

test "a scholar is found by any form of their name that signs them in" with scenarios {
  with_server(() => {
    _ = publish(sign_up("Finnur"))
    found = sign_up("bo").get("/rule-sets?scholar={each("Finnur", "finnur", "FINNUR")}")
    expect found.int_at("items.size") == 1 and found.text_at("items.0.scholar") == "Finnur"
  })
}

test "revisions that are sent at once each get their own number" with scenarios {
  with_server(() => {
    ann = sign_up("ann")
    path = "/rule-sets/{ann.post("/rule-sets", rules_titled("First")).text_at("id")}"
    numbers = simulate(only: [], () => {
      tasks.map_index(3, i => ann.put(path, rules_titled("Draft {i}")).int_at("revision"))
    })

    expect numbers.sorted() == [2, 3, 4]
    for i, number in numbers {
      expect ann.get("{path}?revision={number}").text_at("rules.title") == "Draft {i}"
    }
  })
}

test "a verdict ranks the readings, and names the rule set that produced it" with scenarios {
  with_server(() => {
    (ann, bo) = (sign_up("ann"), sign_up("bo"))
    id = publish(ann)
    reply = bo.post("/verdicts", submission(id))
    expect reply.status() == 201
    expect reply.json_at("verdict.rule_set")
      == `{"id":"ID","revision":1,"scholar":"ann","title":"Court meter"}`.replace("ID", id)
    expect reply.json_at("verdict.stanza") == samples.couplet_json
    expect [0, 1, 2, 3].map(i => reply.int_at("verdict.ranking.{i}.rank")) == [1, 1, 3, 4]
    expect reply.json_at("verdict.ranking.2.reading.breaches.0.spans.0")
      == `{"line":1,"start":19,"end":21,"letters":"st"}`
  })
}

test "a researcher lists their verdicts, newest first, and deletes them" with scenarios {
  with_server(() => {
    ann = sign_up("ann")
    rule_set = publish(ann)
    ids = ["Old", "New"].map(
      title => ann.post("/verdicts", submission(rule_set, title: title)).text_at("id")
    )
    expect ann.get("/verdicts").text_at("items.0.title") == "New"
    expect ann.delete("/verdicts/{ids[1]}").status() == 204
    expect ann.get("/verdicts/{ids[1]}").status() == 404
      and ann.delete("/verdicts/{ids[1]}").status() == 404
    expect ann.get("/verdicts").int_at("items.size") == 1
  })
}

test "a list comes in pages of 1 to 200 items" with scenarios {
  with_server(() => {
    ann = sign_up("ann")
    rule_set = publish(ann)
    for title in ["one", "two", "three"] {
      expect ann.post("/verdicts", submission(rule_set, title: title)).status() == 201
    }

    first = ann.get("/verdicts?limit=2")
    expect first.int_at("items.size") == 2
    expect first.text_at("items.0.title") == "three" and first.text_at("items.1.title") == "two"
    rest = ann.get("/verdicts?limit=2&from={first.text_at("next")}")
    expect rest.int_at("items.size") == 1 and rest.text_at("items.0.title") == "one"
    expect rest.json_at("next") == "null"

    for path in ["/verdicts", "/rule-sets"] {
      expect ann.get("{path}?limit=200").status() == 200
      for limit in [0, 201] {
        expect_refusal(ann.get("{path}?limit={limit}"), 400, "bad_request", "limit")
      }
    }
  })
}

test "a verdict outlasts a crash, and the rule set that it cites" with scenarios {
  with_server(() => {
    (ann, bo) = (sign_up("ann"), sign_up("bo"))
    id = publish(ann)
    first = bo.post("/verdicts", submission(id))
    expect ann.put("/rule-sets/{id}", rules_titled("Second")).status() == 200
    expect ann.delete("/me").status() == 204

    kill()
    start([])
    expect bo.get("/verdicts/{first.text_at("id")}").body == first.body
    refused = bo.post("/verdicts", submission(id))
    expect refused.status() == 400 and refused.text_at("field") == "rule_set"
  })
}

test "a verdict uses the revision that it cites, even while the scholar revises" with scenarios {
  with_server(() => {
    (ann, bo) = (sign_up("ann"), sign_up("bo"))
    id = publish(ann)
    stricter = rules_titled("Seven syllables").replace(`"min":6,"max":6`, `"min":7,"max":7`)
    replies = simulate(only: [], () => {
      tasks.map_index(3, i => {
        if i == 1 {
          ann.put("/rule-sets/{id}", stricter)
        } else {
          bo.post("/verdicts", submission(id))
        }
      })
    })

    later = [1, 2].map(number => bo.post("/verdicts", submission(id, number)))
    expect later.map(reply => reply.int_at("verdict.rule_set.revision")) == [1, 2]
    expect later.map(reply => reply.int_at("verdict.ranking.0.reading.breaches.size")) == [0, 2]
    for reply in [replies[0], replies[2]] {
      cited = reply.int_at("verdict.rule_set.revision")
      expect reply.json_at("verdict") == later[cited - 1].json_at("verdict")
    }
  })
}

fn submit_once(client: TestClient, rule_set: Str, i: Int) -> Reply {
  client.with_header("idempotency-key", "key-{i}").post("/verdicts", submission(rule_set))
}

// Each run has a different fault inside `simulate`, such as a crash, a power loss or a full disk.
test "whatever fails, an acknowledged verdict is kept and a retry doesn't save it twice"
    with scenarios {
  with_server(() => {
    ann = sign_up("ann")
    rule_set = publish(ann)
    replies = simulate(() => tasks.map_index(2, i => submit_once(ann, rule_set, i)))
    for reply in replies {
      if reply.end is :status(201) {
        expect ann.get("/verdicts/{reply.text_at("id")}").body == reply.body
      }
    }

    for i in 0..2 { expect submit_once(ann, rule_set, i).status() == 201 }
    expect ann.get("/verdicts").int_at("items.size") == 2
  })
}

test "a retry gets its verdict, even if the stanza could no longer be judged" with scenarios {
  with_server(() => {
    (ann, bo) = (sign_up("ann"), sign_up("bo"))
    id = publish(ann)
    first = submit_once(bo, id, 1)

    changed = if each(true, false) {
      ann.delete("/rule-sets/{id}")
    } else {
      ann.put("/rule-sets/{id}", rules_titled("Renamed").replace("dróttkvætt", "hrynhent"))
    }

    expect changed.status() < 300 and submit_once(bo, id, 2).status() == 400
    retry = submit_once(bo, id, 1)
    expect retry.status() == 201 and retry.body == first.body
  })
}

test "a retry doesn't bring back a deleted verdict" with scenarios {
  with_server(() => {
    ann = sign_up("ann")
    id = publish(ann)
    expect ann.delete("/verdicts/{submit_once(ann, id, 1).text_at("id")}").status() == 204
    retry = submit_once(ann, id, 1)
    expect retry.status() == 409 and retry.text_at("error") == "already_done"
    expect ann.get("/verdicts").int_at("items.size") == 0
  })
}

// A name has up to 64 bytes, and JSON takes two for a quote.
test "the longest name fits in what's kept for a retry" with scenarios {
  with_server(() => {
    login = `{"name":"NAME","password":"a long password"}`.replace("NAME", `\"`.repeat(64))
    client = with_key(as_user("ann").with_login(anonymous().post("/join", login)))
    expect publish(client) == publish(client)
  })
}

fn with_best_mixture(body: Str) -> Text {
  body.replace(`"mix_manuscripts":false`, `"mix_manuscripts":true,"best_mixtures":1`)
}

fn set_up_customer(name: Str) -> Customer {
  (owner, spare) = (sign_up(name), log_in(name))
  id = publish(owner)
  expect owner.put("/rule-sets/{id}", rules_titled("Revised")).status() == 200
  expect owner.post("/verdicts", submission(id, 1, "A stanza of {name}")).status() == 201
  expect owner.post("/verdicts", with_best_mixture(submission(id))).status() == 201
  Customer { people: [owner], leavers: [(spare, spare.new_request("POST", "/logout", ""))] }
}

// Rule sets are published, so any member may read and apply them.
test "each route keeps members apart" with scenarios {
  set_time_limit(5m)
  access_test.run(with_server, set_up_customer, [
    :shared("GET /rule-sets"),
    :shared("GET /rule-sets/:id"),
    :shared_input("POST /verdicts", "rule_set"),
  ])
}

// This sends thousands of generated requests, and fails if one breaks a rule in state.stet, causes
// a panic or gets a 500.
test "no sequence of requests breaks a rule" (seed: request_search.Seed) with scenarios {
  set_time_limit(5m)
  request_search.run(with_server, seed, set_up_customer)
}

test "an old session needs the password to delete the account" with scenarios {
  with_server(() => {
    ann = sign_up("ann")
    wait(day)
    expect ann.delete("/me").status() == 403
    expect ann.call("DELETE", "/me", `{"password":"ann password"}`).status() == 204
  })
}
