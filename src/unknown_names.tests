// A request that names something that its route doesn't take is refused.
import json
import server/scenarios { BodyType, Reply, anonymous, served_routes, stored_rows }
import ./main
import ./scenes { expect_refusal, log_in, publish, rules_titled, sign_up, submission }

with scenarios

fn expect_unknown(reply: Reply, name: Str) { expect_refusal(reply, 400, "unknown_name", name) }

test "trying to delete or replace one revision changes none" {
  scenarios.run(main.main, () => {
    ann = sign_up("ann")
    path = "/rule-sets/{publish(ann)}"
    for number in 2..=4 {
      expect ann.put(path, rules_titled("Draft {number}")).status() == 200
    }

    expect_unknown(ann.delete("{path}?revision=2"), "revision")
    expect_unknown(ann.call("DELETE", path, `{"revision": 2}`), "revision")
    expect_unknown(ann.put("{path}?revision=2", rules_titled("Draft 5")), "revision")
    for number in 1..=4 { expect ann.get("{path}?revision={number}").status() == 200 }
    expect ann.get("{path}?revision=5").status() == 404

    expect ann.delete(path).status() == 204
    for number in 1..=4 { expect ann.get("{path}?revision={number}").status() == 404 }
  })
}

test "a parameter that's misspelled, or is another route's, is refused" {
  scenarios.run(main.main, () => {
    ann = sign_up("ann")
    id = publish(ann)
    expect_unknown(ann.post("/verdicts?revision=1", submission(id)), "revision")
    expect ann.get("/verdicts").int_at("items.size") == 0
    expect_unknown(ann.get("/rule-sets/{id}?revison=2"), "revison")
    expect_unknown(ann.get("/verdicts?scholar=ann"), "scholar")

    expect ann.get("/rule-sets/{id}?revision=1").status() == 200
    expect ann.get("/rule-sets?scholar=ann&limit=1").status() == 200
  })
}

test "a stranger is refused before the query is looked at, and an id is looked up after it" {
  scenarios.run(main.main, () => {
    expect anonymous().get("/verdicts?x=1").status() == 401
    expect anonymous().get("/healthz?x=1").status() == 200

    ann = sign_up("ann")
    expect_unknown(ann.get("/verdicts/none?x=1"), "x")
    expect ann.get("/verdicts/none").status() == 404
    expect ann.post("/logout", "").status() == 204 and ann.get("/verdicts").status() == 401
  })
}

// A request that works, and the query parameters that README.md gives its route.
data Working { method: Text, pattern: Text, id: Text = "", body: Text = "", takes: List<Text> = [] }

// They work in this order, for the member who owns that rule set and verdict.
fn working_requests(id: Str, verdict_id: Str) -> List<Working> {
  (login, rules) = (`{"name":"bo","password":"a long password"}`, rules_titled("Another"))
  [
    Working { method: "POST", pattern: "/join", body: login },
    Working { method: "POST", pattern: "/login", body: login },
    Working { method: "POST", pattern: "/logout" },
    Working { method: "POST", pattern: "/verdicts", body: submission(id) },
    Working { method: "GET", pattern: "/verdicts", takes: ["from", "limit"] },
    Working { method: "GET", pattern: "/verdicts/:id", id: verdict_id },
    Working { method: "DELETE", pattern: "/verdicts/:id", id: verdict_id },
    Working { method: "POST", pattern: "/rule-sets", body: rules },
    Working { method: "GET", pattern: "/rule-sets", takes: ["scholar", "from", "limit"] },
    Working { method: "GET", pattern: "/rule-sets/:id", id, takes: ["revision"] },
    Working { method: "PUT", pattern: "/rule-sets/:id", id, body: rules },
    Working { method: "DELETE", pattern: "/rule-sets/:id", id },
    Working { method: "DELETE", pattern: "/me" },
  ]
}

const names: List<Text> = [
  "revision", "scholar", "from", "limit", "id", "code", "password", "Limit", "revision[]", "þ & =",
  "",
]

test "every route refuses each parameter that it doesn't take, and saves nothing" {
  set_time_limit(120s)
  scenarios.run(main.main, () => {
    owner = sign_up("ann")
    id = publish(owner)
    requests = working_requests(id, owner.post("/verdicts", submission(id)).text_at("id"))
    expect Set.of(requests.map(it => (it.method, it.pattern)))
      == Set.of(served_routes().filter(((_, pattern)) => pattern != "/healthz"))

    for it in requests {
      ann = log_in("ann")
      taken = it.takes.map(name => "{name}={if name == "from" { "" } else { "1" }}").join("&")
      (path, before) = (it.pattern.replace(":id", it.id), stored_rows())
      for name in names.filter(name => not it.takes.has(name)) {
        sent = name.percent_encode()
        var queries: List<Text> = ["{sent}=1", "{taken}&{sent}=", "{sent}=1&other=2&{taken}"]
        if name != "" { queries.push(sent) }
        for query in queries {
          expect_unknown(ann.call(it.method, "{path}?{query}", it.body), name)
        }
      }

      expect stored_rows() == before
      expect ann.call(it.method, "{path}?{taken}", it.body).status() is 200 | 201 | 204
      if it.method == "GET" {
        expect ann.call("HEAD", "{path}?{taken}", "").status() == 200
      }
    }
  })
}

test "a rule set is withdrawn only by a request whose body says nothing" {
  scenarios.run(main.main, () => {
    ann = sign_up("ann")
    path = "/rule-sets/{publish(ann)}"
    for name in names {
      expect_unknown(ann.call("DELETE", path, "{name.percent_encode()}=2", :form), name)
      for value in ["2", "null", `""`, "[]", `{"number":2}`] {
        // `curl -d` calls its body a form, even if it's JSON.
        for body_type in [BodyType.json, :form, :text] {
          expect_unknown(
            ann.call("DELETE", path, " \{{json.quote(name)}:{value}}", body_type),
            name,
          )
        }
      }
    }

    for unreadable in ["2", "[2]", `{"revision":2`, "revision 2"] {
      expect ann.call("DELETE", path, unreadable).status() == 400
    }

    expect ann.get(path).status() == 200
    expect ann.call("DELETE", path, each("", "\n", `{}`, "null")).status() == 204
  })
}
