// Who may join, and under what name.
import json
import server/scenarios { Reply, anonymous, as_user, kill, start }
import ./main
import ./scenes { publish, sign_up, submission }

fn enter(path: Str, name: Str) -> Reply {
  anonymous()
    .post(path, json.object().put("name", name).put("password", "a long password").finish())
}

fn expect_taken(reply: Reply) {
  expect reply.status() == 409 and reply.text_at("error") == "taken"
}

test "a cited scholar's name stays taken when he closes his account" with scenarios {
  scenarios.run(main.main, () => {
    (finnur, bo) = (as_user("Finnur").with_login(enter("/join", "Finnur")), sign_up("bo"))
    id = publish(finnur)
    cited = bo.post("/verdicts", submission(id))
    while_present = enter("/join", "Finnur")
    expect_taken(while_present)
    expect finnur.delete("/me").status() == 204

    for _ in 0..2 {
      for name in ["Finnur", "finnur"] {
        refused = enter("/join", name)
        expect refused.status() == 409 and refused.body == while_present.body
      }

      kill()
      start([])
    }

    expect enter("/login", "Finnur").status() == 401 and finnur.get("/verdicts").status() == 401
    expect bo.get("/rule-sets/{id}").status() == 404
    expect bo.get("/rule-sets?scholar=finnur").int_at("items.size") == 0
    expect bo.get("/verdicts/{cited.text_at("id")}").body == cited.body
  })
}
