// Who may join, and under what name.
import json
import tasks
import server/scenarios {
  Reply, anonymous, as_user, checkpoint, count_files_containing, kill, start,
}
import ./main
import ./scenes { publish, sign_up, submission }

fn enter(path: Str, name: Str) -> Reply {
  anonymous()
    .post(path, json.object().put("name", name).put("password", "a long password").finish())
}

fn expect_taken(reply: Reply) {
  expect reply.status() == 409 and reply.text_at("error") == "taken"
}

test "a cited scholar's name stays taken when he closes his account" with scenarios {
  scenarios.run(main.main, () => {
    (finnur, bo) = (as_user("Finnur").with_login(enter("/join", "Finnur")), sign_up("bo"))
    id = publish(finnur)
    cited = bo.post("/verdicts", submission(id))
    while_present = enter("/join", "Finnur")
    expect_taken(while_present)
    expect finnur.delete("/me").status() == 204

    for _ in 0..2 {
      for name in ["Finnur", "finnur"] {
        refused = enter("/join", name)
        expect refused.status() == 409 and refused.body == while_present.body
      }

      kill()
      start([])
    }

    expect enter("/login", "Finnur").status() == 401 and finnur.get("/verdicts").status() == 401
    expect bo.get("/rule-sets/{id}").status() == 404
    expect bo.get("/rule-sets?scholar=finnur").int_at("items.size") == 0
    expect bo.get("/verdicts/{cited.text_at("id")}").body == cited.body
  })
}

// Sign-in takes some of these for one name and tells others apart, and not as `unicode.name_key`
// does. So the test asks sign-in.
const forms: List<Text> = [
  "Ásk",
  "a\u{301}SK",
  "Ask",
  "Áſk",
  "Ás\u{212a}",
  "ß",
  "ẞ",
  "ss",
  "ς",
  "Σ",
  "İ",
  "i\u{307}",
  "ᾳ",
  "αι",
  "a@b.is",
  "A@B.is",
]

test "closing an account keeps every form of its name taken, and takes no other" with scenarios {
  name = each(forms)
  scenarios.run(main.main, () => {
    member = as_user("member").with_login(enter("/join", name))
    same = forms.filter(form => enter("/login", form).status() == 200)
    expect same.has(name) and member.delete("/me").status() == 204
    for form in forms {
      is_present = enter("/login", form).status() == 200
      expect enter("/join", form).status() == if same.has(form) or is_present { 409 } else { 200 }
    }
  })
}

test "whatever fails, strangers who try while an account closes don't get its name" with scenarios {
  scenarios.run(main.main, () => {
    finnur = sign_up("Finnur")
    replies = simulate(() => {
      tasks.map_index(3, i => if i == 1 { finnur.delete("/me") } else { enter("/join", "finnur") })
    })

    expect not replies.any(reply => reply.end is :status(200))
    expect_taken(enter("/join", "finnur"))
    expect enter("/login", "finnur").status() == 401  // That's the strangers' password.
    if replies[1].end is :status(204) { expect finnur.get("/verdicts").status() == 401 }
  })
}

test "no password opens a closed account" with scenarios {
  scenarios.run(main.main, () => {
    expect sign_up("ann").delete("/me").status() == 204
    password = each("ann+password", "", "!", "*")
    expect anonymous().post("/login", "name=ann&password={password}", :form).status() == 401
  })
}

// `code_json` is the value of the field `code`.
fn join_with(name: Str, code_json: Str) -> Reply {
  anonymous()
    .post("/join", "\{\"name\":\"{name}\",\"password\":\"a long password\",\"code\":{code_json}}")
}

fn expect_not_invited(reply: Reply) {
  expect reply.status() == 403 and reply.text_at("error") == "not_invited"
  expect not reply.contains("poetry")
}

test "with a join code, joining needs it and logging in doesn't" with scenarios {
  scenarios.run(main.main, () => {
    since = checkpoint()
    expect enter("/join", "ann").status() == 200

    start(["JOIN_CODE=mead-of-poetry"])
    expect enter("/login", "ann").status() == 200
    for name in ["bo", "ann"] {
      expect_not_invited(enter("/join", name))
      expect_not_invited(join_with(name, `"Mead-of-poetry"`))
    }

    joined = join_with("bo", `"mead-of-poetry"`)
    expect as_user("bo").with_login(joined).get("/verdicts").status() == 200
    expect_taken(join_with("ann", `"mead-of-poetry"`))

    start(["JOIN_CODE=kvasir"])
    expect enter("/login", "bo").status() == 200
    expect_not_invited(join_with("cy", `"mead-of-poetry"`))
    expect not joined.contains("poetry") and since.places_reached("poetry").is_empty()
    expect count_files_containing("poetry") == 0
  })
}

// Each text that's a part of the code, or one character away from it.
fn near_misses(code: Str) -> List<Text> {
  var misses = List<Text>()
  for at in 0..=code.size {
    (before, after) = (code[..at], code[at..])
    misses.extend([before, after, before + after.upper_ascii()])
    for extra in [" ", "\n", "\u{0}", "\u{301}", "x"] { misses.push("{before}{extra}{after}") }
  }

  misses.filter(miss => miss != code)
}

test "nothing but the exact code makes an account" with scenarios {
  code = each("mead-of-poetry", " mead of poetry ", "1220")
  scenarios.run(main.main, settings: ["JOIN_CODE={code}"], () => {
    others: List<Text> = ["null", "true", "0", `{}`, "[{json.quote(code)}]"]
    for wrong in near_misses(code).map(miss => json.quote(miss)) + others {
      expect_not_invited(join_with("bo", wrong))
    }

    for body in ["", `{`, `{}`, "[]"] { expect_not_invited(anonymous().post("/join", body)) }
    form = "name=cy&password=a+long+password"
    expect_not_invited(anonymous().post("/join", form, :form))

    expect join_with("bo", json.quote(code)).status() == 200
    expect anonymous().post("/join", "{form}&code={code.percent_encode()}", :form).status() == 200
  })
}

test "without a join code, any code is ignored" with scenarios {
  scenarios.run(main.main, () => {
    expect join_with("bo", each(`"mead"`, `""`, `"\u0000"`, "null", "7", "[]")).status() == 200
  })
}
