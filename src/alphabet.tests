// A stanza is judged only if the scholar's rules know all of its letters and signs.
import json
import server/scenarios { Reply, TestClient }
import ./main
import ./rules { Rules }
import ./scenes { sign_up, submission_of }
import ./stanza { Piece, Stanza, Variant }

const example_json: [u8] = embed "../examples/rules.json"

fn example() -> Rules { json.decode<Rules>(example_json) }

fn either(in_a: Str, in_b: Str) -> Piece {
  :variants([
    Variant { text: in_a, manuscripts: ["A"] },
    Variant { text: in_b, manuscripts: ["B"] },
  ])
}

// A has "stáli" in the place where B has `in_b`.
fn couplet(in_b: Str, second_line: Str = "stafnkvígs á veg jafnan") -> Stanza {
  Stanza {
    manuscripts: ["A", "B"],
    lines: [[:shared("Þél høggr stórt fyr"), either("stáli", in_b)], [:shared(second_line)]],
  }
}

fn submit(client: TestClient, rule_set: Str, stanza: Stanza) -> Reply {
  client.post("/verdicts", submission_of(rule_set, json.encode(stanza)))
}

test "a stanza is refused for a letter that the scholar hasn't listed" with scenarios {
  scenarios.run(main.main, () => {
    ann = sign_up("ann")
    id = ann.post("/rule-sets", json.encode(example())).text_at("id")
    refused = submit(ann, id, couplet("stꜳli"))
    expect refused.status() == 400 and refused.text_at("error") == "invalid"
    expect refused.text_at("field") == "stanza.lines[0][1]"
    expect refused.text_at("message").contains("ꜳ")
    expect ann.get("/verdicts").int_at("items.size") == 0
  })
}
