// A manuscript may omit a line, but isn't ranked on a pair of lines that it lacks.
import json
import server/scenarios { Reply, TestClient, checkpoint }
import ./main
import ./rules { Name, Rules }
import ./samples
import ./scenes { sign_up }
import ./stanza { Piece, Stanza, Variant }
import ./verdict { Submission }

with scenarios

type Editor { client: TestClient, rule_set: Name }

fn with_editor(rules: Rules, scene: fn(Editor)) {
  scenarios.run(main.main, () => {
    client = sign_up("ann")
    rule_set = Name(client.post("/rule-sets", json.encode(rules)).text_at("id"))
    scene(Editor { client, rule_set })
  })
}

fn Editor.submit(self, stanza: Stanza, mix_manuscripts: Bool = false) -> Reply {
  submission = Submission { rule_set: @rule_set, meter: "dróttkvætt", stanza, mix_manuscripts }
  @client.post("/verdicts", json.encode(submission))
}

fn either(in_a: Str, in_b: Str) -> Piece {
  :variants([
    Variant { text: in_a, manuscripts: ["A"] },
    Variant { text: in_b, manuscripts: ["B"] },
  ])
}

// A's first two lines are faultless, and B's have five breaches. Each of the rest is one place.
fn storm(rest: [Piece]) -> Stanza {
  first = either("Þél høggr stórt fyr stáli", "Þél høggr hart fyr stalaði")
  places: List<Piece> = [first, :shared("stafnkvígs á veg jafnan")]
  Stanza { manuscripts: ["A", "B"], lines: (places + rest).map(place => [place]) }
}

const third = "út með éla meitli"
const fourth = "andærr jǫtunn vandar"

// Each reading's rank, manuscripts and number of breaches.
fn scores(reply: Reply) -> List<Text> {
  List.filled_by(reply.int_at("verdict.ranking.size"), i => {
    ["rank", "reading.manuscripts", "reading.breaches.size"]
      .map(field => reply.json_at("verdict.ranking.{i}.{field}"))
      .join(" ")
  })
}

fn expect_lacks(reply: Reply, manuscript: Str, line: Int) {
  expect reply.status() == 400 and reply.text_at("error") == "invalid"
  expect reply.text_at("field") == "stanza.lines[{line}]"
  expect reply.text_at("message").contains("\"{manuscript}\"")
  expect reply.text_at("message").contains("submit the shared lines on their own")
}

test "a manuscript that quotes half a stanza is compared on that half alone" {
  var rules = samples.example()
  if each(false, true) { rules.sounds.consonants.clear() }
  with_editor(rules, ann => {
    for gap in ["", "—"] {
      expect_lacks(ann.submit(storm([either(gap, third), either(gap, fourth)])), "A", 2)
    }

    expect ann.client.get("/verdicts").int_at("items.size") == 0
    expect scores(ann.submit(storm([]))) == [`1 ["A"] 0`, `2 ["B"] 5`]
  })
}

test "one omitted line of a pair is ranked, and so is a mixture that lacks both" {
  with_editor(samples.example(), ann => {
    stanza = storm([either(third, ""), either("", fourth)])
    expect scores(ann.submit(stanza)) == [`1 ["A"] 6`, `2 ["B"] 11`]
    expect scores(ann.submit(stanza, mix_manuscripts: true)).size == 8
  })
}
