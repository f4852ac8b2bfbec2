// A stanza is judged only if the scholar's rules know all of its letters and signs.
import error
import json
import random { Rng }
import unicode
import server/scenarios { Reply, TestClient }
import ./composer { pick }
import ./main
import ./rules { Rules }
import ./samples
import ./scenes { sign_up, submission_of }
import ./stanza { Piece, Stanza, Variant }
import ./state { Revision, State }
import ./verdict { Submission, Verdict }

const example_json: [u8] = embed "../examples/rules.json"

fn example() -> Rules { json.decode<Rules>(example_json) }

fn either(in_a: Str, in_b: Str) -> Piece {
  :variants([
    Variant { text: in_a, manuscripts: ["A"] },
    Variant { text: in_b, manuscripts: ["B"] },
  ])
}

// A has "stáli" in the place where B has `in_b`.
fn couplet(in_b: Str, second_line: Str = "stafnkvígs á veg jafnan") -> Stanza {
  Stanza {
    manuscripts: ["A", "B"],
    lines: [[:shared("Þél høggr stórt fyr"), either("stáli", in_b)], [:shared(second_line)]],
  }
}

fn submit(client: TestClient, rule_set: Str, stanza: Stanza) -> Reply {
  client.post("/verdicts", submission_of(rule_set, json.encode(stanza)))
}

test "a stanza is refused for a letter that the scholar hasn't listed" with scenarios {
  scenarios.run(main.main, () => {
    ann = sign_up("ann")
    id = ann.post("/rule-sets", json.encode(example())).text_at("id")
    refused = submit(ann, id, couplet("stꜳli"))
    expect refused.status() == 400 and refused.text_at("error") == "invalid"
    expect refused.text_at("field") == "stanza.lines[0][1]"
    expect refused.text_at("message").contains("ꜳ")
    expect ann.get("/verdicts").int_at("items.size") == 0
  })
}

fn verdict_on(stanza: Stanza, rules: Rules) -> Verdict {
  var stored = State {}
  stored.revisions.put(("r", 1), Revision { ..samples.revision_by("ann"), rules })
  published = stored.revision("r") else panic("it was just stored")
  verdict.judge(Submission { rule_set: "r", meter: "dróttkvætt", stanza }, published)
}

fn refused_field(stanza: Stanza, rules: Rules) -> Text {
  _ = verdict_on(stanza, rules) catch e { return error.field_of(e) }
  "none"
}

fn codes_with(properties: Str) -> Set<Int> {
  var codes = Set<Int>()
  for name in properties.words() {
    ranges = unicode.property_ranges(name) else panic("Unicode has that property")
    for range in ranges.chunks(2) {
      for code in range[0]..=range[1] { codes.add(code) }
    }
  }

  codes
}

// The sample lists no l with an accent, so a character is as good in any of these places.
test "each character is refused unless it's a listed letter, a divider or a silent mark" {
  set_time_limit(120s)
  (before, after) = each(("", "l"), ("l", "l"), ("[l]", "l"), ("l ", ""), ("l [", "l"))
  (rules, listed) = (example(), "aáeéiíoóuúyýæœøǫöcbdðfghjklmnprstvxzþ,;:.!?/·<>ʼ*†")
  marks = codes_with("Z Cc Pd Ps Pe Pi Pf Quotation_Mark")
    .union(codes_with("Default_Ignorable_Code_Point").difference(codes_with("L")))
  for code in 0..0x10000 {
    if 0x3100 <= code < 0xa700 or 0xa800 <= code < 0xf800 { continue }
    c = Char.of(u32(code)) else panic("the surrogates were skipped")
    spelled = if unicode.is_letter(c) { unicode.name_key("{c}") } else { "{c}" }
    is_known = marks.has(code) or listed.contains(spelled)
    field = refused_field(couplet("{before}{c}{after}"), rules)
    expect (code, field) == (code, if is_known { "none" } else { "stanza.lines[0][1]" })
  }
}

const known: List<Text> = [
  "st",
  "Þ",
  "c",
  "ſ",
  "á",
  "A\u{301}",
  "[a]\u{301}",
  "o\u{328}\u{301}",
  "ei",
  " ",
  "-",
  ". ",
  "<",
  "”",
  "ʼ",
  "†",
  "\u{ad}",
  "\u{200d}",
]

const unknown: List<Text> = [
  "ꜳ",
  "W",
  "ǽ",
  "A\u{323}",
  "n\u{304}",
  "\u{efa3}",
  "⁊",
  "&",
  "…",
  "0",
  "ː",
  "|",
  "..",
  "...",
]

// Writes a text, and adds any unknown letters and signs that it has to `planted`.
fn random_text(edit rng: Rng, field: Str, edit planted: List<(Text, Text)>) -> Text {
  var text = ""
  for _ in 0..rng.below(8) {
    if rng.below(20) == 0 {
      letters = pick(edit rng, unknown)
      planted.push((field, letters))
      text.add("{letters}l")
    } else {
      text.add(pick(edit rng, known))
    }
  }

  text
}

// Returns a stanza, and each unknown letter or sign in it, in order and after its field.
fn random_stanza(edit rng: Rng) -> (Stanza, List<(Text, Text)>) {
  var lines = List.filled(2, List<Piece>()), planted = List<(Text, Text)>()
  for i in 0..2 {
    for j in 0..=rng.below(3) {
      field = "stanza.lines[{i}][{j}]"
      text = random_text(edit rng, field, edit planted)
      if rng.below(2) == 0 {
        lines[i].push(:shared(text))
      } else {
        lines[i].push(either(text, random_text(edit rng, field, edit planted)))
      }
    }
  }

  (Stanza { manuscripts: ["A", "B"], lines }, planted)
}

test "a stanza is refused for its first unknown letter or sign, and for nothing else"
    with scenarios {
  set_time_limit(120s)
  scenarios.run(main.main, () => {
    ann = sign_up("ann")
    id = ann.post("/rule-sets", json.encode(example())).text_at("id")
    var rng = random.new(3), saved = 0
    for _ in 0..400 {
      (stanza, planted) = random_stanza(edit rng)
      reply = submit(ann, id, stanza)
      if planted.first() is some((field, letters)) {
        expect reply.status() == 400 and reply.text_at("error") == "invalid"
        expect reply.text_at("field") == field
        expect reply.text_at("message").contains("\"{letters}\"")
      } else {
        expect reply.status() == 201
        saved += 1
      }
    }

    expect 100 < saved < 200 and ann.get("/verdicts?limit=200").int_at("items.size") == saved
  })
}
