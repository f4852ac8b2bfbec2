// What the tests of the routes share. They run the real server on a simulated network, disk and
// clock.
import json
import server/scenarios { Reply, TestClient, anonymous, as_user }
import ./main
import ./ranking { Ranked }
import ./rules { Name, Rules }
import ./samples
import ./stanza { Stanza }
import ./verdict { Submission }

pub fn sign_up(name: Str) -> TestClient { enter("/join", name) }
pub fn log_in(name: Str) -> TestClient { enter("/login", name) }

fn enter(path: Str, name: Str) -> TestClient {
  as_user(name).with_login(anonymous().post(path, "name={name}&password={name}+password", :form))
}

pub fn rules_titled(title: Str) -> Text { json.encode(Rules { ..samples.rules(), title }) }

// Publishes the sample rules, and returns their id.
pub fn publish(scholar: TestClient) -> Text {
  scholar.post("/rule-sets", rules_titled("Court meter")).text_at("id")
}

// The body that submits the sample couplet.
pub fn submission(rule_set: Str, revision: Int? = none, title: Str = "A storm") -> Text {
  json.encode(Submission {
    title: Name(title),
    rule_set: Name(rule_set),
    revision,
    meter: "dróttkvætt",
    stanza: samples.couplet(),
  })
}

// The same, for a stanza that's given as JSON.
pub fn submission_of(rule_set: Str, stanza_json: Str) -> Text {
  submission(rule_set).replace(samples.couplet_json, stanza_json)
}

// A member who has published some rules, and submits stanzas under them.
pub data Editor { client: TestClient, rule_set: Name }

pub fn with_editor(rules: Rules, scene: fn(Editor)) {
  scenarios.run(main.main, () => {
    client = sign_up("ann")
    rule_set = Name(client.post("/rule-sets", json.encode(rules)).text_at("id"))
    scene(Editor { client, rule_set })
  })
}

// Each option is a further field of the body, as JSON, so it can have a value that isn't allowed.
pub fn Editor.submit(
  self,
  stanza: Stanza,
  options: [Text] = [],
  meter: Str = "dróttkvætt",
) -> Reply {
  body = json.object().put("rule_set", @rule_set).put("meter", meter).put("stanza", stanza).finish()
  @client.post("/verdicts", "\{" + options.map(option => "{option},").join("") + body[1..])
}

pub const mixed = `"mix_manuscripts":true`

pub fn best(count: Str) -> Text { `"best_mixtures":` + count }

pub fn Editor.verdict_count(self) -> Int { @client.get("/verdicts?limit=200").int_at("items.size") }

pub fn ranking_in(reply: Reply) -> List<Ranked> {
  json.decode<List<Ranked>>(reply.json_at("verdict.ranking"))
}

// The field is empty if the refusal has to name none.
pub fn expect_refusal(reply: Reply, status: Int, code: Str, field: Str) {
  expect reply.status() == status and reply.text_at("error") == code
  expect if field == "" { not reply.contains(`"field"`) } else { reply.text_at("field") == field }
}

pub fn with_key(client: TestClient) -> TestClient {
  client.with_header("idempotency-key", "one-key")
}
