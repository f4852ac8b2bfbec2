// What the tests of the routes share. They run the real server on a simulated network, disk and
// clock.
import json
import server/scenarios { TestClient, anonymous, as_user }
import ./rules { Name, Rules }
import ./samples
import ./verdict { Submission }

pub fn sign_up(name: Str) -> TestClient { enter("/join", name) }
pub fn log_in(name: Str) -> TestClient { enter("/login", name) }

fn enter(path: Str, name: Str) -> TestClient {
  as_user(name).with_login(anonymous().post(path, "name={name}&password={name}+password", :form))
}

pub fn rules_titled(title: Str) -> Text { json.encode(Rules { ..samples.rules(), title }) }

// Publishes the sample rules, and returns their id.
pub fn publish(scholar: TestClient) -> Text {
  scholar.post("/rule-sets", rules_titled("Court meter")).text_at("id")
}

// The body that submits the sample couplet.
pub fn submission(rule_set: Str, revision: Int? = none, title: Str = "A storm") -> Text {
  json.encode(Submission {
    title: Name(title),
    rule_set: Name(rule_set),
    revision,
    meter: "dróttkvætt",
    stanza: samples.couplet(),
  })
}

// The same, for a stanza that's given as JSON.
pub fn submission_of(rule_set: Str, stanza_json: Str) -> Text {
  submission(rule_set).replace(samples.couplet_json, stanza_json)
}
