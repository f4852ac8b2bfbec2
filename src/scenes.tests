// What the tests of the routes share. They run the real server on a simulated network, disk and
// clock.
import json
import server/scenarios { TestClient, anonymous, as_user }
import ./rules { Rules }
import ./samples

pub fn sign_up(name: Str) -> TestClient { enter("/join", name) }
pub fn log_in(name: Str) -> TestClient { enter("/login", name) }

fn enter(path: Str, name: Str) -> TestClient {
  as_user(name).with_login(anonymous().post(path, "name={name}&password={name}+password", :form))
}

pub fn rules_titled(title: Str) -> Text { json.encode(Rules { ..samples.rules(), title }) }
