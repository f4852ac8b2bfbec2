// A service that tests Old Norse stanzas against scholars' metrical rules. NOTES.md lists what must
// always hold, and README.md says what checks each of those rules.

import cores
import settings
import system
import server/account
import server/auth
import server/config
import server/http
import server/members
import server/private_rows
import server/saved_state
import ./access
import ./accounts
import ./invalid
import ./join_code { JoinCode }
import ./privacy
import ./rule_sets
import ./state { database }
import ./unknown_names { StrictQueries }
import ./verdicts

// A saved verdict can only be read for its owner, once they've signed in. That takes this claim and
// the two in src/access.stet.
claim never uses private_rows.read_as except [access.viewer_for]

// A closed account's name is held by an account that nobody can log in to, so nothing may remove,
// rename or open that one.
claim never uses members.remove_account except [accounts.close_account]
claim never uses members.delete_account
claim never uses members.set_name
claim never uses members.set_password

// Accounts with passwords are only made by the route that asks for the join code.
claim never uses account.sign_up_with_rules except [accounts.join]
claim never uses members.add_account except [accounts.close_account]

fn add_routes(edit router: http.Router<Text>) {
  accounts.add_routes(edit router)
  rule_sets.add_routes(edit router)
  verdicts.add_routes(edit router)
  router.health("/healthz", () => true)
}

fn sign_in(request: http.SignInRequest) -> auth.SignIn<Text> {
  members.identify_caller(request, database.members())
}

// HOSTS lists the names that the server answers to, and DATA is the folder for its data.
fn main() {
  system.private_file_modes()  // so that this machine's other users can't read what it saves
  host = settings.host("HOST") else "127.0.0.1"
  port = settings.port("PORT") else 8080
  code = JoinCode.from_settings()

  http_config = http.Config {
    max_body: 65_536,
    max_kept_response: 512,  // What's kept for a retry is outside the quotas.
    logged_params: ["id"],   // The log shows each write's :id, so it mustn't be a secret.
    // A verdict that's being sent holds its request's body, and a chunk or so of itself.
    expected_memory_per_long_call: 256 << 10,
  }

  // Check the settings first, since opening the data may upgrade it, and that can't be undone.
  http_config.validate(host)
  with saved_state.Store = database.open(), settings.Given = settings.give(code) {
    // Up to four cores serve requests. They share what's provided above, and each has its own
    // copy of anything that's created inside this call.
    cores.each(config.core_count(port), _ => {
      http.serve(
        host,
        port,
        http_config,
        sign_in,
        invalid.respond,
        add_routes,
        store: database.upkeep(),
        order: StrictQueries { routes: rule_sets.query_routes + verdicts.query_routes },
      )
    })
  }
}
