// Signing up, logging in and leaving.
import settings
import server/account
import server/http { Anyone, NoLimit, Request, Response, SignedIn }
import server/members
import server/saved_state { Tx }
import server/verbs { Verbs }
import ./join_code { JoinCode }
import ./state { database, State }

pub fn add_routes(edit router: http.Router<Text>) {
  router.write("POST /logout", log_out)

  // These hash a password, so they get a longer time limit.
  router.with(members.slow, group => {
    group.write("POST /join", join)
    group.write("POST /login", log_in)
    group.write("DELETE /me", leave)
  })

  database.background(edit router, operator => {
    members.clean_up_removed(operator, database, State.remove_member)
  })
}

// server/members limits these two itself.
fn join(_: Anyone<NoLimit>, request: Request) -> Response {
  claim before members.sign_up_by_name(_, _) { JoinCode.admit(_, request) returned _ }

  settings.Given<JoinCode>.get().admit(request)
  members.sign_up_by_name(request, database)
}

fn log_in(_: Anyone<NoLimit>, request: Request) -> Response {
  members.log_in_by_name(request, database)
}

fn log_out(caller: SignedIn<Text>, request: Request) -> Response {
  members.log_out(request, caller, database)
}

// Ten minutes after logging in, a member has to send their password to do this.
fn leave(caller: SignedIn<Text>, request: Request) -> Response {
  password = account.password_if_sent(request)
  members.confirm_caller(request, caller, password, database, grace: 600s)
  database.write(request, caller, (_, tx) => {
    close_account(edit tx)
    http.empty(204)
  })
}

// Removing a member frees their name, so the same change gives it to a new account that has no
// password. Sign-in then keeps it taken, by its own rules for which names are the same.
fn close_account(edit tx: Tx) {
  member = tx.members.get(tx.user_id) else panic("a change is refused if its caller is gone")
  tx.allow_when_full()  // Leaving is a way to make room.
  members.remove_account(edit tx, member.id, members.as_self(), database)
  _ = members.add_account(edit tx, member.name, members.no_password(), database)
}
