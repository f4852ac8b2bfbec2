// The routes for scholars' rule sets.
import error
import json { Json }
import server/http { Created, Reply, Request, Response, SignedIn }
import server/verbs { Verbs }
import ./rules { Rules }
import ./state { database, Revision }

pub fn add_routes(edit router: http.Router<Text>) { router.write("POST /rule-sets", publish) }

data RevisionResponse is Json {
  id: Text,
  revision: Int,
  scholar: Text,
  published_at: Moment,
  rules: Rules,
}

fn response_for(id: Str, number: Int, revision: Revision) -> RevisionResponse {
  RevisionResponse {
    id,
    revision: number,
    scholar: revision.scholar,
    published_at: revision.published_at,
    rules: revision.rules,
  }
}

fn name_of(caller: SignedIn<Text>) -> Text {
  member = database.members().get(caller.id) else fail error.forbidden("the account is closed")
  member.name
}

fn publish(caller: SignedIn<Text>, request: Request, rules: Rules) -> Response {
  scholar = name_of(caller)
  database.write(request, caller, (state, tx) => {
    id = tx.new_id()
    revision = Revision { owner: tx.user_id, scholar, published_at: tx.now, rules }
    state.revisions.insert((id, 1), revision)
    Created(response_for(id, 1, revision)).respond()
  })
}
