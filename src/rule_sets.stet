// The routes for scholars' rule sets. Any member may read one, and only its scholar may change it.
import error
import json { Json }
import server/http { Created, Request, Response, SignedIn }
import server/verbs { Verbs }
import ./paging { Page, PageSize }
import ./receipts
import ./rules { Rules }
import ./state { database, Revision }
import ./unknown_names { NoFields, QueryRoute, query_route }
import ./usable

pub fn add_routes(edit router: http.Router<Text>) {
  router.read("GET /rule-sets", list)
  router.read("GET /rule-sets/:id", show)
  router.write("POST /rule-sets", publish)
  router.write("PUT /rule-sets/:id", revise)
  router.write("DELETE /rule-sets/:id", withdraw)
}

pub const query_routes: List<QueryRoute> = [
  query_route<ListQuery>("/rule-sets"),
  query_route<RevisionQuery>("/rule-sets/:id"),
]

data RevisionResponse is Json {
  id: Text,
  revision: Int,
  scholar: Text,
  published_at: Moment,
  rules: Rules,
}

// All that's known of a revision besides its rules, which a retry sends again.
data Receipt is Json { id: Text, revision: Int, scholar: Text, published_at: Moment }

fn Receipt.new(id: Str, number: Int, revision: Revision) -> Receipt {
  Receipt { id, revision: number, scholar: revision.scholar, published_at: revision.published_at }
}

fn Receipt.with_rules(self, rules: Rules) -> RevisionResponse {
  RevisionResponse {
    id: @id,
    revision: @revision,
    scholar: @scholar,
    published_at: @published_at,
    rules,
  }
}

data Summary is Json { id: Text, revision: Int, scholar: Text, title: Text }
data ListQuery is http.Query { scholar: Text? = none, from: Text = "", limit: PageSize = 50 }

fn list(_: SignedIn<Text>, request: Request, query: ListQuery) -> Page<Summary> {
  // A name is matched as it is at sign-in, whatever its case and however its accents are encoded.
  scholar = query.scholar.map(typed => database.members().by_name(typed)?.name else typed)
  database.read(request, state => {
    var rows = state.revisions.all_by(it => it.first)
    if scholar is some(name) { rows = rows.under(name) }
    page = rows.page(query.from, query.limit, ((id, _), _) => {
      latest = state.revision(id) else panic("a rule set's revisions have no gaps")
      Summary {
        id,
        revision: latest.number,
        scholar: latest.revision.scholar,
        title: latest.revision.rules.title,
      }
    })

    Page { items: page.items, next: page.next }
  })
}

data RevisionQuery is http.Query { revision: Int? = none }

fn show(_: SignedIn<Text>, id: Str, query: RevisionQuery) -> RevisionResponse {
  found = error.found(database.state().revision(id, query.revision))
  Receipt(id, found.number, found.revision).with_rules(found.revision.rules)
}

fn name_of(caller: SignedIn<Text>) -> Text {
  member = database.members().get(caller.id) else fail error.forbidden("the account is closed")
  member.name
}

fn publish(caller: SignedIn<Text>, request: Request, rules: Rules) -> Response {
  usable.validate(rules)
  scholar = name_of(caller)
  written = receipts.write(request, caller, (state, tx) => {
    id = tx.new_id()
    revision = Revision { owner: tx.user_id, scholar, published_at: tx.now, rules }
    state.revisions.insert((id, 1), revision)
    Receipt(id, 1, revision)
  })

  written.reply(Created(written.receipt.with_rules(rules)).respond())
}

fn check_owner(revision: Revision, member_id: Str) {
  if revision.owner != member_id {
    fail error.forbidden("only its scholar can change a rule set")
  }
}

fn revise(caller: SignedIn<Text>, request: Request, id: Str, rules: Rules) -> Response {
  usable.validate(rules)
  written = receipts.write(request, caller, (state, tx) => {
    latest = error.found(state.revision(id))
    check_owner(latest.revision, tx.user_id)
    revision = Revision { ..latest.revision, published_at: tx.now, rules }
    state.revisions.insert((id, latest.number + 1), revision)
    Receipt(id, latest.number + 1, revision)
  })

  written.reply(http.json_of(200, written.receipt.with_rules(rules)))
}

fn withdraw(
  caller: SignedIn<Text>,
  request: Request,
  id: Str,
  body: http.TextBody,
  as_json: http.Later<NoFields>,
) -> Response {
  unknown_names.refuse_fields(request, body, as_json)
  database.write(request, caller, (state, tx) => {
    keys = state.revisions.all().under(id).keys()
    if keys.is_empty() { fail error.not_found() }
    for key in keys {
      check_owner(error.found(state.revisions.get(key)), tx.user_id)
      state.revisions.remove(key)
    }

    http.empty(204)
  })
}
