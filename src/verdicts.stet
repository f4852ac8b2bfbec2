// The routes for verdicts. Each is seen only by the researcher who submitted its stanza.
import error
import json { Json, RawJson }
import server/http { Created, Reply, Request, Response, SignedIn }
import server/private_rows { Private }
import server/slots
import server/verbs { Verbs }
import ./access { Viewer }
import ./invalid
import ./paging { Page, PageSize }
import ./receipts
import ./state { database, SavedVerdict, State }
import ./verdict { Citation, Submission }

pub fn add_routes(edit router: http.Router<Text>) {
  router.read("GET /verdicts", list)
  router.read("GET /verdicts/:id", show)
  router.write("POST /verdicts", submit)
  router.write("DELETE /verdicts/:id", delete)
}

pub data VerdictResponse is Json { id: Text, title: Text?, created_at: Moment, verdict: RawJson }

type Outcome = judged(Citation, Text) | refused(error.Error)

// A revision never changes, so the verdict holds even if the scholar revises or withdraws the rule
// set before it's saved.
fn judge(request: Request, submission: Submission) -> Outcome {
  published = database.state().revision(submission.rule_set, submission.revision)
    else fail invalid.field("rule_set", "isn't published, or has no such revision")
  document = request.compute(() => json.encode(verdict.judge(submission, published)))
  :judged(Citation.of(published), document)
}

// A stanza can take seconds and 100 MB to judge, so each member's are judged one at a time.
fn judge_in_turn(member_id: Str, request: Request, submission: Submission) -> Outcome
    fails nothing {
  outcome = slots.run_when_free(
    "judge {member_id}",
    () => 1,
    20s,
    () => judge(request, submission),
  ) catch e {
    return :refused(e)
  }

  outcome else :refused(error.new(429, "your other stanzas are still being judged", code: "busy"))
}

data Receipt is Json { id: Text }

fn submit(caller: SignedIn<Text>, request: Request, submission: Submission) -> Response {
  outcome = judge_in_turn(caller.id, request, submission)
  receipts.write(
    request,
    caller,
    (state, tx) => {
      // A retry skips this function, so it gets its verdict even if the rule set has gone since.
      (rule_set, document) = match outcome {
        :judged(citation, document) => (citation, document)
        :refused(refusal) => fail refusal
      }

      id = tx.new_id()
      saved = SavedVerdict { title: submission.title, created_at: tx.now, rule_set, document }
      state.verdicts.insert((tx.user_id, id), Private(tx.user_id, saved))
      Receipt { id }
    },
    receipt => created(caller, receipt),
  )
}

fn created(caller: SignedIn<Text>, receipt: Receipt) -> Response {
  viewer = access.viewer_for(caller)
  saved = shown(database.state(), viewer, receipt.id) catch error.Error { status: 404, .. } {
    fail error.conflict("that verdict was saved, and has been deleted", code: "already_done")
  }

  Created(saved).respond()
}

fn show(caller: SignedIn<Text>, request: Request, id: Str) -> VerdictResponse {
  database.read(request, state => shown(state, access.viewer_for(caller), id))
}

pub fn shown(state: State, viewer: Viewer, id: Str) -> VerdictResponse {
  stored = error.found(state.verdicts.get((viewer.id(), id)))

  // A panic here would show that someone else's verdict exists, and the privacy proof wouldn't see
  // it.
  saved = access.read_verdict(viewer, stored) else fail error.not_found()
  document = RawJson.read_json(saved.document) else panic("a verdict is saved as JSON")
  VerdictResponse { id, title: saved.title, created_at: saved.created_at, verdict: document }
}

data Summary is Json { id: Text, title: Text?, created_at: Moment, rule_set: Citation }
data Wanted is http.Query { from: Text = "", limit: PageSize = 50 }

fn list(caller: SignedIn<Text>, request: Request, wanted: Wanted) -> Page<Summary> {
  database.read(request, state => {
    viewer = access.viewer_for(caller)
    rows = state.verdicts.all().under(caller.id).reversed()
    page = rows.page(wanted.from, wanted.limit, ((_, id), stored) => {
      saved = access.read_verdict(viewer, stored) else panic("a verdict is stored under its owner")
      Summary { id, title: saved.title, created_at: saved.created_at, rule_set: saved.rule_set }
    })

    Page { items: page.items, next: page.next }
  })
}

fn delete(caller: SignedIn<Text>, request: Request, id: Str) -> Response {
  database.write(request, caller, (state, tx) => remove(edit state, tx.user_id, id))
}

pub fn remove(edit state: State, member_id: Str, id: Str) -> Response {
  if not state.verdicts.has((member_id, id)) { fail error.not_found() }
  state.verdicts.remove((member_id, id))
  http.empty(204)
}
