// The routes for verdicts. Each is seen only by the researcher who submitted its stanza.
import error
import json { Json }
import tasks
import server/http { Later, Request, Response, SignedIn, Stream }
import server/private_rows { Private }
import server/slots
import server/verbs { Verbs }
import ./access { Viewer }
import ./invalid
import ./paging { Page, PageSize }
import ./receipts { Written }
import ./state { database, Citation, SavedVerdict, State }
import ./unknown_names { QueryRoute, query_route }
import ./verdict { Submission }

const chunk_size = 16 << 10

pub fn add_routes(edit router: http.Router<Text>) {
  router.read("GET /verdicts", list)
  router.stream("GET /verdicts/:id", show)
  router.with(http.Options { cpu: 10s }, group => group.write_stream("POST /verdicts", submit))
  router.write("DELETE /verdicts/:id", delete)
}

pub const query_routes: List<QueryRoute> = [query_route<ListQuery>("/verdicts")]

type Outcome = judged(title: Text?, rule_set: Citation, document: Text) | refused(error.Error)

// A revision never changes, so the verdict holds even if the scholar revises or withdraws the rule
// set before it's saved.
fn judge(request: Request, submission: Submission) -> Outcome {
  published = database.state().revision(submission.rule_set, submission.revision)
    else fail invalid.field("rule_set", "isn't published, or has no such revision")
  document = request.compute(() => json.encode(verdict.judge(submission, published)))
  :judged(submission.title, Citation.of(published), document)
}

// A stanza can take seconds and 100 MB to judge, so each member's are judged one at a time.
fn judge_in_turn(member_id: Str, request: Request, body: Later<Submission>) -> Outcome
    fails nothing {
  outcome = slots.run_when_free(
    "judge {member_id}",
    () => 1,
    20s,
    () => judge(request, body.read()),
  ) catch e {
    return :refused(e)
  }

  outcome else :refused(error.new(429, "your other stanzas are still being judged", code: "busy"))
}

data Receipt is Json { id: Text }

fn submit(caller: SignedIn<Text>, edit out: Stream, request: Request, body: Later<Submission>) {
  // Like a write that isn't a stream, this has 30 s, and goes on if the client hangs up.
  written = tasks.uncanceled(30s, () => judge_and_save(caller, request, body))
  (head, viewer) = (written.reply(json_head(201)), access.viewer_for(caller))
  send(edit out, head, viewer, written.receipt.id) catch error.Error { status: 404, .. } {
    fail error.conflict("that verdict was saved, and has been deleted", code: "already_done")
  }
}

fn judge_and_save(
  caller: SignedIn<Text>,
  request: Request,
  body: Later<Submission>,
) -> Written<Receipt> {
  // A bad body is refused at once. A good one waits as JSON, which takes a tenth of the memory.
  _ = body.read()
  outcome = judge_in_turn(caller.id, request, body)
  receipts.write(request, caller, (state, tx) => {
    // A retry skips this function, so it gets its verdict even if the rule set has gone since.
    (title, rule_set, document) = match outcome {
      :judged(title, citation, document) => (title, citation, document)
      :refused(refusal) => fail refusal
    }

    id = tx.new_id()
    saved = SavedVerdict { title, created_at: tx.now, rule_set, document }
    state.verdicts.insert((tx.user_id, id), Private(tx.user_id, saved))
    Receipt { id }
  })
}

fn show(caller: SignedIn<Text>, edit out: Stream, id: Str) {
  send(edit out, json_head(200), access.viewer_for(caller), id)
}

// A reply's status and headers. Its body is empty, since `send` supplies that.
fn json_head(status: u16) -> Response { http.json(status, "") }

// A client may leave many replies unread, and no quota counts those. So a verdict is sent from the
// store a chunk at a time, and a reply that waits holds neither a copy of it nor the state.
fn send(edit out: Stream, take head: Response, viewer: Viewer, id: Str) {
  Excerpt { heading, document_size, .. } = shown(database.state(), viewer, id, 0)
  (opening, closing) = heading.envelope()
  out.send_with(head, to => {
    to.set_length(opening.size + document_size + closing.size)
    to.add(opening)
    for start in 0..document_size by chunk_size {
      excerpt = shown(database.state(), viewer, id, start)
      to.add(excerpt.chunk)
    }

    to.add(closing)
  })
}

pub data Heading is Json { id: Text, title: Text?, created_at: Moment }
pub data Excerpt { heading: Heading, document_size: Size, chunk: List<u8> }

// Returns the JSON that goes before a saved verdict, and after it. A reply is the heading's object
// with `verdict` as one more field, so the heading's closing brace moves to the end.
fn Heading.envelope(self) -> (Text, Text) {
  (json.encode(self).trim_suffix("}") + `,"verdict":`, "}")
}

// The chunk has the bytes of the verdict's JSON from `start`.
pub fn shown(state: State, viewer: Viewer, id: Str, start: Size) -> Excerpt {
  error.found(state.verdicts.read((viewer.id(), id), stored => {
    // A panic here would show that someone else's verdict exists, and the privacy proof wouldn't
    // see it.
    saved = access.read_verdict(viewer, stored) else fail error.not_found()
    Excerpt {
      heading: Heading { id, title: saved.title, created_at: saved.created_at },
      document_size: saved.document.size,
      chunk: saved.document.bytes[start..].first_items(chunk_size),
    }
  }))
}

data Summary is Json { id: Text, title: Text?, created_at: Moment, rule_set: Citation }
data ListQuery is http.Query { from: Text = "", limit: PageSize = 50 }

fn list(caller: SignedIn<Text>, request: Request, query: ListQuery) -> Page<Summary> {
  database.read(request, state => {
    viewer = access.viewer_for(caller)
    rows = state.verdicts.all().under(caller.id).reversed()
    page = rows.page(query.from, query.limit, ((_, id), stored) => {
      saved = access.read_verdict(viewer, stored) else panic("a verdict is stored under its owner")
      Summary { id, title: saved.title, created_at: saved.created_at, rule_set: saved.rule_set }
    })

    Page { items: page.items, next: page.next }
  })
}

fn delete(caller: SignedIn<Text>, request: Request, id: Str) -> Response {
  database.write(request, caller, (state, tx) => remove(edit state, tx.user_id, id))
}

pub fn remove(edit state: State, member_id: Str, id: Str) -> Response {
  if not state.verdicts.has((member_id, id)) { fail error.not_found() }
  state.verdicts.remove((member_id, id))
  http.empty(204)
}
