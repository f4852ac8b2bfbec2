// Plays generated histories on the real server, and compares it with plain lists of what was
// published and judged.
import json
import server/scenarios { Reply, TestClient, kill, start }
import ./main
import ./rules { Count, Range, Rules }
import ./samples
import ./scenes { sign_up, submission }
import ./state { Citation }

type Member = ann | bo
type Number = Int where 1 <= it <= 3

type Action =
  | revise(by: Member, scholar: Member)
  | replace_rule_set(scholar: Member)
  | submit(by: Member, scholar: Member, revision: Number?)
  | delete_oldest_verdict(by: Member)
  | crash

type Actions = List<Action> where it.size <= 12

data RuleSet { id: Text, revisions: List<Rules> }
data Kept { id: Text, owner: Member, citation: Text, body: Text }

// A write, and the reply that it got. `client` sends the write's own idempotency key.
data Write { client: TestClient, method: Text, path: Text, body: Text, reply: Reply }

// `clients` and `rule_sets` have one item for each member.
type History {
  clients: List<TestClient>,
  rule_sets: List<RuleSet> = [],
  verdicts: List<Kept> = [],
  writes: List<Write> = [],
  draft_count: Int = 0,
}

fn History.write(edit self, by: Member, method: Str, path: Str, body: Str = "") -> Reply {
  client = @clients[Int(by)].with_header("idempotency-key", "key-{@writes.size}")
  reply = client.call(method, path, body)
  @writes.push(Write { client, method, path, body, reply })
  reply
}

// No two drafts have the same title, sounds or meter, and every reading is too short for each.
fn History.draft(edit self) -> Rules {
  @draft_count += 1
  var rules = Rules { ..samples.rules(), title: "Draft {@draft_count}" }
  rules.sounds.unstressed_words.push("a".repeat(@draft_count))
  length = Count(6 + @draft_count)
  rules.meters[0].odd_lines.syllables = Range { min: length, max: length }
  rules
}

fn History.publish(edit self, scholar: Member) -> RuleSet {
  rules = @draft()
  id = @write(scholar, "POST", "/rule-sets", json.encode(rules)).text_at("id")
  RuleSet { id, revisions: [rules] }
}

fn History.submit(edit self, by: Member, scholar: Member, asked: Int?) {
  rule_set = @rule_sets[Int(scholar)]
  reply = @write(by, "POST", "/verdicts", submission(rule_set.id, asked))
  revision = asked else rule_set.revisions.size
  expect reply.status() == if revision <= rule_set.revisions.size { 201 } else { 400 }
  rules = rule_set.revisions.get(revision - 1) else return

  citation =
    json.encode(Citation { id: rule_set.id, revision, scholar: scholar.name, title: rules.title })
  expect reply.json_at("verdict.rule_set") == citation
  expect reply.json_at("verdict.sounds") == json.encode(rules.sounds)
  expect reply.json_at("verdict.meter") == json.encode(rules.meters[0])
  expect reply.text_at("verdict.ranking.0.reading.breaches.0.message")
    == "The line has 6 syllables, and needs {rules.meters[0].odd_lines.syllables.min}."
  @verdicts.push(Kept { id: reply.text_at("id"), owner: by, citation, body: reply.body })
}

fn History.play(edit self, action: Action) {
  match action {
    :revise(by, scholar) => {
      rules = @draft()
      reply = @write(by, "PUT", "/rule-sets/{@rule_sets[Int(scholar)].id}", json.encode(rules))
      expect reply.status() == if by == scholar { 200 } else { 403 }
      if by == scholar { @rule_sets[Int(scholar)].revisions.push(rules) }
    }
    :replace_rule_set(scholar) => {
      expect @write(scholar, "DELETE", "/rule-sets/{@rule_sets[Int(scholar)].id}").status() == 204
      @rule_sets[Int(scholar)] = @publish(scholar)
    }
    :submit(by, scholar, revision) => @submit(by, scholar, revision)
    :delete_oldest_verdict(by) => if copy @verdicts.first() is some(kept) {
      status = @write(by, "DELETE", "/verdicts/{kept.id}").status()
      expect status == if kept.owner == by { 204 } else { 404 }
      if kept.owner == by { @verdicts.remove(0) }
    }
    :crash => {
      kill()
      start([])
    }
  }
}

fn History.expect_verdicts_of(self, member: Member) {
  client = @clients[Int(member)]
  (listed, own) = (client.get("/verdicts"), @verdicts.filter(kept => kept.owner == member))
  expect listed.int_at("items.size") == own.size
  for i, kept in own.reversed() {
    expect listed.text_at("items.{i}.id") == kept.id
    expect listed.json_at("items.{i}.rule_set") == kept.citation
  }

  for kept in @verdicts {
    shown = client.get("/verdicts/{kept.id}")
    expect if kept.owner == member { shown.body == kept.body } else { shown.status() == 404 }
  }
}

// Whatever has happened since a write was saved, its retry gets the same reply, unless that would
// show a deleted verdict.
fn History.retry_saved_writes(self) {
  for sent in @writes {
    if sent.reply.status() >= 400 { continue }
    retry = sent.client.call(sent.method, sent.path, sent.body)
    if sent.path == "/verdicts" and not @verdicts.any(kept => kept.body == sent.reply.body) {
      expect retry.status() == 409 and retry.text_at("error") == "already_done"
    } else {
      expect retry.status() == sent.reply.status() and retry.body == sent.reply.body
      expect retry.contains("x-already-done") and not sent.reply.contains("x-already-done")
    }
  }
}

test "each verdict cites the rules that it applied, never changes, and stays its owner's" (
  actions: Actions,
) with scenarios {
  set_time_limit(120s)
  scenarios.run(main.main, () => {
    var history = History { clients: Member.all.map(member => sign_up(member.name)) }
    for member in Member.all { history.rule_sets.push(history.publish(member)) }
    for action in actions {
      history.play(action)
      for member in Member.all { history.expect_verdicts_of(member) }
    }

    history.retry_saved_writes()
    for member in Member.all { history.expect_verdicts_of(member) }
  })
}
